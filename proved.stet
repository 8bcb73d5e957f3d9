// Laws about several calls. This file is only here for its proofs, and users can't import it.
import ./time_remaining { Job, Work }

// Paused time never affects the estimated speed: a report after a pause of any length leaves the
// stages just as they'd be if that time had been cut out.
pub fn pause_is_cut_out(
  job: Job,
  stage: Str,
  finished: Work,
  paused_at: MonotonicTime,
  resumed_at: MonotonicTime,
  reported_at: MonotonicTime,
) -> ProofOnly<Bool> {
  proved require job.is_running_at(paused_at)
  require paused_at <= resumed_at <= reported_at

  claim result

  var paused = copy job
  paused.pause(paused_at)
  paused.resume(resumed_at)
  paused.report(stage, finished, reported_at) catch _ {}

  var unbroken = copy job
  unbroken.report(stage, finished, reported_at - (resumed_at - paused_at)) catch _ {}
  proof_only(paused.has_same_stages(unbroken))
}

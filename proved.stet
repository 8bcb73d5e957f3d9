// Laws about several calls. This file is only here for its proofs, and users can't import it.
import ./time_remaining { Job, Work }

// Paused time never affects the estimated speed: a report after a pause of any length leaves the
// stages just as they'd be if that time had been cut out.
pub fn pause_is_cut_out(
  job: Job,
  stage: Str,
  finished: Work,
  paused_at: MonotonicTime,
  resumed_at: MonotonicTime,
  reported_at: MonotonicTime,
) -> ProofOnly<Bool> {
  proved require job.is_running_at(paused_at)
  require paused_at <= resumed_at <= reported_at

  claim result

  var paused = copy job
  paused.pause(paused_at)
  paused.resume(resumed_at)
  paused.report(stage, finished, reported_at) catch _ {}

  var unbroken = copy job
  unbroken.report(stage, finished, reported_at - (resumed_at - paused_at)) catch _ {}
  proof_only(paused.has_same_stages(unbroken))
}

// Time spent waiting for work never affects the estimated speed: whenever more work is found, a
// report that takes as long leaves the stages the same.
pub fn wait_is_cut_out(
  job: Job,
  stage: Str,
  total: Work,
  reporter: Str,
  finished: Work,
  found_at: MonotonicTime,
  found_late_at: MonotonicTime,
  reported_at: MonotonicTime,
) -> ProofOnly<Bool> {
  proved require job.every_item_is_done() and job.is_running_at(found_at)
  require found_at <= found_late_at <= reported_at

  claim result

  var prompt = copy job, delayed = copy job
  prompt.revise(stage, total, found_at) catch _ {}
  delayed.revise(stage, total, found_late_at) catch _ {}
  reported_early_at = reported_at - (found_late_at - found_at)
  reports_alike(prompt, reported_early_at, delayed, reported_at, reporter, finished)
}

// A report goes by the working time since the last one, and not by what the clock says.
fn reports_alike(
  job: Job,
  now: MonotonicTime,
  other_job: Job,
  other_now: MonotonicTime,
  stage: Str,
  finished: Work,
) -> ProofOnly<Bool> {
  proved require job.has_same_stages(other_job) and job.stall_limit() == other_job.stall_limit()
  proved require not job.is_paused() and not other_job.is_paused()
  proved require job.backlog_left_at(now) == other_job.backlog_left_at(other_now)
  proved require job.every_item_is_done()
    or job.working_time(now) == other_job.working_time(other_now)

  claim result

  var one = copy job, other = copy other_job
  one.report(stage, finished, now) catch _ {}
  other.report(stage, finished, other_now) catch _ {}
  proof_only(one.has_same_stages(other))
}

// A job that goes quiet after a report is stalled just when its running time, on both sides of a
// pause, passes the caller's limit.
pub fn silence_is_a_stall(
  job: Job,
  stage: Str,
  finished: Work,
  reported_at: MonotonicTime,
  paused_at: MonotonicTime,
  resumed_at: MonotonicTime,
  now: MonotonicTime,
) -> ProofOnly<Bool> {
  proved require job.is_running_at(reported_at)
  require reported_at <= paused_at <= resumed_at <= now, not finished.is_empty()

  claim result

  var quiet = copy job
  quiet.report(stage, finished, reported_at) catch _ { return proof_only(true) }
  quiet.pause(paused_at)
  quiet.resume(resumed_at)
  ran = (paused_at - reported_at) + (now - resumed_at)
  is_stalled = quiet.outlook(now) == :stalled(ran)
  proof_only(is_stalled == (ran > job.stall_limit() and not quiet.every_item_is_done()))
}

// An outage is never timed as work, even after another one, or after a report in a pause.
pub fn outage_changes_no_cost(
  job: Job,
  stage: Str,
  earlier: Work,
  in_pause: Work,
  late: Work,
  reported_at: MonotonicTime,
  resumed_at: MonotonicTime,
  now: MonotonicTime,
) -> ProofOnly<Bool> {
  proved require job.is_running_at(reported_at)
  proved require now - resumed_at > job.stall_limit()
  require reported_at <= resumed_at, not earlier.is_empty()

  claim result

  var before = copy job
  before.report(stage, earlier, reported_at) catch _ { return proof_only(true) }

  var after = copy before
  after.pause(reported_at)
  after.report(stage, in_pause, resumed_at) catch _ {}
  after.resume(resumed_at)
  after.report(stage, late, now) catch _ {}
  proof_only(after.has_same_costs(before))
}

// Outside a backlog, a report is charged just the time since the skip before it, however short,
// unless that's a stall or the skip left nothing to do.
pub fn report_is_timed_from_skip(
  job: Job,
  stage: Str,
  skipped: Work,
  reporter: Str,
  finished: Work,
  skipped_at: MonotonicTime,
  reported_at: MonotonicTime,
) -> ProofOnly<Bool> {
  proved require job.is_running_at(skipped_at)
  proved require reported_at - skipped_at <= job.stall_limit()
  proved require if job.has_stalled_by(skipped_at) {
    reported_at - skipped_at >= 50ms
  } else {
    job.backlog_left_at(reported_at) <= 0s
  }

  require skipped_at <= reported_at, not skipped.is_empty(), not finished.is_empty()

  claim result

  var before = copy job
  before.skip(stage, skipped, skipped_at) catch _ { return proof_only(true) }

  var after = copy before
  after.report(reporter, finished, reported_at) catch _ { return proof_only(true) }
  proof_only(
    before.every_item_is_done()
      or after.micros_timed() - job.micros_timed() == (reported_at - skipped_at).micros(),
  )
}

// During a pause, a skip leaves the job just as a report would.
pub fn skip_in_pause_is_a_report(
  job: Job,
  stage: Str,
  work: Work,
  now: MonotonicTime,
) -> ProofOnly<Bool> {
  proved require job.is_paused()

  claim result

  var skipped = copy job, reported = copy job
  skipped.skip(stage, work, now) catch _ {}
  reported.report(stage, work, now) catch _ {}
  proof_only(identical(skipped, reported))
}

pub type Call =
  | report(Text, Work)
  | skip(Text, Work)
  | revise(Text, Work)
  | open(Text, Work?)
  | close(Text)
  | pause
  | resume

fn make(edit job: Job, call: Call, now: MonotonicTime) {
  match call {
    :report(stage, finished) => job.report(stage, finished, now) catch _ {}
    :skip(stage, skipped) => job.skip(stage, skipped, now) catch _ {}
    :revise(stage, total) => job.revise(stage, total, now) catch _ {}
    :open(stage, guess) => job.open_total(stage, guess) catch _ {}
    :close(stage) => job.close_total(stage) catch _ {}
    :pause => job.pause(now)
    :resume => job.resume(now)
  }
}

// Only opening or closing a total, or revising a closed one, can make the fraction done go back.
pub fn fraction_never_goes_back(job: Job, call: Call, now: MonotonicTime) -> Bool {
  require call is not :open(_, _) | :close(_)
  require not (call is :revise(stage, _) and job.is_open(stage) == false)

  claim result

  var later = copy job
  make(edit later, call, now)
  later.fraction() >= job.fraction()
}

// Whatever calls follow a stall, no time is offered until the stages have been charged another
// warm_up of work.
pub fn stall_restarts_warm_up(
  job: Job,
  stalled_at: MonotonicTime,
  calls: [(Call, MonotonicTime)],
  now: MonotonicTime,
) -> ProofOnly<Bool> {
  proved require job.has_stalled_by(stalled_at)
  proved require stalled_at <= now and every call in calls { stalled_at <= call.1 }

  claim result

  var later = copy job
  for (call, time) in calls {
    invariant later.warm_up() == job.warm_up() and later.micros_timed() >= job.micros_timed()
    invariant later.has_stalled_by(stalled_at) or later.micros_before_stall() >= job.micros_timed()

    make(edit later, call, time)
  }

  is_offered = later.outlook(now) is :time_left(_) | :at_least(_)
  proof_only(not is_offered or later.micros_timed() - job.micros_timed() >= job.warm_up().micros())
}

// No outage makes its backlog look quick: whatever calls come within 50 ms of a stall, in order,
// and whatever they skip, no cost changes.
pub fn backlog_is_never_timed(
  job: Job,
  stalled_at: MonotonicTime,
  calls: [(Call, MonotonicTime)],
) -> ProofOnly<Bool> {
  proved require job.has_stalled_by(stalled_at) and job.is_running_at(stalled_at)

  claim result

  var later = copy job, now = stalled_at
  for (call, time) in calls {
    invariant later.has_same_costs(job) and later.latest() <= now and stalled_at <= now
    invariant later.has_stalled_by(now) or later.backlog_left_at(now) >= 50ms - (now - stalled_at)

    if time < now or time - stalled_at >= 50ms { break }
    now = time
    make_in_order(edit later, call, now)
  }

  proof_only(later.has_same_costs(job))
}

// A call starts a backlog's 50 ms if it ends a stall, and never cuts them short.
fn make_in_order(edit job: Job, call: Call, now: MonotonicTime) {
  proved require job.latest() <= now

  claim if (old job).has_stalled_by(now) {
    job.has_stalled_by(now) or job.backlog_left_at(now) >= 50ms
  }

  claim job.backlog_left_at(now) >= min((old job).backlog_left_at(now), 50ms)
  claim job.latest() <= now
  claim if (old job).has_stalled_by(now) or (old job).backlog_left_at(now) > 0s {
    job.has_same_costs(old job)
  }

  make(edit job, call, now)
}

// Combines the stages' estimates into one for the whole job.
part proofs/fraction

import ./fit { has_no_minus }
import ./meter { Seconds }
import ./progress { Progress }

// A weight is only the caller's guess, so a time that rests on one may be off by this factor.
const weight_doubt = 2.0

// The most that an unfinished job can show.
const nearly_done = 0.999999

// A likely range for the working time that's left.
pub type TimeLeft { pub readonly low: Duration, pub readonly high: Duration }

// The fraction done of a job that isn't complete. A closed stage with no work has no part in it.
pub fn fraction(stages: Map<Text, Progress>) -> F64 {
  claim result == fraction_of(stages)

  var done = 0.0, whole = 0.0
  for _, stage in stages {
    invariant identical(
      share_done(_rest.entry_list(), done, whole),
      share_done(stages.entry_list(), 0.0, 0.0),
    )

    if not stage.counts_in_fraction() { continue }
    done += F64(stage.weight) * stage.fraction
    whole += F64(stage.weight)
  }

  share = done / whole
  if not (share >= 0.0) {
    panic("an unfinished job has a stage that's open or has work")
  }

  min(share, nearly_done)
}

pub spec fn fraction_of(stages: Map<Text, Progress>) -> F64 {
  min(share_done(stages.entry_list(), 0.0, 0.0), nearly_done)
}

// The weighted mean of the stages' fractions, given the sums for the stages before them.
pub spec fn share_done(stages: [MapEntry<Text, Progress>], done: F64, whole: F64) -> F64 {
  if stages.size == 0 { return done / whole }
  stage = stages[0].value
  if not stage.counts_in_fraction() { return share_done(stages[1..], done, whole) }
  share_done(stages[1..], done + F64(stage.weight) * stage.fraction, whole + F64(stage.weight))
}

// The time left as of the last advance, or none if too little work has been timed. A stage that
// can't predict its own time is given as much for its weight as the others take for theirs.
pub fn seconds_left(stages: Map<Text, Progress>, warm_up: Duration) -> Seconds? {
  var left = Seconds { low: 0.0, high: 0.0 }, known = left, overhead = left
  var known_weight = 0.0, unknown_weight = 0.0, needs_weights = false
  var timed_for_known = 0s  // The timed work behind known.
  for _, stage in stages {
    weight = F64(stage.weight)
    if stage.whole_time(warm_up) is some(whole) {
      timed_for_known += stage.meter.timed
      known = known.plus(whole)
      known_weight += weight
    }

    if not stage.expects_more() { continue }
    match stage.time_left(warm_up) {
      some(seconds) => left = left.plus(seconds)
      none => {
        needs_weights = true
        unknown_weight += weight * stage.part_left()
        if stage.overhead_left(warm_up) is some(seconds) { overhead = overhead.plus(seconds) }
      }
    }
  }

  if not needs_weights { return left }
  if timed_for_known < warm_up { return none }

  // What those stages' items have been seen to cost outranks a guess, which may cover their units.
  guess = known.times(unknown_weight / known_weight).widened(weight_doubt)
  left.plus(Seconds { low: max(guess.low, overhead.low), high: guess.high + overhead.high })
}

// The time since the last advance may have gone into the work that's left, or may have been lost,
// so it only comes off the low end.
pub fn time_left(seconds: Seconds, gap: Duration) -> TimeLeft {
  high = to_duration(seconds.high)
  TimeLeft { low: (to_duration(seconds.low) - gap).clamp(0s, high), high }
}

// A time that's too long for a Duration, at over 36,000 years, becomes the longest one.
fn to_duration(seconds: F64) -> Duration {
  if not (seconds >= 0.0) { panic("costs are never negative or NaN") }
  (seconds * 1e6).ceil().to_int_clamped(0, 1 << 60) * 1us
}

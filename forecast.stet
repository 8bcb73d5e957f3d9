// Combines the stages' estimates into one for the whole job.
part proofs/fraction

import ./fit { has_no_minus }
import ./meter { Seconds, no_time }
import ./progress { Progress }

// A weight is only the caller's guess, so a time that rests on one may be off by this factor.
const weight_doubt = 2.0

// The most that an unfinished job can show.
const nearly_done = 0.999999

// A likely range for the working time that's left.
pub type TimeLeft { pub readonly low: Duration, pub readonly high: Duration }

// The fraction done of a job that isn't complete. A closed stage with no work has no part in it.
pub fn fraction(stages: Map<Text, Progress>) -> F64 {
  claim result == fraction_of(stages)

  var done = 0.0, whole = 0.0
  for _, stage in stages {
    invariant identical(
      share_done(_rest.entry_list(), done, whole),
      share_done(stages.entry_list(), 0.0, 0.0),
    )

    if not stage.counts_in_fraction() { continue }
    done += F64(stage.weight) * stage.fraction
    whole += F64(stage.weight)
  }

  share = done / whole
  if not (share >= 0.0) {
    panic("an unfinished job has a stage that's open or has work")
  }

  min(share, nearly_done)
}

pub spec fn fraction_of(stages: Map<Text, Progress>) -> F64 {
  min(share_done(stages.entry_list(), 0.0, 0.0), nearly_done)
}

// The weighted mean of the stages' fractions, given the sums for the stages before them.
pub spec fn share_done(stages: [MapEntry<Text, Progress>], done: F64, whole: F64) -> F64 {
  if stages.size == 0 { return done / whole }
  stage = stages[0].value
  if not stage.counts_in_fraction() { return share_done(stages[1..], done, whole) }
  share_done(stages[1..], done + F64(stage.weight) * stage.fraction, whole + F64(stage.weight))
}

// The time left as of the last advance, or none if too little work has been timed.
pub fn seconds_left(stages: Map<Text, Progress>, warm_up: Duration) -> Seconds? {
  var predicted = no_time, lenders = Lenders {}, borrowers = Borrowers {}
  for _, stage in stages {
    match stage.stage_time(warm_up) {
      :predicted(prediction) => {
        predicted = predicted.plus(prediction.left)
        if prediction.whole is some(whole) { lenders.add(stage, whole) }
      }
      :rests_on_weight => borrowers.add(stage, warm_up)
    }
  }

  if borrowers.is_empty { return predicted }
  if lenders.timed < warm_up { return none }
  predicted.plus(borrowers.borrow_from(lenders))
}

// The stages that know their whole time, and so show how much time goes with a weight.
data Lenders { weight: F64 = 0.0, whole: Seconds = no_time, timed: Duration = 0s }

fn Lenders.add(edit self, stage: Progress, whole: Seconds) {
  @weight += F64(stage.weight)
  @whole = @whole.plus(whole)
  @timed += stage.meter.timed
}

// The stages that rest on their weights.
data Borrowers { is_empty: Bool = true, weight_left: F64 = 0.0, overhead_left: Seconds = no_time }

fn Borrowers.add(edit self, stage: Progress, warm_up: Duration) {
  @is_empty = false
  @weight_left += F64(stage.weight) * stage.part_left()
  if stage.overhead_left(warm_up) is some(seconds) { @overhead_left = @overhead_left.plus(seconds) }
}

// They're given as much time for their weight as the lenders take for theirs. What their items have
// been seen to cost outranks that guess, which may cover only their units.
fn Borrowers.borrow_from(self, lenders: Lenders) -> Seconds {
  guess = lenders.whole.times(@weight_left / lenders.weight).widened(weight_doubt)
  Seconds { low: max(guess.low, @overhead_left.low), high: guess.high + @overhead_left.high }
}

// The time since the last advance may have gone into the work that's left, or may have been lost,
// so it only comes off the low end.
pub fn count_down(seconds: Seconds, gap: Duration) -> TimeLeft {
  high = to_duration(seconds.high)
  TimeLeft { low: (to_duration(seconds.low) - gap).clamp(0s, high), high }
}

// A time that's too long for a Duration, at over 36,000 years, becomes the longest one.
fn to_duration(seconds: F64) -> Duration {
  if not (seconds >= 0.0) { panic("costs are never negative or NaN") }
  (seconds * 1e6).ceil().to_int_clamped(0, 1 << 60) * 1us
}

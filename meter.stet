// Keeps running estimates of one stage's two costs, in a fixed amount of memory.
//
// The balance between the costs comes from the stage's whole history, since it takes varied work to
// see it. The pace comes from recent work too, since it may have changed.
import ./fit { Fit, Rates, Sample, has_no_minus }
import ./item_tracker { ItemTracker }
import ./work { Work }

// When there are this many samples, neighbors are merged.
const max_samples = 64

// A sample lasts long enough to even out a coarse clock, and at least this part of the history.
const shortest_sample_seconds = 0.05
const shortest_sample_part = 1.0 / 48.0

// Recent work fades by half in this part of the history, so that a hiccup doesn't upset a long job.
const half_life_part = 1.0 / 50.0
const shortest_half_life_seconds = 3.0

// The past can't show every change that's to come, so a prediction is always widened by this much.
const least_margin = 0.1

// A likely range, in seconds.
pub data Seconds { low: F64, high: F64 }

pub const no_time = Seconds { low: 0.0, high: 0.0 }

pub fn Seconds.plus(self, other: Seconds) -> Seconds {
  Seconds { low: @low + other.low, high: @high + other.high }
}

pub fn Seconds.times(self, factor: F64) -> Seconds {
  Seconds { low: @low * factor, high: @high * factor }
}

pub fn Seconds.widened(self, factor: F64) -> Seconds {
  Seconds { low: @low / factor, high: @high * factor }
}

// per_unit is none until some units have been timed.
pub data Costs { per_item: Seconds, per_unit: Seconds? }

// Whether no range is negative or upside down.
pub spec fn Costs.is_sound(self) -> Bool {
  @per_item.is_sound() and if @per_unit is some(range) { range.is_sound() }
}

spec fn Seconds.is_sound(self) -> Bool { not (@low < 0.0 or @high < 0.0 or @high < @low) }

pub type Meter {
  stall_limit: Duration,
  tracker: ItemTracker = ItemTracker(),
  samples: List<Sample> = [],  // These end where items do. The last one is still growing.
  recent: Sample = Sample {},
  all: Sample = Sample {},            // Every timed report, whether or not it's in a sample.
  pub readonly timed: Duration = 0s,  // The same as all.seconds, but without rounding errors.
  reports: F64 = 0.0,
  longest_gap: Duration = 0s,
  fit: Fit? = none,
}
  claim @timed >= 0s and @longest_gap >= 0s
  claim @samples.size <= max_samples
  claim every sample in @samples { sample.has_no_minus() }
  claim @all.has_no_minus() and @recent.has_no_minus()
  claim if @fit is some(found) { found.has_no_minus() }

// The meter as it stood after its latest timed report. Every estimate comes from this.
pub spec fn Meter.as_last_timed(self) -> Meter {
  Meter { ..self, tracker: @tracker.as_last_timed() }
}

pub fn Meter.new(stall_limit: Duration) -> Meter { Meter { stall_limit } }

pub fn Meter.record(edit self, work: Work, elapsed: Duration) {
  require not work.is_empty(), elapsed >= 0s

  ready = @tracker.add(work, elapsed)
  if ready.leftover is some(sample) { @add_to_history(sample, can_start: true) }
  if ready.for_costs is some(sample) {
    @add_to_history(sample, can_start: not ready.is_rest_of_batch)
  }

  if ready.for_pace is some(sample) { @add_to_recent(sample) }

  @all = @all.plus(Sample.of(work, elapsed))
  @timed += elapsed
  @reports += 1.0
  @longest_gap = max(@longest_gap, elapsed)
  @fit = match @tracker.later_pieces() {
    some(pieces) => @best_fit(@samples + [pieces])
    none => @best_fit(@samples)
  }
}

pub fn Meter.record_untimed(edit self, work: Work) { @tracker.add_untimed(work) }

// Goes by the samples, unless they have no time, or have none of the units that were timed. All of
// that is then in items' ends that the tracker holds back or has left out, which say less.
fn Meter.best_fit(self, samples: [Sample]) -> Fit? {
  proved require every sample in samples { sample.has_no_minus() }

  claim if result is some(found) { found.has_no_minus() }

  found = fit.fit(samples, @overhead_limit())
  lacks_units = @all.units > 0.0 and not samples.any(sample => sample.units > 0.0)
  if found is not none and not lacks_units { return found }

  match @tracker.latest_first_piece {
    some(piece) => fit.from_first_piece(piece, found)
    none => fit.fit([@all], @all.seconds)  // As one sample, last pieces rule out neither cost.
  }
}

// No units advance during an item's overhead, so it hides in the gaps at the item's two ends. Until
// some item's start has been timed, all that's known of that gap is the stall limit.
fn Meter.overhead_limit(self) -> F64 {
  claim has_no_minus(result)

  has_timed_start =
    @tracker.latest_first_piece is not none or @samples.any(sample => sample.items > 0.0)
  max(@longest_gap * 2, if has_timed_start { 0s } else { @stall_limit }).float_seconds()
}

fn Meter.add_to_history(edit self, sample: Sample, can_start: Bool) {
  proved require sample.has_no_minus()

  shortest = max(shortest_sample_seconds, @all.seconds * shortest_sample_part)
  if edit @samples.last() is some(last) and not (can_start and last.seconds >= shortest) {
    last = last.plus(sample)
    return
  }

  if @samples.size == max_samples {
    @samples = List.filled_by(max_samples / 2, i => {
      confirmed(@samples[2 * i], @fit).plus(confirmed(@samples[2 * i + 1], @fit))
    })
  }

  @samples.push(sample)
}

// Samples that are merged can no longer vouch for each other, so this keeps what they've shown.
fn confirmed(sample: Sample, found: Fit?) -> Sample {
  claim if sample.has_no_minus() { result.has_no_minus() }

  Seconds { low, high } = at_average_pace(found else return sample, sample)
  Sample { ..sample, leeway: min(sample.leeway, max(sample.seconds - low, high - sample.seconds)) }
}

fn Meter.add_to_recent(edit self, sample: Sample) {
  proved require sample.has_no_minus()

  @recent = @faded_recent(sample.seconds).plus(sample)
}

fn Meter.faded_recent(self, seconds: F64) -> Sample {
  claim result.has_no_minus()

  half_life = max(shortest_half_life_seconds, @all.seconds * half_life_part)
  kept = (-seconds / half_life).exp2().abs()  // The prover can't see that a power is positive.
  Sample {
    items: @recent.items * kept,
    units: @recent.units * kept,
    seconds: @recent.seconds * kept,
  }
}

// Returns none until some work has been timed.
pub fn Meter.costs(self) -> Costs? {
  claim if result is some(costs) { costs.is_sound() }

  found = try @fit
  Costs {
    per_item: @at_either_pace(found, Sample { items: 1.0 }),
    per_unit: if @all.units > 0.0 { @at_either_pace(found, Sample { units: 1.0 }) } else { none },
  }
}

// How long some work takes at the average pace so far, or none if there's no telling.
pub fn Meter.average_time(self, work: Work) -> Seconds? {
  at_average_pace(try @fit_for(work), Sample.of(work))
}

// Returns none if nothing has been timed, or if the work has units and none have been timed, since
// a unit could then cost anything.
fn Meter.fit_for(self, work: Work) -> Fit? {
  if work.units > 0 and @all.units == 0.0 { none } else { @fit }
}

// The least part of the total's time that the done work is likely to account for.
pub fn Meter.least_part(self, done: Work, total: Work) -> F64? {
  claim if result is some(least) { not (least < 0.0) }

  found = try @fit_for(total)
  part = Sample.of(done)
  whole = Sample.of(total)
  min(
    found.item_heavy.seconds_for(part) / found.item_heavy.seconds_for(whole),
    found.unit_heavy.seconds_for(part) / found.unit_heavy.seconds_for(whole),
  )
}

// How long some more work is likely to take, or none if there's no telling yet.
pub fn Meter.predict(self, work: Work) -> Seconds? {
  found = try @fit_for(work)

  // An item that's under way may have paid its overhead already.
  var unpaid = work
  if @tracker.has_begun_item() and work.items > 0 { unpaid.items -= 1 }
  seconds = Seconds {
    low: @at_either_pace(found, Sample.of(unpaid)).low,
    high: @at_either_pace(found, Sample.of(work)).high,
  }

  if seconds.high == 0.0 { return seconds }

  // There's noise in the measured costs, and more in the work to come, where it has less chance to
  // even out if that work is short. A few reports may not have shown any noise yet.
  noise = found.noise * (1.0 + @all.seconds / seconds.high).sqrt()
  seconds.widened(1.0 + least_margin + noise + 1.0 / @reports)
}

// Covers each balance of the costs that fits, at both the average pace and the recent one.
fn Meter.at_either_pace(self, found: Fit, work: Sample) -> Seconds {
  claim if found.has_no_minus() and work.has_no_minus() { result.is_sound() }

  if @recent.seconds == 0.0 { return at_average_pace(found, work) }
  expected = at_average_pace(found, @recent)
  slowdown = 2.0 * @recent.seconds / (expected.low + expected.high)
  Seconds { low, high } = at_average_pace(found, work)
  Seconds { low: low * min(slowdown, 1.0), high: high * max(slowdown, 1.0) }
}

fn at_average_pace(found: Fit, work: Sample) -> Seconds {
  claim if found.has_no_minus() and work.has_no_minus() {
    has_no_minus(result.low)
      and has_no_minus(result.high)
      and result.low.is_nan() == result.high.is_nan()
      and result.is_sound()
  }

  one = found.item_heavy.seconds_for(work)
  other = found.unit_heavy.seconds_for(work)
  Seconds { low: min(one, other), high: max(one, other) }
}

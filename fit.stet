// Separates the cost of an item from the cost of a unit, given samples of how long work took.
//
// The two costs have to account for all the time that was measured, which leaves one unknown: the
// share of that time that went to the items' overhead. Samples reveal it only as far as their mixes
// of items and units differ, so the answer is a range, which is 0 to 1 if they're all alike.
import ./work { Work }

// Some work, and the time that it took.
pub data Sample {
  items: F64 = 0.0,
  units: F64 = 0.0,
  seconds: F64 = 0.0,
  leeway: F64 = 0.0,  // The most by which one late report could have put its seconds out.
}

pub fn Sample.of(work: Work, elapsed: Duration = 0s) -> Sample {
  claim if elapsed >= 0s { result.has_no_minus() }

  seconds = elapsed.float_seconds()
  Sample { items: F64(work.items), units: F64(work.units), seconds, leeway: seconds }
}

pub fn Sample.plus(self, other: Sample) -> Sample {
  claim if @has_no_minus() and other.has_no_minus() { result.has_no_minus() }

  Sample {
    items: @items + other.items,
    units: @units + other.units,
    seconds: @seconds + other.seconds,
    leeway: max(@leeway, other.leeway),
  }
}

// Both costs are in seconds.
pub data Rates { per_item: F64, per_unit: F64 }

pub fn Rates.seconds_for(self, work: Sample) -> F64 {
  claim if @has_no_minus() and work.has_no_minus() { has_no_minus(result) }

  @per_item * work.items + @per_unit * work.units
}

// The true costs are likely to lie between item_heavy and unit_heavy.
pub data Fit {
  item_heavy: Rates,
  unit_heavy: Rates,
  // How much the measured time might differ if the same work were done again, as a part of it.
  noise: F64,
}

// Keeps exact samples from ruling a cost out altogether, and is far above any rounding error.
const least_doubt = 1e-9

// The times clearly separate the costs once each cost alone would miss them by about this many
// times as much as the best balance does. A mere change of pace among sorted files can reach 2.
const clear_factor = 3.0

// Times are only known to the microsecond, however well they agree.
const tick_seconds = 1e-6

// A sample's leverage is the part of its own error that the line bends to hide. With less than
// this, a late report shows up as scatter.
const high_leverage = 0.25

// Returns none if the samples hold no time. No item's overhead is taken to exceed overhead_limit.
pub fn fit(samples: [Sample], overhead_limit: F64) -> Fit? {
  claim if has_no_minus(overhead_limit) and every sample in samples { sample.has_no_minus() } {
    if result is some(found) { found.has_no_minus() }
  }

  var total = Sample {}
  for at, sample in samples {
    invariant if every earlier in samples[..at] { earlier.has_no_minus() } { total.has_no_minus() }

    total = total.plus(sample)
  }

  if total.seconds == 0.0 { return none }

  Line { slope, slope_doubt, noise } = regress(samples, total)
  if total.units == 0.0 {
    rates = Rates { per_item: total.seconds / total.items, per_unit: 0.0 }
    return Fit { item_heavy: rates, unit_heavy: rates, noise }
  }

  if total.items == 0.0 {
    per_unit = total.seconds / total.units
    return Fit {
      item_heavy: Rates { per_item: overhead_limit, per_unit },
      unit_heavy: Rates { per_item: 0.0, per_unit },
      noise,
    }
  }

  largest_share = min(overhead_limit * total.items / total.seconds, 1.0)
  share = min(max(slope, 0.0), largest_share)
  Fit {
    item_heavy: split(total, min(share + slope_doubt, largest_share)),
    unit_heavy: split(total, max(share - slope_doubt, 0.0)),
    noise,
  }
}

// The costs when the only units with a time are an item's first piece, which may be all overhead or
// have none. items_alone is the fit of any items before it.
pub fn from_first_piece(piece: Sample, items_alone: Fit?) -> Fit {
  proved require piece.has_no_minus()
  proved require if items_alone is some(found) { found.has_no_minus() }

  claim result.has_no_minus()

  Fit {
    item_heavy: Rates {
      per_item: items_alone?.item_heavy.per_item else piece.seconds,
      per_unit: 0.0,
    },
    unit_heavy: Rates {
      per_item: items_alone?.unit_heavy.per_item else 0.0,
      per_unit: piece.seconds / piece.units,
    },
    noise: items_alone?.noise else 0.0,
  }
}

fn split(total: Sample, overhead_share: F64) -> Rates {
  Rates {
    per_item: overhead_share * total.seconds / total.items,
    per_unit: (1.0 - overhead_share) * total.seconds / total.units,
  }
}

// A sample as a point on a line through the origin, whose slope is the overhead's share.
data Point {
  items: F64,  // The sample's part of all the items.
  units: F64,  // Its part of all the units.
  time: F64,   // Its part of all the time.
  lean: F64,   // From -1 if it's all units to 1 if it's all items, however fast it went.
}

fn Point.x(self) -> F64 { @items - @units }

fn Point.y(self) -> F64 { @time - @units }

fn Point.size(self) -> F64 { @items + @units }

fn point(sample: Sample, total: Sample) -> Point {
  time = sample.seconds / total.seconds

  // With only one kind of work, there's no mix to vary.
  items = if total.items > 0.0 { sample.items / total.items } else { sample.units / total.units }
  units = if total.units > 0.0 { sample.units / total.units } else { items }
  Point { items, units, time, lean: (items - units) / (items + units) }
}

data Line { slope: F64, slope_doubt: F64, noise: F64 }

// Least squares, with each sample weighted by the inverse of its size. Without those weights, a
// sample that was merely fast would pass for one with a different mix, and flatten the slope.
fn regress(samples: [Sample], total: Sample) -> Line {
  claim not (result.slope_doubt <= 0.0)

  // Two samples fit any two costs exactly, and so say nothing of how far to trust them.
  if samples.size <= 2 { return Line { slope: 0.5, slope_doubt: 1.0, noise: 0.0 } }

  points = samples.map(sample => point(sample, total))
  spread = points.sum(p => p.lean * p.x())
  if spread < least_doubt * least_doubt {
    noise = noise_for(scatter_around(points, 0.5), points.size)
    return Line { slope: 0.5, slope_doubt: 1.0, noise }
  }

  slope = points.sum(p => p.lean * p.y()) / spread
  scatter = scatter_around(points, slope.clamp(0.0, 1.0))
  noise = noise_for(scatter, points.size)
  mean_lean = points.sum(p => p.time * p.lean)
  lean_deviation = points.sum(p => p.time * (p.lean - mean_lean).powi(2)).sqrt()
  from_chance = max(noise, least_doubt) * lean_deviation / spread

  // Chance evens out over many samples, but errors that go with the mix don't, as when workers
  // overlap or the pace changes among sorted files. So they could pass for one of the costs.
  rounding = tick_seconds * F64(points.size) / total.seconds
  reach = clear_factor * max(scatter, rounding) * lean_deviation / spread
  from_bias = if reach < slope < 1.0 - reach { 0.0 } else { reach }

  trend = Trend { slope, spread, mean_lean, from_chance }
  from_lateness = trend.doubt_from_lateness(points, samples, total)
  Line { slope, slope_doubt: max(max(from_chance, from_bias), from_lateness) + least_doubt, noise }
}

data Trend { slope: F64, spread: F64, mean_lean: F64, from_chance: F64 }

// The line goes right through a sample that's unlike all the rest, so its error leaves no scatter.
// This is how far one late report could have moved the slope. It also covers work that's partway
// through being reported, whose first call looks late.
fn Trend.doubt_from_lateness(self, points: [Point], samples: [Sample], total: Sample) -> F64 {
  require points.size == samples.size

  var doubt = 0.0
  for at, p in points {
    // Its leverage is size / 2 + lean * x / spread.
    if p.lean * p.x() < (high_leverage - p.size() / 2.0) * @spread { continue }

    // A late report adds time to its sample. If the work went on meanwhile, the next one loses it.
    leeway = samples[at].leeway / total.seconds
    doubt = max(doubt, @tilt_from(@delay(p), leeway))
    for beside in [at - 1, at + 1] {
      other = points.get(beside) else continue
      either_leeway = max(leeway, samples[beside].leeway / total.seconds)
      doubt = max(doubt, @tilt_from(@transfer(p, other), either_leeway))
    }
  }

  doubt
}

// Time that a late report may have put in the wrong place. Its amount is a second unknown for least
// squares, beside the slope.
data Slip {
  error: F64,   // The weighted error that it would explain.
  weight: F64,  // Its weighted sum of squares, less the part that a change of pace could mimic.
  lean: F64,    // Its weighted product with x, by which a change of slope could mimic it.
  pull: F64,    // How far it leans from where the time belongs.
}

fn Trend.delay(self, p: Point) -> Slip {
  Slip {
    error: @error_at(p),
    weight: 1.0 / p.size() - 0.5,
    lean: p.lean,
    pull: p.lean - @mean_lean,
  }
}

fn Trend.transfer(self, p: Point, other: Point) -> Slip {
  Slip {
    error: @error_at(p) - @error_at(other),
    weight: 1.0 / p.size() + 1.0 / other.size(),
    lean: p.lean - other.lean,
    pull: p.lean - other.lean,
  }
}

fn Trend.error_at(self, p: Point) -> F64 { (p.y() - @slope * p.x()) / p.size() }

// How far a slip may have moved the slope. It may be as large as its leeway, unless the other
// samples show that it's less.
fn Trend.tilt_from(self, slip: Slip, leeway: F64) -> F64 {
  evidence = slip.weight - slip.lean * slip.lean / @spread
  part = if evidence > least_doubt * (1.0 + slip.weight) {
    min(slip.error.abs() / evidence + @from_chance * (@spread / evidence).sqrt(), leeway)
  } else {
    leeway
  }

  slip.pull.abs() / @spread * part / max(1.0 - part, least_doubt)
}

// How far a typical sample is from the line, as a part of its time. This supposes that a sample's
// variance grows in proportion to its length.
fn scatter_around(points: [Point], slope: F64) -> F64 {
  squares = points.sum(p => {
    error = p.y() - slope * p.x()
    length = p.time - error / 2.0  // This is halfway between its real and predicted times.
    if length > 0.0 { error * error / length } else { 0.0 }
  })

  squares.sqrt()
}

// A 95% bound on the error in the total time of some samples.
fn noise_for(scatter: F64, count: Size) -> F64 {
  freedom = F64(count - 2)
  students_t = 2.0 + 2.5 / freedom + 8.0 / freedom.powi(3)  // This is within 3% of the tables.
  students_t * scatter / freedom.sqrt()
}

// Whether a number isn't negative, or even -0.0, which would give a quotient a minus sign. NaN
// passes, so no proof here rules that out.
pub spec fn has_no_minus(x: F64) -> Bool { not (x < 0.0 or 1.0 / x < 0.0) }

pub spec fn Sample.has_no_minus(self) -> Bool {
  has_no_minus(@items) and has_no_minus(@units) and has_no_minus(@seconds)
}

pub spec fn Rates.has_no_minus(self) -> Bool { has_no_minus(@per_item) and has_no_minus(@per_unit) }

pub spec fn Fit.has_no_minus(self) -> Bool {
  @item_heavy.has_no_minus() and @unit_heavy.has_no_minus()
}

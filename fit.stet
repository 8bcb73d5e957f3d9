// Separates the cost of an item from the cost of a unit, given samples of how long work took.
//
// The two costs have to account for all the time that was measured, which leaves one unknown: the
// share of that time that went to the items' overhead. Samples reveal it only as far as their mixes
// of items and units differ, so the answer is a range, which is 0 to 1 if they're all alike.
// line.stet finds the likeliest share, and doubt.stet how far to trust it.
import ./doubt
import ./line { Line, noise_among_alike, points_of }
import ./work { Work }

// Some work, and the time that it took.
pub data Sample {
  items: F64 = 0.0,
  units: F64 = 0.0,
  seconds: F64 = 0.0,
  leeway: F64 = 0.0,  // The most by which one late report could have put its seconds out.
}

pub fn Sample.of(work: Work, elapsed: Duration = 0s) -> Sample {
  claim if elapsed >= 0s { result.has_no_minus() }

  seconds = elapsed.float_seconds()
  Sample { items: F64(work.items), units: F64(work.units), seconds, leeway: seconds }
}

pub fn Sample.plus(self, other: Sample) -> Sample {
  claim if @has_no_minus() and other.has_no_minus() { result.has_no_minus() }

  Sample {
    items: @items + other.items,
    units: @units + other.units,
    seconds: @seconds + other.seconds,
    leeway: max(@leeway, other.leeway),
  }
}

// Both costs are in seconds.
pub data Rates { per_item: F64, per_unit: F64 }

pub fn Rates.seconds_for(self, work: Sample) -> F64 {
  claim if @has_no_minus() and work.has_no_minus() { has_no_minus(result) }

  @per_item * work.items + @per_unit * work.units
}

// The true costs are likely to lie between item_heavy and unit_heavy.
pub data Fit {
  item_heavy: Rates,
  unit_heavy: Rates,
  // How much the measured time might differ if the same work were done again, as a part of it.
  noise: F64,
}

// Returns none if the samples hold no time. No item's overhead is taken to exceed overhead_limit.
pub fn fit(samples: [Sample], overhead_limit: F64) -> Fit? {
  claim if has_no_minus(overhead_limit) and every sample in samples { sample.has_no_minus() } {
    if result is some(found) { found.has_no_minus() }
  }

  var total = Sample {}
  for at, sample in samples {
    invariant if every earlier in samples[..at] { earlier.has_no_minus() } { total.has_no_minus() }

    total = total.plus(sample)
  }

  if total.seconds == 0.0 { return none }

  points = points_of(samples, total)
  best_line = Line.through(points)
  noise = best_line?.noise else noise_among_alike(points)
  if total.units == 0.0 {
    rates = Rates { per_item: total.seconds / total.items, per_unit: 0.0 }
    return Fit { item_heavy: rates, unit_heavy: rates, noise }
  }

  if total.items == 0.0 {
    per_unit = total.seconds / total.units
    return Fit {
      item_heavy: Rates { per_item: overhead_limit, per_unit },
      unit_heavy: Rates { per_item: 0.0, per_unit },
      noise,
    }
  }

  largest_share = min(overhead_limit * total.items / total.seconds, 1.0)
  found = best_line else return Fit {
    item_heavy: split(total, largest_share),
    unit_heavy: split(total, 0.0),
    noise,
  }

  share = min(max(found.slope, 0.0), largest_share)
  margin = doubt.in_slope(found, points, samples, total.seconds)
  Fit {
    item_heavy: split(total, min(share + margin, largest_share)),
    unit_heavy: split(total, max(share - margin, 0.0)),
    noise,
  }
}

// The costs when the only units with a time are an item's first piece, which may be all overhead or
// have none. items_alone is the fit of any items before it.
pub fn from_first_piece(piece: Sample, items_alone: Fit?) -> Fit {
  proved require piece.has_no_minus()
  proved require if items_alone is some(found) { found.has_no_minus() }

  claim result.has_no_minus()

  Fit {
    item_heavy: Rates {
      per_item: items_alone?.item_heavy.per_item else piece.seconds,
      per_unit: 0.0,
    },
    unit_heavy: Rates {
      per_item: items_alone?.unit_heavy.per_item else 0.0,
      per_unit: piece.seconds / piece.units,
    },
    noise: items_alone?.noise else 0.0,
  }
}

fn split(total: Sample, overhead_share: F64) -> Rates {
  Rates {
    per_item: overhead_share * total.seconds / total.items,
    per_unit: (1.0 - overhead_share) * total.seconds / total.units,
  }
}

// Whether a number isn't negative, or even -0.0, which would give a quotient a minus sign. NaN
// passes, so no proof here rules that out.
pub spec fn has_no_minus(x: F64) -> Bool { not (x < 0.0 or 1.0 / x < 0.0) }

pub spec fn Sample.has_no_minus(self) -> Bool {
  has_no_minus(@items) and has_no_minus(@units) and has_no_minus(@seconds)
}

pub spec fn Rates.has_no_minus(self) -> Bool { has_no_minus(@per_item) and has_no_minus(@per_unit) }

pub spec fn Fit.has_no_minus(self) -> Bool {
  @item_heavy.has_no_minus() and @unit_heavy.has_no_minus()
}

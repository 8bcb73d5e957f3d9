// Says how far the true share of the overhead may be from a line's slope. line.stet has the terms.
//
// There are three kinds of doubt, and the largest counts. `from_bias` and `from_lateness` carry out
// README.md's two rules under "When the costs are in doubt".
import ./fit { Sample }
import ./line { Line, Point }

// Keeps exact samples from ruling a cost out altogether.
const least_doubt = 1e-9

// Even exact samples have this much noise, which is far above any rounding error.
const least_noise = 1e-9

// The times clearly separate the costs once each cost alone would miss them by about this many
// times as much as the best balance does. A mere change of pace among sorted files can reach 2.
const clear_factor = 3.0

// Times are only known to the microsecond, however well they agree.
const tick_seconds = 1e-6

// A sample's leverage is the part of its own error that the line bends to hide. With less than
// this, a late report shows up as scatter.
const high_leverage = 0.25

// Evidence is a difference of two terms, and less than this part of them may be rounding error.
const least_evidence = 1e-9

// A slip may be all of the time. This much is left over, so that there's no division by 0.
const least_time_left = 1e-9

// The points are those of the samples, which took total_seconds.
pub fn in_slope(line: Line, points: [Point], samples: [Sample], total_seconds: F64) -> F64 {
  require points.size == samples.size

  claim not (result <= 0.0)

  bias = from_bias(line, points.size, total_seconds)
  lateness = from_lateness(line, points, samples, total_seconds)
  max(max(from_chance(line), bias), lateness) + least_doubt
}

// A 95% bound on how far independent errors in the times have moved the slope.
fn from_chance(line: Line) -> F64 { tilt_from_errors(line, max(line.noise, least_noise)) }

// The first rule: while the times don't clearly separate the two costs, neither is ruled out.
//
// Chance evens out over many samples, but errors that go with the mix don't, as when workers
// overlap or the pace changes among sorted files. Units alone are a slope of 0, and items alone a
// slope of 1. If errors of clear_factor times the scatter could reach either, they're the doubt.
fn from_bias(line: Line, count: Size, total_seconds: F64) -> F64 {
  rounding = tick_seconds * F64(count) / total_seconds
  reach = tilt_from_errors(line, clear_factor * max(line.scatter, rounding))
  is_clear = reach < line.slope < 1.0 - reach
  if is_clear { 0.0 } else { reach }
}

// Errors e in the times move mean_lean by the sum of e * (lean - mean_lean). That comes to
// size * lean_deviation in two ways: as its standard deviation, if each e is independent with a
// variance of size^2 * time, and as its greatest value, if the e^2 / time add up to size^2.
fn tilt_from_errors(line: Line, size: F64) -> F64 { size * line.lean_deviation / line.spread }

// The second rule: one report alone doesn't settle the costs.
//
// The line goes right through a sample that's unlike all the rest, so its error leaves no scatter.
// This is how far one late report could have moved the slope. It also covers work that's partway
// through being reported, whose first call looks late.
fn from_lateness(line: Line, points: [Point], samples: [Sample], total_seconds: F64) -> F64 {
  require points.size == samples.size

  var doubt = 0.0
  for at, p in points {
    if has_low_leverage(line, p) { continue }

    // A late report adds time to its sample. If the work went on meanwhile, the next one loses it.
    leeway = samples[at].leeway / total_seconds
    doubt = max(doubt, tilt_from_slip(line, delay(line, p), leeway))
    for beside in [at - 1, at + 1] {
      other = points.get(beside) else continue
      either_leeway = max(leeway, samples[beside].leeway / total_seconds)
      doubt = max(doubt, tilt_from_slip(line, transfer(line, p, other), either_leeway))
    }
  }

  doubt
}

// From here on, a pattern is a number for each point, and <a, b> is the weighted product of two
// patterns, which is the sum of a * b / size.
//
// The fit has two patterns to explain the times with: x, for the slope, and size, for the overall
// pace, which it takes from the total time. They're independent, since <x, size> = 0. Their own
// products are <x, x> = spread and <size, size> = 2.

// Each of the two hides its share of a point's error, so the leverage is size / 2 + lean * x /
// spread. This compares it without dividing.
fn has_low_leverage(line: Line, p: Point) -> Bool {
  p.lean * p.x() < (high_leverage - p.size() / 2.0) * line.spread
}

// Time that a late report may have put in the wrong place. That's a third pattern, d, and its
// amount is a third unknown for least squares.
data Slip {
  error: F64,   // <d, y - slope * x>, or how much of the line's error it would explain.
  weight: F64,  // <d, d>, less the <d, size>^2 / 2 that a change of pace could mimic.
  lean: F64,    // <d, x>, by which a change of slope could mimic it.
  pull: F64,    // How far it moves mean_lean, for each part of the time that slips.
}

// d is 1 at p and 0 elsewhere, so <d, d> = 1 / p.size() and <d, size> = 1. The extra time draws
// mean_lean toward p's lean.
fn delay(line: Line, p: Point) -> Slip {
  Slip {
    error: weighted_error(line, p),
    weight: 1.0 / p.size() - 0.5,
    lean: p.lean,
    pull: p.lean - line.mean_lean,
  }
}

// d is 1 at p and -1 at other, so <d, size> = 0. The time counts at p's lean in place of other's.
fn transfer(line: Line, p: Point, other: Point) -> Slip {
  Slip {
    error: weighted_error(line, p) - weighted_error(line, other),
    weight: 1.0 / p.size() + 1.0 / other.size(),
    lean: p.lean - other.lean,
    pull: p.lean - other.lean,
  }
}

fn weighted_error(line: Line, p: Point) -> F64 { (p.y() - line.slope * p.x()) / p.size() }

// Taking a delay's part out leaves 1 - part of the time, so mean_lean moves by pull * part /
// (1 - part), and the slope by that over the spread. A transfer leaves all the time, so for one of
// those this errs on the wide side.
fn tilt_from_slip(line: Line, slip: Slip, leeway: F64) -> F64 {
  part = largest_part(line, slip, leeway)
  slip.pull.abs() / line.spread * part / max(1.0 - part, least_time_left)
}

// The largest part of all the time that a slip may be. That's its leeway, unless the other samples
// show that it's less.
fn largest_part(line: Line, slip: Slip, leeway: F64) -> F64 {
  // This is what remains of <d, d> when neither the pace nor the slope can mimic it.
  evidence = slip.weight - slip.lean * slip.lean / line.spread
  has_evidence = evidence > least_evidence * (1.0 + slip.weight)
  if not has_evidence { return leeway }

  // Least squares puts the amount at error / evidence. Its own doubt goes as 1 / sqrt(evidence),
  // just as the slope's goes as 1 / sqrt(spread).
  min(slip.error.abs() / evidence + from_chance(line) * (line.spread / evidence).sqrt(), leeway)
}

// Finds the share of some samples' time that went to the items' overhead, as the slope of a line.
//
// Take a sample's items, units and time each as a part of all the samples'. If that share is s,
//
//   time = s * items + (1 - s) * units,  and so  time - units = s * (items - units).
//
// That's a line through the origin, y = s * x, which is found by least squares. Each point has a
// weight of 1 / size, where size = items + units. Without those weights, a sample that was merely
// fast would pass for one with a different mix, and flatten the slope.
import ./fit { Sample }

// Samples that lean by less than this have the same mix, but for rounding errors.
const least_lean = 1e-9

// Over all the points, items, units and time each sum to 1. So size sums to 2, and x and y to 0.
pub data Point {
  items: F64,
  units: F64,
  time: F64,
  lean: F64,  // x / size. It's from -1 for all units to 1 for all items, however fast they went.
}

pub fn Point.x(self) -> F64 { @items - @units }

pub fn Point.y(self) -> F64 { @time - @units }

pub fn Point.size(self) -> F64 { @items + @units }

// Returns no points for two samples, which fit any two costs exactly, and so say nothing of how far
// to trust them.
pub fn points_of(samples: [Sample], total: Sample) -> List<Point> {
  if samples.size <= 2 { [] } else { samples.map(sample => point(sample, total)) }
}

fn point(sample: Sample, total: Sample) -> Point {
  time = sample.seconds / total.seconds

  // With only one kind of work, there's no mix to vary.
  items = if total.items > 0.0 { sample.items / total.items } else { sample.units / total.units }
  units = if total.units > 0.0 { sample.units / total.units } else { items }
  Point { items, units, time, lean: (items - units) / (items + units) }
}

// The slope is the sum of lean * y, over the spread. Only the time in y is measured, so the slope
// is also mean_lean / spread, plus a term that no error in the times can change.
pub data Line {
  slope: F64,
  spread: F64,          // The weighted sum of x squared, which is how much the mixes differ.
  mean_lean: F64,       // The mean of the leans, weighted by time.
  lean_deviation: F64,  // Their standard deviation, weighted in the same way.
  scatter: F64,
  noise: F64,
}

// Returns none if the points' mixes don't differ.
pub fn Line.through(points: [Point]) -> Line? {
  var spread = 0.0, rise = 0.0, mean_lean = 0.0
  for p in points {
    spread += p.lean * p.x()
    rise += p.lean * p.y()
    mean_lean += p.time * p.lean
  }

  if spread < least_lean * least_lean { return none }

  slope = rise / spread
  lean_deviation = points.sum(p => p.time * (p.lean - mean_lean).powi(2)).sqrt()
  scatter = scatter_around(points, slope.clamp(0.0, 1.0))
  Line { slope, spread, mean_lean, lean_deviation, scatter, noise: noise_for(scatter, points.size) }
}

// The noise among points that have no line. Their x is 0, so any slope will do.
pub fn noise_among_alike(points: [Point]) -> F64 {
  if points.is_empty() { 0.0 } else { noise_for(scatter_around(points, 0.5), points.size) }
}

// How far a typical sample is from the line, as a part of its time. This supposes that a sample's
// variance grows in proportion to its length.
fn scatter_around(points: [Point], slope: F64) -> F64 {
  squares = points.sum(p => {
    error = p.y() - slope * p.x()
    length = p.time - error / 2.0  // This is halfway between its real and predicted times.
    if length > 0.0 { error * error / length } else { 0.0 }
  })

  squares.sqrt()
}

// A 95% bound on the error in the total time of some samples. Fitting two costs uses up two of
// their degrees of freedom.
fn noise_for(scatter: F64, count: Size) -> F64 {
  freedom = F64(count - 2)
  students_t = 2.0 + 2.5 / freedom + 8.0 / freedom.powi(3)  // This is within 3% of the tables.
  students_t * scatter / freedom.sqrt()
}

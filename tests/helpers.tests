// Builds small jobs, and checks their answers. Every job starts at 0 s.
import time_remaining { Job, Openness, Options, Seconds, Stage, Work }

pub const item = Work { items: 1 }

// What comes just before some work is reported. Unless that's calm, the job drops the time that the
// work took, and any backlog goes untimed.
pub type Upset = calm | outage | pause | reopening

pub fn at(offset: Duration) -> MonotonicTime { MonotonicTime.distant_past() + offset }

// Has one stage, named "copy".
pub fn copy_job(
  items: Int,
  units: Int = 0,
  options: Options = Options {},
  openness: Openness = :closed,
) -> Job {
  Job([Stage { name: "copy", total: Work { items, units }, openness }], at(0s), options)
}

// Has done 10 of its items, at one a second.
pub fn steady_job(items: Int = 100, openness: Openness = :closed) -> Job {
  var job = copy_job(items, openness: openness)
  for second in 1..=10 { job.report("copy", item, at(second * 1s)) }
  job
}

pub fn is_exactly(cost: Seconds?, seconds: F64) -> Bool {
  cost is some(range) and range.low.is_near(seconds, 1e-9) and range.high.is_near(seconds, 1e-9)
}

pub fn item_costs(job: Job, seconds: F64, stage: Str = "copy") -> Bool {
  is_exactly(job.costs(stage)?.per_item, seconds)
}

// Whether the range runs from low to high, once it's rounded to 10 ms.
pub fn offers_range(job: Job, now: Duration, low: Duration, high: Duration) -> Bool {
  :time_left(left) = job.outlook(at(now)) else return false
  rounds_to(left.low, low) and rounds_to(left.high, high)
}

pub fn offers_at_least(job: Job, now: Duration, low: Duration) -> Bool {
  job.outlook(at(now)) is :at_least(time) and rounds_to(time, low)
}

fn rounds_to(time: Duration, rounded: Duration) -> Bool { -5ms <= time - rounded < 5ms }

// Whether the range holds the true time, and neither end is further from it than the factor.
pub fn predicts(job: Job, now: Duration, truth: Duration, factor: F64) -> Bool {
  :time_left(left) = job.outlook(at(now)) else return false
  left.low <= truth <= left.high
    and left.low.float_seconds() * factor >= truth.float_seconds()
    and left.high.float_seconds() <= truth.float_seconds() * factor
}

// Checks what's learned from an item that's reported in pieces.
import time_remaining { Job, Seconds, Work }
import ./helpers { at, copy_job, is_exactly, offers_range }

fn is_anything_up_to(cost: Seconds?, seconds: F64) -> Bool {
  cost is some(range) and range.low == 0.0 and range.high.is_near(seconds, 1e-9)
}

// Whether either cost alone might explain all the time.
fn costs_up_to(job: Job, per_item: F64, per_unit: F64) -> Bool {
  job.costs("copy") is some(costs)
    and is_anything_up_to(costs.per_item, per_item)
    and is_anything_up_to(costs.per_unit, per_unit)
}

test "a first piece may be all overhead, or have none" {
  var job = copy_job(1, 1000)
  job.report("copy", Work { units: 100 }, at(4s))
  expect costs_up_to(job, 4.0, 0.04)
  expect job.fraction() == 0.0 and offers_range(job, 4s, 0s, 75.6s)
}

test "an untimed overhead may be as long as the stall limit, if another item has to pay it" {
  (items, overhead, fraction, high) = each((2, 30.0, 0.075, 96.2s), (1, 2.0, 3.0 / 11.0, 20.8s))
  var job = copy_job(items, 2000)
  for second in 60..=65 { job.report("copy", Work { units: 100 }, at(second * 1s)) }
  expect job.costs("copy") is some(costs)
    and is_anything_up_to(costs.per_item, overhead)
    and is_exactly(costs.per_unit, 0.01)
  expect job.fraction().is_near(fraction, 1e-9) and offers_range(job, 65s, 10.77s, high)
}

test "a skipped item isn't taken to be the one that's under way" {
  skips_first = each(false, true)
  skipped = Work { items: 1, units: 100 }
  var job = copy_job(3, 300)
  if skips_first { job.skip("copy", skipped, at(0s)) }
  job.report("copy", Work { units: 50 }, at(2s))
  if not skips_first { job.skip("copy", skipped, at(2s)) }
  job.report("copy", Work { items: 1, units: 50 }, at(3s))
  expect costs_up_to(job, 3.0, 0.03)
  expect job.fraction().is_near(2.0 / 3.0, 1e-9) and offers_range(job, 3s, 1.875s, 4.8s)
}

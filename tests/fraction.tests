// Checks the fraction done.
import time_remaining { Job, Stage, Work }
import ./helpers { at, copy_job }

test "the fraction follows the weights, and leaves out stages with no work" {
  stages = [
    Stage { name: "scan", total: Work { items: 1 } },
    Stage { name: "copy", total: Work { items: 2 }, weight: 3 },
    Stage { name: "delete", total: Work {}, weight: 50 },
  ]

  var job = Job(stages, at(0s))
  expect job.fraction() == 0.0
  job.report("scan", Work { items: 1 }, at(1s))
  expect job.fraction() == 0.25
  job.report("copy", Work { items: 1 }, at(2s))
  expect job.fraction() == 0.625
  job.revise("copy", Work { items: 4 }, at(2s))
  expect job.fraction() == 0.4375
}

test "the fraction counts time, and not items or bytes" {
  // An item costs a second, and so do 100 units. The job takes 200 seconds.
  var job = copy_job(50, 15_000), now = 0s
  for units in [100, 900, 300, 1200, 0] {
    now += 1s + units * 10ms
    job.report("copy", Work { items: 1, units }, at(now))
  }

  expect job.fraction().is_near(30.0 / 200.0, 1e-6)
}

test "while the costs are in doubt, the fraction is the lowest that they allow" {
  // The files so far are all alike, so either cost might explain the time, if any has passed. They
  // are a tenth of the items, and either a hundredth or half of the units.
  (units, lowest) = each((10, 0.01), (500, 0.1))
  gap = each(0s, 1s)
  var job = copy_job(100, 10_000)
  for i in 1..=10 { job.report("copy", Work { items: 1, units }, at(i * gap)) }
  expect job.fraction().is_near(lowest, 1e-9)
}

test "a stage with no units shows its items done, even before any are timed" {
  var job = copy_job(4, 0)
  job.report("copy", Work { items: 1 }, at(0s))
  expect job.costs("copy") is none and job.fraction() == 0.25
}

test "the fraction is held level when newer costs would lower it, until a revision" {
  // Only items seem to cost anything at first, but then the units turn out to be slow.
  var job = copy_job(10, 1000)
  for i in 1..=5 {
    job.report("copy", Work { items: 1, units: i % 2 }, at(i * 1s))
  }

  before = job.fraction()
  job.report("copy", Work { items: 1, units: 10 }, at(25s))
  expect before > 0.49 and job.fraction() == before
  job.close_total("copy")  // It's closed already, so this does nothing.
  expect job.fraction() == before
  job.revise("copy", Work { items: 10, units: 1000 }, at(25s))
  expect job.fraction() < 0.1
}

test "the fraction stays under 1 while one item is left, however small its part" {
  var job = copy_job(Int.max_value(), 10)
  job.report("copy", Work { items: Int.max_value() - 1, units: 10 }, at(1s))
  expect job.fraction() == 0.999999
  job.report("copy", Work { items: 1 }, at(1s))
  expect job.fraction() == 1.0
}

// Follows jobs that skip some of their work.
import time_remaining { Job, Stage, Work }
import ./helpers { Upset, at, copy_job, is_exactly, item, item_costs, offers_range, steady_job }

test "work that's skipped at the start is done, but adds nothing to the costs or the warm-up" {
  var job = copy_job(1000)
  job.skip("copy", Work { items: 900 }, at(0s))
  expect job.fraction() == 0.9 and job.outlook(at(0s)) == :warming_up and job.costs("copy") is none
  for second in 1..=5 { job.report("copy", item, at(second * 1s)) }
  expect job.done("copy") == Work { items: 905 } and item_costs(job, 1.0)
  expect offers_range(job, 5s, 73.08s, 123.5s)
}

test "straight after a skip, a time is offered for the work that remains" {
  var job = steady_job(100)
  job.skip("copy", Work { items: 40 }, at(12s))
  expect job.fraction() == 0.5 and item_costs(job, 1.0) and offers_range(job, 12s, 41.67s, 60s)
}

test "a long run of skips is no stall, and the stall limit counts from the latest" {
  var job = steady_job(100)
  for second in 11..=70 { job.skip("copy", item, at(second * 1s)) }
  expect offers_range(job, 70s, 25s, 36s) and job.outlook(at(101s)) == :stalled(31s)
  job.report("copy", item, at(71s))
  expect item_costs(job, 1.0) and offers_range(job, 71s, 24.35s, 34.54s)
}

test "a job that skips every other tiny file learns its costs" {
  var job = copy_job(1000)
  for round in 1..=300 {
    job.skip("copy", item, at(round * 15ms - 10ms))
    job.report("copy", item, at(round * 15ms))
  }

  expect item_costs(job, 0.01) and job.fraction().is_near(0.6, 1e-9)
  expect job.outlook(at(4.5s)) is :time_left(left) and left.low <= 4s <= left.high
}

test "where unchanged files are scattered, skipping them gives a high range and reporting doesn't" {
  (skips, low, high) = each((true, 264.86s, 326.34s), (false, 88.26s, 130.55s))
  var job = copy_job(600)
  for second in 0..100 {
    for lag in [10ms, 20ms] {
      now = at(second * 1s + lag)
      if skips { job.skip("copy", item, now) } else { job.report("copy", item, now) }
    }

    job.report("copy", item, at(second * 1s + 1s))
  }

  expect job.fraction().is_near(0.5, 1e-9) and offers_range(job, 100s, low, high)
}

test "a download picks up where it left off" {
  var job = copy_job(1, 1000)
  job.skip("copy", Work { units: 600 }, at(0s))
  for second in 1..=10 { job.report("copy", Work { units: 10 }, at(second * 1s)) }
  expect job.done("copy") == Work { units: 700 } and offers_range(job, 10s, 25s, 38.4s)
  expect job.costs("copy") is some(costs) and is_exactly(costs.per_unit, 0.1)
}

test "skipping the last items completes a job, or leaves it waiting for work" {
  var closed = steady_job(20), open = steady_job(20)
  closed.skip("copy", Work { items: 10 }, at(10s))
  expect closed.is_complete() and closed.outlook(at(10s)) == :complete and closed.fraction() == 1.0

  open.open_total("copy", none)
  open.skip("copy", Work { items: 10 }, at(10s))
  expect open.outlook(at(10s)) == :waiting_for_work
}

test "a skip counts against a standing guess, but has to fit in the declared total" {
  var job = steady_job(60, :open(Work { items: 100 }))
  job.skip("copy", Work { items: 40 }, at(10s))
  expect job.fraction() == 0.5 and offers_range(job, 10s, 41.67s, 60s)
  expect job.skip("copy", Work { items: 11 }, at(10s)) fails :exceeds_total("copy")
  job.close_total("copy")
  expect job.fraction().is_near(5.0 / 6.0, 1e-9) and offers_range(job, 10s, 8.33s, 12s)
}

test "a skip during a pause is just like a report" {
  var job = steady_job(100)
  job.pause(at(10s))
  var reported = copy job
  reported.report("copy", Work { items: 40 }, at(15s))
  job.skip("copy", Work { items: 40 }, at(15s))
  expect job.outlook(at(15s)) == :paused and job.fraction() == 0.5 and job == reported
  job.resume(at(20s))
  expect offers_range(job, 20s, 41.67s, 60s)
}

test "a skip that's refused or empty changes nothing" {
  var job = steady_job(20)
  expect job.skip("copy", Work { items: 11 }, at(10s)) fails :exceeds_total("copy")
  expect job.skip("copy", Work { units: 1 }, at(10s)) fails :exceeds_total("copy")
  expect job.skip("cpoy", item, at(10s)) fails :unknown_stage("cpoy")
  expect job.fraction() == 0.5 and offers_range(job, 10s, 8.33s, 12s)
  job.skip("copy", Work {}, at(35s))
  expect job.outlook(at(41s)) == :stalled(31s)
}

test "a job warms up again after a skip that ends a stall, and keeps its costs" {
  var on_time = steady_job(100), late = steady_job(100)
  on_time.skip("copy", Work { items: 40 }, at(40s))
  expect offers_range(on_time, 40s, 41.67s, 60s)

  late.skip("copy", Work { items: 40 }, at(41s))
  for time in [41s, 42s] {
    expect late.outlook(at(time)) == :warming_up and item_costs(late, 1.0)
    late.report("copy", item, at(time + 1s))
  }

  expect late.outlook(at(43s)) is :time_left(left) and left.low <= 48s <= left.high
}

test "units that are skipped during a long wait for work end no stall" {
  var job = steady_job(10)
  job.open_total("copy", Work { items: 60 })
  job.revise("copy", Work { items: 10, units: 5 }, at(10s))
  job.skip("copy", Work { units: 5 }, at(1h))
  expect offers_range(job, 1h, 41.67s, 60s)
}

test "after an upset, a report is only timed from the skip before it once 50 ms have passed" {
  var job = copy_job(100)
  upset = each(Upset.all)
  match upset {
    :calm => {
      job.pause(at(0s))
      job.resume(at(1h))
    }
    :outage => if each(false, true) {
      job.skip("copy", item, at(1h))
    } else {
      job.report("copy", item, at(1h))
    }
    :pause => {
      job.pause(at(0s))
      job.report("copy", item, at(1h))
      job.resume(at(1h))
    }
    :reopening => {
      job.revise("copy", Work {}, at(0s))
      job.revise("copy", Work { items: 100 }, at(1h))
    }
  }

  job.skip("copy", item, at(1h + 5ms))
  job.report("copy", item, at(1h + 15ms))
  job.skip("copy", item, at(1h + 40ms))
  var early = copy job
  early.report("copy", item, at(1h + 50ms - 1us))
  expect (early.costs("copy") is none) == (upset != :calm)
  job.report("copy", item, at(1h + 50ms))
  expect item_costs(job, 0.01)
}

// Has copied 10 empty files, at one a second, and has yet to verify anything.
fn backup_job(to_copy: Work) -> Job {
  stages = [Stage { name: "copy", total: to_copy }, Stage { name: "verify", total: item }]
  var job = Job(stages, at(0s))
  for second in 1..=10 { job.report("copy", item, at(second * 1s)) }
  job
}

test "skipping in one stage doesn't make another look quick" {
  var job = backup_job(Work { items: 100 })
  job.skip("copy", Work { items: 90 }, at(10s))
  expect offers_range(job, 10s, 50s, 200s)
}

test "a stage that never timed a unit still lends its time once its spare units are skipped" {
  var job = backup_job(Work { items: 10, units: 1000 })
  expect offers_range(job, 10s, 5s, 20s)
  for time in [11s, 12s] {
    job.skip("copy", Work { units: 500 }, at(time))
    expect offers_range(job, time, 5s, 20s)
  }
}

test "a stage that skipped the only file with any units has no time to lend" {
  var job = backup_job(Work { items: 11, units: 1000 })
  expect job.outlook(at(10s)) == :warming_up
  job.skip("copy", Work { items: 1, units: 1000 }, at(10s))
  expect job.outlook(at(10s)) == :warming_up
}

// After an outage, 91 calls arrive at once. One of them may be a skip.
fn job_with_backlog(skipped: Int?) -> Job {
  var job = steady_job(1000)
  for call in 0..=90 {
    now = at(100s + call * 100us)
    if call == skipped { job.skip("copy", item, now) } else { job.report("copy", item, now) }
  }

  for second in 101..=105 { job.report("copy", item, at(second * 1s)) }
  job
}

test "a skip in a backlog leaves the range as a report would" {
  outlook = job_with_backlog(each(0, 10)).outlook(at(105s))
  expect outlook is :time_left(left) and left.low <= 894s <= left.high
  expect outlook == job_with_backlog(none).outlook(at(105s))
}

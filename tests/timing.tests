// Checks which time is timed as work, and which stage is charged for it.
import time_remaining { Job, Stage, Work }
import ./helpers { at, copy_job, item_costs, predicts, steady_job }

test "each stage is charged for the time before its own reports" {
  total = Work { items: 100 }
  var job = Job([Stage { name: "copy", total }, Stage { name: "verify", total }], at(0s))
  expect job.costs("copy") is none and job.costs("cpoy") is none
  for round in 0..5 {
    job.report("copy", Work { items: 1 }, at(round * 4s + 3s))
    job.report("verify", Work { items: 1 }, at(round * 4s + 4s))
  }

  expect item_costs(job, 3.0) and item_costs(job, 1.0, "verify")
}

// Pauses, and time spent complete

test "a pause in the middle of an item doesn't change its cost" {
  var job = steady_job()
  pause = each(0s, 1us, 5s, 1000h)
  job.pause(at(10.4s))
  job.resume(at(10.4s + pause))
  job.report("copy", Work { items: 1 }, at(11s + pause))
  expect item_costs(job, 1.0)
}

test "work that's reported during a pause is counted, but not timed" {
  var job = steady_job()
  job.pause(at(10.5s))
  job.report("copy", Work { items: 50 }, at(1m))
  expect job.outlook(at(1m)) == :paused
  job.resume(at(2m))
  job.report("copy", Work { items: 1 }, at(2m + 1s))
  expect job.done("copy") == Work { items: 61 } and item_costs(job, 1.0)
}

test "units that come in after a job is complete aren't charged for the wait" {
  var job = copy_job(1, 10)
  job.report("copy", Work { items: 1, units: 9 }, at(1s))
  before = job.costs("copy")
  job.report("copy", Work { units: 1 }, at(20s))
  expect job.done("copy") == Work { items: 1, units: 10 } and job.costs("copy") == before
}

// Outages

test "outages don't change the speed" {
  var job = steady_job()
  for time in [1h, 1h + 1s, 2h] { job.report("copy", Work { items: 1 }, at(time)) }
  expect item_costs(job, 1.0)
}

test "two outages in a row aren't taken for slow work" {
  var job = steady_job()
  job.report("copy", Work { items: 1 }, at(3610s))
  for second in 7210..=7220 { job.report("copy", Work { items: 1 }, at(second * 1s)) }
  :time_left(left) = job.outlook(at(7220s)) else panic("the job has warmed up")
  expect left.low <= 78s <= left.high < 100s
  expect item_costs(job, 1.0)
}

test "a report in a pause doesn't make the next outage count as work" {
  var job = steady_job()
  job.pause(at(10s))
  job.report("copy", Work { items: 1 }, at(each(11s, 1h)))
  job.resume(at(1h))
  job.report("copy", Work { items: 1 }, at(2h))
  expect item_costs(job, 1.0)
}

test "stalls on both sides of a report in a pause aren't timed" {
  var job = copy_job(100, 0)
  job.report("copy", Work { items: 1 }, at(1m))
  job.pause(at(1m))
  job.report("copy", Work { items: 1 }, at(2m))
  job.resume(at(2m))
  job.report("copy", Work { items: 1 }, at(3m))
  expect job.costs("copy") is none
}

test "items that all outlast the stall limit are counted, but never timed" {
  var job = copy_job(100, 0)
  for minute in 1..=3 { job.report("copy", Work { items: 1 }, at(minute * 1m)) }
  expect job.done("copy") == Work { items: 3 } and job.costs("copy") is none
  expect job.outlook(at(3m)) == :warming_up
}

// Backlogs

test "a batch that ends an outage isn't taken to have cost nothing" {
  var job = copy_job(1000, 0)
  for time in [10s, 110s] {
    for call in 0..100 { job.report("copy", Work { items: 1 }, at(time + call * 1us)) }
  }

  expect job.outlook(at(111s)) == :warming_up
  job.report("copy", Work { items: 30 }, at(113s))
  expect predicts(job, 114s, 77s, 1.2)
}

test "reports are timed again 50 ms after an outage, however close together they come" {
  var job = copy_job(1000, 0)
  for tick in 0..50 { job.report("copy", Work { items: 1 }, at(1h + tick * 1ms)) }
  expect job.costs("copy") is none
  job.report("copy", Work { items: 1 }, at(1h + 50ms))
  expect item_costs(job, 0.001)
}

test "files that are declared just as they're reported aren't taken to have cost nothing" {
  var job = steady_job()
  job.revise("copy", Work { items: 10 }, at(10s))
  for items in 11..=100 {
    job.revise("copy", Work { items }, at(items * 1s))
    job.report("copy", Work { items: 1 }, at(items * 1s + 1us))
  }

  expect item_costs(job, 1.0)
}

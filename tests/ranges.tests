// Checks the range that a job of one stage is offered.
import time_remaining { Work }
import ./helpers { at, copy_job, offers_range, predicts, steady_job }

// What the work costs

test "a steady job gets a narrow range, which follows its totals" {
  var job = steady_job()
  expect predicts(job, 10s, 90s, 1.21)
  job.revise("copy", Work { items: 1010 }, at(10s))
  expect predicts(job, 10s, 1000s, 1.21)
}

test "many tiny files are predicted to take longer than their bytes suggest" {
  // A file costs 20 ms and a megabyte 10 ms, so by bytes alone there would be a second left.
  var job = copy_job(10_030, 3_100_000_000), now = 0s
  for i in 0..30 {
    megabytes = 50 + i % 3 * 50
    now += 20ms + megabytes * 10ms
    job.report("copy", Work { items: 1, units: megabytes * 1_000_000 }, at(now))
  }

  expect predicts(job, now, 201s, 1.2)
}

test "a file and its bytes may be reported in two calls, a moment apart" {
  var job = copy_job(10_030, 3_100_000_000), now = 0s
  for i in 0..30 {
    megabytes = 50 + i % 3 * 50
    now += 20ms + megabytes * 10ms
    job.report("copy", Work { items: 1 }, at(now))
    job.report("copy", Work { units: megabytes * 1_000_000 }, at(now + 1us))
  }

  expect predicts(job, now, 201s, 1.2)
}

test "a single large file is predicted before any item is done" {
  var job = copy_job(1, 1000)
  for tick in 1..=100 { job.report("copy", Work { units: 1 }, at(tick * 100ms)) }
  expect predicts(job, 10s, 90s, 1.2)
}

test "a download's slow start is its overhead, and isn't charged to its bytes" {
  var job = copy_job(1, 100)
  ticks = each(10, 50, 90)
  for tick in 1..=ticks { job.report("copy", Work { units: 1 }, at(5s + tick * 100ms)) }
  expect job.outlook(at(5s + ticks * 100ms)) is :time_left(left)
    and left.low <= (100 - ticks) * 100ms <= left.high
}

test "empty files say nothing about the bytes that are left" {
  var job = copy_job(100, 1_000_000)
  for second in 1..=10 { job.report("copy", Work { items: 1 }, at(second * 1s)) }
  expect job.outlook(at(10s)) == :warming_up
}

test "a stage whose bytes were never timed still predicts its own empty files" {
  var job = copy_job(101, 1000)
  job.report("copy", Work { items: 1, units: 1000 }, at(1h))  // This ends an outage.
  for second in 1..=10 { job.report("copy", Work { items: 1 }, at(1h + second * 1s)) }
  expect predicts(job, 1h + 10s, 90s, 1.21)
}

test "the range stretches to cover a change of speed, either way" {
  gap = each(100ms, 900ms)
  var job = copy_job(1000, 0)
  for i in 1..=600 { job.report("copy", Work { items: 1 }, at(i * 300ms)) }
  for i in 1..=300 { job.report("copy", Work { items: 1 }, at(180s + i * gap)) }

  now = 180s + 300 * gap
  expect predicts(job, now, 100 * gap, 4.0)
  expect predicts(job, now, now / 9, 4.0)  // This is at the average pace.
}

test "a job of the largest size gets the longest time" {
  var job = copy_job(Int.max_value(), Int.max_value())
  job.report("copy", Work { items: 1, units: 1 }, at(10s))
  expect job.outlook(at(10s)) is :time_left(left) and left.high == Int.max_value() * 1s
}

// Between reports

test "between reports, the low end counts down and the high end stays" {
  job = steady_job()
  :time_left(first) = job.outlook(at(10s)) else panic("the job has warmed up")
  expect offers_range(job, 17s, first.low - 7s, first.high)
}

test "an overdue job counts down to zero and no further, and then stalls" {
  var job = steady_job()
  job.revise("copy", Work { items: 11 }, at(10s))
  expect job.outlook(at(40s)) is :time_left(left) and left.low == 0s and left.high >= 1s
  expect job.outlook(at(40s + 1us)) is :stalled(_)
}

test "a short pause leaves the estimate as it was" {
  var job = steady_job()
  before = job.outlook(at(11s))
  job.pause(at(11s))
  job.resume(at(31s))
  expect job.outlook(at(31s)) == before
}

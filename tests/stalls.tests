// Checks when a job is stalled, and when it has warmed up.
import time_remaining { Options, Work }
import ./helpers { at, copy_job, item_costs, offers_range, predicts, steady_job }

// When a job is stalled

test "a job stalls just after the limit, and recovers when it advances" {
  var job = copy_job(9, 90)
  expect job.outlook(at(30s)) == :warming_up
  expect job.outlook(at(30s + 1us)) == :stalled(30s + 1us)
  job.report("copy", Work { units: 1 }, at(40s))
  expect job.outlook(at(70s)) is not :stalled(_)
  expect job.outlook(at(71s)) == :stalled(31s)
}

test "empty reports, revisions and needless resumes don't hide a stall" {
  var job = copy_job(9, 90)
  job.report("copy", Work {}, at(20s))
  job.revise("copy", Work { items: 10, units: 100 }, at(25s))
  job.resume(at(28s))
  expect job.outlook(at(31s)) == :stalled(31s)
}

test "only the time outside pauses counts toward a stall" {
  var job = copy_job(9, 90)
  job.pause(at(20s))
  job.pause(at(30m))
  expect job.outlook(at(40m)) == :paused
  job.resume(at(1h))
  expect job.outlook(at(1h + 10s)) == :warming_up
  expect job.outlook(at(1h + 11s)) == :stalled(31s)
}

test "a complete job never stalls, and isn't stalled when it's reopened" {
  var job = copy_job(1, 0)
  job.report("copy", Work { items: 1 }, at(1s))
  expect job.outlook(at(1h)) == :complete
  job.revise("copy", Work { items: 2 }, at(1h))
  expect job.outlook(at(1h)) == :warming_up
  expect job.outlook(at(1h + 31s)) == :stalled(31s)
}

test "a report that arrives out of order counts at the latest time" {
  var job = copy_job(9, 90)
  job.report("copy", Work { items: 1 }, at(10s))
  job.report("copy", Work { items: 1 }, at(5s))
  expect job.outlook(at(41s)) == :stalled(31s)
}

test "a resume that arrives out of order counts at the time of its pause" {
  var job = steady_job()
  job.pause(at(20s))
  job.resume(at(15s))
  expect offers_range(job, 15s, 65s, 108s) and offers_range(job, 40s, 45s, 108s)
  expect job.outlook(at(41s)) == :stalled(31s)
}

test "a caller's stall limit decides when a job is stalled, and which reports are timed" {
  stall_limit = each(1ms, 5s, 1h)
  var job = copy_job(100, 0, Options { stall_limit, warm_up: 1us })
  job.report("copy", Work { items: 1 }, at(stall_limit))
  expect job.outlook(at(stall_limit * 2)) is :time_left(_)
  expect job.outlook(at(stall_limit * 2 + 1us)) == :stalled(stall_limit + 1us)
  job.report("copy", Work { items: 1 }, at(stall_limit * 2 + 1us))
  expect item_costs(job, stall_limit.float_seconds())
}

// The first warm-up

test "a job warms up until enough work has been timed" {
  var job = copy_job(100, 0)
  job.report("copy", Work { items: 1 }, at(2s - 1us))
  expect job.outlook(at(5s)) == :warming_up
  job.report("copy", Work { items: 1 }, at(2s))
  expect job.outlook(at(2s)) is :time_left(_)
}

test "a warm-up ends on time, even if its seconds don't add up exactly as floats" {
  var job = copy_job(100, 0)
  for tick in 1..=10 { job.report("copy", Work { items: 1 }, at(tick * 200ms)) }
  expect job.outlook(at(2s)) is :time_left(_)
}

test "a caller's warm-up is obeyed" {
  warm_up = each(2us, 500ms, 20s)
  var job = copy_job(100, 0, Options { warm_up })
  job.report("copy", Work { items: 1 }, at(warm_up - 1us))
  expect job.outlook(at(warm_up)) == :warming_up
  job.report("copy", Work { items: 1 }, at(warm_up))
  expect job.outlook(at(warm_up)) is :time_left(_)
}

// Warming up again

test "after outages, a job warms up again" {
  var job = steady_job()
  for time in [3610s, 7210s, 7211s] {
    job.report("copy", Work { items: 1 }, at(time))
    expect job.outlook(at(time)) == :warming_up
  }

  job.report("copy", Work { items: 1 }, at(7212s))
  expect predicts(job, 7212s, 86s, 1.2)
}

test "a job only warms up again if its silence was over the stall limit" {
  var on_time = steady_job(), late = steady_job()
  on_time.report("copy", Work { items: 1 }, at(40s))
  expect on_time.outlook(at(40s)) is :time_left(_)
  expect on_time.costs("copy") is some(costs) and costs.per_item.low.is_near(40.0 / 11.0, 1e-9)

  late.report("copy", Work { items: 1 }, at(40.001s))
  expect late.outlook(at(40.001s)) == :warming_up and item_costs(late, 1.0)
}

test "a job warms up again after a stall that ends in a pause, but not after the pause alone" {
  (paused_at, has_stalled) = each((50s, true), (10s, false))
  var job = steady_job()
  job.pause(at(paused_at))
  job.report("copy", Work { items: 1 }, at(51s))
  job.resume(at(52s))
  for time in [52s, 53s] {
    outlook = job.outlook(at(time))
    expect if has_stalled { outlook == :warming_up } else { outlook is :time_left(_) }
    job.report("copy", Work { items: 1 }, at(time + 1s))
  }

  expect predicts(job, 54s, 87s, 1.2)
}

test "a job warms up again after a stall that a revision ends, but not after being complete" {
  (completed_at, has_stalled) = each((50s, true), (40s, false))
  var job = steady_job()
  job.revise("copy", Work { items: 10, units: 1 }, at(completed_at))
  if each(false, true) { job.report("copy", Work { units: 1 }, at(30m)) }
  done = job.done("copy") else panic("there's such a stage")
  job.revise("copy", Work { ..done, items: 100 }, at(1h))
  job.report("copy", Work { items: 1 }, at(1h + 1s))
  outlook = job.outlook(at(1h + 1s))
  expect if has_stalled { outlook == :warming_up } else { outlook is :time_left(_) }

  job.report("copy", Work { items: 1 }, at(1h + 2s))
  expect predicts(job, 1h + 2s, 88s, 1.2)
}

test "items that come to outlast the stall limit aren't offered the old speed" {
  var job = copy_job(100, 100_000)
  for second in 1..=10 {
    job.report("copy", Work { items: 1, units: 1000 }, at(second * 1s))
  }

  before = job.costs("copy")
  calls: List<Work> =
    each([Work { items: 1, units: 1000 }], [Work { units: 1000 }, Work { items: 1 }])
  for minute in 1..=10 {
    for index, call in calls {
      now = at(10s + minute * 1m + index * 10us)
      job.report("copy", call, now)
      expect job.outlook(now) == :warming_up and job.costs("copy") == before
    }
  }
}

// Two items come 0.3 s apart, once a minute.
const pair_times: List<Duration> = List.filled_by(20, i => (i / 2 + 1) * 1m + i % 2 * 300ms)

test "scraps of work between stalls don't add up to a warm-up" {
  var job = copy_job(100, 0)
  for time in pair_times {
    job.report("copy", Work { items: 1 }, at(time))
    expect job.outlook(at(time)) == :warming_up
  }
}

test "a higher stall limit gets slow work an estimate" {
  var job = copy_job(100, 0, Options { stall_limit: 120s })
  for time in pair_times { job.report("copy", Work { items: 1 }, at(time)) }
  expect job.outlook(at(600.3s)) is :time_left(left) and left.low <= 2400s <= left.high
}

test "after a long pause, no time is offered until the job advances" {
  var job = steady_job()
  job.pause(at(10s))
  job.resume(at(1h))
  expect job.outlook(at(1h)) == :warming_up
  job.report("copy", Work { items: 1 }, at(1h + 1s))
  expect predicts(job, 1h + 1s, 89s, 1.2)
}

import ./tests/helpers { at, copy_job, item_costs, offers_range, predicts, steady_job }

test "a job is complete when the items of every stage are done" {
  var job = Job(
    [
      Stage { name: "copy", total: Work { items: 2, units: 100 } },
      Stage { name: "verify", total: Work { items: 1 } },
    ],
    at(0s),
  )

  job.report("verify", Work { items: 1 }, at(1s))
  job.report("copy", Work { items: 1, units: 100 }, at(1s))
  expect not job.is_complete()
  job.report("copy", Work { items: 1 }, at(1s))
  expect job.is_complete()
}

test "a job is complete even if its items were smaller than declared" {
  var job = copy_job(1, 100)
  job.report("copy", Work { items: 1, units: 60 }, at(1s))
  expect job.is_complete()
}

test "a job with nothing to do is complete" {
  expect Job([], at(0s)).is_complete() and copy_job(0, 0).is_complete()
}

test "revising a total can reopen a job, or complete it" {
  var job = copy_job(1, 10)
  job.report("copy", Work { items: 1, units: 10 }, at(1s))
  job.revise("copy", Work { items: 3, units: 30 }, at(1s))
  expect not job.is_complete()
  expect job.done("copy") == Work { items: 1, units: 10 }
  expect job.total("copy") == Work { items: 3, units: 30 }
  job.revise("copy", Work { items: 1, units: 10 }, at(1s))
  expect job.is_complete()
}

test "stages need different names, and items for their units" {
  stage = Stage { name: "copy", total: Work { items: 1 } }
  expect Job([stage, stage], at(0s)) fails :duplicate_stage("copy")
  expect copy_job(0, 5) fails :units_without_items("copy")
}

test "a call that's refused changes nothing" {
  var job = copy_job(2, 10)
  job.report("copy", Work { units: 5 }, at(1s))
  before = job
  expect job.report("cpoy", Work { items: 1 }, at(1s)) fails :unknown_stage("cpoy")
  expect job.report("copy", Work { items: 3 }, at(1s)) fails :exceeds_total("copy")
  expect job.report("copy", Work { units: Int.max_value() }, at(1s)) fails :exceeds_total("copy")
  expect job.revise("cpoy", Work { items: 1 }, at(1s)) fails :unknown_stage("cpoy")
  expect job.revise("copy", Work { items: 2, units: 4 }, at(1s)) fails :exceeds_total("copy")
  expect job.revise("copy", Work { units: 10 }, at(1s)) fails :units_without_items("copy")
  expect job == before
  expect job.done("cpoy") is none and job.total("cpoy") is none
}

test "a refusal says what's wrong, and with which stage" {
  expect "{Refusal.duplicate_stage("copy")}" == "two stages are named copy"
  expect "{Refusal.unknown_stage("copy")}" == "no stage is named copy"
  expect "{Refusal.units_without_items("copy")}"
    == "stage copy has units, so it needs at least one item"
  expect "{Refusal.exceeds_total("copy")}" == "stage copy would have more work done than its total"
}

test "a job stalls just after the limit, and recovers when it advances" {
  var job = copy_job(9, 90)
  expect job.outlook(at(30s)) == :warming_up
  expect job.outlook(at(30s + 1us)) == :stalled(30s + 1us)
  job.report("copy", Work { units: 1 }, at(40s))
  expect job.outlook(at(70s)) is not :stalled(_)
  expect job.outlook(at(71s)) == :stalled(31s)
}

test "empty reports, revisions and needless resumes don't hide a stall" {
  var job = copy_job(9, 90)
  job.report("copy", Work {}, at(20s))
  job.revise("copy", Work { items: 10, units: 100 }, at(25s))
  job.resume(at(28s))
  expect job.outlook(at(31s)) == :stalled(31s)
}

test "only the time outside pauses counts toward a stall" {
  var job = copy_job(9, 90)
  job.pause(at(20s))
  job.pause(at(30m))
  expect job.outlook(at(40m)) == :paused
  job.resume(at(1h))
  expect job.outlook(at(1h + 10s)) == :warming_up
  expect job.outlook(at(1h + 11s)) == :stalled(31s)
}

test "a complete job never stalls, and isn't stalled when it's reopened" {
  var job = copy_job(1, 0)
  job.report("copy", Work { items: 1 }, at(1s))
  expect job.outlook(at(1h)) == :complete
  job.revise("copy", Work { items: 2 }, at(1h))
  expect job.outlook(at(1h)) == :warming_up
  expect job.outlook(at(1h + 31s)) == :stalled(31s)
}

test "a report that arrives out of order counts at the latest time" {
  var job = copy_job(9, 90)
  job.report("copy", Work { items: 1 }, at(10s))
  job.report("copy", Work { items: 1 }, at(5s))
  expect job.outlook(at(41s)) == :stalled(31s)
}

test "each stage is charged for the time before its own reports" {
  total = Work { items: 100 }
  var job = Job([Stage { name: "copy", total }, Stage { name: "verify", total }], at(0s))
  expect job.costs("copy") is none and job.costs("cpoy") is none
  for round in 0..5 {
    job.report("copy", Work { items: 1 }, at(round * 4s + 3s))
    job.report("verify", Work { items: 1 }, at(round * 4s + 4s))
  }

  expect item_costs(job, 3.0) and item_costs(job, 1.0, "verify")
}

test "a pause in the middle of an item doesn't change its cost" {
  var job = steady_job()
  pause = each(0s, 1us, 5s, 1000h)
  job.pause(at(10.4s))
  job.resume(at(10.4s + pause))
  job.report("copy", Work { items: 1 }, at(11s + pause))
  expect item_costs(job, 1.0)
}

test "work that's reported during a pause is counted, but not timed" {
  var job = steady_job()
  job.pause(at(10.5s))
  job.report("copy", Work { items: 50 }, at(1m))
  expect job.outlook(at(1m)) == :paused
  job.resume(at(2m))
  job.report("copy", Work { items: 1 }, at(2m + 1s))
  expect job.done("copy") == Work { items: 61 } and item_costs(job, 1.0)
}

test "outages don't change the speed" {
  var job = steady_job()
  for time in [1h, 1h + 1s, 2h] { job.report("copy", Work { items: 1 }, at(time)) }
  expect item_costs(job, 1.0)
}

test "a batch that ends an outage isn't taken to have cost nothing" {
  var job = copy_job(1000, 0)
  for time in [10s, 110s] {
    for call in 0..100 { job.report("copy", Work { items: 1 }, at(time + call * 1us)) }
  }

  expect job.outlook(at(111s)) == :warming_up
  job.report("copy", Work { items: 30 }, at(113s))
  expect predicts(job, 114s, 77s, 1.2)
}

test "reports are timed again 50 ms after an outage, however close together they come" {
  var job = copy_job(1000, 0)
  for tick in 0..50 { job.report("copy", Work { items: 1 }, at(1h + tick * 1ms)) }
  expect job.costs("copy") is none
  job.report("copy", Work { items: 1 }, at(1h + 50ms))
  expect item_costs(job, 0.001)
}

test "files that are declared just as they're reported aren't taken to have cost nothing" {
  var job = steady_job()
  job.revise("copy", Work { items: 10 }, at(10s))
  for items in 11..=100 {
    job.revise("copy", Work { items }, at(items * 1s))
    job.report("copy", Work { items: 1 }, at(items * 1s + 1us))
  }

  expect item_costs(job, 1.0)
}

test "a report in a pause doesn't make the next outage count as work" {
  var job = steady_job()
  job.pause(at(10s))
  job.report("copy", Work { items: 1 }, at(each(11s, 1h)))
  job.resume(at(1h))
  job.report("copy", Work { items: 1 }, at(2h))
  expect item_costs(job, 1.0)
}

test "stalls on both sides of a report in a pause aren't timed" {
  var job = copy_job(100, 0)
  job.report("copy", Work { items: 1 }, at(1m))
  job.pause(at(1m))
  job.report("copy", Work { items: 1 }, at(2m))
  job.resume(at(2m))
  job.report("copy", Work { items: 1 }, at(3m))
  expect job.costs("copy") is none
}

test "units that come in after a job is complete aren't charged for the wait" {
  var job = copy_job(1, 10)
  job.report("copy", Work { items: 1, units: 9 }, at(1s))
  before = job.costs("copy")
  job.report("copy", Work { units: 1 }, at(20s))
  expect job.done("copy") == Work { items: 1, units: 10 } and job.costs("copy") == before
}

test "items that all outlast the stall limit are counted, but never timed" {
  var job = copy_job(100, 0)
  for minute in 1..=3 { job.report("copy", Work { items: 1 }, at(minute * 1m)) }
  expect job.done("copy") == Work { items: 3 } and job.costs("copy") is none
  expect job.outlook(at(3m)) == :warming_up
}

test "a job warms up until enough work has been timed" {
  var job = copy_job(100, 0)
  job.report("copy", Work { items: 1 }, at(2s - 1us))
  expect job.outlook(at(5s)) == :warming_up
  job.report("copy", Work { items: 1 }, at(2s))
  expect job.outlook(at(2s)) is :time_left(_)
}

test "a warm-up ends on time, even if its seconds don't add up exactly as floats" {
  var job = copy_job(100, 0)
  for tick in 1..=10 { job.report("copy", Work { items: 1 }, at(tick * 200ms)) }
  expect job.outlook(at(2s)) is :time_left(_)
}

test "a caller's warm-up is obeyed" {
  warm_up = each(2us, 500ms, 20s)
  var job = copy_job(100, 0, Options { warm_up })
  job.report("copy", Work { items: 1 }, at(warm_up - 1us))
  expect job.outlook(at(warm_up)) == :warming_up
  job.report("copy", Work { items: 1 }, at(warm_up))
  expect job.outlook(at(warm_up)) is :time_left(_)
}

test "a caller's warm-up decides when a stage's own speed takes over from its weight" {
  warm_up = each(500ms, 20s)
  total = Work { items: 100 }
  stages = [Stage { name: "scan", total }, Stage { name: "copy", total }]
  var job = Job(stages, at(0s), Options { warm_up })
  job.report("scan", total, at(25s))
  job.report("copy", Work { items: 96 }, at(25s + warm_up - 1us))
  expect offers_range(job, 25s + warm_up, 500ms, 2s)

  job.report("copy", Work { items: 1 }, at(25s + warm_up))
  expect predicts(job, 25s + warm_up, warm_up * 3 / 97, 1.7)
}

test "a caller's stall limit decides when a job is stalled, and which reports are timed" {
  stall_limit = each(1ms, 5s, 1h)
  var job = copy_job(100, 0, Options { stall_limit, warm_up: 1us })
  job.report("copy", Work { items: 1 }, at(stall_limit))
  expect job.outlook(at(stall_limit * 2)) is :time_left(_)
  expect job.outlook(at(stall_limit * 2 + 1us)) == :stalled(stall_limit + 1us)
  job.report("copy", Work { items: 1 }, at(stall_limit * 2 + 1us))
  expect item_costs(job, stall_limit.float_seconds())
}

test "two outages in a row aren't taken for slow work" {
  var job = steady_job()
  job.report("copy", Work { items: 1 }, at(3610s))
  for second in 7210..=7220 { job.report("copy", Work { items: 1 }, at(second * 1s)) }
  :time_left(left) = job.outlook(at(7220s)) else panic("the job has warmed up")
  expect left.low <= 78s <= left.high < 100s
  expect item_costs(job, 1.0)
}

test "after outages, a job warms up again" {
  var job = steady_job()
  for time in [3610s, 7210s, 7211s] {
    job.report("copy", Work { items: 1 }, at(time))
    expect job.outlook(at(time)) == :warming_up
  }

  job.report("copy", Work { items: 1 }, at(7212s))
  expect predicts(job, 7212s, 86s, 1.2)
}

test "items that come to outlast the stall limit aren't offered the old speed" {
  var job = copy_job(100, 100_000)
  for second in 1..=10 {
    job.report("copy", Work { items: 1, units: 1000 }, at(second * 1s))
  }

  before = job.costs("copy")
  calls: List<Work> =
    each([Work { items: 1, units: 1000 }], [Work { units: 1000 }, Work { items: 1 }])
  for minute in 1..=10 {
    for index, call in calls {
      now = at(10s + minute * 1m + index * 10us)
      job.report("copy", call, now)
      expect job.outlook(now) == :warming_up and job.costs("copy") == before
    }
  }
}

// Two items come 0.3 s apart, once a minute.
const pair_times: List<Duration> = List.filled_by(20, i => (i / 2 + 1) * 1m + i % 2 * 300ms)

test "scraps of work between stalls don't add up to a warm-up" {
  var job = copy_job(100, 0)
  for time in pair_times {
    job.report("copy", Work { items: 1 }, at(time))
    expect job.outlook(at(time)) == :warming_up
  }
}

test "a higher stall limit gets slow work an estimate" {
  var job = copy_job(100, 0, Options { stall_limit: 120s })
  for time in pair_times { job.report("copy", Work { items: 1 }, at(time)) }
  expect job.outlook(at(600.3s)) is :time_left(left) and left.low <= 2400s <= left.high
}

test "a job only warms up again if its silence was over the stall limit" {
  var on_time = steady_job(), late = steady_job()
  on_time.report("copy", Work { items: 1 }, at(40s))
  expect on_time.outlook(at(40s)) is :time_left(_)
  expect on_time.costs("copy") is some(costs) and costs.per_item.low.is_near(40.0 / 11.0, 1e-9)

  late.report("copy", Work { items: 1 }, at(40.001s))
  expect late.outlook(at(40.001s)) == :warming_up and item_costs(late, 1.0)
}

test "a job warms up again after a stall that ends in a pause, but not after the pause alone" {
  (paused_at, has_stalled) = each((50s, true), (10s, false))
  var job = steady_job()
  job.pause(at(paused_at))
  job.report("copy", Work { items: 1 }, at(51s))
  job.resume(at(52s))
  for time in [52s, 53s] {
    outlook = job.outlook(at(time))
    expect if has_stalled { outlook == :warming_up } else { outlook is :time_left(_) }
    job.report("copy", Work { items: 1 }, at(time + 1s))
  }

  expect predicts(job, 54s, 87s, 1.2)
}

test "a job warms up again after a stall that a revision ends, but not after being complete" {
  (completed_at, has_stalled) = each((50s, true), (40s, false))
  var job = steady_job()
  job.revise("copy", Work { items: 10, units: 1 }, at(completed_at))
  if each(false, true) { job.report("copy", Work { units: 1 }, at(30m)) }
  done = job.done("copy") else panic("there's such a stage")
  job.revise("copy", Work { ..done, items: 100 }, at(1h))
  job.report("copy", Work { items: 1 }, at(1h + 1s))
  outlook = job.outlook(at(1h + 1s))
  expect if has_stalled { outlook == :warming_up } else { outlook is :time_left(_) }

  job.report("copy", Work { items: 1 }, at(1h + 2s))
  expect predicts(job, 1h + 2s, 88s, 1.2)
}

test "a steady job gets a narrow range, which follows its totals" {
  var job = steady_job()
  expect predicts(job, 10s, 90s, 1.21)
  job.revise("copy", Work { items: 1010 }, at(10s))
  expect predicts(job, 10s, 1000s, 1.21)
}

test "many tiny files are predicted to take longer than their bytes suggest" {
  // A file costs 20 ms and a megabyte 10 ms, so by bytes alone there would be a second left.
  var job = copy_job(10_030, 3_100_000_000), now = 0s
  for i in 0..30 {
    megabytes = 50 + i % 3 * 50
    now += 20ms + megabytes * 10ms
    job.report("copy", Work { items: 1, units: megabytes * 1_000_000 }, at(now))
  }

  expect predicts(job, now, 201s, 1.2)
}

test "a file and its bytes may be reported in two calls, a moment apart" {
  var job = copy_job(10_030, 3_100_000_000), now = 0s
  for i in 0..30 {
    megabytes = 50 + i % 3 * 50
    now += 20ms + megabytes * 10ms
    job.report("copy", Work { items: 1 }, at(now))
    job.report("copy", Work { units: megabytes * 1_000_000 }, at(now + 1us))
  }

  expect predicts(job, now, 201s, 1.2)
}

test "a single large file is predicted before any item is done" {
  var job = copy_job(1, 1000)
  for tick in 1..=100 { job.report("copy", Work { units: 1 }, at(tick * 100ms)) }
  expect predicts(job, 10s, 90s, 1.2)
}

test "a download's slow start is its overhead, and isn't charged to its bytes" {
  var job = copy_job(1, 100)
  ticks = each(10, 50, 90)
  for tick in 1..=ticks { job.report("copy", Work { units: 1 }, at(5s + tick * 100ms)) }
  expect job.outlook(at(5s + ticks * 100ms)) is :time_left(left)
    and left.low <= (100 - ticks) * 100ms <= left.high
}

test "empty files say nothing about the bytes that are left" {
  var job = copy_job(100, 1_000_000)
  for second in 1..=10 { job.report("copy", Work { items: 1 }, at(second * 1s)) }
  expect job.outlook(at(10s)) == :warming_up
}

test "what empty files have cost isn't forgotten while a stage's bytes are still to come" {
  stages = [
    Stage { name: "scan", total: Work { items: 1 } },
    Stage { name: "copy", total: Work { items: 1000, units: 1000 } },
  ]

  var job = Job(stages, at(0s))
  job.report("scan", Work { items: 1 }, at(3s))
  for i in 1..=500 { job.report("copy", Work { items: 1 }, at(3s + i * 1s)) }
  expect predicts(job, 503s, 500s, 1.2)
}

test "a stage that hasn't started is predicted from its weight, and later from its own speed" {
  total = Work { items: 100 }
  var job = Job([Stage { name: "scan", total }, Stage { name: "copy", total, weight: 5 }], at(0s))
  for tick in 1..=100 { job.report("scan", Work { items: 1 }, at(tick * 100ms)) }
  expect predicts(job, 10s, 50s, 2.01)
  for tick in 1..=20 { job.report("copy", Work { items: 1 }, at(10s + tick * 3s)) }
  expect predicts(job, 70s, 240s, 1.2)
}

test "a stage that's predicted from its weight is only given time for the part that's left" {
  total = Work { items: 100 }
  var job = Job([Stage { name: "scan", total }, Stage { name: "copy", total, weight: 4 }], at(0s))
  job.report("scan", total, at(10s))
  expect offers_range(job, 10s, 20s, 80s)

  // This is too quick to warm the stage up, so its weight is still all that there is to go by.
  job.report("copy", Work { items: 75 }, at(11s))
  expect offers_range(job, 11s, 5s, 20s)
}

test "a stage that's under way lends its whole time, done and left, to one that hasn't started" {
  total = Work { items: 100 }
  stages = [Stage { name: "scan", total, weight: 2 }, Stage { name: "copy", total, weight: 200 }]
  var job = Job(stages, at(0s))
  for tick in 1..=50 { job.report("scan", Work { items: 1 }, at(tick * 100ms)) }

  // The scan has taken 5s, and has 5s left, give or take a factor of 1.12.
  expect offers_range(job, 5s, 477.68s, 2125.6s)
}

test "a quick stage that takes turns with a slow one predicts its own time" {
  total = Work { items: 100 }
  var job = Job([Stage { name: "copy", total }, Stage { name: "stamp", total }], at(0s))
  for round in 1..=90 {
    job.report("copy", Work { items: 1 }, at(round * 1s - 10ms))
    job.report("stamp", Work { items: 1 }, at(round * 1s))
    if round == 3 { expect predicts(job, 3s, 97s, 1.5) }
  }

  expect job.outlook(at(90s)) is :time_left(left) and left.low <= 10s <= left.high < 13s
}

test "a quick stage that follows a slow one still rests on its weight" {
  stages = [
    Stage { name: "scan", total: Work { items: 10 } },
    Stage { name: "copy", total: Work { items: 1000 } },
  ]

  var job = Job(stages, at(0s))
  for second in 1..=10 { job.report("scan", Work { items: 1 }, at(second * 1s)) }
  for tick in 1..=100 { job.report("copy", Work { items: 1 }, at(10s + tick * 1ms)) }
  expect offers_range(job, 10.1s, 4.5s, 18s)
}

test "however long its span, a stage rests on its weight if it has no time or no timed units" {
  (stamp_time, units, high) = each((0s, 0, 18s), (10ms, 1000, 180s))
  stages = [
    Stage { name: "copy", total: Work { items: 90 } },
    Stage { name: "stamp", total: Work { items: 100, units } },
  ]

  var job = Job(stages, at(0s)), now = 0s
  for _ in 0..90 {
    now += 1s + stamp_time
    job.report("copy", Work { items: 1 }, at(now - stamp_time))
    job.report("stamp", Work { items: 1 }, at(now))
  }

  expect offers_range(job, now, high / 4, high)
}

test "a quick stage predicts its own time, even if the slow one has none to lend" {
  stages = [
    Stage { name: "copy", total: Work { items: 11, units: 1000 } },
    Stage { name: "stamp", total: Work { items: 110 } },
  ]

  var job = Job(stages, at(0s))
  job.report("copy", Work { items: 1, units: 1000 }, at(1h))  // This ends an outage.
  for round in 1..=10 {
    job.report("copy", Work { items: 1 }, at(1h + round * 1s - 10ms))
    job.report("stamp", Work { items: 1 }, at(1h + round * 1s))
  }

  expect predicts(job, 1h + 10s, 1s, 1.21)
}

test "a stage that finished without being timed doesn't make the others look quick" {
  total = Work { items: 1 }
  var job = Job(["scan", "copy", "verify"].map(name => Stage { name, total }), at(0s))
  job.report("scan", total, at(1h))  // This ends an outage.
  job.report("copy", total, at(1h + 10s))
  expect offers_range(job, 1h + 10s, 5s, 20s)
}

test "a stage whose bytes were never timed doesn't make the others look quick" {
  total = Work { items: 4, units: 1000 }
  var job = Job([Stage { name: "copy", total }, Stage { name: "verify", total }], at(0s))
  for second in 1..=3 { job.report("copy", Work { items: 1 }, at(second * 1s)) }
  job.pause(at(28s))
  job.report("copy", Work { items: 1, units: 1000 }, at(28.1s))
  job.resume(at(40s))
  expect job.outlook(at(40s)) == :warming_up
}

test "a stage whose bytes were never timed still predicts its own empty files" {
  var job = copy_job(101, 1000)
  job.report("copy", Work { items: 1, units: 1000 }, at(1h))  // This ends an outage.
  for second in 1..=10 { job.report("copy", Work { items: 1 }, at(1h + second * 1s)) }
  expect predicts(job, 1h + 10s, 90s, 1.21)
}

test "units that never came leave no time or fraction to a finished stage" {
  stages = [
    Stage { name: "copy", total: Work { items: 2, units: 1000 } },
    Stage { name: "verify", total: Work { items: 1 } },
  ]

  var job = Job(stages, at(0s))
  job.report("copy", Work { items: 2, units: 100 }, at(10s))
  expect job.fraction() == 0.5 and offers_range(job, 10s, 5s, 20s)
}

test "the range stretches to cover a change of speed, either way" {
  gap = each(100ms, 900ms)
  var job = copy_job(1000, 0)
  for i in 1..=600 { job.report("copy", Work { items: 1 }, at(i * 300ms)) }
  for i in 1..=300 { job.report("copy", Work { items: 1 }, at(180s + i * gap)) }

  now = 180s + 300 * gap
  expect predicts(job, now, 100 * gap, 4.0)
  expect predicts(job, now, now / 9, 4.0)  // This is at the average pace.
}

test "between reports, the low end counts down and the high end stays" {
  job = steady_job()
  :time_left(first) = job.outlook(at(10s)) else panic("the job has warmed up")
  expect offers_range(job, 17s, first.low - 7s, first.high)
}

test "stages that are each too short to warm up still add up to an estimate" {
  var job = Job(List.filled_by(10, i => Stage { name: "{i}", total: Work { items: 1 } }), at(0s))
  for i in 0..4 { job.report("{i}", Work { items: 1 }, at((i + 1) * 1s)) }
  expect predicts(job, 4s, 6s, 2.01)
}

test "an overdue job counts down to zero and no further, and then stalls" {
  var job = steady_job()
  job.revise("copy", Work { items: 11 }, at(10s))
  expect job.outlook(at(40s)) is :time_left(left) and left.low == 0s and left.high >= 1s
  expect job.outlook(at(40s + 1us)) is :stalled(_)
}

test "a short pause leaves the estimate as it was" {
  var job = steady_job()
  before = job.outlook(at(11s))
  job.pause(at(11s))
  job.resume(at(31s))
  expect job.outlook(at(31s)) == before
}

test "after a long pause, no time is offered until the job advances" {
  var job = steady_job()
  job.pause(at(10s))
  job.resume(at(1h))
  expect job.outlook(at(1h)) == :warming_up
  job.report("copy", Work { items: 1 }, at(1h + 1s))
  expect predicts(job, 1h + 1s, 89s, 1.2)
}

test "a job of the largest size gets the longest time" {
  var job = copy_job(Int.max_value(), Int.max_value())
  job.report("copy", Work { items: 1, units: 1 }, at(10s))
  expect job.outlook(at(10s)) is :time_left(left) and left.high == Int.max_value() * 1s
}

test "the fraction follows the weights, and leaves out stages with no work" {
  stages = [
    Stage { name: "scan", total: Work { items: 1 } },
    Stage { name: "copy", total: Work { items: 2 }, weight: 3 },
    Stage { name: "delete", total: Work {}, weight: 50 },
  ]

  var job = Job(stages, at(0s))
  expect job.fraction() == 0.0
  job.report("scan", Work { items: 1 }, at(1s))
  expect job.fraction() == 0.25
  job.report("copy", Work { items: 1 }, at(2s))
  expect job.fraction() == 0.625
  job.revise("copy", Work { items: 4 }, at(2s))
  expect job.fraction() == 0.4375
}

test "the fraction counts time, and not items or bytes" {
  // An item costs a second, and so do 100 units. The job takes 200 seconds.
  var job = copy_job(50, 15_000), now = 0s
  for units in [100, 900, 300, 1200, 0] {
    now += 1s + units * 10ms
    job.report("copy", Work { items: 1, units }, at(now))
  }

  expect job.fraction().is_near(30.0 / 200.0, 1e-6)
}

test "while the costs are in doubt, the fraction is the lowest that they allow" {
  // The files so far are all alike, so either cost might explain the time, if any has passed. They
  // are a tenth of the items, and either a hundredth or half of the units.
  (units, lowest) = each((10, 0.01), (500, 0.1))
  gap = each(0s, 1s)
  var job = copy_job(100, 10_000)
  for i in 1..=10 { job.report("copy", Work { items: 1, units }, at(i * gap)) }
  expect job.fraction().is_near(lowest, 1e-9)
}

test "a stage with no units shows its items done, even before any are timed" {
  var job = copy_job(4, 0)
  job.report("copy", Work { items: 1 }, at(0s))
  expect job.costs("copy") is none and job.fraction() == 0.25
}

test "the fraction is held level when newer costs would lower it, until a revision" {
  // Only items seem to cost anything at first, but then the units turn out to be slow.
  var job = copy_job(10, 1000)
  for i in 1..=5 {
    job.report("copy", Work { items: 1, units: i % 2 }, at(i * 1s))
  }

  before = job.fraction()
  job.report("copy", Work { items: 1, units: 10 }, at(25s))
  expect before > 0.49 and job.fraction() == before
  job.close_total("copy")  // It's closed already, so this does nothing.
  expect job.fraction() == before
  job.revise("copy", Work { items: 10, units: 1000 }, at(25s))
  expect job.fraction() < 0.1
}

test "the fraction stays under 1 while one item is left, however small its part" {
  var job = copy_job(Int.max_value(), 10)
  job.report("copy", Work { items: Int.max_value() - 1, units: 10 }, at(1s))
  expect job.fraction() == 0.999999
  job.report("copy", Work { items: 1 }, at(1s))
  expect job.fraction() == 1.0
}

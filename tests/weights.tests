// Checks when a stage predicts its own time, and what it's given while it rests on its weight.
import time_remaining { Job, Options, Stage, Work }
import ./helpers { at, offers_range, predicts }

// Which of the two a stage does

test "a stage that hasn't started is predicted from its weight, and later from its own speed" {
  total = Work { items: 100 }
  var job = Job([Stage { name: "scan", total }, Stage { name: "copy", total, weight: 5 }], at(0s))
  for tick in 1..=100 { job.report("scan", Work { items: 1 }, at(tick * 100ms)) }
  expect predicts(job, 10s, 50s, 2.01)
  for tick in 1..=20 { job.report("copy", Work { items: 1 }, at(10s + tick * 3s)) }
  expect predicts(job, 70s, 240s, 1.2)
}

test "a caller's warm-up decides when a stage's own speed takes over from its weight" {
  warm_up = each(500ms, 20s)
  total = Work { items: 100 }
  stages = [Stage { name: "scan", total }, Stage { name: "copy", total }]
  var job = Job(stages, at(0s), Options { warm_up })
  job.report("scan", total, at(25s))
  job.report("copy", Work { items: 96 }, at(25s + warm_up - 1us))
  expect offers_range(job, 25s + warm_up, 500ms, 2s)

  job.report("copy", Work { items: 1 }, at(25s + warm_up))
  expect predicts(job, 25s + warm_up, warm_up * 3 / 97, 1.7)
}

test "a quick stage that takes turns with a slow one predicts its own time" {
  total = Work { items: 100 }
  var job = Job([Stage { name: "copy", total }, Stage { name: "stamp", total }], at(0s))
  for round in 1..=90 {
    job.report("copy", Work { items: 1 }, at(round * 1s - 10ms))
    job.report("stamp", Work { items: 1 }, at(round * 1s))
    if round == 3 { expect predicts(job, 3s, 97s, 1.5) }
  }

  expect job.outlook(at(90s)) is :time_left(left) and left.low <= 10s <= left.high < 13s
}

test "a quick stage that follows a slow one still rests on its weight" {
  stages = [
    Stage { name: "scan", total: Work { items: 10 } },
    Stage { name: "copy", total: Work { items: 1000 } },
  ]

  var job = Job(stages, at(0s))
  for second in 1..=10 { job.report("scan", Work { items: 1 }, at(second * 1s)) }
  for tick in 1..=100 { job.report("copy", Work { items: 1 }, at(10s + tick * 1ms)) }
  expect offers_range(job, 10.1s, 4.5s, 18s)
}

test "however long its span, a stage rests on its weight if it has no time or no timed units" {
  (stamp_time, units, high) = each((0s, 0, 18s), (10ms, 1000, 180s))
  stages = [
    Stage { name: "copy", total: Work { items: 90 } },
    Stage { name: "stamp", total: Work { items: 100, units } },
  ]

  var job = Job(stages, at(0s)), now = 0s
  for _ in 0..90 {
    now += 1s + stamp_time
    job.report("copy", Work { items: 1 }, at(now - stamp_time))
    job.report("stamp", Work { items: 1 }, at(now))
  }

  expect offers_range(job, now, high / 4, high)
}

test "a quick stage predicts its own time, even if the slow one has none to lend" {
  stages = [
    Stage { name: "copy", total: Work { items: 11, units: 1000 } },
    Stage { name: "stamp", total: Work { items: 110 } },
  ]

  var job = Job(stages, at(0s))
  job.report("copy", Work { items: 1, units: 1000 }, at(1h))  // This ends an outage.
  for round in 1..=10 {
    job.report("copy", Work { items: 1 }, at(1h + round * 1s - 10ms))
    job.report("stamp", Work { items: 1 }, at(1h + round * 1s))
  }

  expect predicts(job, 1h + 10s, 1s, 1.21)
}

// The time that a stage is given for its weight

test "a stage that's predicted from its weight is only given time for the part that's left" {
  total = Work { items: 100 }
  var job = Job([Stage { name: "scan", total }, Stage { name: "copy", total, weight: 4 }], at(0s))
  job.report("scan", total, at(10s))
  expect offers_range(job, 10s, 20s, 80s)

  // This is too quick to warm the stage up, so its weight is still all that there is to go by.
  job.report("copy", Work { items: 75 }, at(11s))
  expect offers_range(job, 11s, 5s, 20s)
}

test "what empty files have cost isn't forgotten while a stage's bytes are still to come" {
  stages = [
    Stage { name: "scan", total: Work { items: 1 } },
    Stage { name: "copy", total: Work { items: 1000, units: 1000 } },
  ]

  var job = Job(stages, at(0s))
  job.report("scan", Work { items: 1 }, at(3s))
  for i in 1..=500 { job.report("copy", Work { items: 1 }, at(3s + i * 1s)) }
  expect predicts(job, 503s, 500s, 1.2)
}

test "stages that are each too short to warm up still add up to an estimate" {
  var job = Job(List.filled_by(10, i => Stage { name: "{i}", total: Work { items: 1 } }), at(0s))
  for i in 0..4 { job.report("{i}", Work { items: 1 }, at((i + 1) * 1s)) }
  expect predicts(job, 4s, 6s, 2.01)
}

// The time that the other stages lend

test "a stage that's under way lends its whole time, done and left, to one that hasn't started" {
  total = Work { items: 100 }
  stages = [Stage { name: "scan", total, weight: 2 }, Stage { name: "copy", total, weight: 200 }]
  var job = Job(stages, at(0s))
  for tick in 1..=50 { job.report("scan", Work { items: 1 }, at(tick * 100ms)) }

  // The scan has taken 5s, and has 5s left, give or take a factor of 1.12.
  expect offers_range(job, 5s, 477.68s, 2125.6s)
}

test "a stage that finished without being timed doesn't make the others look quick" {
  total = Work { items: 1 }
  var job = Job(["scan", "copy", "verify"].map(name => Stage { name, total }), at(0s))
  job.report("scan", total, at(1h))  // This ends an outage.
  job.report("copy", total, at(1h + 10s))
  expect offers_range(job, 1h + 10s, 5s, 20s)
}

test "a stage whose bytes were never timed doesn't make the others look quick" {
  total = Work { items: 4, units: 1000 }
  var job = Job([Stage { name: "copy", total }, Stage { name: "verify", total }], at(0s))
  for second in 1..=3 { job.report("copy", Work { items: 1 }, at(second * 1s)) }
  job.pause(at(28s))
  job.report("copy", Work { items: 1, units: 1000 }, at(28.1s))
  job.resume(at(40s))
  expect job.outlook(at(40s)) == :warming_up
}

test "units that never came leave no time or fraction to a finished stage" {
  stages = [
    Stage { name: "copy", total: Work { items: 2, units: 1000 } },
    Stage { name: "verify", total: Work { items: 1 } },
  ]

  var job = Job(stages, at(0s))
  job.report("copy", Work { items: 2, units: 100 }, at(10s))
  expect job.fraction() == 0.5 and offers_range(job, 10s, 5s, 20s)
}

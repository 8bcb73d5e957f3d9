// Follows jobs whose totals aren't known yet.
import time_remaining { Job, Stage, Work }
import ./helpers {
  Upset, at, copy_job, item, item_costs, offers_at_least, offers_range, steady_job,
}

test "a job is only complete once its last open total is closed" {
  var job = Job(["scan", "copy"].map(name => Stage { name, total: item }), at(0s))
  for stage in ["scan", "copy"] {
    expect job.is_open(stage) == false
    job.open_total(stage, none)
    job.report(stage, item, at(1s))
  }

  for stage in ["scan", "copy"] {
    expect job.is_open(stage) == true and not job.is_complete() and job.fraction() < 1.0
    job.close_total(stage)
  }

  expect job.is_complete() and job.fraction() == 1.0
}

test "an open stage's fraction stays where it was until it's closed" {
  var job = steady_job(20, :open(none))
  expect job.fraction() == 0.0
  job.close_total("copy")
  expect job.fraction() == 0.5

  job.open_total("copy", none)
  job.revise("copy", Work { items: 44 }, at(10s))
  job.report("copy", item, at(11s))
  expect job.is_open("copy") == true and job.fraction() == 0.5
  job.close_total("copy")
  expect job.fraction() == 0.25
}

test "opening a total takes a complete job just under 100%" {
  var job = steady_job(10, :open(none))
  job.close_total("copy")
  job.open_total("copy", none)
  expect not job.is_complete() and job.fraction() == 0.999999
}

test "a stage with no work joins the fraction at 0 whenever it's opened" {
  stages = [Stage { name: "scan", total: item }, Stage { name: "copy", total: Work {}, weight: 3 }]
  var job = Job(stages, at(0s))
  job.report("scan", item, at(1s))
  if each(false, true) { job.revise("copy", Work {}, at(1s)) }
  for _ in 0..2 {
    job.open_total("copy", none)
    expect job.fraction() == 0.25
    job.close_total("copy")
    expect job.fraction() == 1.0
  }
}

test "a refused opening or closing changes nothing" {
  guess: Work? = each(none, Work { items: 100 })
  var job = steady_job(20, :open(guess))
  before = job
  expect job.open_total("copy", Work { units: 5 }) fails :units_without_items("copy")
  expect job.open_total("cpoy", none) fails :unknown_stage("cpoy")
  expect job.close_total("cpoy") fails :unknown_stage("cpoy")
  expect job.guess("cpoy") is none and job.guess("copy") == guess
  expect job.is_open("cpoy") is none and job.is_open("copy") == true
  expect job.fraction() == before.fraction() and job.outlook(at(10s)) == before.outlook(at(10s))
}

test "a job that has caught up waits for work, and never stalls" {
  var job = steady_job(10, :open(none))
  now = at(each(10s, 3600s))
  expect job.outlook(now) == :waiting_for_work and not job.is_complete()
  job.pause(now)
  expect job.outlook(now) == :paused
  job.close_total("copy")
  expect job.outlook(now) == :complete and job.fraction() == 1.0
}

test "the clock starts again at the revision that brings more items" {
  var job = steady_job(10, :open(none))
  job.revise("copy", Work { items: 20 }, at(3600s))
  expect job.outlook(at(3600s)) == :warming_up
  expect job.outlook(at(3631s)) == :stalled(31s)
  job.report("copy", item, at(3601s))
  expect item_costs(job, 1.0) and offers_at_least(job, 3601s, 7.56s)
}

// Declares one more item and reports it a little later. Returns whether that changed the costs.
fn times_next_item(edit job: Job, found_at: Duration, length: Duration) -> Bool {
  before = job.costs("copy")
  total = job.total("copy") else panic("there's such a stage")
  job.revise("copy", Work { ..total, items: total.items + 1 }, at(found_at))
  job.report("copy", item, at(found_at + length))
  job.costs("copy") != before
}

test "units that come while the job waits aren't timed, and the next item still is" {
  var job = copy_job(1, 10, openness: :open(none))
  job.report("copy", Work { items: 1, units: 9 }, at(1s))
  before = job.costs("copy")
  job.report("copy", Work { units: 1 }, at(each(2s, 1h)))
  expect job.done("copy") == Work { items: 1, units: 10 } and job.costs("copy") == before
  expect times_next_item(edit job, 1h, 1ms)
}

test "the untimed 50 ms outlast a wait for work" {
  var job = steady_job(11, :open(none))
  upset = each(Upset.all)
  match upset {
    :calm => job.report("copy", item, at(11s))
    :outage => if each(false, true) {
      job.report("copy", item, at(50s))
    } else {
      job.revise("copy", Work { items: 10 }, at(50s))
    }
    :pause => {
      job.pause(at(11s))
      job.report("copy", item, at(11s))
      job.resume(at(11s))
    }
    :reopening => {
      job.report("copy", item, at(11s))
      job.close_total("copy")
      job.open_total("copy", none)
    }
  }

  expect job.outlook(at(1h)) == :waiting_for_work
  expect times_next_item(edit job, 1h, 49ms) == (upset == :calm)
  expect times_next_item(edit job, 2h, 1ms)
}

test "work on an item that's then withdrawn counts toward the untimed 50 ms" {
  var job = steady_job(12, :open(none))
  job.report("copy", item, at(50s))  // This ends a stall.
  job.revise("copy", Work { items: 11 }, at(51s))
  expect times_next_item(edit job, 52s, 1ms)
}

test "an open total gets the low end of the range that closing it would give" {
  var job = copy_job(20, openness: :open(none))
  job.report("copy", item, at(1s))
  expect job.outlook(at(1s)) == :warming_up
  for second in 2..=10 { job.report("copy", item, at(second * 1s)) }
  expect offers_at_least(job, 10s, 8.33s)
  job.close_total("copy")
  expect offers_range(job, 10s, 8.33s, 12s)
}

test "the least time counts down to zero, and a pause withholds it" {
  var job = steady_job(20, :open(none))
  expect offers_at_least(job, 15s, 3.33s) and job.outlook(at(40s)) == :at_least(0s)
  job.pause(at(15s))
  expect job.outlook(at(15s)) == :paused
}

test "a stall withholds the least time until the job has warmed up again" {
  var job = steady_job(20, :open(none))
  expect job.outlook(at(41s)) == :stalled(31s)
  for time in [50s, 51s] {
    job.report("copy", item, at(time))
    expect job.outlook(at(time)) == :warming_up
  }

  job.report("copy", item, at(52s))
  expect offers_at_least(job, 52s, 5.92s)
}

test "the warm-up after a stall is still owed after a wait for work" {
  var job = steady_job(11, :open(none))
  if each(false, true) {
    job.report("copy", item, at(50s))
  } else {
    job.revise("copy", Work { items: 10 }, at(50s))
  }

  job.revise("copy", Work { items: 20 }, at(60s))
  job.report("copy", item, at(61s))
  expect job.outlook(at(61s)) == :warming_up
  job.report("copy", item, at(62s))
  expect job.outlook(at(62s)) is :at_least(_)
}

// Has scanned some of its 10 items, at one a second, and has found nothing to copy yet.
fn scanning_job(scanned: Int) -> Job {
  stages = [
    Stage { name: "scan", total: Work { items: 10 } },
    Stage { name: "copy", total: Work {}, weight: 19, openness: :open(none) },
  ]

  var job = Job(stages, at(0s))
  for second in 1..=scanned { job.report("scan", item, at(second * 1s)) }
  job
}

test "an open stage with no work yet has its part in the fraction, and adds no time" {
  halfway = scanning_job(5)
  expect halfway.fraction() == 0.025 and offers_at_least(halfway, 5s, 3.85s)
  scanned = scanning_job(10)
  expect scanned.fraction() == 0.05 and scanned.outlook(at(10s)) == :waiting_for_work
}

test "an open stage that rests on its weight is only given time for the declared work that's left" {
  var job = scanning_job(10)
  job.revise("copy", Work { items: 100 }, at(10s))
  job.report("copy", Work { items: 80 }, at(11s))
  expect job.fraction() == 0.05 and offers_at_least(job, 11s, 19s)
}

test "a guess takes the total's place until as many items are declared" {
  var job = steady_job(20, :open(Work { items: 100 }))
  expect job.fraction() == 0.1 and offers_range(job, 10s, 75s, 108s)
  expect job.report("copy", Work { items: 11 }, at(10s)) fails :exceeds_total("copy")
  job.revise("copy", Work { items: 99 }, at(10s))
  expect job.fraction() == 0.1 and offers_range(job, 10s, 75s, 108s)
  job.revise("copy", Work { items: 100 }, at(10s))
  expect offers_at_least(job, 10s, 75s)
  job.revise("copy", Work { items: 200 }, at(10s))
  expect job.fraction() == 0.1 and offers_at_least(job, 10s, 158.33s)
  expect job.guess("copy") == Work { items: 100 }
  job.close_total("copy")
  expect job.fraction() == 0.05 and job.guess("copy") is none
}

test "a job can't start with a guess of units but no items" {
  expect copy_job(1, openness: :open(Work { units: 5 })) fails :units_without_items("copy")
}

test "a new guess only moves the fraction back if it stands" {
  var job = steady_job(50, :open(Work { items: 100 }))
  job.open_total("copy", Work { items: 200 })
  expect job.fraction() == 0.05

  guess: Work? = each(none, Work { items: 50 }, Work {})
  job.open_total("copy", guess)
  expect job.guess("copy") == guess and job.is_open("copy") == true
  expect job.fraction() == 0.05 and offers_at_least(job, 10s, 33.33s)
}

test "a guess stands again if the total is revised below it" {
  var job = steady_job(200, :open(Work { items: 100 }))
  expect job.fraction() == 0.0
  job.revise("copy", Work { items: 20 }, at(10s))
  expect job.fraction() == 0.1 and offers_range(job, 10s, 75s, 108s)
}

test "a finished stage that's opened keeps its fraction until a guess stands" {
  var job = steady_job(10)
  job.open_total("copy", none)
  job.revise("copy", Work { items: 20 }, at(10s))
  job.report("copy", item, at(11s))
  expect job.fraction() == 0.999999 and offers_at_least(job, 11s, 7.56s)
  job.open_total("copy", Work { items: 44 })
  expect job.fraction() == 0.25 and offers_range(job, 11s, 27.71s, 39.3s)
}

test "declared units that outgrow a guess add time, but don't move the fraction back" {
  guess = Work { items: 100, units: 1000 }
  var job = copy_job(20, 200, openness: :open(guess))
  for second in 1..=10 {
    job.report("copy", Work { items: 1, units: 10 }, at(second * 1s))
  }

  before = job.fraction()
  expect before.is_near(0.1, 1e-9) and offers_range(job, 10s, 75s, 108s)

  job.revise("copy", Work { items: 21, units: 10_000 }, at(10s))
  job.open_total("copy", guess)  // This guess isn't new.
  expect job.fraction() == before and offers_range(job, 10s, 75s, 1188s)

  job.open_total("copy", Work { ..guess, items: 101 })
  expect job.fraction().is_near(0.01, 1e-9)
}

test "a job that finds and copies one tiny file at a time learns its costs" {
  var job = copy_job(0, openness: :open(Work { items: 1000 }))
  for items in 1..=300 {
    job.revise("copy", Work { items }, at(items * 15ms - 10ms))
    job.report("copy", item, at(items * 15ms))
  }

  expect item_costs(job, 0.01) and job.fraction().is_near(0.3, 1e-9)
  expect job.outlook(at(4.5s)) is :time_left(left) and left.low <= 7s <= left.high
  expect job.outlook(at(34.5s)) == job.outlook(at(4.5s))
  expect job.outlook(at(35s)) == :waiting_for_work
}

test "a waiting job is offered a range once every open total has a standing guess" {
  var job = scanning_job(10)
  job.open_total("copy", Work { items: 500 })
  expect job.fraction() == 0.05 and offers_range(job, 10s, 95s, 380s)
  job.open_total("scan", none)
  expect job.outlook(at(10s)) == :waiting_for_work
}

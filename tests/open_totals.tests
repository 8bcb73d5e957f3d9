// Follows jobs whose totals aren't known yet.
import time_remaining { Job, Stage, Work }

const item = Work { items: 1 }

fn at(offset: Duration) -> MonotonicTime { MonotonicTime.distant_past() + offset }

fn open_job(total: Work) -> Job {
  Job([Stage { name: "copy", total, openness: :open }], at(0s))
}

// Has done 10 items, at one a second.
fn steady_job(items: Int) -> Job {
  var job = open_job(Work { items })
  for second in 1..=10 { job.report("copy", item, at(second * 1s)) }
  job
}

test "a job is only complete once its last open total is closed" {
  var job = Job(["scan", "copy"].map(name => Stage { name, total: item }), at(0s))
  for stage in ["scan", "copy"] {
    expect job.is_open(stage) == false
    job.open_total(stage)
    job.report(stage, item, at(1s))
  }

  for stage in ["scan", "copy"] {
    expect job.is_open(stage) == true and not job.is_complete() and job.fraction() < 1.0
    job.close_total(stage)
  }

  expect job.is_complete() and job.fraction() == 1.0
}

test "an open stage's fraction stays where it was until it's closed" {
  var job = steady_job(20)
  expect job.fraction() == 0.0
  job.close_total("copy")
  expect job.fraction() == 0.5

  job.open_total("copy")
  job.revise("copy", Work { items: 44 }, at(10s))
  job.report("copy", item, at(11s))
  expect job.is_open("copy") == true and job.fraction() == 0.5
  job.close_total("copy")
  expect job.fraction() == 0.25
}

test "opening a total takes a complete job just under 100%" {
  var job = steady_job(10)
  job.close_total("copy")
  job.open_total("copy")
  expect not job.is_complete() and job.fraction() == 0.999999
}

test "a stage with no work joins the fraction at 0 whenever it's opened" {
  stages = [Stage { name: "scan", total: item }, Stage { name: "copy", total: Work {}, weight: 3 }]
  var job = Job(stages, at(0s))
  job.report("scan", item, at(1s))
  if each(false, true) { job.revise("copy", Work {}, at(1s)) }
  for _ in 0..2 {
    job.open_total("copy")
    expect job.fraction() == 0.25
    job.close_total("copy")
    expect job.fraction() == 1.0
  }
}

test "a refused opening or closing changes nothing" {
  var job = steady_job(20)
  before = job
  expect job.open_total("cpoy") fails :unknown_stage("cpoy")
  expect job.close_total("cpoy") fails :unknown_stage("cpoy")
  expect job.is_open("cpoy") is none and job.is_open("copy") == true
  expect job.fraction() == before.fraction() and job.outlook(at(10s)) == before.outlook(at(10s))
}

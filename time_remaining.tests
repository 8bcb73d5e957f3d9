// Checks how a job counts its work, and which calls it refuses. The other topics are in tests/.
import ./tests/helpers { at, copy_job }

test "a job is complete when the items of every stage are done" {
  var job = Job(
    [
      Stage { name: "copy", total: Work { items: 2, units: 100 } },
      Stage { name: "verify", total: Work { items: 1 } },
    ],
    at(0s),
  )

  job.report("verify", Work { items: 1 }, at(1s))
  job.report("copy", Work { items: 1, units: 100 }, at(1s))
  expect not job.is_complete()
  job.report("copy", Work { items: 1 }, at(1s))
  expect job.is_complete()
}

test "a job is complete even if its items were smaller than declared" {
  var job = copy_job(1, 100)
  job.report("copy", Work { items: 1, units: 60 }, at(1s))
  expect job.is_complete()
}

test "a job with nothing to do is complete" {
  expect Job([], at(0s)).is_complete() and copy_job(0, 0).is_complete()
}

test "revising a total can reopen a job, or complete it" {
  var job = copy_job(1, 10)
  job.report("copy", Work { items: 1, units: 10 }, at(1s))
  job.revise("copy", Work { items: 3, units: 30 }, at(1s))
  expect not job.is_complete()
  expect job.done("copy") == Work { items: 1, units: 10 }
  expect job.total("copy") == Work { items: 3, units: 30 }
  job.revise("copy", Work { items: 1, units: 10 }, at(1s))
  expect job.is_complete()
}

test "stages need different names, and items for their units" {
  stage = Stage { name: "copy", total: Work { items: 1 } }
  expect Job([stage, stage], at(0s)) fails :duplicate_stage("copy")
  expect copy_job(0, 5) fails :units_without_items("copy")
}

test "a call that's refused changes nothing" {
  var job = copy_job(2, 10)
  job.report("copy", Work { units: 5 }, at(1s))
  before = job
  expect job.report("cpoy", Work { items: 1 }, at(1s)) fails :unknown_stage("cpoy")
  expect job.report("copy", Work { items: 3 }, at(1s)) fails :exceeds_total("copy")
  expect job.report("copy", Work { units: Int.max_value() }, at(1s)) fails :exceeds_total("copy")
  expect job.revise("cpoy", Work { items: 1 }, at(1s)) fails :unknown_stage("cpoy")
  expect job.revise("copy", Work { items: 2, units: 4 }, at(1s)) fails :exceeds_total("copy")
  expect job.revise("copy", Work { units: 10 }, at(1s)) fails :units_without_items("copy")
  expect job == before
  expect job.done("cpoy") is none and job.total("cpoy") is none
}

test "a refusal says what's wrong, and with which stage" {
  expect "{Refusal.duplicate_stage("copy")}" == "two stages are named copy"
  expect "{Refusal.unknown_stage("copy")}" == "no stage is named copy"
  expect "{Refusal.units_without_items("copy")}"
    == "stage copy has units, so it needs at least one item"
  expect "{Refusal.exceeds_total("copy")}" == "stage copy would have more work done than its total"
}

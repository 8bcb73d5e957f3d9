// Estimates when a job of several weighted stages will finish.

pub module

import ./progress { Progress }
import ./work

pub type Weight = progress.Weight

pub type Count = work.Count

pub type Work = work.Work

// A weight is the stage's expected share of the job's time, relative to the other stages' weights.
pub data Stage { name: Text, total: Work, weight: progress.Weight = 1 }

// Why a call was refused. Each case holds the name of the stage.
pub type Refusal =
  | duplicate_stage(Text)
  | unknown_stage(Text)
  | units_without_items(Text)
  | exceeds_total(Text)

Refusal is Shown {
  fn text(self) -> Text {
    match self {
      :duplicate_stage(name) => "two stages are named {name}"
      :unknown_stage(name) => "no stage is named {name}"
      :units_without_items(name) => "stage {name} has units, so it needs at least one item"
      :exceeds_total(name) => "stage {name} would have more work done than its total"
    }
  }
}

pub type Job { stages: Map<Text, Progress> }

pub fn Job.new(stages: [Stage]) -> Job fails Refusal {
  var by_name = Map<Text, Progress>()
  for stage in stages {
    if by_name.has(stage.name) { fail :duplicate_stage(stage.name) }
    check_total(stage.name, stage.total)
    by_name[stage.name] = Progress(stage.weight, stage.total)
  }

  Job { stages: by_name }
}

// A stage without items counts as finished, so its units would never be waited for.
fn check_total(stage: Str, total: Work) fails Refusal {
  if total.items == 0 and total.units > 0 { fail :units_without_items(stage) }
}

// Adds the work that a stage has finished since its last report. Units may be reported before the
// item that they belong to.
pub fn Job.report(edit self, stage: Str, finished: Work) fails Refusal {
  edit found = @stages.get(stage) else fail :unknown_stage(stage)
  if not finished.fits_in(found.left()) { fail :exceeds_total(stage) }
  found.advance(finished)
}

// Replaces a stage's total, which includes the work that's already done.
pub fn Job.revise(edit self, stage: Str, total: Work) fails Refusal {
  edit found = @stages.get(stage) else fail :unknown_stage(stage)
  check_total(stage, total)
  if not found.done.fits_in(total) { fail :exceeds_total(stage) }
  found.revise(total)
}

// The work that has been reported for a stage, or none if there's no such stage.
pub fn Job.done(self, stage: Str) -> Work? { @stages.get(stage)?.done }

// The work that has been declared for a stage, or none if there's no such stage.
pub fn Job.total(self, stage: Str) -> Work? { @stages.get(stage)?.total }

pub fn Job.is_complete(self) -> Bool { @stages.all((_, stage) => stage.is_finished()) }

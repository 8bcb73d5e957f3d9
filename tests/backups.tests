// Scores the ranges of a simulated backup of two stages, which pauses, outages and revisions
// interrupt.
import random
import time_remaining { Job, Stage, Work }
import ./helpers { at }
import ./simulation {
  Files, Report, Speed, Tally, copy_files, file_sizes, gap_before, jittery_copy, total_of,
  with_jitter,
}

// A backup copies each file and verifies it, either in two passes or a file at a time.
type Order = in_passes | in_turns

table Trouble | has_pauses: Bool | has_outages: Bool | has_revisions: Bool {
  smooth      | false            | false             | false
  pauses      | true             | false             | false
  outages     | false            | true              | false
  revisions   | false            | false             | true
  everything  | true             | true              | true
}

// Verifying takes about a quarter as long as copying, so the weights of 3 and 1 are a little off.
const verify_speed = Speed { per_file: 4ms, per_megabyte: 6ms }

data Step { stage: Text, file: Int, work: Work, length: Duration }

fn steps_of(stage: Str, reports: [Report]) -> List<Step> {
  var steps = List<Step>(), file = 0
  for index, report in reports {
    steps.push(Step { stage, file, work: report.work, length: gap_before(reports, index) })
    file += report.work.items
  }

  steps
}

fn backup_steps(sizes: [Int], order: Order, jitter: F64, edit rng: random.Rng) -> List<Step> {
  copying = jittery_copy(sizes, jitter, edit rng)
  verifying = with_jitter(copy_files(sizes, verify_speed), jitter, edit rng)
  steps = steps_of("copy", copying) + steps_of("verify", verifying)
  if order == :in_turns { steps.sorted_by(step => step.file) } else { steps }
}

// No range can foresee a pause, an outage or more files, so the truth here is the working time
// that the files declared so far still need.
fn time_for(steps: [Step], declared: Int) -> Duration {
  steps.sum(step => if step.file < declared { step.length.micros() } else { 0 }) * 1us
}

type Backup {
  job: Job,
  sizes: List<Int>,
  declared: Int,  // How many of the files the job knows of.
  truth: Duration,
  now: MonotonicTime = at(0s),
  until_look: Duration = 3s,    // The working time until the job is next looked at.
  backlog_left: Duration = 0s,  // The rest of the untimed 50 ms after an outage.
  warm_up_left: Duration = 0s,  // The rest of the warm-up that follows them.
}

fn Backup.new(sizes: [Int], steps: [Step], declared: Int) -> Backup {
  total = total_of(sizes[..declared])
  job = Job([Stage { name: "copy", total, weight: 3 }, Stage { name: "verify", total }], at(0s))
  Backup { job, sizes, declared, truth: time_for(steps, declared) }
}

// Another quarter of the files turns up whenever the known ones are about to run out.
fn Backup.find_files(edit self, steps_left: [Step]) {
  if @declared == @sizes.size or steps_left[0].file <= @declared - 100 { return }
  @declared = min(@declared + @sizes.size.ceil_div(4), @sizes.size)
  for stage in ["copy", "verify"] { @job.revise(stage, total_of(@sizes[..@declared]), @now) }
  @truth = time_for(steps_left, @declared)
}

fn Backup.pause_for(edit self, length: Duration) {
  @job.pause(@now)
  @now += length
  expect @job.outlook(@now) == :paused
  @job.resume(@now)
}

fn Backup.stall_for(edit self, length: Duration) {
  @now += length
  expect @job.outlook(@now) is :stalled(_)
  @backlog_left = 50ms
  @warm_up_left = 2s
}

// Looks at the job once a second while a step is under way, and then counts the step toward any
// warm-up. Looks that were missed in the step before are made at its start.
fn Backup.watch(edit self, step: Step, edit tally: Tally) {
  while @until_look < step.length {
    into_step = max(@until_look, 0s)
    outlook = @job.outlook(@now + into_step)
    if @warm_up_left > 0s {
      expect outlook == :warming_up
    } else {
      tally.look(outlook, @truth - into_step)
    }

    @until_look += 1s
  }

  @backlog_left -= step.length
  if @backlog_left <= 0s { @warm_up_left -= step.length }
}

fn Backup.finish(edit self, step: Step) {
  @now += step.length
  @until_look -= step.length
  @truth -= step.length
  @job.report(step.stage, step.work, @now)
}

fn score_backup(files: Files, order: Order, trouble: Trouble, jitter: F64) -> Tally {
  var tally = Tally()
  for seed in 0..2 {
    var rng = random.new(seed)
    sizes = file_sizes(files, edit rng)
    steps = backup_steps(sizes, order, jitter, edit rng)
    var backup =
      Backup(sizes, steps, if trouble.has_revisions { sizes.size / 2 } else { sizes.size })
    for index, step in steps {
      backup.find_files(steps[index..])
      if trouble.has_pauses and index % 701 == 350 { backup.pause_for(rng.between(1, 100) * 1s) }
      if trouble.has_outages and index % 997 == 500 {
        backup.stall_for(rng.between(31, 600) * 1s)
      } else {
        backup.watch(step, edit tally)
      }

      backup.finish(step)
    }

    expect backup.job.is_complete()
  }

  tally
}

// One huge file is left out, since it has no more files to find, and is verified in a single step.
const many_files: List<Files> = [:shuffled, :small_first, :large_first, :all_alike]

test "a backup's range holds the truth nine times in ten, whatever interrupts it" {
  found = score_backup(each(many_files), each(Order.all), each(Trouble.all), each(0.0, 0.2, 0.7))
  expect found.coverage() >= 0.9
}

// In two passes, the second stage's time rests on its weight for most of the job.
test "a steady backup's range stays narrow, whatever interrupts it" {
  (order, widest) = each((Order.in_turns, 1.3), (Order.in_passes, 3.0))
  expect score_backup(each(many_files), order, each(Trouble.all), 0.0).width() < widest
}

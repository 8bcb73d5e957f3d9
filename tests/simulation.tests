// Simulates copying files at known costs, and scores the ranges that a job is offered.
import random
import time_remaining { Job, Outlook, Stage, TimeLeft, Work }
import ./helpers { Upset, at }

pub const megabyte = 1_000_000

// A cost for generated tests, in the unit that its parameter names.
pub type Cost = Int where 1 <= it <= 10_000

// Mixes of files

pub type Files = shuffled | small_first | large_first | all_alike | one_huge

pub fn file_sizes(files: Files, edit rng: random.Rng) -> List<Int> {
  small = List.filled_by(3000, _ => rng.between(0, 20_000))
  large = List.filled_by(40, _ => rng.between(10 * megabyte, 150 * megabyte))
  match files {
    :shuffled => {
      var sizes = small + large
      rng.shuffle(edit sizes)
      sizes
    }
    :small_first => small + large
    :large_first => large + small
    :all_alike => List.filled(2000, megabyte)
    :one_huge => [5000 * megabyte]
  }
}

pub fn total_of(sizes: [Int]) -> Work { Work { items: sizes.size, units: sizes.sum() } }

// The reports that a copy makes

// How long a worker takes.
pub data Speed { per_file: Duration, per_megabyte: Duration }

pub const usual_speed = Speed { per_file: 20ms, per_megabyte: 20ms }

// A report may be made in a pause that begins at the one before it, or may follow an outage.
pub type CopyUpset = Upset where it != :reopening

// The time is the job's working time so far.
pub data Report { work: Work, time: Duration, upset: CopyUpset = :calm }

// Each file is reported whole.
pub fn copy_files(sizes: [Int], speed: Speed, workers: Size = 1) -> List<Report> {
  copy_in_pieces(sizes, speed, Int.max_value(), workers)
}

// Each worker takes the next file when it's free, opens it, and then reports it in pieces.
pub fn copy_in_pieces(
  sizes: [Int],
  speed: Speed,
  piece_size: Int = megabyte,
  workers: Size = 1,
) -> List<Report> {
  var reports = List<Report>(), begun = List.filled(workers, Work {})
  for size in sizes {
    worker = begun.find_min_by(work => time_for(work, speed)) else panic("there's a worker")
    begun[worker].items += 1
    for piece in pieces_of(size, piece_size) {
      begun[worker].units += piece.units
      reports.push(Report { work: piece, time: time_for(begun[worker], speed) })
    }
  }

  reports.sorted_by(report => report.time)
}

// One worker at the usual speed, who reports pieces of 4 MB.
pub fn jittery_copy(sizes: [Int], jitter: F64, edit rng: random.Rng) -> List<Report> {
  with_jitter(copy_in_pieces(sizes, usual_speed, 4 * megabyte), jitter, edit rng)
}

// The last piece has the file's item.
fn pieces_of(size: Int, piece_size: Int) -> List<Work> {
  count = max(size.ceil_div(piece_size), 1)
  List.filled_by(count, i => Work {
    items: if i == count - 1 { 1 } else { 0 },
    units: min(size - i * piece_size, piece_size),
  })
}

fn time_for(work: Work, speed: Speed) -> Duration {
  work.items * speed.per_file + work.units * speed.per_megabyte / megabyte
}

pub fn end_of(reports: [Report]) -> Duration { reports[reports.size - 1].time }

// The working time between a report and the one before it.
pub fn gap_before(reports: [Report], index: Size) -> Duration {
  reports[index].time - (reports.get(index - 1)?.time else 0s)
}

// Changes to the reports

// The jitter is the standard deviation of the logarithm of each gap's length.
pub fn with_jitter(reports: [Report], jitter: F64, edit rng: random.Rng) -> List<Report> {
  var changed = copy reports, time = 0s
  for index in 0..reports.size {
    seconds = gap_before(reports, index).float_seconds() * (jitter * rng.normal()).exp()
    time += Duration.from_float_seconds(seconds) else panic("a gap takes seconds")
    changed[index].time = time
  }

  changed
}

// Everything after the first few reports takes this percentage of the time that it did.
pub fn with_new_pace(reports: [Report], after: Size, percent: Int) -> List<Report> {
  change = reports[after - 1].time
  reports.map(report => Report {
    ..report,
    time: min(report.time, change) + max(report.time - change, 0s) * percent / 100,
  })
}

// One report comes late. The work either waits for it, or goes on and is reported behind it.
pub fn with_late(reports: [Report], late: Size, delay: Duration, work_waits: Bool) -> List<Report> {
  var changed = copy reports
  for edit report in changed[late..] {
    report.time = if work_waits {
      report.time + delay
    } else {
      max(report.time, reports[late].time + delay)
    }
  }

  changed
}

pub type Calls = single | units_first | item_first

// The calls that report a whole file.
pub fn calls_for(file: Work, calls: Calls) -> List<Work> {
  match calls {
    :single => [file]
    :units_first => [Work { units: file.units }, Work { items: file.items }]
    :item_first => [Work { items: file.items }, Work { units: file.units }]
  }
}

// Each batch of files is reported when it ends, in calls that are a lag apart.
pub fn in_batches(reports: [Report], calls: Calls, batch_size: Int, lag: Duration) -> List<Report> {
  var split = List<Report>()
  for batch in reports.chunks(batch_size) {
    for index, work in batch.flat_map(report => calls_for(report.work, calls)) {
      split.push(Report { work, time: end_of(batch) + index * lag })
    }
  }

  split
}

// Following a copy

// A job that's given its reports as its working time goes by.
pub type Run { pub readonly job: Job, reports: List<Report>, made: Size = 0, lost: Duration = 0s }

pub fn Run.new(reports: [Report]) -> Run {
  total = Work {
    items: reports.sum(report => Int(report.work.items)),
    units: reports.sum(report => Int(report.work.units)),
  }

  Run { job: Job([Stage { name: "copy", total }], at(0s)), reports }
}

fn Run.clock(self, time: Duration) -> MonotonicTime { at(time + @lost) }

pub fn Run.report_next(edit self) {
  Report { work, time, upset } = @reports[@made]
  if upset == :pause { @job.pause(@clock(time - gap_before(@reports, @made))) }
  if upset == :outage { @lost += 60s }
  @job.report("copy", work, @clock(time))
  @made += 1
  if upset == :pause {
    @lost += 5s
    @job.resume(@clock(time))
  }
}

fn Run.outlook_at(edit self, time: Duration) -> Outlook {
  while @made < @reports.size and @reports[@made].time <= time { @report_next() }
  @job.outlook(@clock(time))
}

pub fn Run.range_at(edit self, time: Duration) -> TimeLeft? {
  if @outlook_at(time) is :time_left(left) { left } else { none }
}

pub fn Run.holds_at(edit self, time: Duration, truth: Duration) -> Bool {
  @range_at(time) is some(left) and left.low <= truth <= left.high
}

pub fn Run.is_narrow_at(edit self, time: Duration) -> Bool {
  @range_at(time) is some(left) and left.high * 10 < left.low * 13
}

// Scoring its ranges

pub type Tally { looks: Int = 0, hits: Int = 0, widths: List<F64> = [] }

pub fn Tally.new() -> Tally { Tally {} }

pub fn Tally.look(edit self, outlook: Outlook, truth: Duration) {
  @looks += 1
  :time_left(left) = outlook else return
  if left.low <= truth <= left.high { @hits += 1 }
  @widths.push(left.high.float_seconds() / left.low.float_seconds())
}

// Looks at a copy once a second, from first to last.
pub fn Tally.follow(edit self, reports: [Report], first: Duration, last: Duration) {
  var run = Run(reports)
  for second in first.seconds()..=last.seconds() {
    @look(run.outlook_at(second * 1s), end_of(reports) - second * 1s)
  }
}

// The part of the looks that got a range with the truth in it.
pub fn Tally.coverage(self) -> F64 { F64(@hits) / F64(@looks) }

// The median of high / low.
pub fn Tally.width(self) -> F64 { @widths.sorted_by(width => width)[@widths.size / 2] }

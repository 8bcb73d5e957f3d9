// Follows jobs whose times seem to say more about the two costs than they do.
import random
import time_remaining { Job, Stage, TimeLeft, Work }

const megabyte = 1_000_000

// How long a worker takes.
data Speed { per_file: Duration, per_megabyte: Duration }

// A report may be made in a pause that begins at the one before it, or may follow an outage.
type Upset = calm | pause | outage

// The time is the job's working time so far.
data Report { work: Work, time: Duration, upset: Upset = :calm }

// Each worker takes the next file when it's free, and reports it whole.
fn copy_files(sizes: [Int], speed: Speed, workers: Size = 1) -> List<Report> {
  var reports = List<Report>(), done = List.filled(workers, Work {})
  for size in sizes {
    next = done.find_min_by(work => time_for(work, speed)) else panic("there's a worker")
    done[next] = Work { items: done[next].items + 1, units: done[next].units + size }
    reports.push(Report { work: Work { items: 1, units: size }, time: time_for(done[next], speed) })
  }

  reports.sorted_by(report => report.time)
}

// One worker opens each file, and then reports it in pieces, the last with its item.
fn copy_in_pieces(sizes: [Int], speed: Speed, piece_size: Int = megabyte) -> List<Report> {
  var reports = List<Report>(), begun = Work {}
  for size in sizes {
    begun.items += 1
    for start in 0..size by piece_size {
      units = min(size - start, piece_size)
      begun.units += units
      work = Work { items: if start + units == size { 1 } else { 0 }, units }
      reports.push(Report { work, time: time_for(begun, speed) })
    }
  }

  reports
}

fn time_for(work: Work, speed: Speed) -> Duration {
  work.items * speed.per_file + work.units * speed.per_megabyte / megabyte
}

// Everything after the first few reports takes this percentage of the time that it did.
fn with_new_pace(reports: [Report], after: Size, percent: Int) -> List<Report> {
  change = reports[after - 1].time
  reports.map(report => Report {
    ..report,
    time: min(report.time, change) + max(report.time - change, 0s) * percent / 100,
  })
}

// One report comes late. The work either waits for it, or goes on and is reported behind it.
fn with_late(reports: [Report], late: Size, delay: Duration, work_waits: Bool) -> List<Report> {
  var changed = copy reports
  for edit report in changed[late..] {
    report.time = if work_waits {
      report.time + delay
    } else {
      max(report.time, reports[late].time + delay)
    }
  }

  changed
}

type Calls = item_first | units_first

// Each batch of files is reported when it ends, with two calls for each file.
fn in_two_calls(reports: [Report], calls: Calls, batch_size: Int, lag: Duration) -> List<Report> {
  var split = List<Report>()
  for batch in reports.chunks(batch_size) {
    var time = batch[batch.size - 1].time
    for report in batch {
      item = Work { items: report.work.items }
      units = Work { units: report.work.units }
      for work in if calls == :item_first { [item, units] } else { [units, item] } {
        split.push(Report { work, time })
        time += lag
      }
    }
  }

  split
}

// A job that's given its reports as its working time goes by.
type Run { job: Job, reports: List<Report>, made: Size = 0, lost: Duration = 0s }

fn Run.new(reports: [Report]) -> Run {
  total = Work {
    items: reports.sum(report => Int(report.work.items)),
    units: reports.sum(report => Int(report.work.units)),
  }

  Run { job: Job([Stage { name: "copy", total }], MonotonicTime.distant_past()), reports }
}

fn Run.whole(self) -> Duration { @reports[@reports.size - 1].time }

fn Run.clock(self, time: Duration) -> MonotonicTime { MonotonicTime.distant_past() + time + @lost }

fn Run.report_next(edit self) {
  Report { work, time, upset } = @reports[@made]
  match upset {
    :calm => {}
    :pause => @job.pause(@clock(@reports.get(@made - 1)?.time else 0s))
    :outage => @lost += 60s
  }

  @job.report("copy", work, @clock(time))
  @made += 1
  if upset == :pause {
    @lost += 5s
    @job.resume(@clock(time))
  }
}

fn Run.range_at(edit self, time: Duration) -> TimeLeft? {
  while @made < @reports.size and @reports[@made].time <= time { @report_next() }
  if @job.outlook(@clock(time)) is :time_left(left) { left } else { none }
}

fn Run.holds_at(edit self, time: Duration, truth: Duration) -> Bool {
  @range_at(time) is some(left) and left.low <= truth <= left.high
}

fn Run.is_narrow_at(edit self, time: Duration) -> Bool {
  @range_at(time) is some(left) and left.high * 10 < left.low * 13
}

// The part of the looks, once a second, that get a range with the truth in it.
fn coverage(reports: [Report], first: Duration, last: Duration) -> F64 {
  var run = Run(reports), looks = 0, hits = 0
  for second in first.seconds()..=last.seconds() {
    looks += 1
    if run.holds_at(second * 1s, run.whole() - second * 1s) { hits += 1 }
  }

  F64(hits) / F64(looks)
}

// Whether the fraction is never more than 0.1 above the part of the working time that has gone.
fn keeps_pace(reports: [Report]) -> Bool {
  var run = Run(reports)
  for report in reports {
    run.report_next()
    gone = report.time.float_seconds() / run.whole().float_seconds()
    if run.job.fraction() > gone + 0.1 { return false }
  }

  true
}

const usual_speed = Speed { per_file: 20ms, per_megabyte: 20ms }

fn large_then_tiny() -> List<Int> {
  List.filled_by(40, i => (10 + 37 * i % 140) * megabyte) + List.filled(3000, 1000)
}

test "four workers that report whole files get a range that holds the truth" {
  reports = copy_files(large_then_tiny(), Speed { per_file: 80ms, per_megabyte: 80ms }, workers: 4)
  var run = Run(reports)
  expect run.holds_at(57s, 65.5s)
  expect coverage(reports, 7s, 61s) >= 0.9
}

test "one worker gets a narrow range from the same files" {
  var run = Run(copy_files(large_then_tiny(), usual_speed))
  expect run.holds_at(57s, 65.5s) and run.is_narrow_at(57s)
}

fn growing_then_large() -> List<Int> {
  List.filled_by(3000, i => 1000 + i) + List.filled(40, 80 * megabyte)
}

test "a slowdown among files sorted by size isn't taken for the cost of their bytes" {
  var run = Run(with_new_pace(copy_files(growing_then_large(), usual_speed), 1000, 200))
  expect run.holds_at(58s, 171.9s)
}

test "with no slowdown, the same files get a narrow range" {
  var run = Run(copy_files(growing_then_large(), usual_speed))
  expect run.holds_at(58s, 66.9s) and run.is_narrow_at(58s)
}

test "files that differ by less than the clock can show don't rule out the cost of a byte" {
  sizes = [2900, 2910, 2920, 2930] + List.filled(5, 400 * megabyte)
  reports = copy_files(sizes, Speed { per_file: 2s, per_megabyte: 10ms })
  var run = Run(reports)
  expect coverage(reports, 3s, run.whole()) == 1.0
}

type Order = large_first | small_first | shuffled

test "the range holds the truth nine times in ten, with several workers that report whole files" {
  (order, workers) = (each(Order.all), each(2, 4, 8))
  speed = Speed { per_file: workers * 20ms, per_megabyte: workers * 20ms }
  var covered = 0.0
  for seed in 0..5 {
    var rng = random.new(seed)
    small = List.filled_by(3000, _ => rng.between(0, 20_000))
    large = List.filled_by(40, _ => rng.between(10 * megabyte, 150 * megabyte))
    var sizes = if order == :large_first { large + small } else { small + large }
    if order == :shuffled { rng.shuffle(edit sizes) }
    reports = copy_files(sizes, speed, workers)
    covered += coverage(reports, 7s, reports[reports.size - 1].time) / 5.0
  }

  expect covered >= 0.9
}

type Sorted = growing_evenly | growing_ever_faster | shrinking

// The sorted files take a minute or more, and files of quite another size follow them.
test "the range holds the truth soon after any large change of pace among sorted files" {
  (sizes, sorted) = match each(Sorted.all) {
    :growing_evenly => (growing_then_large(), 3000)
    :growing_ever_faster => {
      (List.filled_by(3000, i => i * i / 100) + List.filled(40, 80 * megabyte), 3000)
    }
    :shrinking => (List.filled_by(60, i => (100 - i) * megabyte) + List.filled(3000, 1000), 60)
  }

  after = sorted * each(1, 2, 5) / 10
  reports = with_new_pace(copy_files(sizes, usual_speed), after, each(25, 50, 150, 200, 400))
  expect coverage(reports, reports[after].time + 15s, reports[reports.size - 1].time) == 1.0
}

const slow_to_open = Speed { per_file: 200ms, per_megabyte: 10ms }

fn alike_then_tiny(megabytes: Int) -> List<Int> {
  List.filled(100, megabytes * megabyte) + List.filled(1000, 1000)
}

test "a pause or an outage partway through a file doesn't hide what an item costs" {
  (pieces, piece, upset) = each((4, 3, Upset.pause), (4, 3, Upset.outage), (10, 0, Upset.outage))
  var reports = copy_in_pieces(alike_then_tiny(pieces), slow_to_open)
  reports[50 * pieces + piece].upset = upset
  var run = Run(reports)
  expect run.holds_at(reports[100 * pieces - 1].time, 200s)
  expect keeps_pace(reports)
}

test "an overhead that went untimed in the first file isn't taken to be small" {
  sizes = [10_000 * megabyte] + List.filled(1000, 1000)
  var reports = copy_in_pieces(sizes, slow_to_open)
  reports[0].upset = each(:pause, :outage)
  var run = Run(reports)
  expect run.holds_at(100s, 200.2s)
  expect keeps_pace(reports)
}

test "a single file still gets a narrow range if its first piece went untimed" {
  var reports = copy_in_pieces([10_000 * megabyte], slow_to_open)
  reports[0].upset = each(:pause, :outage)
  var run = Run(reports)
  expect run.holds_at(50s, 50.2s) and run.is_narrow_at(50s) and run.job.fraction() > 0.49
}

type Cost = Int where 1 <= it <= 10_000
type Pieces = Int where 1 <= it <= 6
type Repeats = Int where 1 <= it <= 12

// Runs of files of one size, and then the last files.
fn sizes_from(runs: [(Pieces, Repeats)], last: [Int] = List.filled(20, 1000)) -> List<Int> {
  runs.flat_map(((pieces, count)) => List.filled(count, pieces * megabyte)) + last
}

test "exact costs are never ruled out, whichever pieces go untimed" (
  item_ms: Cost,
  piece_ms: Cost,
  runs: List<(Pieces, Repeats)>,
  upsets: List<(u8, Upset)>,
) {
  speed = Speed { per_file: item_ms * 1ms, per_megabyte: piece_ms * 1ms }
  var reports = copy_in_pieces(sizes_from(runs), speed)
  for (at, upset) in upsets { reports[Int(at) % reports.size].upset = upset }

  var run = Run(reports)
  for report in reports {
    run.report_next()
    gone = report.time.float_seconds() / run.whole().float_seconds()
    expect run.job.fraction() <= gone + 1e-6

    // No high end can allow for an overhead until one has been timed.
    left = run.range_at(report.time) else continue
    truth = run.whole() - report.time
    expect left.low <= truth and (truth <= left.high or reports[0].upset != :calm)
  }
}

test "overheads whose items went untimed aren't charged to the units" {
  speed = Speed { per_file: 5s, per_megabyte: 100ms }
  var reports = copy_in_pieces(List.filled(8, 2 * megabyte) + List.filled(200, 1000), speed)
  for at in [1, 3, 5, 7, 9, 11, 13, 14] { reports[at].upset = :pause }
  var run = Run(reports)
  expect run.holds_at(reports[15].time, 1000s)
  expect run.job.fraction() < 0.04
}

test "overheads whose items went untimed aren't added up into one" {
  speed = Speed { per_file: 984ms, per_megabyte: 11ms }
  var reports = copy_in_pieces(sizes_from([(6, 3), (6, 12)]), speed)
  for at in [1, 7, 12] { reports[at].upset = :pause }
  var run = Run(reports)
  expect run.holds_at(reports[17].time, run.whole() - reports[17].time)
}

test "one late piece among files that are alike doesn't hide what an item costs" {
  late = 95 * 4 + 1
  delay = each(50ms, 40ms, 100ms, 200ms)
  reports = with_late(copy_in_pieces(alike_then_tiny(4), slow_to_open), late, delay, true)
  var run = Run(reports)
  expect reports[late].time == 23.02s + delay and run.holds_at(23.02s + delay, 201s)
  expect keeps_pace(reports)
}

test "a late piece that holds up the next file's first reports doesn't hide what an item costs" {
  reports = with_late(copy_in_pieces(alike_then_tiny(10), slow_to_open), 157, 300ms, false)
  var run = Run(reports)
  expect run.holds_at(30s, 200s)
  expect keeps_pace(reports)
}

test "reporting each item before its units doesn't make the bytes look free" {
  speed = Speed { per_file: 10ms, per_megabyte: 10ms }
  small = copy_files(List.filled(100, 10 * megabyte), speed)
  large = copy_in_pieces([10_000 * megabyte], speed, 100 * megabyte)
  reports = in_two_calls(small, :item_first, 1, each(0us, 10us))
    + large.map(report => Report { ..report, time: report.time + 11s })
  var run = Run(reports)
  expect run.holds_at(11.5s, 99.5s)
  expect keeps_pace(reports)
}

test "reporting a batch's units before its items doesn't make the items look free" {
  reports = in_two_calls(copy_files(alike_then_tiny(4), slow_to_open), :units_first, 5, 0s)
  var run = Run(reports)
  expect run.holds_at(24s, 200s)
  expect keeps_pace(reports)
}

type Tail = many_tiny | one_huge

// Runs of files of one size, and then work that they say little about.
fn steady_job(runs: [(Pieces, Repeats)], tail: Tail, speed: Speed, is_whole: Bool) -> List<Report> {
  sizes =
    sizes_from(runs, if tail == :many_tiny { List.filled(200, 1000) } else { [200 * megabyte] })
  if is_whole { copy_files(sizes, speed) } else { copy_in_pieces(sizes, speed) }
}

type QuickCost = Int where 1 <= it <= 500

test "no single late report puts the fraction far ahead" (
  item_ms: QuickCost,
  piece_ms: QuickCost,
  runs: List<(Pieces, Repeats)>,
  tail: Tail,
  is_whole: Bool,
  late: u8,
  delay_ms: Cost,
  work_waits: Bool,
) {
  speed = Speed { per_file: item_ms * 1ms, per_megabyte: piece_ms * 1ms }
  on_time = steady_job(runs, tail, speed, is_whole)
  reports = with_late(on_time, Int(late) % on_time.size, delay_ms * 1ms, work_waits)
  var run = Run(reports)
  for report in on_time {
    run.report_next()

    // No fraction can foresee the delay, so this goes by the work that's done.
    done = report.time.float_seconds() / on_time[on_time.size - 1].time.float_seconds()
    expect run.job.fraction() <= done + 0.1
  }
}

type BatchSize = Int where 1 <= it <= 5
type Lag = Int where 0 <= it <= 10

test "no way of reporting files in two calls puts the fraction far ahead" (
  item_ms: QuickCost,
  piece_ms: QuickCost,
  runs: List<(Pieces, Repeats)>,
  tail: Tail,
  calls: Calls,
  batch_size: BatchSize,
  lag_us: Lag,
) {
  speed = Speed { per_file: item_ms * 1ms, per_megabyte: piece_ms * 1ms }
  whole_files = steady_job(runs, tail, speed, is_whole: true)
  expect keeps_pace(in_two_calls(whole_files, calls, batch_size, lag_us * 1us))
}

test "a new kind of file narrows the range once several reports agree on it" {
  sizes = List.filled(100, 1000) + List.filled(20, 500 * megabyte)
  var whole = Run(copy_files(sizes, slow_to_open))
  expect whole.holds_at(25.3s, 98.7s) and not whole.is_narrow_at(25.3s)
  expect whole.holds_at(30.5s, 93.5s) and whole.is_narrow_at(30.5s)

  var in_pieces = Run(copy_in_pieces(sizes, slow_to_open, piece_size: 100_000))
  expect in_pieces.holds_at(25.1s, 98.9s) and in_pieces.is_narrow_at(25.1s)
}

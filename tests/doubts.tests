// Follows jobs whose times seem to say more about the two costs than they do.
import random
import ./helpers { Upset }
import ./simulation {
  Calls, CopyUpset, Cost, Files, Report, Run, Speed, Tally, copy_files, copy_in_pieces, end_of,
  file_sizes, in_batches, megabyte, usual_speed, with_late, with_new_pace,
}

fn coverage(reports: [Report], first: Duration, last: Duration) -> F64 {
  var tally = Tally()
  tally.follow(reports, first, last)
  tally.coverage()
}

// Whether the fraction is never more than 0.1 above the part of the working time that has gone.
fn keeps_pace(reports: [Report]) -> Bool {
  var run = Run(reports)
  for report in reports {
    run.report_next()
    gone = report.time.float_seconds() / end_of(reports).float_seconds()
    if run.job.fraction() > gone + 0.1 { return false }
  }

  true
}

fn large_then_tiny() -> List<Int> {
  List.filled_by(40, i => (10 + 37 * i % 140) * megabyte) + List.filled(3000, 1000)
}

test "four workers that report whole files get a range that holds the truth" {
  reports = copy_files(large_then_tiny(), Speed { per_file: 80ms, per_megabyte: 80ms }, workers: 4)
  var run = Run(reports)
  expect run.holds_at(57s, 65.5s)
  expect coverage(reports, 7s, 61s) >= 0.9
}

test "four workers that report pieces only get a narrow range once the tiny files have begun" {
  speed = Speed { per_file: 80ms, per_megabyte: 80ms }
  var run = Run(copy_in_pieces(large_then_tiny(), speed, workers: 4))
  expect run.range_at(57s) is some(left) and left.low < 5s and 324s < left.high < 325s
  expect run.holds_at(65s, 57.5s) and run.is_narrow_at(65s)
}

test "one worker gets a narrow range from the same files" {
  var run = Run(copy_files(large_then_tiny(), usual_speed))
  expect run.holds_at(57s, 65.5s) and run.is_narrow_at(57s)
}

fn growing_then_large() -> List<Int> {
  List.filled_by(3000, i => 1000 + i) + List.filled(40, 80 * megabyte)
}

test "a slowdown among files sorted by size isn't taken for the cost of their bytes" {
  var run = Run(with_new_pace(copy_files(growing_then_large(), usual_speed), 1000, 200))
  expect run.holds_at(58s, 171.9s)
}

test "with no slowdown, the same files get a narrow range" {
  var run = Run(copy_files(growing_then_large(), usual_speed))
  expect run.holds_at(58s, 66.9s) and run.is_narrow_at(58s)
}

test "files that differ by less than the clock can show don't rule out the cost of a byte" {
  sizes = [2900, 2910, 2920, 2930] + List.filled(5, 400 * megabyte)
  reports = copy_files(sizes, Speed { per_file: 2s, per_megabyte: 10ms })
  expect coverage(reports, 3s, end_of(reports)) == 1.0
}

test "the range holds the truth nine times in ten, with several workers that report whole files" {
  (files, workers) = (each(Files.large_first, :small_first, :shuffled), each(2, 4, 8))
  speed = Speed { per_file: workers * 20ms, per_megabyte: workers * 20ms }
  var covered = 0.0
  for seed in 0..5 {
    var rng = random.new(seed)
    reports = copy_files(file_sizes(files, edit rng), speed, workers)
    covered += coverage(reports, 7s, end_of(reports)) / 5.0
  }

  expect covered >= 0.9
}

type Sorted = growing_evenly | growing_ever_faster | shrinking

// The sorted files take a minute or more, and files of quite another size follow them.
test "the range holds the truth soon after any large change of pace among sorted files" {
  (sizes, sorted) = match each(Sorted.all) {
    :growing_evenly => (growing_then_large(), 3000)
    :growing_ever_faster => {
      (List.filled_by(3000, i => i * i / 100) + List.filled(40, 80 * megabyte), 3000)
    }
    :shrinking => (List.filled_by(60, i => (100 - i) * megabyte) + List.filled(3000, 1000), 60)
  }

  after = sorted * each(1, 2, 5) / 10
  reports = with_new_pace(copy_files(sizes, usual_speed), after, each(25, 50, 150, 200, 400))
  expect coverage(reports, reports[after].time + 15s, end_of(reports)) == 1.0
}

const slow_to_open = Speed { per_file: 200ms, per_megabyte: 10ms }

fn alike_then_tiny(megabytes: Int) -> List<Int> {
  List.filled(100, megabytes * megabyte) + List.filled(1000, 1000)
}

test "a pause or an outage partway through a file doesn't hide what an item costs" {
  (pieces, piece, upset) = each((4, 3, Upset.pause), (4, 3, Upset.outage), (10, 0, Upset.outage))
  var reports = copy_in_pieces(alike_then_tiny(pieces), slow_to_open)
  reports[50 * pieces + piece].upset = upset
  var run = Run(reports)
  expect run.holds_at(reports[100 * pieces - 1].time, 200s)
  expect keeps_pace(reports)
}

test "an overhead that went untimed in the first file isn't taken to be small" {
  sizes = [10_000 * megabyte] + List.filled(1000, 1000)
  var reports = copy_in_pieces(sizes, slow_to_open)
  reports[0].upset = each(:pause, :outage)
  var run = Run(reports)
  expect run.holds_at(100s, 200.2s)
  expect keeps_pace(reports)
}

test "a single file still gets a narrow range if its first piece went untimed" {
  var reports = copy_in_pieces([10_000 * megabyte], slow_to_open)
  reports[0].upset = each(:pause, :outage)
  var run = Run(reports)
  expect run.holds_at(50s, 50.2s) and run.is_narrow_at(50s) and run.job.fraction() > 0.49
}

type Megabytes = Int where 1 <= it <= 6
type Repeats = Int where 1 <= it <= 12

// Runs of files of one size, and then the last files.
fn sizes_from(runs: [(Megabytes, Repeats)], last: [Int] = List.filled(20, 1000)) -> List<Int> {
  runs.flat_map(((size, count)) => List.filled(count, size * megabyte)) + last
}

test "exact costs are never ruled out, whichever pieces go untimed" (
  item_ms: Cost,
  piece_ms: Cost,
  runs: List<(Megabytes, Repeats)>,
  upsets: List<(u8, CopyUpset)>,
) {
  speed = Speed { per_file: item_ms * 1ms, per_megabyte: piece_ms * 1ms }
  var reports = copy_in_pieces(sizes_from(runs), speed)
  for (at, upset) in upsets { reports[Int(at) % reports.size].upset = upset }

  var run = Run(reports)
  for report in reports {
    run.report_next()
    gone = report.time.float_seconds() / end_of(reports).float_seconds()
    expect run.job.fraction() <= gone + 1e-6

    // No high end can allow for an overhead until one has been timed.
    left = run.range_at(report.time) else continue
    truth = end_of(reports) - report.time
    expect left.low <= truth and (truth <= left.high or reports[0].upset != :calm)
  }
}

test "overheads whose items went untimed aren't charged to the units" {
  speed = Speed { per_file: 5s, per_megabyte: 100ms }
  var reports = copy_in_pieces(List.filled(8, 2 * megabyte) + List.filled(200, 1000), speed)
  for at in [1, 3, 5, 7, 9, 11, 13, 14] { reports[at].upset = :pause }
  var run = Run(reports)
  expect run.holds_at(reports[15].time, 1000s)
  expect run.job.fraction() < 0.04
}

test "overheads whose items went untimed aren't added up into one" {
  speed = Speed { per_file: 984ms, per_megabyte: 11ms }
  var reports = copy_in_pieces(sizes_from([(6, 3), (6, 12)]), speed)
  for at in [1, 7, 12] { reports[at].upset = :pause }
  var run = Run(reports)
  expect run.holds_at(reports[17].time, end_of(reports) - reports[17].time)
}

test "one late piece among files that are alike doesn't hide what an item costs" {
  late = 95 * 4 + 1
  delay = each(50ms, 40ms, 100ms, 200ms)
  reports = with_late(copy_in_pieces(alike_then_tiny(4), slow_to_open), late, delay, true)
  var run = Run(reports)
  expect reports[late].time == 23.02s + delay and run.holds_at(23.02s + delay, 201s)
  expect keeps_pace(reports)
}

test "a late piece that holds up the next file's first reports doesn't hide what an item costs" {
  reports = with_late(copy_in_pieces(alike_then_tiny(10), slow_to_open), 157, 300ms, false)
  var run = Run(reports)
  expect run.holds_at(30s, 200s)
  expect keeps_pace(reports)
}

test "reporting each item before its units doesn't make the bytes look free" {
  speed = Speed { per_file: 10ms, per_megabyte: 10ms }
  small = copy_files(List.filled(100, 10 * megabyte), speed)
  large = copy_in_pieces([10_000 * megabyte], speed, 100 * megabyte)
  reports = in_batches(small, :item_first, 1, each(0us, 10us))
    + large.map(report => Report { ..report, time: report.time + 11s })
  var run = Run(reports)
  expect run.holds_at(11.5s, 99.5s)
  expect keeps_pace(reports)
}

test "reporting a batch's units before its items doesn't make the items look free" {
  reports = in_batches(copy_files(alike_then_tiny(4), slow_to_open), :units_first, 5, 0s)
  var run = Run(reports)
  expect run.holds_at(24s, 200s)
  expect keeps_pace(reports)
}

type Tail = many_tiny | one_huge

// Runs of files of one size, and then work that they say little about.
fn copy_runs(
  runs: [(Megabytes, Repeats)],
  tail: Tail,
  speed: Speed,
  is_whole: Bool,
) -> List<Report> {
  sizes =
    sizes_from(runs, if tail == :many_tiny { List.filled(200, 1000) } else { [200 * megabyte] })
  if is_whole { copy_files(sizes, speed) } else { copy_in_pieces(sizes, speed) }
}

type QuickCost = Int where 1 <= it <= 500

test "no single late report puts the fraction far ahead" (
  item_ms: QuickCost,
  piece_ms: QuickCost,
  runs: List<(Megabytes, Repeats)>,
  tail: Tail,
  is_whole: Bool,
  late: u8,
  delay_ms: Cost,
  work_waits: Bool,
) {
  speed = Speed { per_file: item_ms * 1ms, per_megabyte: piece_ms * 1ms }
  on_time = copy_runs(runs, tail, speed, is_whole)
  reports = with_late(on_time, Int(late) % on_time.size, delay_ms * 1ms, work_waits)
  var run = Run(reports)
  for report in on_time {
    run.report_next()

    // No fraction can foresee the delay, so this goes by the work that's done.
    done = report.time.float_seconds() / end_of(on_time).float_seconds()
    expect run.job.fraction() <= done + 0.1
  }
}

type TwoCalls = Calls where it != :single
type SmallBatch = Int where 1 <= it <= 5
type Lag = Int where 0 <= it <= 10

test "no way of reporting files in two calls puts the fraction far ahead" (
  item_ms: QuickCost,
  piece_ms: QuickCost,
  runs: List<(Megabytes, Repeats)>,
  tail: Tail,
  calls: TwoCalls,
  batch_size: SmallBatch,
  lag_us: Lag,
) {
  speed = Speed { per_file: item_ms * 1ms, per_megabyte: piece_ms * 1ms }
  whole_files = copy_runs(runs, tail, speed, is_whole: true)
  expect keeps_pace(in_batches(whole_files, calls, batch_size, lag_us * 1us))
}

test "a new kind of file narrows the range once several reports agree on it" {
  sizes = List.filled(100, 1000) + List.filled(20, 500 * megabyte)
  var whole = Run(copy_files(sizes, slow_to_open))
  expect whole.holds_at(25.3s, 98.7s) and not whole.is_narrow_at(25.3s)
  expect whole.holds_at(30.5s, 93.5s) and whole.is_narrow_at(30.5s)

  var in_pieces = Run(copy_in_pieces(sizes, slow_to_open, piece_size: 100_000))
  expect in_pieces.holds_at(25.1s, 98.9s) and in_pieces.is_narrow_at(25.1s)
}

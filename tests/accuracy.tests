// Runs simulated copies, and scores every range that's offered against the time that was really
// left.
import random
import time_remaining { Job, Options, Seconds, Stage, Weight, Work }
import ./helpers { Upset, at }
import ./simulation {
  Calls, Cost, Files, Tally, calls_for, end_of, file_sizes, jittery_copy, total_of,
}

// Looks from 3 s until just before the end.
fn score(files: Files, jitter: F64) -> Tally {
  var tally = Tally()
  for seed in 0..5 {
    var rng = random.new(seed)
    sizes = file_sizes(files, edit rng)
    reports = jittery_copy(sizes, jitter, edit rng)
    tally.follow(reports, 3s, end_of(reports) - 1us)
  }

  tally
}

test "the range holds the truth at least nine times in ten" {
  expect score(each(Files.all), each(0.0, 0.2, 0.7)).coverage() >= 0.9
}

test "the range is narrow when the speed is steady" {
  expect score(each(Files.all), 0.0).width() < 1.3
}

// Large files alone can't show a small overhead through jitter, so that range has to be wide.
test "the range stays useful with some jitter" {
  expect score(each(:shuffled, :small_first, :all_alike, :one_huge), 0.2).width() < 1.5
}

// Nothing here is noisy, so a range that misses, or a fraction that runs ahead, was too sure.
test "exact costs are never ruled out, in any order of files" (
  item_ms: Cost,
  unit_us: Cost,
  sizes: List<u8>,
) {
  times = sizes.map(size => item_ms * 1ms + Int(size) * unit_us * 1us)
  var whole = 0s, elapsed = 0s
  for time in times { whole += time }

  start = at(0s)
  total = Work { items: sizes.size, units: sizes.sum(size => Int(size)) }
  var job = Job([Stage { name: "copy", total }], start)
  for index, size in sizes {
    elapsed += times[index]
    job.report("copy", Work { items: 1, units: size }, start + elapsed)
    expect job.fraction() <= elapsed.float_seconds() / whole.float_seconds() + 1e-6
    if job.outlook(start + elapsed) is :time_left(left) {
      expect left.low <= whole - elapsed <= left.high
    }
  }
}

// A skip may take any time within the stall limit.
test "exact costs are never ruled out, whichever files are skipped" (
  item_ms: Cost,
  unit_us: Cost,
  files: List<(u8, Cost?)>,
) {
  var now = at(0s)
  total = total_of(files.map(file => Int(file.0)))
  var job = Job([Stage { name: "copy", total }], now)
  var truth = total.items * item_ms * 1ms + total.units * unit_us * 1us
  for (size, skip_ms) in files {
    length = item_ms * 1ms + Int(size) * unit_us * 1us
    truth -= length
    if skip_ms is some(ms) {
      now += ms * 1ms
      job.skip("copy", Work { items: 1, units: size }, now)
    } else {
      now += length
      job.report("copy", Work { items: 1, units: size }, now)
    }

    if job.outlook(now) is :time_left(left) { expect left.low <= truth <= left.high }
  }
}

type FewUnits = Int where 0 <= it <= 2

test "no weight makes a stage's items look quicker than they've been" (
  scan_ms: Cost,
  item_ms: Cost,
  weights: (Weight, Weight),
  sizes: List<FewUnits>,
) {
  var now = at(0s)
  stages = [
    Stage { name: "scan", total: Work { items: 1 }, weight: weights.0 },
    Stage { name: "copy", total: total_of(sizes.map(size => Int(size))), weight: weights.1 },
  ]

  var job = Job(stages, now, Options { warm_up: 1ms })
  now += scan_ms * 1ms
  job.report("scan", Work { items: 1 }, now)
  for index, size in sizes {
    now += item_ms * 1ms
    job.report("copy", Work { items: 1, units: size }, now)
    if job.outlook(now) is :time_left(left) {
      expect left.high >= (sizes.size - 1 - index) * item_ms * 1ms
    }
  }
}

type Rounds = Int where 1 <= it <= 20
type Turns = List<(Cost, Weight)> where 1 <= it.size <= 4

// Each stage does one item in a round, so its reports span at least the rounds after its first.
test "stages that have taken turns for the warm-up get a narrow, true range at any weights" (
  turns: Turns,
  warm_up_rounds: Rounds,
) {
  round_time = turns.sum(turn => Int(turn.0)) * 1ms
  total = Work { items: 40 }
  stages = List.filled_by(turns.size, i => Stage { name: "{i}", total, weight: turns[i].1 })
  var now = at(0s)
  var job = Job(stages, now, Options { warm_up: warm_up_rounds * round_time })
  for round in 1..total.items {
    for index, (item_ms, _) in turns {
      now += item_ms * 1ms
      job.report("{index}", Work { items: 1 }, now)
    }

    if round <= warm_up_rounds { continue }
    truth = (total.items - round) * round_time
    expect job.outlook(now) is :time_left(left)
      and truth / 2 < left.low <= truth <= left.high < truth * 2
  }
}

// The two stages are alike, so the weights are right. Some of the first's files end in a pause.
test "a stage lends its true time or none, whichever of its files were timed" (
  item_ms: Cost,
  unit_ms: Cost,
  files: List<(FewUnits, Bool)>,
) {
  sizes = files.map(file => Int(file.0))
  total = total_of(sizes)
  var now = at(0s), whole = 0s
  stages = [Stage { name: "copy", total }, Stage { name: "verify", total }]
  var job = Job(stages, now, Options { warm_up: 1ms })
  for index, (_, ends_in_pause) in files {
    length = (item_ms + sizes[index] * unit_ms) * 1ms
    now += length
    whole += length
    if ends_in_pause { job.pause(now) }
    job.report("copy", Work { items: 1, units: sizes[index] }, now)
    job.resume(now)
  }

  if job.outlook(now) is :time_left(left) { expect left.low <= whole <= left.high }
}

type Pieces = Int where 1 <= it <= 30

// Each item pays its overhead when it's opened, and then goes in equal pieces.
test "exact costs are never ruled out, at any point inside an item" (
  item_ms: Cost,
  piece_ms: Cost,
  sizes: List<Pieces>,
) {
  var now = at(0s)
  total = Work { items: sizes.size, units: sizes.sum(size => Int(size)) }
  end = now + total.items * item_ms * 1ms + total.units * piece_ms * 1ms
  var job = Job([Stage { name: "copy", total }], now)
  for size in sizes {
    now += item_ms * 1ms
    for piece in 1..=size {
      now += piece_ms * 1ms
      job.report("copy", Work { items: if piece == size { 1 } else { 0 }, units: 1 }, now)
      if job.outlook(now) is :time_left(left) { expect left.low <= end - now <= left.high }
    }
  }
}

// Each download skips the pieces that it already had. It then pays its overhead.
test "exact costs are never ruled out, wherever downloads pick up" (
  item_ms: Cost,
  piece_ms: Cost,
  downloads: List<(Pieces, Pieces)>,
) {
  var now = at(0s)
  total = total_of(downloads.map(((had, needed)) => had + needed))
  var truth = total.items * item_ms * 1ms + total.units * piece_ms * 1ms
  var job = Job([Stage { name: "copy", total }], now)
  for (had, needed) in downloads {
    job.skip("copy", Work { units: had }, now)
    now += item_ms * 1ms
    truth -= (item_ms + had * piece_ms) * 1ms
    for piece in 1..=needed {
      now += piece_ms * 1ms
      truth -= piece_ms * 1ms
      job.report("copy", Work { items: if piece == needed { 1 } else { 0 }, units: 1 }, now)
      if job.outlook(now) is :time_left(left) { expect left.low <= truth <= left.high }
    }
  }
}

type ShortLag = Int where 0 <= it <= 5

// Each batch of files is reported when it ends, in calls that the clock tells apart, or doesn't.
test "exact costs are never ruled out, however a batch is split into calls" (
  item_ms: Cost,
  unit_us: Cost,
  batches: List<List<u8>>,
  calls: Calls,
  lag_us: ShortLag,
) {
  var now = at(0s)
  total = Work { items: 1 << 40, units: 1 << 40 }
  var job = Job([Stage { name: "copy", total }], now, Options { stall_limit: 8760h })
  for batch in batches {
    for size in batch { now += item_ms * 1ms + Int(size) * unit_us * 1us }
    files = batch.map(size => Work { items: 1, units: size })
    parts = files.flat_map(file => calls_for(file, calls)).filter(part => not part.is_empty())
    for index, part in parts {
      job.report("copy", part, now - (parts.size - 1 - index) * lag_us * 1us)
    }

    costs = job.costs("copy") else continue
    expect holds(costs.per_item, F64(item_ms) / 1e3)
    if costs.per_unit is some(range) { expect holds(range, F64(unit_us) / 1e6) }
  }
}

type BatchSize = Int where 1 <= it <= 20

// Every item takes a second, and each batch is reported when it ends. A job that's paused hears of
// one item before it resumes, and one that's complete only hears of a batch as it's reported.
// In a batch that follows an upset, the items at some positions are skipped.
test "nothing that upsets a job makes its work look quicker than it is" (
  batches: List<(Upset, BatchSize)>,
  lag_us: ShortLag,
  positions: List<BatchSize>,
) {
  skipped: List<BatchSize> = if each(false, true) { positions } else { [] }
  var now = at(0s), done = 0
  total = Work { items: 1 << 40 }
  var job = Job([Stage { name: "copy", total }], now)
  for (upset, size) in batches {
    match upset {
      :calm => {}
      :outage => now += 1h
      :pause => job.pause(now)
      :reopening => job.revise("copy", Work { items: done }, now)
    }

    now += size * 1s
    job.revise("copy", total, now)
    for position in 1..=size {
      now += lag_us * 1us
      if upset != :calm and skipped.any(other => other == position) {
        job.skip("copy", Work { items: 1 }, now)
      } else {
        job.report("copy", Work { items: 1 }, now)
      }

      job.resume(now)
    }

    done += size
    if job.costs("copy") is some(costs) { expect costs.per_item.low >= 0.9999 }
  }
}

// Every item takes a second. It may follow an outage, and may be reported in a pause.
test "no run of outages makes work look slower than it is" (items: List<(Bool, Bool, Bool)>) {
  var now = at(0s)
  total = Work { items: 1 << 40 }
  var job = Job([Stage { name: "copy", total }, Stage { name: "verify", total }], now)
  for (is_verified, follows_outage, ends_in_pause) in items {
    stage = if is_verified { "verify" } else { "copy" }
    now += if follows_outage { 1h } else { 1s }
    if ends_in_pause { job.pause(now) }
    job.report(stage, Work { items: 1 }, now)
    job.resume(now)
    if job.costs(stage) is some(costs) { expect costs.per_item.high <= 1.0001 }
  }
}

// A cost's range has no margin of its own, so this allows for rounding.
fn holds(range: Seconds, truth: F64) -> Bool { range.low * 0.9999 <= truth <= range.high * 1.0001 }

// Runs simulated copies, and scores every range that's offered against the time that was really
// left.
import random
import time_remaining { Job, Stage, Work }

const seconds_per_file = 0.02
const seconds_per_byte = 2e-8
const chunk_size = 4_000_000

type Files = shuffled | small_first | large_first | all_alike | one_huge

fn file_sizes(files: Files, edit rng: random.Rng) -> List<Int> {
  small = List.filled_by(3000, _ => rng.between(0, 20_000))
  large = List.filled_by(40, _ => rng.between(10_000_000, 150_000_000))
  match files {
    :shuffled => {
      var sizes = small + large
      rng.shuffle(edit sizes)
      sizes
    }
    :small_first => small + large
    :large_first => large + small
    :all_alike => List.filled(2000, 1_000_000)
    :one_huge => [5_000_000_000]
  }
}

data Report { work: Work, time: Duration }

// The jitter is the standard deviation of the logarithm of each step's time.
fn copy_reports(sizes: [Int], jitter: F64, edit rng: random.Rng) -> List<Report> {
  var reports = List<Report>(), seconds = 0.0
  for index, size in sizes {
    chunks = max(size.ceil_div(chunk_size), 1)
    for chunk in 0..chunks {
      units = min(size - chunk * chunk_size, chunk_size)
      overhead = if chunk == 0 { seconds_per_file } else { 0.0 }
      seconds += (overhead + F64(units) * seconds_per_byte) * (jitter * rng.normal()).exp()
      time = Duration.from_float_seconds(seconds) else panic("a copy takes minutes")
      reports.push(Report {
        work: Work { items: if chunk == chunks - 1 { 1 } else { 0 }, units },
        time,
      })
    }
  }

  reports
}

data Score {
  coverage: F64,  // The part of the looks, once a second, that got a range with the truth in it.
  width: F64,     // The median of high / low.
}

fn score(files: Files, jitter: F64) -> Score {
  var looks = 0, hits = 0, widths = List<F64>()
  for seed in 0..5 {
    var rng = random.new(seed)
    sizes = file_sizes(files, edit rng)
    reports = copy_reports(sizes, jitter, edit rng)
    end = reports[reports.size - 1].time
    start = MonotonicTime.distant_past()
    var job =
      Job([Stage { name: "copy", total: Work { items: sizes.size, units: sizes.sum() } }], start)
    var next_look = 3s
    for report in reports {
      while next_look < report.time {
        looks += 1
        if job.outlook(start + next_look) is :time_left(left) {
          if left.low <= end - next_look <= left.high { hits += 1 }
          widths.push(left.high.float_seconds() / left.low.float_seconds())
        }

        next_look += 1s
      }

      job.report("copy", report.work, start + report.time)
    }
  }

  widths.sort_by(width => width)
  Score { coverage: F64(hits) / F64(looks), width: widths[widths.size / 2] }
}

test "the range holds the truth at least nine times in ten" {
  expect score(each(Files.all), each(0.0, 0.2, 0.7)).coverage >= 0.9
}

test "the range is narrow when the speed is steady" {
  expect score(each(Files.all), 0.0).width < 1.3
}

// Large files alone can't show a small overhead through jitter, so that range has to be wide.
test "the range stays useful with some jitter" {
  expect score(each(:shuffled, :small_first, :all_alike, :one_huge), 0.2).width < 1.5
}

type Cost = Int where 1 <= it <= 10_000

// Nothing here is noisy, so a range that misses, or a fraction that runs ahead, was too sure.
test "exact costs are never ruled out, in any order of files" (
  item_ms: Cost,
  unit_us: Cost,
  sizes: List<u8>,
) {
  times = sizes.map(size => item_ms * 1ms + Int(size) * unit_us * 1us)
  var whole = 0s, elapsed = 0s
  for time in times { whole += time }

  start = MonotonicTime.distant_past()
  total = Work { items: sizes.size, units: sizes.sum(size => Int(size)) }
  var job = Job([Stage { name: "copy", total }], start)
  for index, size in sizes {
    elapsed += times[index]
    job.report("copy", Work { items: 1, units: size }, start + elapsed)
    expect job.fraction() <= elapsed.float_seconds() / whole.float_seconds() + 1e-6
    if job.outlook(start + elapsed) is :time_left(left) {
      expect left.low <= whole - elapsed <= left.high
    }
  }
}

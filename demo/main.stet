// Follows a pretend backup, which copies a few videos and many tiny notes and then verifies them.
// It keeps its own time, so it runs at once. A real program would pass `Clock.monotonic()`.
import time_remaining { Job, Outlook, Stage, Work }

const megabyte = 1_000_000
const note_size = 2000

type Backup { job: Job, start: MonotonicTime, elapsed: Duration = 0s }

// Lets time pass, and prints a line every ten seconds.
fn Backup.wait(edit self, length: Duration) {
  end = @elapsed + length
  var next = @elapsed.round_down(10s) + 10s
  while next <= end {
    @print_status(next)
    next += 10s
  }

  @elapsed = end
}

fn Backup.now(self) -> MonotonicTime { @start + @elapsed }

fn Backup.print_status(self, time: Duration) {
  percent = (@job.fraction() * 100.0).floor().to_fixed(0)
  outlook = describe(@job.outlook(@start + time))
  Console.print("{"{time.seconds()}".pad_start(3)}s {percent.pad_start(3)}%  {outlook}")
}

fn describe(outlook: Outlook) -> Text {
  match outlook {
    :warming_up => "warming up"
    :time_left(left) => "{left.low.round_down(1s)} to {left.high.round_up(1s)} left"
    :at_least(low) => "at least {low.round_down(1s)} left"
    :waiting_for_work => "waiting for work"
    :paused => "paused"
    :stalled(length) => "stalled for {length.round_down(1s)}"
    :complete => "complete"
  }
}

// Opening a file takes 20 ms, and then its bytes go at 100 MB a second.
fn Backup.copy_file(edit self, size: Int) {
  @wait(20ms + size / 100 * 1us)
  @job.report("copy", Work { items: 1, units: size }, @now())
}

fn main() {
  videos = List.filled_by(12, i => (100 + i % 4 * 100) * megabyte)
  total = Work { items: videos.size + 2000, units: videos.sum() + 2000 * note_size }
  stages = [
    Stage { name: "copy", total, weight: 4 },
    Stage { name: "verify", total: Work { items: total.items }, weight: 1 },
  ]

  start = Clock.monotonic()
  var backup = Backup { job: Job(stages, start), start }
  for size in videos { backup.copy_file(size) }

  Console.print("The videos were 99.9% of the bytes. Now the user pauses.")
  backup.job.pause(backup.now())
  backup.wait(15s)
  backup.job.resume(backup.now())
  for _ in 0..1000 { backup.copy_file(note_size) }

  Console.print("The network drops.")
  backup.wait(45s)
  for _ in 0..1000 { backup.copy_file(note_size) }

  Console.print("Another 1000 notes turn up.")
  more = Work { items: total.items + 1000, units: total.units + 1000 * note_size }
  backup.job.revise("copy", more, backup.now())
  backup.job.revise("verify", Work { items: more.items }, backup.now())
  for _ in 0..1000 { backup.copy_file(note_size) }

  for _ in 0..more.items {
    backup.wait(8ms)
    backup.job.report("verify", Work { items: 1 }, backup.now())
  }

  backup.print_status(backup.elapsed)
}

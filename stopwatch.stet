// Measures the time since a job last advanced, with and without its pauses.
//
// Workers that read the clock and then take turns to report can arrive out of order, so a time
// that's earlier than the latest one counts as the latest one.

pub type Stopwatch {
  pub readonly last_advance: MonotonicTime,
  pub readonly latest: MonotonicTime,
  unpaused: Duration,  // The time from last_advance to latest that wasn't in a pause.
  pub readonly is_paused: Bool,
} where unpaused >= 0s and last_advance <= latest

pub fn Stopwatch.new(now: MonotonicTime) -> Stopwatch {
  Stopwatch { last_advance: now, latest: now, unpaused: 0s, is_paused: false }
}

// The time since the last advance, including pauses.
pub fn Stopwatch.clock_time(self, now: MonotonicTime) -> Duration {
  max(now, @latest) - @last_advance
}

// The time since the last advance, leaving out pauses.
pub fn Stopwatch.working_time(self, now: MonotonicTime) -> Duration {
  if @is_paused or now <= @latest { @unpaused } else { @unpaused + (now - @latest) }
}

pub fn Stopwatch.set_paused(edit self, is_paused: Bool, now: MonotonicTime) {
  @unpaused = @working_time(now)
  @latest = max(@latest, now)
  @is_paused = is_paused
}

pub fn Stopwatch.mark_advance(edit self, now: MonotonicTime) {
  @discard_working_time(now)
  @last_advance = @latest
}

// Treats the time up to now as if the job had been paused for all of it.
pub fn Stopwatch.discard_working_time(edit self, now: MonotonicTime) {
  @unpaused = 0s
  @latest = max(@latest, now)
}

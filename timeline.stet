// Decides which of a job's time is timed as work, and when the job is stalled or warming up.
//
// A gap is the working time since the job last advanced. It leaves out pauses, and any time that
// the job spends idle, which is either complete or waiting for work. A gap is timed if a report
// ends it, unless the job is paused or idle, or the gap is a stall, or the report is in a backlog.
// Any other gap is dropped.
import ./stopwatch { Stopwatch }

// When working time is dropped, the work that was done in it may take many calls to report. This is
// long enough for tens of thousands, or for a tick of a coarse clock.
const backlog_span = 50ms

pub type Period = Duration where it > 0s
type Elapsed = Duration where it >= 0s

// A part of the job's timed work, in any stage. Its ends are measured in timed work too.
pub data Span { start: Elapsed, end: Elapsed }

pub fn Span.length(self) -> Duration { @end - @start }

pub type Timeline {
  pub readonly stall_limit: Period,
  pub readonly warm_up: Period,
  pub readonly stopwatch: Stopwatch,
  pub readonly backlog_left: Elapsed = 0s,        // The working time until reports are timed again.
  pub readonly timed: Elapsed = 0s,               // The time that all the stages have been charged.
  pub readonly timed_before_stall: Elapsed = 0s,  // The part of that before the latest stall ended.
}
  // Only time that has passed is charged, so no sum of it is too long for a Duration.
  claim @timed.micros() + @stopwatch.working_time(@stopwatch.latest).micros()
    <= (@stopwatch.latest - MonotonicTime.distant_past()).micros()

pub fn Timeline.new(stall_limit: Period, warm_up: Period, now: MonotonicTime) -> Timeline {
  Timeline { stall_limit, warm_up, stopwatch: Stopwatch(now) }
}

pub fn Timeline.is_paused(self) -> Bool { @stopwatch.is_paused }

pub fn Timeline.gap(self, now: MonotonicTime, is_idle: Bool) -> Duration {
  if is_idle { 0s } else { @stopwatch.working_time(now) }
}

pub fn Timeline.is_stall(self, gap: Duration) -> Bool { gap > @stall_limit }

// Whether a time may be offered. After a long pause or wait for work, the job has to show that it
// can still advance, and after a stall, that it can keep going.
pub fn Timeline.is_warm(self, now: MonotonicTime) -> Bool {
  @stopwatch.clock_time(now) <= @stall_limit and @timed - @timed_before_stall >= @warm_up
}

// Returns the time that the report is charged, or none if it isn't timed.
pub fn Timeline.report(edit self, now: MonotonicTime, is_idle: Bool) -> Span? {
  start = @timed
  @timed += try @advance(now, is_idle)
  Span { start, end: @timed }
}

pub fn Timeline.skip(edit self, now: MonotonicTime, is_idle: Bool) { _ = @advance(now, is_idle) }

// Ends the gap with some work. Returns the gap if it's fit to be timed.
fn Timeline.advance(edit self, now: MonotonicTime, is_idle: Bool) -> Duration? {
  gap = @gap(now, is_idle)
  kind = @end_gap(gap)
  @stopwatch.mark_advance(now)
  if @is_paused() {
    @expect_backlog()
    return none
  }

  if kind == :work and not is_idle { gap } else { none }
}

// A revision has left the job idle. That ends any stall, which still counts when more work comes.
pub fn Timeline.become_idle(edit self, now: MonotonicTime) {
  _ = @end_gap(@stopwatch.working_time(now))
}

// A job that has had nothing to do until now wasn't being slow.
pub fn Timeline.drop_idle_time(edit self, now: MonotonicTime) {
  @stopwatch.discard_working_time(now)
}

// A complete job has been given a new total, or had one opened. The work may have begun already.
pub fn Timeline.reopen(edit self) { @expect_backlog() }

pub fn Timeline.set_paused(edit self, is_paused: Bool, now: MonotonicTime) {
  @stopwatch.set_paused(is_paused, now)
}

type GapKind = work | backlog | stall

// A stall restarts the warm-up, and may have left a backlog. Any other gap uses up the backlog's
// time.
fn Timeline.end_gap(edit self, gap: Duration) -> GapKind {
  require gap >= 0s

  if @is_stall(gap) {
    @timed_before_stall = @timed
    @expect_backlog()
    return :stall
  }

  kind: GapKind = if gap < @backlog_left { :backlog } else { :work }
  @backlog_left = max(@backlog_left - gap, 0s)
  kind
}

// The next reports may be of work that was done in time that's dropped, so timing them would make
// their stages look fast.
fn Timeline.expect_backlog(edit self) { @backlog_left = backlog_span }

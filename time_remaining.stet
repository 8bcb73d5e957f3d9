// Estimates when a job of several weighted stages will finish.

pub module

// A progress bar shouldn't be able to crash the job that it follows.
must only panic explicitly

import ./forecast
import ./meter
import ./progress { Elapsed, Progress }
import ./stopwatch { Stopwatch }
import ./work

pub type Weight = progress.Weight
pub type Count = work.Count
pub type Work = work.Work
pub type Openness = work.Openness
pub type TimeLeft = forecast.TimeLeft
pub type Costs = meter.Costs
pub type Seconds = meter.Seconds

// A weight is the stage's expected share of the job's time, relative to the other stages' weights.
pub data Stage { name: Text, total: Work, weight: Weight = 1, openness: Openness = :closed }

pub type Period = Duration where it > 0s

pub data Options {
  // How long the job may go without advancing before it's stalled.
  stall_limit: Period = 30s,
  // How much work has to be timed before an estimate is offered.
  warm_up: Period = 2s,
}

// What can be said about the time left.
pub type Outlook =
  | complete
  | paused
  | stalled(Duration)  // How long the job has run without advancing.
  | waiting_for_work   // Every declared item is done, but a total is open.
  | warming_up
  | at_least(Duration)  // There's no high end, since an open total has no standing guess.
  | time_left(TimeLeft)

// Why a call was refused. Each case holds the name of the stage.
pub type Refusal =
  | duplicate_stage(Text)
  | unknown_stage(Text)
  | units_without_items(Text)
  | exceeds_total(Text)

Refusal is Shown {
  fn text(self) -> Text {
    match self {
      :duplicate_stage(name) => "two stages are named {name}"
      :unknown_stage(name) => "no stage is named {name}"
      :units_without_items(name) => "stage {name} has units, so it needs at least one item"
      :exceeds_total(name) => "stage {name} would have more work done than its total"
    }
  }
}

// When working time is dropped, the work that was done in it may take many calls to report. This is
// long enough for tens of thousands, or for a tick of a coarse clock.
const backlog_span = 50ms

// A Job never reads the clock. A call that needs the time takes it, usually `Clock.monotonic()`.
pub type Job {
  options: Options,
  stages: Map<Text, Progress>,
  stopwatch: Stopwatch,
  backlog_left: Duration = 0s,  // Reports aren't timed until there's been this much working time.
  timed: Elapsed = 0s,  // The time that all the stages have been charged.
  timed_before_stall: Elapsed = 0s,  // The part of that from before the latest stall ended.
}
  claim every pub method { @options == old @options }
  claim @timed.micros() == @micros_timed()
  // Only time that has passed is charged, so no sum of it is too long for a Duration.
  claim @timed.micros() + @waited(@stopwatch.latest).micros()
    <= (@stopwatch.latest - MonotonicTime.distant_past()).micros()

pub fn Job.new(stages: [Stage], now: MonotonicTime, options: Options = Options {}) -> Job
    fails Refusal {
  claim succeeds == every i, stage in stages {
    (stage.total.items > 0 or stage.total.units == 0)
      and not (stage.openness is :open(some(guess)) and guess.items == 0 and guess.units > 0)
      and every earlier in stages[..i] { earlier.name != stage.name }
  }

  claim if succeeds {
    result.stages.size == stages.size and every stage in stages {
      result.total(stage.name) == stage.total
        and result.done(stage.name) == Work {}
        and result.openness(stage.name) == stage.openness
    }
  }

  claim if succeeds { result.last_advance() == now and result.options == options }
  claim if succeeds {
    not result.stopwatch.is_paused and result.is_waiting_from(now, 0s)
  }

  var by_name = Map<Text, Progress>()
  for at, stage in stages {
    invariant every name, _ in by_name {
      any earlier in stages[..at] { earlier.name == name }
    }

    if by_name.has(stage.name) { fail :duplicate_stage(stage.name) }
    check_total(stage.name, stage.total)
    if stage.openness is :open(some(guess)) { check_total(stage.name, guess) }
    by_name[stage.name] = Progress(stage.weight, stage.total, stage.openness, options.stall_limit)
  }

  Job { options, stages: by_name, stopwatch: Stopwatch(now) }
}

// A stage without items counts as finished, so its units would never be waited for.
fn check_total(stage: Str, total: Work) fails Refusal {
  if total.items == 0 and total.units > 0 { fail :units_without_items(stage) }
}

// Adds the work that a stage has finished since its last report. Units may be reported before the
// item that they belong to.
pub fn Job.report(edit self, stage: Str, finished: Work, now: MonotonicTime) fails Refusal {
  claim succeeds == (old self).has_room(stage, finished)
  claim if fails or finished.is_empty() { identical(self, old self) }
  claim if succeeds {
    @done(stage) is some(after)
      and (old self).done(stage) is some(before)
      and after.items == before.items + finished.items
      and after.units == before.units + finished.units
  }

  claim every name: Text { @total(name) == (old self).total(name) }
  claim every name: Text { @openness(name) == (old self).openness(name) }
  claim every name: Text { name == stage or @done(name) == (old self).done(name) }
  claim if succeeds and not finished.is_empty() {
    @last_advance() == max(now, old @stopwatch.latest) and @is_waiting_from(@last_advance(), 0s)
  }

  claim @stopwatch.is_paused == old @stopwatch.is_paused
  claim not (@fraction_done() < (old self).fraction_done()) by {
    forecast.share_grows((old @stages).entry_list(), @stages.entry_list(), 0.0, 0.0, 0.0)
  }

  claim if old @stopwatch.is_paused {
    every name: Text { identical(@meter(name), (old self).meter(name)) }
  }

  claim if (old self).every_item_is_done() { @has_same_costs(old self) }

  // No stall is ever timed as work, either by the report that ends it or by a later one.
  claim if (old self).waited(now) > @options.stall_limit { @has_same_costs(old self) }
  claim @micros_timed() - (old self).micros_timed() <= (old self).waited(now).micros()

  found = @stage_with_room(stage, finished)
  if finished.is_empty() { return }

  // An idle job's last units may still come in. The first test is only there to spare most reports
  // a look at every stage.
  is_idle = found.is_caught_up() and @is_idle()
  elapsed = if is_idle { 0s } else { @stopwatch.working_time(now) }
  drops_time = @stopwatch.is_paused or elapsed > @options.stall_limit

  // Some of a backlog was done in the time that was dropped, so it would make the stage look fast.
  is_timed = not is_idle and not drops_time and elapsed >= @backlog_left
  @end_silence(elapsed)
  if @stopwatch.is_paused { @backlog_left = backlog_span }

  if is_timed {
    @stages[stage].advance(finished, elapsed, @timed)
    @timed += elapsed
  } else {
    @stages[stage].advance_untimed(finished)
  }

  @stopwatch.mark_advance(now)
}

// Adds work that a stage didn't need to do. It counts as done, but is never timed, and the next
// report is timed from now. Units may be skipped without their item.
pub fn Job.skip(edit self, stage: Str, skipped: Work, now: MonotonicTime) fails Refusal {
  claim succeeds == (old self).has_room(stage, skipped)
  claim if fails or skipped.is_empty() { identical(self, old self) }
  claim if succeeds {
    @done(stage) is some(after)
      and (old self).done(stage) is some(before)
      and after.items == before.items + skipped.items
      and after.units == before.units + skipped.units
  }

  claim every name: Text { @total(name) == (old self).total(name) }
  claim every name: Text { @openness(name) == (old self).openness(name) }
  claim every name: Text { name == stage or @done(name) == (old self).done(name) }
  claim if succeeds and not skipped.is_empty() {
    @last_advance() == max(now, old @stopwatch.latest) and @is_waiting_from(@last_advance(), 0s)
  }

  claim @stopwatch.is_paused == old @stopwatch.is_paused
  claim not (@fraction_done() < (old self).fraction_done()) by {
    forecast.share_grows((old @stages).entry_list(), @stages.entry_list(), 0.0, 0.0, 0.0)
  }

  // Nothing is learned or forgotten, and only a stall restarts the warm-up.
  claim @has_same_costs(old self) and @micros_timed() == (old self).micros_timed()
  claim (old self).has_stalled_by(now) or @micros_before_stall() == (old self).micros_before_stall()

  if @stopwatch.is_paused { return @report(stage, skipped, now) }

  found = @stage_with_room(stage, skipped)
  if skipped.is_empty() { return }

  is_idle = found.is_caught_up() and @is_idle()
  if not is_idle { @end_silence(@stopwatch.working_time(now)) }
  @stages[stage].skip(skipped)
  @stopwatch.mark_advance(now)
}

// Accounts for the working time since the job last advanced. A stall restarts the warm-up, and may
// have left a backlog.
fn Job.end_silence(edit self, elapsed: Duration) {
  if elapsed > @options.stall_limit {
    @timed_before_stall = @timed
    @backlog_left = backlog_span
  } else {
    @backlog_left = max(@backlog_left - elapsed, 0s)
  }
}

fn Job.stage_with_room(self, stage: Str, more: Work) -> read Progress fails Refusal {
  found = @stages.get(stage) else fail :unknown_stage(stage)
  if not more.fits_in(found.left()) { fail :exceeds_total(stage) }
  found
}

// Replaces a stage's total, which includes the work that's already done. An open total stays open.
pub fn Job.revise(edit self, stage: Str, total: Work, now: MonotonicTime) fails Refusal {
  claim succeeds
    == ((old self).done(stage) is some(done)
      and done.fits_in(total)
      and (total.items > 0 or total.units == 0))

  claim if succeeds { @total(stage) == total } else { identical(self, old self) }
  claim every name: Text { name == stage or @total(name) == (old self).total(name) }
  claim every name: Text { @done(name) == (old self).done(name) }
  claim every name: Text { @openness(name) == (old self).openness(name) }
  claim @has_same_costs(old self)
  claim @last_advance() == (old self).last_advance()
  claim @stopwatch.is_paused == old @stopwatch.is_paused
  claim if succeeds and (old self).every_item_is_done() {
    @is_waiting_from(max(now, old @stopwatch.latest), 0s)
  } else {
    @stopwatch == old @stopwatch
  }

  claim if @openness(stage) is some(:open(_)) {
    not (@fraction_done() < (old self).fraction_done())
  } by {
    forecast.share_grows((old @stages).entry_list(), @stages.entry_list(), 0.0, 0.0, 0.0)
  }

  was_idle = @is_idle()
  was_complete = was_idle and @is_complete()
  edit found = @stages.get(stage) else fail :unknown_stage(stage)
  check_total(stage, total)
  if not found.done.fits_in(total) { fail :exceeds_total(stage) }
  found.revise(total)

  if was_idle {
    // A job that had nothing to do wasn't being slow.
    @stopwatch.discard_working_time(now)
    if was_complete { @backlog_left = backlog_span }
  } else if found.is_caught_up() and @is_idle() {
    // This ends any stall, which still counts when more work comes.
    @end_silence(@stopwatch.working_time(now))
  }
}

// Says that more work may be found for a stage. The guess at its final total replaces any earlier
// one, and none drops it. A guess stands while it has more items than are declared.
pub fn Job.open_total(edit self, stage: Str, guess: Work?) fails Refusal {
  claim fails
    == ((old self).total(stage) is none
      or (guess is some(size) and size.items == 0 and size.units > 0))
  claim if succeeds { @openness(stage) == Openness.open(guess) } else { identical(self, old self) }
  claim every name: Text {
    name == stage or @openness(name) == (old self).openness(name)
  }

  claim @has_same_counts(old self) and @has_same_costs(old self) and @stopwatch == old @stopwatch

  was_complete = @is_complete()
  edit found = @stages.get(stage) else fail :unknown_stage(stage)
  if guess is some(total) { check_total(stage, total) }
  found.set_openness(:open(guess))
  if was_complete { @backlog_left = backlog_span }
}

// Says that all of a stage's work has been declared. Closing a closed total does nothing.
pub fn Job.close_total(edit self, stage: Str) fails Refusal {
  claim fails == ((old self).total(stage) is none)
  claim if succeeds { @openness(stage) == Openness.closed } else { identical(self, old self) }
  claim every name: Text {
    name == stage or @openness(name) == (old self).openness(name)
  }

  claim @has_same_counts(old self) and @has_same_costs(old self) and @stopwatch == old @stopwatch

  edit found = @stages.get(stage) else fail :unknown_stage(stage)
  found.set_openness(:closed)
}

// Pausing a job that's paused does nothing, and nor does resuming one that isn't.
pub fn Job.pause(edit self, now: MonotonicTime) {
  claim identical(@stages, old @stages) and @last_advance() == (old self).last_advance()
  claim @stopwatch.is_paused
  claim @is_waiting_from(max(now, old @stopwatch.latest), (old self).waited(now))

  @stopwatch.set_paused(true, now)
}

pub fn Job.resume(edit self, now: MonotonicTime) {
  claim identical(@stages, old @stages) and @last_advance() == (old self).last_advance()
  claim not @stopwatch.is_paused
  claim @is_waiting_from(max(now, old @stopwatch.latest), (old self).waited(now))

  @stopwatch.set_paused(false, now)
}

// The work that has been reported or skipped for a stage, or none if there's no such stage.
pub fn Job.done(self, stage: Str) -> Work? {
  claim if result is some(done) { @total(stage) is some(total) and done.fits_in(total) }

  @stages.get(stage)?.done
}

// The work that has been declared for a stage, or none if there's no such stage.
pub fn Job.total(self, stage: Str) -> Work? { @stages.get(stage)?.total }

// Whether a stage's total is open, or none if there's no such stage.
pub fn Job.is_open(self, stage: Str) -> Bool? {
  claim result == @openness(stage).map(openness => openness is :open(_))

  (try @stages.get(stage)).is_open()
}

// The guess at a stage's final total, standing or not, or none if there's no guess or no such
// stage.
pub fn Job.guess(self, stage: Str) -> Work? {
  claim if @openness(stage) is some(:open(guess)) { result == guess } else { result is none }

  (try @stages.get(stage)).guess()
}

// What a stage's items and units have cost, or none if none of its work has been timed.
pub fn Job.costs(self, stage: Str) -> Costs? {
  claim if result is some(costs) { costs.is_sound() }

  (try @stages.get(stage)).meter.costs()
}

pub fn Job.is_complete(self) -> Bool {
  claim result == @is_over()

  @stages.all((_, stage) => stage.is_finished())
}

// Whether the job is complete or waiting for work. Its time doesn't count in either case.
fn Job.is_idle(self) -> Bool { @stages.all((_, stage) => stage.is_caught_up()) }

// The fraction done, from 0 to 1. Stages count by their weights, and the work in a stage counts by
// the time that it takes. It only goes back when a total is opened or closed, a closed one is
// revised, or an open one is given a new guess that stands.
pub fn Job.fraction(self) -> F64 {
  claim 0.0 <= result <= 1.0 and result == @fraction_done()
  claim (result == 1.0) == @is_over()

  if @is_complete() { 1.0 } else { forecast.fraction(@stages) }
}

pub fn Job.outlook(self, now: MonotonicTime) -> Outlook {
  claim (result is :complete) == @is_over()
  claim (result is :paused) == (@stopwatch.is_paused and not @is_over())
  claim (result is :stalled(_))
    == (@waited(now) > @options.stall_limit
      and not @stopwatch.is_paused
      and not @every_item_is_done())
  claim if result is :stalled(waited) { waited == @waited(now) and waited > @options.stall_limit }
  claim if result.offers_time() { @micros_timed() >= @options.warm_up.micros() }
  claim if result is :time_left(left) { 0s <= left.low <= left.high }
  claim if now - @last_advance() > @options.stall_limit { not result.offers_time() }
  claim if result is :time_left(_) { @every_open_total_has_standing_guess() }
  claim if result is :at_least(low) { low >= 0s }

  if @is_complete() { return :complete }

  if @stopwatch.is_paused { return :paused }
  is_waiting = @is_idle()
  waited = if is_waiting { 0s } else { @stopwatch.working_time(now) }
  if waited > @options.stall_limit { return :stalled(waited) }

  seconds = @seconds_left(now) else return if is_waiting { :waiting_for_work } else { :warming_up }
  left = forecast.time_left(seconds, waited)
  if not @stages.any((_, stage) => stage.is_unbounded()) { return :time_left(left) }
  if is_waiting { :waiting_for_work } else { :at_least(left.low) }
}

// The time left as of the last advance, or none if the job has yet to warm up.
fn Job.seconds_left(self, now: MonotonicTime) -> Seconds? {
  // After a long pause or wait for work, the job has to show that it can still advance.
  if @stopwatch.silence(now) > @options.stall_limit { return none }

  // After a stall, it has to show that it can keep going.
  if @timed - @timed_before_stall < @options.warm_up { return none }
  forecast.seconds_left(@stages, @options.warm_up)
}

// The claims above are written in terms of these definitions, which are never compiled.

pub spec fn Job.every_item_is_done(self) -> Bool {
  every _, stage in @stages { stage.done.items == stage.total.items }
}

pub spec fn Job.is_over(self) -> Bool {
  @every_item_is_done() and every _, stage in @stages { stage.openness is :closed }
}

pub spec fn Job.every_open_total_has_standing_guess(self) -> Bool {
  every _, stage in @stages {
    if stage.openness is :open(guess) { guess is some(size) and size.items > stage.total.items }
  }
}

pub spec fn Job.openness(self, stage: Str) -> Openness? { @stages.get(stage)?.openness }

pub spec fn Outlook.offers_time(self) -> Bool { self is :time_left(_) | :at_least(_) }

// What `fraction` returns, or NaN where it would panic.
pub spec fn Job.fraction_done(self) -> F64 {
  if @is_over() { 1.0 } else { forecast.fraction_of(@stages) }
}

pub spec fn Job.has_room(self, stage: Str, more: Work) -> Bool {
  @done(stage) is some(done)
    and @total(stage) is some(total)
    and done.items + more.items <= total.items
    and done.units + more.units <= total.units
}

// When some work was last reported or skipped, or else when the job began.
pub spec fn Job.last_advance(self) -> MonotonicTime { @stopwatch.last_advance }

// How long the job has run without advancing.
pub spec fn Job.waited(self, now: MonotonicTime) -> Duration { @stopwatch.working_time(now) }

// Whether the job is stalled, or was when its pause began.
pub spec fn Job.has_stalled_by(self, now: MonotonicTime) -> Bool {
  @waited(now) > @options.stall_limit and not @every_item_is_done()
}

// The latest time that the job's clock has been given.
pub spec fn Job.latest(self) -> MonotonicTime { @stopwatch.latest }

// How much more working time has to pass before a report is timed, if this is positive.
pub spec fn Job.backlog_left_at(self, now: MonotonicTime) -> Duration {
  if @every_item_is_done() { @backlog_left } else { @backlog_left - @waited(now) }
}

// Whether the job's clock stands at start, with so_far of waiting that grows unless it's paused.
spec fn Job.is_waiting_from(self, start: MonotonicTime, so_far: Duration) -> Bool {
  @stopwatch.latest == start and every now: MonotonicTime {
    @waited(now) == if @stopwatch.is_paused { so_far } else { so_far + max(now - start, 0s) }
  }
}

pub spec fn Job.stall_limit(self) -> Duration { @options.stall_limit }

pub spec fn Job.warm_up(self) -> Duration { @options.warm_up }

// All the time that the stages have been charged.
pub spec fn Job.micros_timed(self) -> Int {
  @stages.entry_list().sum(stage => stage.value.meter.timed.micros())
}

pub spec fn Job.micros_before_stall(self) -> Int { @timed_before_stall.micros() }

spec fn Job.meter(self, stage: Str) -> meter.Meter? {
  @stages.get(stage).map(found => found.meter.as_last_timed())
}

pub spec fn Job.is_paused(self) -> Bool { @stopwatch.is_paused }

// Whether the job is running, and has been given no time that's later than now.
pub spec fn Job.is_running_at(self, now: MonotonicTime) -> Bool {
  not @stopwatch.is_paused and @stopwatch.latest <= now
}

// Whether all that two jobs know of their stages is the same, including the costs.
pub spec fn Job.has_same_stages(self, other: Job) -> Bool { identical(@stages, other.stages) }

// Whether two jobs give the same costs, and have the same timed work behind them.
pub spec fn Job.has_same_costs(self, other: Job) -> Bool {
  every name: Text {
    identical(@costs(name), other.costs(name)) and identical(@meter(name), other.meter(name))
  }
}

pub spec fn Job.has_same_counts(self, other: Job) -> Bool {
  every name: Text {
    @total(name) == other.total(name) and @done(name) == other.done(name)
  }
}

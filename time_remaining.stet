// Estimates when a job of several weighted stages will finish.

pub module

// A progress bar shouldn't be able to crash the job that it follows.
must only panic explicitly

import ./forecast
import ./meter
import ./progress { Progress }
import ./timeline { Timeline }
import ./work

pub type Weight = progress.Weight
pub type Count = work.Count
pub type Work = work.Work
pub type Openness = work.Openness
pub type TimeLeft = forecast.TimeLeft
pub type Costs = meter.Costs
pub type Seconds = meter.Seconds
pub type Period = timeline.Period

// A weight is the stage's expected share of the job's time, relative to the other stages' weights.
pub data Stage { name: Text, total: Work, weight: Weight = 1, openness: Openness = :closed }

pub data Options {
  // How long the job may go without advancing before it's stalled.
  stall_limit: Period = 30s,
  // How much work has to be timed before an estimate is offered.
  warm_up: Period = 2s,
}

// What can be said about the time left.
pub type Outlook =
  | complete
  | paused
  | stalled(Duration)  // How long the job has run without advancing.
  | waiting_for_work   // Every declared item is done, but a total is open.
  | warming_up
  | at_least(Duration)  // There's no high end, since an open total has no standing guess.
  | time_left(TimeLeft)

// Why a call was refused. Each case holds the name of the stage.
pub type Refusal =
  | duplicate_stage(Text)
  | unknown_stage(Text)
  | units_without_items(Text)
  | exceeds_total(Text)

Refusal is Shown {
  fn text(self) -> Text {
    match self {
      :duplicate_stage(name) => "two stages are named {name}"
      :unknown_stage(name) => "no stage is named {name}"
      :units_without_items(name) => "stage {name} has units, so it needs at least one item"
      :exceeds_total(name) => "stage {name} would have more work done than its total"
    }
  }
}

// A Job never reads the clock. A call that needs the time takes it, usually `Clock.monotonic()`.
pub type Job { stages: Map<Text, Progress>, timeline: Timeline }
  claim every pub method {
    @stall_limit() == (old self).stall_limit() and @warm_up() == (old self).warm_up()
  }
  claim @timeline.timed.micros() == @micros_timed()

pub fn Job.new(stages: [Stage], now: MonotonicTime, options: Options = Options {}) -> Job
    fails Refusal {
  claim succeeds == every i, stage in stages {
    (stage.total.items > 0 or stage.total.units == 0)
      and not (stage.openness is :open(some(guess)) and guess.items == 0 and guess.units > 0)
      and every earlier in stages[..i] { earlier.name != stage.name }
  }

  claim if succeeds {
    result.stages.size == stages.size and every stage in stages {
      result.total(stage.name) == stage.total
        and result.done(stage.name) == Work {}
        and result.openness(stage.name) == stage.openness
    }
  }

  claim if succeeds {
    result.stall_limit() == options.stall_limit and result.warm_up() == options.warm_up
  }

  claim if succeeds { result.last_advance() == now }
  claim if succeeds { not result.is_paused() and result.is_counting_from(now, 0s) }

  var by_name = Map<Text, Progress>()
  for at, stage in stages {
    invariant every name, _ in by_name {
      any earlier in stages[..at] { earlier.name == name }
    }

    if by_name.has(stage.name) { fail :duplicate_stage(stage.name) }
    check_total(stage.name, stage.total)
    if stage.openness is :open(some(guess)) { check_total(stage.name, guess) }
    by_name[stage.name] = Progress(stage.weight, stage.total, stage.openness, options.stall_limit)
  }

  Job { stages: by_name, timeline: Timeline(options.stall_limit, options.warm_up, now) }
}

// A stage without items counts as finished, so its units would never be waited for.
fn check_total(stage: Str, total: Work) fails Refusal {
  if total.items == 0 and total.units > 0 { fail :units_without_items(stage) }
}

// Adds the work that a stage has finished since its last report. Units may be reported before the
// item that they belong to.
pub fn Job.report(edit self, stage: Str, finished: Work, now: MonotonicTime) fails Refusal {
  claim succeeds == (old self).has_room(stage, finished)
  claim if fails or finished.is_empty() { identical(self, old self) }
  claim if succeeds {
    @done(stage) is some(after)
      and (old self).done(stage) is some(before)
      and after.items == before.items + finished.items
      and after.units == before.units + finished.units
  }

  claim every name: Text { @total(name) == (old self).total(name) }
  claim every name: Text { @openness(name) == (old self).openness(name) }
  claim every name: Text { name == stage or @done(name) == (old self).done(name) }
  claim if succeeds and not finished.is_empty() {
    @last_advance() == max(now, (old self).latest()) and @is_counting_from(@last_advance(), 0s)
  }

  claim @is_paused() == (old self).is_paused()
  claim not (@fraction_done() < (old self).fraction_done()) by {
    forecast.share_grows((old @stages).entry_list(), @stages.entry_list(), 0.0, 0.0, 0.0)
  }

  claim if (old self).is_paused() { @has_same_costs(old self) }
  claim if (old self).every_item_is_done() { @has_same_costs(old self) }

  // No stall is ever timed as work, either by the report that ends it or by a later one.
  claim if (old self).working_time(now) > @stall_limit() { @has_same_costs(old self) }
  claim @micros_timed() - (old self).micros_timed() <= (old self).working_time(now).micros()

  found = @stage_with_room(stage, finished)
  if finished.is_empty() { return }

  match @timeline.report(now, @is_idle_given(found)) {
    some(charged) => @stages[stage].advance(finished, charged)
    none => @stages[stage].advance_untimed(finished)
  }
}

// Adds work that a stage didn't need to do. It counts as done, but is never timed, and the next
// report is timed from now. Units may be skipped without their item.
pub fn Job.skip(edit self, stage: Str, skipped: Work, now: MonotonicTime) fails Refusal {
  claim succeeds == (old self).has_room(stage, skipped)
  claim if fails or skipped.is_empty() { identical(self, old self) }
  claim if succeeds {
    @done(stage) is some(after)
      and (old self).done(stage) is some(before)
      and after.items == before.items + skipped.items
      and after.units == before.units + skipped.units
  }

  claim every name: Text { @total(name) == (old self).total(name) }
  claim every name: Text { @openness(name) == (old self).openness(name) }
  claim every name: Text { name == stage or @done(name) == (old self).done(name) }
  claim if succeeds and not skipped.is_empty() {
    @last_advance() == max(now, (old self).latest()) and @is_counting_from(@last_advance(), 0s)
  }

  claim @is_paused() == (old self).is_paused()
  claim not (@fraction_done() < (old self).fraction_done()) by {
    forecast.share_grows((old @stages).entry_list(), @stages.entry_list(), 0.0, 0.0, 0.0)
  }

  // Nothing is learned or forgotten, and only a stall restarts the warm-up.
  claim @has_same_costs(old self) and @micros_timed() == (old self).micros_timed()
  claim (old self).has_stalled_by(now) or @micros_before_stall() == (old self).micros_before_stall()

  if @timeline.is_paused() { return @report(stage, skipped, now) }

  found = @stage_with_room(stage, skipped)
  if skipped.is_empty() { return }

  @timeline.skip(now, @is_idle_given(found))
  @stages[stage].skip(skipped)
}

fn Job.stage_with_room(self, stage: Str, more: Work) -> read Progress fails Refusal {
  found = @stages.get(stage) else fail :unknown_stage(stage)
  if not more.fits_in(found.left()) { fail :exceeds_total(stage) }
  found
}

// Replaces a stage's total, which includes the work that's already done. An open total stays open.
pub fn Job.revise(edit self, stage: Str, total: Work, now: MonotonicTime) fails Refusal {
  claim succeeds
    == ((old self).done(stage) is some(done)
      and done.fits_in(total)
      and (total.items > 0 or total.units == 0))

  claim if succeeds { @total(stage) == total } else { identical(self, old self) }
  claim every name: Text { name == stage or @total(name) == (old self).total(name) }
  claim every name: Text { @done(name) == (old self).done(name) }
  claim every name: Text { @openness(name) == (old self).openness(name) }
  claim @has_same_costs(old self)
  claim @last_advance() == (old self).last_advance()
  claim @is_paused() == (old self).is_paused()
  claim if succeeds and (old self).every_item_is_done() {
    @is_counting_from(max(now, (old self).latest()), 0s)
  } else {
    @has_same_clock(old self)
  }

  claim if @openness(stage) is some(:open(_)) {
    not (@fraction_done() < (old self).fraction_done())
  } by {
    forecast.share_grows((old @stages).entry_list(), @stages.entry_list(), 0.0, 0.0, 0.0)
  }

  was_idle = @is_idle()
  was_complete = was_idle and @is_complete()
  edit found = @stages.get(stage) else fail :unknown_stage(stage)
  check_total(stage, total)
  if not found.done.fits_in(total) { fail :exceeds_total(stage) }
  found.revise(total)

  if was_idle {
    @timeline.drop_idle_time(now)
    if was_complete { @timeline.reopen() }
  } else if @is_idle_given(found) {
    @timeline.become_idle(now)
  }
}

// Says that more work may be found for a stage. The guess at its final total replaces any earlier
// one, and none drops it. A guess stands while it has more items than are declared.
pub fn Job.open_total(edit self, stage: Str, guess: Work?) fails Refusal {
  claim fails
    == ((old self).total(stage) is none
      or (guess is some(size) and size.items == 0 and size.units > 0))
  claim if succeeds { @openness(stage) == Openness.open(guess) } else { identical(self, old self) }
  claim every name: Text {
    name == stage or @openness(name) == (old self).openness(name)
  }

  claim @has_same_counts(old self) and @has_same_costs(old self) and @has_same_clock(old self)

  was_complete = @is_complete()
  edit found = @stages.get(stage) else fail :unknown_stage(stage)
  if guess is some(total) { check_total(stage, total) }
  found.set_openness(:open(guess))
  if was_complete { @timeline.reopen() }
}

// Says that all of a stage's work has been declared. Closing a closed total does nothing.
pub fn Job.close_total(edit self, stage: Str) fails Refusal {
  claim fails == ((old self).total(stage) is none)
  claim if succeeds { @openness(stage) == Openness.closed } else { identical(self, old self) }
  claim every name: Text {
    name == stage or @openness(name) == (old self).openness(name)
  }

  claim @has_same_counts(old self) and @has_same_costs(old self) and @has_same_clock(old self)

  edit found = @stages.get(stage) else fail :unknown_stage(stage)
  found.set_openness(:closed)
}

// Pausing a job that's paused does nothing, and nor does resuming one that isn't.
pub fn Job.pause(edit self, now: MonotonicTime) {
  claim identical(@stages, old @stages) and @last_advance() == (old self).last_advance()
  claim @is_paused()
  claim @is_counting_from(max(now, (old self).latest()), (old self).working_time(now))

  @timeline.set_paused(true, now)
}

pub fn Job.resume(edit self, now: MonotonicTime) {
  claim identical(@stages, old @stages) and @last_advance() == (old self).last_advance()
  claim not @is_paused()
  claim @is_counting_from(max(now, (old self).latest()), (old self).working_time(now))

  @timeline.set_paused(false, now)
}

// The work that has been reported or skipped for a stage, or none if there's no such stage.
pub fn Job.done(self, stage: Str) -> Work? {
  claim if result is some(done) { @total(stage) is some(total) and done.fits_in(total) }

  @stages.get(stage)?.done
}

// The work that has been declared for a stage, or none if there's no such stage.
pub fn Job.total(self, stage: Str) -> Work? { @stages.get(stage)?.total }

// Whether a stage's total is open, or none if there's no such stage.
pub fn Job.is_open(self, stage: Str) -> Bool? {
  claim result == @openness(stage).map(openness => openness is :open(_))

  (try @stages.get(stage)).is_open()
}

// The guess at a stage's final total, standing or not, or none if there's no guess or no such
// stage.
pub fn Job.guess(self, stage: Str) -> Work? {
  claim if @openness(stage) is some(:open(guess)) { result == guess } else { result is none }

  (try @stages.get(stage)).guess()
}

// What a stage's items and units have cost, or none if none of its work has been timed.
pub fn Job.costs(self, stage: Str) -> Costs? {
  claim if result is some(costs) { costs.is_sound() }

  (try @stages.get(stage)).meter.costs()
}

pub fn Job.is_complete(self) -> Bool {
  claim result == @is_over()

  @stages.all((_, stage) => stage.is_finished())
}

// Whether the job is complete or waiting for work. Its last units may still come in.
fn Job.is_idle(self) -> Bool { @stages.all((_, stage) => stage.is_caught_up()) }

// The same, but spares most calls a look at every stage, since the one at hand usually has work.
fn Job.is_idle_given(self, stage: Progress) -> Bool { stage.is_caught_up() and @is_idle() }

// The fraction done, from 0 to 1. Stages count by their weights, and the work in a stage counts by
// the time that it takes. It only goes back when a total is opened or closed, a closed one is
// revised, or an open one is given a new guess that stands.
pub fn Job.fraction(self) -> F64 {
  claim 0.0 <= result <= 1.0 and result == @fraction_done()
  claim (result == 1.0) == @is_over()

  if @is_complete() { 1.0 } else { forecast.fraction(@stages) }
}

pub fn Job.outlook(self, now: MonotonicTime) -> Outlook {
  claim (result is :complete) == @is_over()
  claim (result is :paused) == (@is_paused() and not @is_over())
  claim (result is :stalled(_))
    == (@working_time(now) > @stall_limit() and not @is_paused() and not @every_item_is_done())
  claim if result is :stalled(length) { length == @working_time(now) and length > @stall_limit() }
  claim if result.offers_time() { @micros_timed() >= @warm_up().micros() }
  claim if result is :time_left(left) { 0s <= left.low <= left.high }
  claim if now - @last_advance() > @stall_limit() { not result.offers_time() }
  claim if result is :time_left(_) { @every_open_total_has_standing_guess() }
  claim if result is :at_least(low) { low >= 0s }

  if @is_complete() { return :complete }

  if @timeline.is_paused() { return :paused }

  is_waiting = @is_idle()
  gap = @timeline.gap(now, is_waiting)
  if @timeline.is_stall(gap) { return :stalled(gap) }

  no_estimate: Outlook = if is_waiting { :waiting_for_work } else { :warming_up }
  if not @timeline.is_warm(now) { return no_estimate }
  seconds = forecast.seconds_left(@stages, @timeline.warm_up) else return no_estimate
  left = forecast.count_down(seconds, gap)
  if not @stages.any((_, stage) => stage.is_unbounded()) { return :time_left(left) }
  if is_waiting { :waiting_for_work } else { :at_least(left.low) }
}

// The claims above and in proved.stet are written in terms of these definitions, which are never
// compiled.

// Counts and totals

pub spec fn Job.every_item_is_done(self) -> Bool {
  every _, stage in @stages { stage.done.items == stage.total.items }
}

pub spec fn Job.is_over(self) -> Bool {
  @every_item_is_done() and every _, stage in @stages { stage.openness is :closed }
}

pub spec fn Job.openness(self, stage: Str) -> Openness? { @stages.get(stage)?.openness }

pub spec fn Job.every_open_total_has_standing_guess(self) -> Bool {
  every _, stage in @stages {
    if stage.openness is :open(guess) { guess is some(size) and size.items > stage.total.items }
  }
}

pub spec fn Job.has_room(self, stage: Str, more: Work) -> Bool {
  @done(stage) is some(done)
    and @total(stage) is some(total)
    and done.items + more.items <= total.items
    and done.units + more.units <= total.units
}

pub spec fn Job.has_same_counts(self, other: Job) -> Bool {
  every name: Text {
    @total(name) == other.total(name) and @done(name) == other.done(name)
  }
}

// Options

pub spec fn Job.stall_limit(self) -> Duration { @timeline.stall_limit }

pub spec fn Job.warm_up(self) -> Duration { @timeline.warm_up }

// The job's clock

pub spec fn Job.is_paused(self) -> Bool { @timeline.stopwatch.is_paused }

// The latest time that the job's clock has been given.
pub spec fn Job.latest(self) -> MonotonicTime { @timeline.stopwatch.latest }

// When some work was last reported or skipped, or else when the job began.
pub spec fn Job.last_advance(self) -> MonotonicTime { @timeline.stopwatch.last_advance }

// Whether the job is running, and has been given no time that's later than now.
pub spec fn Job.is_running_at(self, now: MonotonicTime) -> Bool {
  not @is_paused() and @latest() <= now
}

// How long the job has run without advancing.
pub spec fn Job.working_time(self, now: MonotonicTime) -> Duration {
  @timeline.stopwatch.working_time(now)
}

// Whether the job's clock stands at start, with so_far of working time that grows unless it's
// paused.
spec fn Job.is_counting_from(self, start: MonotonicTime, so_far: Duration) -> Bool {
  @latest() == start and every now: MonotonicTime {
    @working_time(now) == if @is_paused() { so_far } else { so_far + max(now - start, 0s) }
  }
}

spec fn Job.has_same_clock(self, other: Job) -> Bool {
  @timeline.stopwatch == other.timeline.stopwatch
}

// Stalls and backlogs

// Whether the job is stalled, or was when its pause began.
pub spec fn Job.has_stalled_by(self, now: MonotonicTime) -> Bool {
  @working_time(now) > @stall_limit() and not @every_item_is_done()
}

// How much more working time has to pass before a report is timed, if this is positive.
pub spec fn Job.backlog_left_at(self, now: MonotonicTime) -> Duration {
  left = @timeline.backlog_left
  if @every_item_is_done() { left } else { left - @working_time(now) }
}

// Timed work and costs

// All the time that the stages have been charged.
pub spec fn Job.micros_timed(self) -> Int {
  @stages.entry_list().sum(stage => stage.value.meter.timed.micros())
}

// The part of that from before the latest stall ended.
pub spec fn Job.micros_before_stall(self) -> Int { @timeline.timed_before_stall.micros() }

spec fn Job.meter(self, stage: Str) -> meter.Meter? {
  @stages.get(stage).map(found => found.meter.as_last_timed())
}

// Whether two jobs give the same costs, and have the same timed work behind them.
pub spec fn Job.has_same_costs(self, other: Job) -> Bool {
  every name: Text {
    identical(@costs(name), other.costs(name)) and identical(@meter(name), other.meter(name))
  }
}

// Whether all that two jobs know of their stages is the same, including the costs.
pub spec fn Job.has_same_stages(self, other: Job) -> Bool { identical(@stages, other.stages) }

// What the user is shown

// What `fraction` returns, or NaN where it would panic.
pub spec fn Job.fraction_done(self) -> F64 {
  if @is_over() { 1.0 } else { forecast.fraction_of(@stages) }
}

pub spec fn Outlook.offers_time(self) -> Bool { self is :time_left(_) | :at_least(_) }

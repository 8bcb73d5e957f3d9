// Puts a job through generated calls, beside a plain model of SPEC.md's rules.
import random
import time_remaining { Costs, Job, Openness, Options, Stage, Weight, Work }

type Name = scan | copying

// Each period is also the length of a Wait, so that the calls often land right on it.
table Setting | stall_limit: Duration | warm_up: Duration {
  usual       | 30s                   | 2s
  hasty       | 1s                    | 1us
  wary        | 7s                    | 30s
  patient     | 8760h                 | 7s
}

table Wait | length: Duration {
  instant  | 0s
  tick     | 1us
  blink    | 25ms
  second   | 1s
  few      | 7s
  limit    | 30s
  year     | 8760h
}

table Amount | count: Int {
  zero       | 0
  one        | 1
  several    | 7
  huge       | 1_000_000_000_000_000
}

// The amounts in a revision or a guess are what's left to do.
type Call =
  | report(Name, Amount, Amount)
  | skip(Name, Amount, Amount)
  | revise(Name, Amount, Amount)
  | open(Name, (Amount, Amount)?)
  | close(Name)
  | pause
  | resume

fn new_job(items: Int, units: Int, setting: Setting, weight: Weight = 4) -> Job {
  stages = [
    Stage { name: "scan", total: Work { items } },
    Stage { name: "copying", total: Work { items, units }, weight },
  ]

  options = Options { stall_limit: setting.stall_limit, warm_up: setting.warm_up }
  Job(stages, MonotonicTime.distant_past(), options)
}

fn revised(done: Work, items: Amount, units: Amount) -> Work {
  Work { items: done.items + items.count, units: done.units + units.count }
}

// Returns false if the call was refused.
fn make(edit job: Job, call: Call, now: MonotonicTime) -> Bool {
  match call {
    :report(name, items, units) => {
      job.report(name.name, Work { items: items.count, units: units.count }, now) catch _ {
        return false
      }
    }
    :skip(name, items, units) => {
      job.skip(name.name, Work { items: items.count, units: units.count }, now) catch _ {
        return false
      }
    }
    :revise(name, items, units) => {
      done = job.done(name.name) else panic("every Name is a stage")
      job.revise(name.name, revised(done, items, units), now) catch _ { return false }
    }
    :open(name, left) => {
      done = job.done(name.name) else panic("every Name is a stage")
      guess = left.map(((items, units)) => revised(done, items, units))
      job.open_total(name.name, guess) catch _ { return false }
    }
    :close(name) => job.close_total(name.name) catch _ { return false }
    :pause => job.pause(now)
    :resume => job.resume(now)
  }

  true
}

data ModelStage {
  total: Work,
  is_open: Bool = false,
  guess: Work? = none,
  done: Work = Work {},
  timed: Duration = 0s,
  timed_reports: Int = 0,
  has_timed_units: Bool = false,
  needs_unit_cost: Bool = false,  // Whether it has done any units, other than by skipping spares.
  since_first: Duration? = none,  // The timed work of all stages since this one's first began.
  span: Duration = 0s,            // What that was at this stage's latest timed report.
}

fn ModelStage.is_unbounded(self) -> Bool { @is_open and (@guess?.items else 0) <= @total.items }

fn ModelStage.goal(self) -> Work {
  if @guess is some(guess) and guess.items > @total.items {
    return Work { ..guess, units: max(guess.units, @total.units) }
  }

  @total
}

data Model {
  setting: Setting,
  stages: List<ModelStage>,
  is_paused: Bool = false,
  since_advance: Duration = 0s,
  unexcused: Duration = 0s,      // The part of since_advance when it had work, and wasn't paused.
  since_drop: Duration = 8760h,  // The working time since a stall, reopening or report in a pause.
  timed_since_stall: Duration = 8760h,
}

fn Model.has_work(self) -> Bool { @stages.any(stage => stage.done.items < stage.total.items) }

fn Model.is_complete(self) -> Bool { not @has_work() and not @stages.any(stage => stage.is_open) }

fn ModelStage.needs_no_guess(self, warm_up: Duration) -> Bool {
  knows_units_left = @has_timed_units or @done.units == @goal().units
  @done.items == @goal().items or (@span >= warm_up and @timed > 0s and knows_units_left)
}

fn Model.is_warm(self) -> Bool {
  warm_up = @setting.warm_up
  if @timed_since_stall < warm_up { return false }

  var timed = 0s
  for stage in @stages {
    knows_units_done = stage.has_timed_units or not stage.needs_unit_cost
    if stage.needs_no_guess(warm_up) and knows_units_done { timed += stage.timed }
  }

  timed >= warm_up or @stages.all(stage => stage.needs_no_guess(warm_up))
}

fn Model.wait(edit self, length: Duration) {
  @since_advance += length
  if not @is_paused and @has_work() {
    @unexcused += length
    @since_drop += length
    if @unexcused > @setting.stall_limit { @timed_since_stall = 0s }
  }
}

fn Model.extend_spans(edit self, reporter: Name) {
  for name in Name.all {
    edit stage = @stages[Int(name)]
    if name != reporter and stage.since_first is none { continue }
    since_first = (stage.since_first else 0s) + @unexcused
    stage.since_first = since_first
    if name == reporter { stage.span = since_first }
  }
}

// Returns false if the call should be refused.
fn Model.make(edit self, call: Call) -> Bool {
  match call {
    :report(name, items, units) => {
      has_work = @has_work()
      edit stage = @stages[Int(name)]
      done = revised(stage.done, items, units)
      if done.items > stage.total.items or done.units > stage.total.units { return false }
      if done == stage.done { return true }

      stage.done = done
      if units != :zero { stage.needs_unit_cost = true }
      ends_stall = @unexcused > @setting.stall_limit
      if @is_paused or ends_stall { @since_drop = 0s }
      if has_work and @since_drop >= 50ms {
        stage.timed += @unexcused
        stage.timed_reports += 1
        @timed_since_stall += @unexcused
        if units != :zero { stage.has_timed_units = true }
        @extend_spans(name)
      }

      @since_advance = 0s
      @unexcused = 0s
    }
    :skip(name, items, units) if @is_paused => return @make(:report(name, items, units))
    :skip(name, items, units) => {
      edit stage = @stages[Int(name)]
      done = revised(stage.done, items, units)
      if done.items > stage.total.items or done.units > stage.total.units { return false }
      if done == stage.done { return true }

      if units != :zero and stage.done.items < stage.goal().items { stage.needs_unit_cost = true }
      stage.done = done
      if @unexcused > @setting.stall_limit { @since_drop = 0s }
      @since_advance = 0s
      @unexcused = 0s
    }
    :revise(name, items, units) => {
      total = revised(@stages[Int(name)].done, items, units)
      if total.items == 0 and total.units > 0 { return false }
      if @is_complete() { @since_drop = 0s }
      @stages[Int(name)].total = total
      if not @has_work() {
        if @unexcused > @setting.stall_limit { @since_drop = 0s }
        @unexcused = 0s
      }
    }
    :open(name, left) => {
      guess = left.map(((items, units)) => revised(@stages[Int(name)].done, items, units))
      if guess is some(total) and total.items == 0 and total.units > 0 { return false }
      if @is_complete() { @since_drop = 0s }
      @stages[Int(name)].is_open = true
      @stages[Int(name)].guess = guess
    }
    :close(name) => {
      @stages[Int(name)].is_open = false
      @stages[Int(name)].guess = none
    }
    :pause => @is_paused = true
    :resume => @is_paused = false
  }

  true
}

// Whether a call that has just been made was allowed to move the fraction back.
fn Model.may_go_back(self, call: Call) -> Bool {
  match call {
    :revise(name, _, _) => not @stages[Int(name)].is_open
    :open(_, _) | :close(_) => true
    :report(_, _, _) | :skip(_, _, _) | :pause | :resume => false
  }
}

test "the rules hold after any calls" (
  setting: Setting,
  is_large: Bool,
  steps: List<(Wait, Call)>,
) {
  expect_rules(setting, is_large, steps)
  expect_rules(setting, is_large, steps.filter(step => step.1 is not :open(_, _)))
}

// Generated calls seldom catch up in both stages. These do it often, in runs long enough to warm
// up.
test "the rules hold in a job that keeps running out of work" (setting: Setting, seed: Int) {
  may_skip = each(false, true)
  var rng = random.new(seed), steps = List<(Wait, Call)>()
  for _ in 0..500 {
    name = Name.all[rng.below(2)]
    items = Amount.all[rng.below(2)]
    units = Amount.all[rng.below(2)]
    call: Call = match rng.below(20) {
      0 => :pause
      1..=3 => :resume
      4 => :open(name, none)
      5 => :open(name, (Amount.all[rng.below(4)], units))
      6 => :close(name)
      7..=11 => :revise(name, items, units)
      12..=14 if may_skip => :skip(name, items, units)
      else => :report(name, items, units)
    }

    // Most waits are short, so that most work isn't a stall.
    steps.push((Wait.all[rng.below(1 + rng.below(Wait.all.size))], call))
  }

  expect_rules(setting, false, steps)
}

fn expect_rules(setting: Setting, is_large: Bool, steps: [(Wait, Call)]) {
  (items, units) = if is_large { (1 << 55, 1 << 55) } else { (8, 50) }
  var job = new_job(items, units, setting), now = MonotonicTime.distant_past()
  var model = Model {
    setting,
    stages: [ModelStage { total: Work { items } }, ModelStage { total: Work { items, units } }],
  }

  for (wait, call) in steps {
    now += wait.length
    model.wait(wait.length)
    before = job
    timed_before = model.stages.map(stage => stage.timed_reports)
    is_accepted = make(edit job, call, now)
    expect is_accepted == model.make(call)
    if not is_accepted { expect job.outlook(now) == before.outlook(now) }

    expect 0.0 <= job.fraction() <= 1.0 and (job.fraction() == 1.0) == model.is_complete()
    expect model.may_go_back(call) or job.fraction() >= before.fraction()
    expect_outlook(job, model, now)
    if call is :skip(_, _, _) and before.outlook(now) is :time_left(_) | :at_least(_) {
      expect job.outlook(now) is :time_left(_) | :at_least(_) or not model.has_work()
    }

    for name in Name.all {
      stage = model.stages[Int(name)]
      expect job.done(name.name) == stage.done and job.total(name.name) == stage.total
      expect job.is_open(name.name) == stage.is_open and job.guess(name.name) == stage.guess
      expect (job.costs(name.name) is none) == (stage.timed == 0s)
      if stage.timed_reports == timed_before[Int(name)] {
        expect job.costs(name.name) == before.costs(name.name)
      }

      costs = job.costs(name.name) else continue
      expect (costs.per_unit is not none) == stage.has_timed_units
      expect_finite(costs)
    }
  }
}

fn expect_outlook(job: Job, model: Model, now: MonotonicTime) {
  outlook = job.outlook(now)
  if model.is_complete() {
    expect outlook == :complete
  } else if model.is_paused {
    expect outlook == :paused
  } else if model.unexcused > model.setting.stall_limit {
    expect outlook == :stalled(model.unexcused)
  } else if model.since_advance > model.setting.stall_limit or not model.is_warm() {
    expect outlook == if model.has_work() { :warming_up } else { :waiting_for_work }
  } else if not model.stages.any(stage => stage.is_unbounded()) {
    expect outlook is :time_left(left) and 0s <= left.low <= left.high
  } else if not model.has_work() {
    expect outlook == :waiting_for_work
  } else {
    var closed = copy job
    for name in Name.all {
      if model.stages[Int(name)].is_unbounded() { expect make(edit closed, :close(name), now) }
    }

    expect closed.outlook(now) is :time_left(left) and outlook == :at_least(left.low)
  }
}

// Each report is one item, and may be made in a pause.
test "the weights matter just while some stage can't predict its own time" (
  setting: Setting,
  steps: List<(Wait, Name, Bool)>,
) {
  total = Work { items: steps.size + 100 }
  var job = new_job(total.items, 0, setting), heavier = new_job(total.items, 0, setting, weight: 8)
  var model = Model { setting, stages: [ModelStage { total }, ModelStage { total }] }
  var now = MonotonicTime.distant_past()
  for (wait, name, in_pause) in steps {
    now += wait.length
    model.wait(wait.length)
    report = Call.report(name, :one, :zero)
    calls: List<Call> = if in_pause { [:pause, report, :resume] } else { [report] }
    for call in calls {
      expect make(edit job, call, now) and make(edit heavier, call, now) and model.make(call)
    }

    expect_outlook(job, model, now)
    has_guess = model.stages.any(stage => not stage.needs_no_guess(setting.warm_up))
    expect (job.outlook(now) != heavier.outlook(now)) == (model.is_warm() and has_guess)
  }
}

// One stage has had a few reports, and the other rests on its weight.
test "no skip takes away a time that was on offer" {
  var job = new_job(3, 7, :usual), now = MonotonicTime.distant_past()
  if each(false, true) { job.open_total("copying", each(none, Work { items: 9 })) }
  units = each(0, 1)
  for _ in 0..each(2, 3) {
    now += 1s
    job.report("copying", Work { items: 1, units }, now)
  }

  was_offered = job.outlook(now) is :time_left(_) | :at_least(_)
  _ = make(edit job, :skip(each(Name.all), each(Amount.all), each(Amount.all)), now)
  expect not was_offered or job.outlook(now) is :time_left(_) | :at_least(_)
}

test "pauses between any calls change no cost" (
  setting: Setting,
  steps: List<(Wait, Wait, Wait, Name, Amount, Amount)>,
) {
  var plain = new_job(1 << 55, 1 << 55, setting), paused = copy plain
  var now = MonotonicTime.distant_past(), lost = 0s
  for (before, pause, after, name, items, units) in steps {
    now += before.length
    paused.pause(now + lost)
    lost += pause.length
    paused.resume(now + lost)
    now += after.length

    call = Call.report(name, items, units)
    expect make(edit plain, call, now) == make(edit paused, call, now + lost)
    expect plain.costs(name.name) == paused.costs(name.name)
    expect plain.fraction() == paused.fraction()
  }
}

// Each round finds one item, and does it. Its last unit comes during the next wait.
test "waits for work change no cost, however long they are" (
  setting: Setting,
  rounds: List<(Wait, Wait, Name, Amount)>,
) {
  var prompt = new_job(0, 0, setting), now = MonotonicTime.distant_past(), lost = 0s
  prompt.open_total("copying", Work { items: 1000 })
  var delayed = copy prompt
  for (wait, work, name, units) in rounds {
    calls: List<Call> = [
      :revise(name, :zero, :one),
      :report(name, :zero, :one),
      :revise(name, :one, units),
      :report(name, :one, units),
    ]

    for call in calls {
      if call is :report(_, :one, _) { now += work.length } else { lost += wait.length }
      expect make(edit prompt, call, now) == make(edit delayed, call, now + lost)
      expect prompt.costs(name.name) == delayed.costs(name.name)
      expect prompt.fraction() == delayed.fraction()
    }
  }
}

test "a standing guess gives the answers that a closed total of its size would" (
  setting: Setting,
  guessed_units: Amount,
  steps: List<(Wait, Name, Amount, Amount)>,
) {
  var now = MonotonicTime.distant_past()
  items = 7 * steps.size + 1  // This is more than will be done, so the job never waits.
  guess = Work { items: 2 * items, units: guessed_units.count }
  var open = new_job(items, 50, setting), closed = copy open
  open.open_total("copying", guess)
  closed.revise("copying", Work { ..guess, units: max(guess.units, 50) }, now)
  for (wait, name, finished, units) in steps {
    now += wait.length
    call = Call.report(name, finished, units)
    if make(edit open, call, now) { expect make(edit closed, call, now) }
    expect open.fraction() == closed.fraction() and open.outlook(now) == closed.outlook(now)
  }
}

// The proofs let a NaN pass, so this looks for one among sizes and times that the tables don't
// have.
test "no size or time gives a NaN or a panic" (
  options: Options,
  weight: Weight,
  steps: List<(Duration, Name, Work, Work, Openness, Bool)>,
) {
  may_open = each(false, true)
  may_skip = each(false, true)
  var now = MonotonicTime.distant_past()
  var job =
    Job(Name.all.map(name => Stage { name: name.name, total: Work {}, weight }), now, options)
  for (wait, name, finished, left, openness, is_skipped) in steps {
    now += wait  // This may be negative.
    done = job.done(name.name) else panic("every Name is a stage")
    total = Work {
      items: done.items.saturating_add(finished.items).saturating_add(left.items),
      units: done.units.saturating_add(finished.units).saturating_add(left.units),
    }

    match openness {
      :open(guess) if may_open => job.open_total(name.name, guess) catch _ {}
      else => job.close_total(name.name)
    }

    job.revise(name.name, total, now) catch _ {}
    if may_skip and is_skipped {
      job.skip(name.name, finished, now) catch _ {}
    } else {
      job.report(name.name, finished, now) catch _ {}
    }

    expect 0.0 <= job.fraction() <= 1.0
    if job.outlook(now) is :time_left(time) { expect 0s <= time.low <= time.high }
    if job.outlook(now) is :at_least(low) { expect low >= 0s }
    if job.costs(name.name) is some(costs) { expect_finite(costs) }
  }
}

fn expect_finite(costs: Costs) {
  expect 0.0 <= costs.per_item.low <= costs.per_item.high < F64.infinity()
  if costs.per_unit is some(cost) { expect 0.0 <= cost.low <= cost.high < F64.infinity() }
}

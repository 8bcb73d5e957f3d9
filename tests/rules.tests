// Puts a job through generated calls, beside a plain model of SPEC.md's rules.
import time_remaining { Job, Options, Stage, Work }

const stall_limit = 30s

type Name = scan | copying

table Wait | length: Duration {
  instant  | 0s
  tick     | 1us
  second   | 1s
  few      | 7s
  limit    | 30s
  year     | 8760h
}

table Amount | count: Int {
  zero       | 0
  one        | 1
  several    | 7
  huge       | 1_000_000_000_000_000
}

// A revision's amounts are what's left to do.
type Call = report(Name, Amount, Amount) | revise(Name, Amount, Amount) | pause | resume

fn new_job(items: Int, units: Int) -> Job {
  stages = [
    Stage { name: "scan", total: Work { items } },
    Stage { name: "copying", total: Work { items, units }, weight: 4 },
  ]

  Job(stages, MonotonicTime.distant_past(), Options { stall_limit })
}

fn revised(done: Work, items: Amount, units: Amount) -> Work {
  Work { items: done.items + items.count, units: done.units + units.count }
}

// Returns false if the call was refused.
fn make(edit job: Job, call: Call, now: MonotonicTime) -> Bool {
  match call {
    :report(name, items, units) => {
      job.report(name.name, Work { items: items.count, units: units.count }, now) catch _ {
        return false
      }
    }
    :revise(name, items, units) => {
      done = job.done(name.name) else panic("every Name is a stage")
      job.revise(name.name, revised(done, items, units), now) catch _ { return false }
    }
    :pause => job.pause(now)
    :resume => job.resume(now)
  }

  true
}

data Model {
  done: List<Work>,
  total: List<Work>,
  is_paused: Bool = false,
  since_advance: Duration = 0s,
  unexcused: Duration = 0s,  // The part of since_advance when it had work, and wasn't paused.
}

fn Model.is_complete(self) -> Bool { [0, 1].all(i => @done[i].items == @total[i].items) }

fn Model.wait(edit self, length: Duration) {
  @since_advance += length
  if not @is_paused and not @is_complete() { @unexcused += length }
}

// Returns false if the call should be refused.
fn Model.make(edit self, call: Call) -> Bool {
  match call {
    :report(name, items, units) => {
      done = revised(@done[Int(name)], items, units)
      total = @total[Int(name)]
      if done.items > total.items or done.units > total.units { return false }
      @done[Int(name)] = done
      if items != :zero or units != :zero {
        @since_advance = 0s
        @unexcused = 0s
      }
    }
    :revise(name, items, units) => {
      total = revised(@done[Int(name)], items, units)
      if total.items == 0 and total.units > 0 { return false }
      @total[Int(name)] = total
      if @is_complete() { @unexcused = 0s }
    }
    :pause => @is_paused = true
    :resume => @is_paused = false
  }

  true
}

test "the rules hold after any calls" (is_large: Bool, steps: List<(Wait, Call)>) {
  (items, units) = if is_large { (1 << 55, 1 << 55) } else { (8, 50) }
  var job = new_job(items, units), now = MonotonicTime.distant_past()
  var model = Model { done: [Work {}, Work {}], total: [Work { items }, Work { items, units }] }
  for (wait, call) in steps {
    now += wait.length
    model.wait(wait.length)
    before = job
    is_accepted = make(edit job, call, now)
    expect is_accepted == model.make(call)
    if not is_accepted { expect job.outlook(now) == before.outlook(now) }

    expect 0.0 <= job.fraction() <= 1.0 and (job.fraction() == 1.0) == model.is_complete()
    expect call is :revise(_, _, _) or job.fraction() >= before.fraction()
    expect_outlook(job, model, now)
    for name in Name.all {
      expect job.done(name.name) == model.done[Int(name)]
      expect job.total(name.name) == model.total[Int(name)]
      costs = job.costs(name.name) else continue
      expect 0.0 <= costs.per_item.low <= costs.per_item.high < F64.infinity()
      if costs.per_unit is some(cost) { expect 0.0 <= cost.low <= cost.high < F64.infinity() }
    }
  }
}

fn expect_outlook(job: Job, model: Model, now: MonotonicTime) {
  outlook = job.outlook(now)
  if model.is_complete() {
    expect outlook == :complete
  } else if model.is_paused {
    expect outlook == :paused
  } else if model.unexcused > stall_limit {
    expect outlook == :stalled(model.unexcused)
  } else if outlook is :time_left(left) {
    expect model.since_advance <= stall_limit and 0s <= left.low <= left.high
  } else {
    expect outlook == :warming_up
  }
}

test "pauses between any calls change no cost" (
  steps: List<(Wait, Wait, Wait, Name, Amount, Amount)>,
) {
  var plain = new_job(1 << 55, 1 << 55), paused = copy plain
  var now = MonotonicTime.distant_past(), lost = 0s
  for (before, pause, after, name, items, units) in steps {
    now += before.length
    paused.pause(now + lost)
    lost += pause.length
    paused.resume(now + lost)
    now += after.length

    call = Call.report(name, items, units)
    expect make(edit plain, call, now) == make(edit paused, call, now + lost)
    expect plain.costs(name.name) == paused.costs(name.name)
    expect plain.fraction() == paused.fraction()
  }
}

# time_remaining
Estimates when a job of several weighted stages will finish. It learns what an item costs (opening a file) apart from what a unit costs (copying a byte), so ten thousand tiny files aren't mistaken for a second's work. It gives a fraction done and a likely range for the time left, or says why it can't.

Add it with `stet add DIR local/time_remaining`, where DIR is this folder.

```stet
import local/time_remaining { Job, Stage, Work }
import tasks

fn main() {
  sizes = List.filled_by(40, i => 1000 + i % 5 * 30_000)
  total = Work { items: sizes.size, units: sizes.sum() }
  var job = Job([Stage { name: "copy", total }], Clock.monotonic())

  for size in sizes {
    _ = tasks.sleep(50ms + size * 1us)  // Copy a file here.
    job.report("copy", Work { items: 1, units: size }, Clock.monotonic())

    status = match job.outlook(Clock.monotonic()) {
      :time_left(left) => "{left.low.round_down(1s)} to {left.high.round_up(1s)} left"
      :at_least(low) => "at least {low.round_down(1s)} left"
      :warming_up => "warming up"
      :stalled(length) => "stalled for {length}"
      :waiting_for_work => "waiting for work"
      :paused => "paused"
      :complete => "complete"
    }

    Console.print("{(job.fraction() * 100.0).floor()}% {status}")
  }
}
```

demo/main.stet follows a longer job through two stages, a pause, a stall and a revision. `stet build demo/main.stet -o tmp/demo` builds it.

## When the totals aren't known yet
Open a stage's total while more work may be found, and close it once all is declared. This backup copies while it's still finding files, and takes last night's total as its guess.

```stet
import local/time_remaining { Job, Stage, Work }
import tasks

fn main() {
  last_night = Work { items: 60, units: 3_000_000 }
  var found = Work {}
  stage = Stage { name: "copy", total: found, openness: :open(last_night) }
  var job = Job([stage], Clock.monotonic())

  for i in 0..80 {
    _ = tasks.sleep(5ms)  // Find a file here.
    size = 1000 + i % 5 * 30_000
    found = Work { items: found.items + 1, units: found.units + size }
    job.revise("copy", found, Clock.monotonic())

    status = match job.outlook(Clock.monotonic()) {
      :time_left(left) => "{left.low.round_down(1s)} to {left.high.round_up(1s)} left"
      :at_least(low) => "at least {low} left"
      else => "no estimate"
    }

    Console.print("{(job.fraction() * 100.0).floor()}% {status}")
    _ = tasks.sleep(50ms + size * 1us)  // Copy it here.
    job.report("copy", Work { items: 1, units: size }, Clock.monotonic())
  }

  job.close_total("copy")  // Only now is the job complete.
}
```

- A guess **stands** while it has more items than are declared. The fraction and the time left then use it in place of the total, with the declared units if those are more. `:open(none)` starts without one.
- While an open total has no standing guess, its stage's fraction stays where it was, and you get `:at_least(low)` in place of a range. That's the low end that closing such totals would give.
- Revising an open total never moves the fraction back. Opening or closing one may, and so may a new guess that stands.
- A job is **waiting** when every declared item is done but a total is open. It's never stalled, and its outlook is `:waiting_for_work` unless it's paused or a range can be offered.
- **Declare work before you begin it.** A waiting job's clock starts at the revision that brings more items, so work that was begun earlier looks quicker than it was. Report an item's units with it or before it, since units that come during a wait aren't timed.
- **A range is only as good as your guess.** It isn't widened for the chance that the guess is wrong. If the work outgrows the guess, the fraction is held, perhaps near 100%, until you give a larger one or close the total.
- **A range leaves out time spent waiting,** and so does "at least". A job that often waits for work will finish later.

## When some work needn't be done
Call `skip` for work such as an unchanged file, or the part of a download that you already had. Reporting it would make the job look fast, and there's no need to fake a pause around it. This sync finds two files in three unchanged.

```stet
import local/time_remaining { Job, Stage, Work }
import tasks

fn main() {
  sizes = List.filled_by(120, i => 1000 + i % 5 * 30_000)
  total = Work { items: sizes.size, units: sizes.sum() }
  var job = Job([Stage { name: "sync", total }], Clock.monotonic())

  for i, size in sizes {
    file = Work { items: 1, units: size }
    is_unchanged = i % 3 != 0  // Compare the two copies here.
    if is_unchanged {
      job.skip("sync", file, Clock.monotonic())
    } else {
      _ = tasks.sleep(50ms + size * 1us)  // Copy it here.
      job.report("sync", file, Clock.monotonic())
    }

    if job.outlook(Clock.monotonic()) is :time_left(left) {
      Console.print("{left.low.round_down(1s)} to {left.high.round_up(1s)} left")
    }
  }
}
```

- Skipped work counts as done, and as progress, so a long run of skips is no stall. It's never timed, so it changes no cost and adds nothing to the warm-up.
- A job that has warmed up is offered its time straight after a skip, unless the skip ends a stall. Then it warms up again, as after any stall.
- **The time left supposes that nothing more will be skipped.** A job that goes on skipping, as this one does, may finish well before its range.
- **Work that was under way during a skip looks quicker than it was.** The working time since the report or skip before it is dropped, and the next report is timed from the skip, in any stage. So report what you've done before you skip.
- A skip doesn't make a backlog look quick. Work that's reported within 50 ms of working time after a stall, a reopening or a report in a pause goes untimed, whatever is skipped.
- Units may be skipped without their item. If you did any of an item's work, skip only its other units, and report the item, so that its overhead is learned.
- During a pause, a skip is just like a report.

## Calls
| Call | What it does |
|-|-|
| `Job(stages, now, options)` | Starts a job. A `Stage` has a name, a total, an `openness` (`:closed` by default) and a weight, which is your guess at its share of the time (1 by default). `Options` has `stall_limit` (30s) and `warm_up` (2s). |
| `report(stage, work, now)` | Adds the work finished **since the last report**. A large item's units may be reported in pieces, before the item itself. |
| `skip(stage, work, now)` | Adds work that needn't be done, without timing it. Units may be skipped without their item. |
| `revise(stage, total, now)` | Replaces a stage's total, which includes what's done. |
| `open_total(stage, guess)` | Says that more work may be found. The guess replaces any earlier one, and `none` drops it. |
| `close_total(stage)` | Says that all the work is declared, and drops the guess. |
| `pause(now)`, `resume(now)` | Stop and restart the job's clock. |
| `outlook(now)` | Returns `:complete`, `:paused`, `:stalled(length)`, `:waiting_for_work`, `:warming_up`, `:at_least(low)` or `:time_left(left)`, with `left.low` and `left.high`. |
| `fraction()` | Returns the fraction done, from 0 to 1. |
| `costs(stage)` | Returns likely ranges for the seconds per item and per unit. |
| `done(stage)`, `total(stage)`, `is_open(stage)`, `guess(stage)`, `is_complete()` | Read back what was declared, and what was reported or skipped. |

The first six fail with a `Refusal` for an unknown or duplicate stage, units with no items, or more work done than the total. So if a file has grown, or you find more files, revise the total before you report or skip them.

A Job is a plain value that never reads the clock. Its memory doesn't grow with the number of reports, and a report takes under a microsecond.

## Getting good estimates
- Report or skip at least once in each stall limit, since a report that ends a stall is counted but never timed. A job whose every report comes later than that gets no estimate, and needs a higher `stall_limit`. If only some items outlast the limit, their time is left out and the range runs low.
- After a stall, the job warms up again until `warm_up` of work has been timed, in any stages. It keeps the costs that it had learned. A pause isn't a stall, and nor is time spent complete or waiting for work.
- Announce each pause with `pause` and `resume`, since a silence within the stall limit is timed as work.
- A pause never makes a job stalled, but after one that leaves its last report or skip older than the stall limit, it warms up until it advances.
- A time is offered during the first item, though it may miss an overhead that's paid at an item's end, or one that went untimed.
- A report means work that was just done, so use `skip` for work that needn't be done.
- Stages share one timeline, and their times add up. They may take turns in any order, and each report is charged the time since the job's previous report or skip. Work that runs side by side all the way, such as reading and writing the same bytes, is best declared as one stage.
- A stage's time is guessed from its weight until its timed reports span `warm_up`. The span includes other stages' timed work, so a quick stage that takes turns with a slow one soon predicts its own time. It goes on resting on its weight if it has been charged no time at all, or if it has units left and none were timed.
- No range foresees a change of speed. After one, it stretches to cover both the average pace and the recent one, within the limit below.
- **With several workers, declare one stage, and have each report its large files in pieces** as it goes, with the item in the last. A file that's reported whole is charged only the time since any worker's last report, which says little about its cost, so the range stays wide. Either way, the range supposes that the workers all stay busy, and runs low if a few are left with the last large files.

## When the costs are in doubt
A wide range means that the work so far says little about what's left, as when only large files have been copied and only tiny ones remain. It narrows once both kinds have been seen. Meanwhile the fraction is the lowest that the costs allow.

**While the times so far don't clearly separate the two costs, neither cost is ruled out.** They're clearly separated once items alone, and units alone, would each miss the times by about three times as much as the best balance of the two does. Until then, the range covers every balance that misses by less, even one in which an item or a unit costs nothing.

**One report alone doesn't settle the costs,** since it may have come late, or be the first of two calls for a file. If it's all that tells them apart, they stay in doubt until another agrees. So the first large file after many tiny ones only narrows the range if it's reported in pieces.

**The limit** is that times can mislead and still be clear. If the speed changes just as the sizes do, or drifts in step with them, that's taken for a cost. A small change among sorted files may be too, and so may workers that report whole files of very uneven sizes, or two reports that are late in the same way. The range can then miss, and the fraction can run ahead, until other work is seen.

## What's proved
**Counts and the fraction**
- The job is complete, and its fraction is 1, exactly when every stage has done all its declared items and no total is open.
- The fraction is always from 0 to 1. No report, skip, pause, resume or revision of an open total makes it go back.
- A new job has just the stages and totals that you gave it. A report or a skip adds exactly its work to its own stage, and a revision changes only its own stage's total.
- Skipped and reported work together never exceed the total.
- Only `open_total` and `close_total` open or close a total, or change its guess. They change no count.
- A call is refused exactly for the reasons under "Calls", and then changes nothing. An empty report or skip changes nothing either.

**Costs**
- Only a report can change a cost, and not one that ends a stall, or comes during a pause or a wait for work.
- No stall is timed as work, since no report is charged more than the working time since the report or skip before it.
- However long you pause, the next report leaves the costs as if there had been no pause. That's for a pause in which nothing is reported or skipped.
- However long an unpaused job waits for work, the first report after more is declared leaves the same costs. For both pauses and waits, later reports are only tested.
- A skip adds no timed work, and one in a pause is just like a report.
- A report that directly follows a skip is charged exactly the time since the skip, if the job isn't paused or stalled, still had items to do, and has no backlog's 50 ms left to run. When those run out is only tested.
- If a running job is stalled, no call in the next 50 ms changes a cost, whatever is skipped. That's for calls whose times are in order. The same after a reopening or a report in a pause is only tested.

**The time left**
- A job is called stalled exactly when it has run for longer than your `stall_limit` without advancing, unless it's complete, waiting or paused. Pauses don't count, and the clock starts again when a job with nothing to do is given work.
- No time, not even "at least", is offered while the job is paused, when its last report or skip is older than your `stall_limit`, or before `warm_up` of work has been timed.
- After a stall, no time is offered until another `warm_up` of work has been timed. That supposes that no later call is given a time from before the job stalled.
- A skip only starts that wait if it ends a stall. That a warmed-up job is still offered a time after any other skip is only tested, and a skip in a pause can leave it warming up.
- No high end is offered while any open total has no standing guess.
- No time left or cost is negative, and no range is upside down.

**Limits**
- A stage's history never grows past 64 entries, however many reports it gets.
- No sum of integers overflows, and no index is out of range.

The proofs follow how much time the job counts as work. Which stage is charged for it, and how it's turned into costs, a fraction and a range, are only tested. So they don't say that a time is ever offered, that the fraction moves before the end, or that any estimate is accurate. Nor do they rule out a cost that's NaN.

`outlook` and `fraction` check on every call that their answer isn't negative or NaN, and what's proved of them is for calls that pass. A panic there would be a bug in this package. A negative count, a weight under 1, or a `stall_limit` or `warm_up` of 0 isn't refused: it panics in your own code, where you build the value.

The claims are on Job's methods in time_remaining.stet, and those about several calls are in proved.stet.

## What's only tested
- That an estimate is offered as soon as the job has warmed up, and which reports are timed. These are compared with a model on generated calls, under four sets of options.
- That the weights matter just while some stage can't predict its own time, which is compared with the same model, and that stages that take turns get a true range at any weights.
- That "at least" is the low end that closing would give, that a standing guess gives the answers of a closed total of its size, and when a job is said to be waiting for work.
- That a skip takes away no time that was on offer, unless it leaves no items to do. With exact costs, the range still holds the time that the remaining work needs, whichever files are skipped and wherever downloads pick up.
- That the range is good. In simulated copies of five mixes of files, with up to heavy jitter, it holds the true time at least nine times in ten. At a steady speed, its high end is typically under 1.3 times its low end.
- That it's as reliable for a two-stage backup with pauses, outages and revisions, leaving out the warm-up after each outage. It's as narrow too if the stages take turns, and typically within a factor of 3 if one follows the other.
- That it holds the truth nine times in ten with two to eight workers that report whole files, for three orders of files.
- That the range stretches when a job speeds up or slows down, even among files that are sorted by size, and how a stage is estimated from its weight.
- That exact costs are never ruled out, and the fraction never runs ahead, whichever pieces of files go untimed in pauses and outages. That leaves out the high end, if the job's very first piece went untimed.
- That in a steady job, no single late report puts the fraction more than 0.1 ahead of the work that's done, and nor does reporting files in two calls. No fraction foresees the delay itself.
- That no outage, pause or reopening makes a backlog of work look quicker than it was, and that no pause or time spent complete restarts the warm-up.
- That the two costs are separated correctly, even partway through an item or when a batch takes many calls, and that a stage's fraction is the lowest that they allow.
- That no cost is NaN or infinite, and that the checks above never fail, on generated sizes, times and options.

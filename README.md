# time_remaining
This package estimates when a long job, such as a copy or a backup, will finish. You tell it what work there is, and report that work as it's done. It gives you the fraction done and a likely range for the time left, or says why it can't.

It learns what an **item** costs, such as opening a file, apart from what a **unit** costs, such as copying a byte. So ten thousand tiny files aren't mistaken for a second's work.

## Following a job
Add the package with `stet add DIR local/time_remaining`, where DIR is this folder. This program follows a pretend copy of 40 files. It prints "warming up" for two seconds, and then lines such as `55% 1s to 3s left`.

```stet
import local/time_remaining { Job, Stage, Work }
import tasks

fn main() {
  sizes = List.filled_by(40, i => 1000 + i % 5 * 30_000)
  total = Work { items: sizes.size, units: sizes.sum() }
  var job = Job([Stage { name: "copy", total }], Clock.monotonic())

  for size in sizes {
    _ = tasks.sleep(50ms + size * 1us)  // Copy a file here.
    job.report("copy", Work { items: 1, units: size }, Clock.monotonic())

    status = match job.outlook(Clock.monotonic()) {
      :time_left(left) => "{left.low.round_down(1s)} to {left.high.round_up(1s)} left"
      :at_least(low) => "at least {low.round_down(1s)} left"
      :warming_up => "warming up"
      :stalled(length) => "stalled for {length}"
      :waiting_for_work => "waiting for work"
      :paused => "paused"
      :complete => "complete"
    }

    Console.print("{(job.fraction() * 100.0).floor()}% {status}")
  }
}
```

A job **warms up** until 2 s of work has been timed. It's **stalled** once it has run for more than 30 s without a report or a skip. A stall is never timed as work, and the job warms up again afterward, keeping the costs that it had learned. You can change these two times with `Options { warm_up, stall_limit }`.

A job may have several **stages**, such as copying and verifying, which may take turns in any order. Each report is charged the time since the job's previous report or skip. Give each stage a **weight**, which is your guess at its share of the time. The fraction goes by the weights, and so does a stage's time until the stage has warmed up itself.

demo/main.stet follows a job through two stages, a pause, a stall and a revision. You can build it with `stet build demo/main.stet -o tmp/demo`.

## Calls
| Call | What it does |
|-|-|
| `Job(stages, now, options)` | Starts a job. A `Stage` has a name, a total, a weight (1 by default) and an `openness` (`:closed` by default). |
| `report(stage, work, now)` | Adds the work finished **since the last report**. Report a large item's units in pieces, and the item with the last of them. |
| `skip(stage, work, now)` | Adds work that needn't be done, without timing it. |
| `revise(stage, total, now)` | Replaces a stage's total, which includes what's done. |
| `open_total(stage, guess)` | Says that more work may be found. The guess replaces any earlier one, and `none` drops it. |
| `close_total(stage)` | Says that all the work is declared, and drops the guess. |
| `pause(now)`, `resume(now)` | Stop and restart the job's clock. |
| `outlook(now)` | Returns the time left, or one of the other cases in the example. |
| `fraction()` | Returns the fraction done, from 0 to 1. |
| `costs(stage)` | Returns likely ranges for the seconds per item and per unit. |
| `done(stage)`, `total(stage)`, `is_open(stage)`, `guess(stage)`, `is_complete()` | Read back what was declared, and what was reported or skipped. |

The first six fail with a `Refusal` for an unknown or duplicate stage, units with no items, or more work done than the total. So if a file has grown, or you find more files, revise the total before you report them. A negative count, a weight under 1 or an option of 0 s panics in your own code, where you build the value.

A Job is a plain value that never reads the clock. Its memory doesn't grow with the number of reports, and a report takes under a microsecond.

## When the totals aren't known yet
If you begin while you're still finding files, start the stage with `openness: :open(guess)`, revise its total as you find them, and close it at the end. The guess might be last night's total, or `none`.

A guess **stands** while it has more items than are declared, and the estimates then use it in place of the total. While an open total has no standing guess, its stage's fraction stays where it was, and you get `:at_least(low)` in place of a range. That's the low end that closing the total would give.

A job is **waiting for work** when every declared item is done but a total is open. That's never a stall. Its outlook is then `:waiting_for_work`, unless it's paused or a range can be offered.

## Skipping or reporting
Skipped work counts as done, and as progress, but changes no cost. The time left then supposes that nothing more will be skipped. A report is timed, so it teaches the job that the work to come will be as quick on average. Choose the one that's true of the rest of your job.

- **Skip work that comes in one run,** such as the files that an interrupted copy had finished, or the part of a download that you already had. Reporting it would make the rest look fast. If you did any of an item's work, skip only its other units and report the item, so that its overhead is learned.
- **Report unchanged files that are scattered all through a job,** since there will be more of them. With two files in three unchanged and 100 s to go, reporting them gives 88 s to 131 s, and skipping them gives 265 s to 326 s.

## When the costs are in doubt
A wide range means that the work so far says little about what's left, as when only large files have been copied and only tiny ones remain. It narrows once both kinds have been seen. Meanwhile the fraction is the lowest that the costs allow. Two rules decide when the doubt ends.

**While the times don't clearly separate the two costs, neither cost is ruled out.** They're clearly separated once items alone, and units alone, would each miss the times by about three times as much as the best balance of the two does. Until then, the range covers every balance that misses by less, even one in which an item or a unit costs nothing.

**One report alone doesn't settle the costs,** since it may have come late, or be the first of two calls for a file. So the first large file after many tiny ones only narrows the range if it's reported in pieces.

## Limits
**The range can't foresee everything.**
- It doesn't foresee a delay or a change of speed. After a change, it stretches to cover both the average pace and the recent one.
- It leaves out the time that the job will spend waiting for work, and so does "at least".
- It's only as good as your guess at a total. If the work outgrows the guess, or you open a finished stage, the fraction is held, perhaps near 100%, until you give a larger guess or close the total.
- It's only as good as your weights, until each stage has warmed up. One that hasn't gets from half to double the time that its weight suggests. A download that skips its first 99% may still get the time for all of it, until its own pieces are timed.
- During the first item, it may miss an overhead that's paid at an item's end, or one that went untimed.

**Some ways of working mislead it.**
- Items that outlast the stall limit aren't timed, so the range runs low, and if they all do, there's no estimate. Report more often, or raise `stall_limit`.
- A silence within the stall limit is timed as work, so announce each pause. Among items of 1 s, one that was 24 s late gave 100 s to 3,301 s with 79 s left.
- Two stages that are reported together count their time twice. If work runs side by side all the way, such as reading and writing the same bytes, declare it as one stage.
- Work that was under way during a skip looks quicker than it was, since the next report in any stage is timed from the skip. So report what you've done before you skip.
- Work that you begin before you declare it looks quicker too, since a waiting job's clock starts at the revision that brings more items.
- Several workers, which should share one stage, get a wide range. If they report whole files, it stays wide. Pieces help, but may not narrow it until both kinds of file have been seen. Four workers that copied 40 large files in pieces of 1 MB, and then 3,000 tiny ones, were told 5 s to 325 s with 65 s left, and then 50 s to 65 s with 57 s left, once the tiny ones had begun.
- The range supposes that the workers all stay busy, and runs low if a few are left with the last large files.

**Times can mislead and still be clear.** The range can then miss, and the fraction can run ahead, until other work is seen.
- If the speed changes just as the sizes do, or drifts in step with them, that's taken for a cost. The same may happen with a small change among sorted files, workers that report whole files of very uneven sizes, or two reports that are late in the same way.
- With sorted files and a clock that ticks only every 0.1 s or 1 s, the low end is sometimes over 20 times the truth.
- A single file's range is too narrow if it has few pieces and an uneven speed. With 100 pieces and 70% jitter, it held the truth under eight times in ten.

**A job can stay "warming up" for a long time.**
- Only timed work warms it up, so a job that does nothing but skip gets no time, whether from its start or after a stall.
- A stage with units left can't predict its time until some have been timed. That holds for a thousand empty files before one with bytes, where the fraction stays at 0 too, and for files whose units are all skipped.
- A skip in a pause counts as a report, so if none of its stage's units were timed, it can undo the warm-up.

## What's proved
The claims are on Job's methods in time_remaining.stet, and those about several calls are in proved.stet.

**Counts and the fraction**
- The job is complete, and its fraction is 1, exactly when every declared item is done and no total is open.
- The fraction is always from 0 to 1. No report, skip, pause, resume or revision of an open total makes it go back.
- A new job has just the stages that you gave it. Each call changes just the count, total or guess that "Calls" says, and the work done never exceeds the total.
- A call is refused exactly for the reasons under "Calls", and then changes nothing. An empty report or skip changes nothing either.

**Costs**
- Only a report can change a cost, and not one that ends a stall, or comes during a pause or a wait for work.
- No report is charged more than the working time since the report or skip before it, so no stall is timed as work.
- However long you pause, with nothing reported or skipped, the next report leaves the same costs. So does the first report after more work is declared, however long an unpaused job has waited for it.
- If a running job is stalled, no call in the next 50 ms changes a cost, so long as the calls' times are in order. That's when the backlog of work from the stall is likely to be reported.
- A skip adds no timed work, and one in a pause is just like a report. Outside a pause, a stall and a backlog's 50 ms, a report that directly follows a skip is charged exactly the time since it, if there were still items to do.

**The time left**
- A job is called stalled exactly when it has run for longer than `stall_limit` without advancing, unless it's complete, waiting or paused. Time in those three states doesn't count.
- No time, not even "at least", is offered while the job is paused, when its last report or skip is older than `stall_limit`, or before `warm_up` of work has been timed.
- After a stall, no time is offered until another `warm_up` of work has been timed, so long as no later call is given a time from before the stall. A skip only starts that wait if it ends a stall.
- No high end is offered while any open total has no standing guess.
- No time left or cost is negative, and no range is upside down.

**Memory and panics**
- A stage's history never grows past 64 entries, no sum of integers overflows, and no index is out of range.
- `outlook` and `fraction` check on every call that their answer isn't negative or NaN, and what's proved of them is for calls that pass. A panic there would be a bug in this package.

## What's only tested
The proofs follow how much time counts as work. They don't say which stage is charged for it, that a time is ever offered, that the fraction moves before the end, or that any estimate is accurate.

- **The rules** are compared with a plain model on generated calls. That covers which reports are timed, when a backlog's 50 ms start and run out, when a time is offered, and what guesses, weights and skips do. Other tests check that pauses and waits change no cost in later reports either.
- **The range holds the truth** at least nine times in ten in simulated copies of five mixes of files, with up to heavy jitter. It does as well for two to eight workers that report whole files, and for a backup of two stages with pauses, outages and revisions, leaving out the warm-up after each outage.
- **The range is narrow** at a steady speed, with its high end typically under 1.3 times its low end. If one stage follows another, that's 3 times.
- **Exact costs aren't ruled out** by the order of the files, by skips, by batches of calls or by pieces that go untimed, apart from the limit on the first item. The range also follows a large change of speed, even among sorted files.
- **The fraction** is the lowest that the costs allow. In a steady job, no single late report puts it more than 0.1 ahead of the work that's done, and nor does reporting files in two calls.
- **No cost is NaN or infinite,** and the checks in `outlook` and `fraction` never fail, on generated sizes, times and options.

NOTES.md has the smaller rules, for those who change the package.

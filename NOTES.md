# Notes

## Rules that must always hold
1. I'm told that the job is complete, or shown 100%, only when every item that I declared is done and no total is open.
2. However long I pause, or the job waits for work, the estimated speed is the same.
3. When nothing has advanced for longer than the stall limit, I'm offered no finishing time. After a stall, I'm offered none until `warm_up` of work has been timed since it ended.
4. I'm never shown a negative estimate, or a range that's upside down.
5. Many tiny files are estimated by what tiny files cost, and not by their bytes.
6. The fraction done never goes back, unless I revise a closed total, open or close a total, or give a new guess that stands.
7. A call that's refused changes nothing.
8. No stall is ever timed as work, however many there are and whatever comes between them. Nor does one make its backlog look quick, whether or not I skip.
9. While any open total has no standing guess, I'm offered no high end for the time left.
10. A skip never changes what an item or a unit is estimated to cost, and skipped and reported work together never exceed what I declared.
11. In a steady job, no single late report, pause or outage puts the fraction far ahead of the work that's done, and nor does reporting a file in two calls.

## Other rules
**Totals and the fraction**
- A stage is finished when its total is closed and its items are done, even if some of its declared units never came. A job with no items and no open total is complete. Revising or opening a total can reopen a complete job.
- A closed stage with no work has no part in the fraction, and joins it at 0 if it's opened.
- A finished stage that's opened keeps its own fraction of 1, until it's closed or given a new guess that stands. An unfinished job's fraction is at most 0.999999.
- A standing guess is used with the declared units, if those are more. Giving the guess that a total already has does nothing. A guess that doesn't stand is kept, and stands again if the total is revised below it, which can move the fraction forward.

**Which time is timed**
- An empty report or skip isn't progress, and nor is revising, opening or closing a total.
- Work that's reported or skipped during a pause is counted but not timed, and the working time since the job last advanced is dropped too.
- The time that a job spends complete or waiting for work is treated as a pause, so units that come then aren't timed, and the working time since it last advanced is dropped too.
- A stall ends with a report or a skip, even one in a later pause, or with a revision that leaves the job complete or waiting. The `warm_up` that's then owed outlasts any pause, wait for work, completion and reopening that follow.
- The end of a stall, a reopening, and a report or skip in a pause each start 50 ms of working time in which no report is timed, since its work was probably done in the time that was dropped. A skip doesn't cut those 50 ms short, and waiting for work neither starts them nor uses them up. Outside them, a report is timed from the skip before it, however soon it comes.
- A time that's earlier than that of the latest progress, pause or resume, or revision of a complete or waiting job, counts as that time.

**Items and their costs**
- Reports that come within a twentieth of the gap before the first of them arrive together, and share its time. So an item may be reported just before its units, or a batch in many calls.
- An item's first piece may or may not hold its overhead, so it doesn't set the cost of a unit until the item is finished. If it's the only piece that has been timed, a unit may cost anything from nothing to what it did there. The low end of the range supposes that an item under way has paid its overhead.
- If an item's first or last piece is reported but goes untimed, its other end is left out of the costs too, and only the pieces between them count. Until some item's start has been timed, an item may then cost up to the stall limit. Neither holds for the first piece of a closed total's last item, since no other item will pay that overhead.
- A skipped item isn't taken to be the one that's under way, so pieces that were timed before it go with the next item that's reported.
- Times that agree to the microsecond aren't taken to be any more exact than that, in deciding whether they clearly separate the costs.

**A stage's time**
- A stage predicts its own time once its timed reports span `warm_up`, unless it has been charged no time at all, or has units left and none were timed. The span runs from the start of its first timed work to the end of its latest, even if those were charged 0 s. It counts all the job's timed work in between, in any stage, and no time that went untimed.
- Until then, an unfinished stage rests on its weight, and the job warms up until `warm_up` of work has been timed in stages that are finished or predict their own time. Those stages lend it their time, except for one in which no work was timed, or which has done units and had none of them timed.
- A stage that rests on its weight is given as much time for its weight as the lenders take for theirs, from half to double, less its fraction done. For "at least", that's the fraction that closing would give a stage with no standing guess. If its own items have been charged `warm_up`, whatever they span, the low end is at least their time, and the high end adds it.
- Skipped work is part of the time that a stage lends, at what it would have cost, so skipping in one stage doesn't make another look quick. If none of a stage's units were timed, those that it skips outside a pause once it expects no more items are left out, so that the job stays warmed up.

**The time left**
- Between reports, the low end of the range counts down to zero, and the high end stays. "At least" counts down too. Nothing counts down while the job waits for work.
- A pause isn't a stall, and nor is time spent complete or waiting for work. But if one leaves the last report or skip older than the stall limit, no time is offered until the job advances.
- A job that has warmed up is offered its time straight after a skip, unless the skip ends a stall or comes in a pause.
- A waiting job is never offered "at least", even if another of its open totals has a standing guess.
- A time left that's too long for a Duration (36,000 years) is given as the longest one.

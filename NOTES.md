# Notes

## Open questions
None.

## Rules that must always hold
1. I'm told that the job is complete, or shown 100%, only when every item that I declared is done.
2. However long I pause, the estimated speed is the same.
3. When nothing has advanced for longer than the stall limit, I'm offered no finishing time.
4. I'm never shown a negative estimate, or a range that's upside down.
5. Many tiny files are estimated by what tiny files cost, and not by their bytes.
6. The fraction done never goes back, unless I revise a closed total, open or close a total, or give a new guess that stands.
7. A call that's refused changes nothing.
8. No stall is ever timed as work, however many there are and whatever comes between them.
9. After a stall, I'm offered no time until `warm_up` of work has been timed since it ended.
10. While any total is open, I'm never told that the job is complete, or shown 100%.
11. While any open total has no standing guess, I'm offered no high end for the time left.
12. However long the job waits for work, the estimated speed is the same.
13. A skip never changes what an item or a unit is estimated to cost.
14. Skipped and reported work together never exceed what I declared.
15. In a steady job, no single late report, pause or outage puts the fraction far ahead of the truth, and nor does reporting a file in two calls.
16. No outage makes its backlog look quick, whether or not I skip.

## Other rules
- A stage is finished when its total is closed and its items are done, even if some of its declared units never came. A job with no items and no open total is complete. Revising or opening a total can reopen a complete job.
- A closed stage with no work has no part in the fraction, and joins it at 0 if it's opened. Revising a total doesn't change the stage's weight.
- A finished stage that's opened keeps its own fraction of 1, until it's closed or given a new guess that stands.
- A guess is given, replaced or dropped by opening the total, so a closed total never has one. Giving the guess that a total already has does nothing.
- A guess that doesn't stand is kept, and stands again if the total is revised below it. That can move the fraction forward, but not back.
- An unfinished job's fraction is at most 0.999999. Where a stage's costs are in doubt, its fraction is the lowest that they allow.
- A stage can predict its own time once its timed reports span `warm_up`, unless it has been charged no time at all, or has units left and none were timed. The span runs from the start of its first timed work to the end of its latest, even if those were charged 0 s. It counts all the job's timed work in between, in any stage, and no time that went untimed.
- While an unfinished stage can't do that, the job warms up until `warm_up` of work has been timed in stages that are finished or can.
- A stage that can't is then given as much time for its weight as those take for theirs, from half to double, less its fraction done. For "at least", that's the fraction that closing would give a stage with no standing guess. If its own items have been charged `warm_up`, whatever they span, the low end is at least their time, and the high end adds it. A stage has no part in that, or in warming the others up, if none of its work was timed, or if it has done units and none of them were.
- Skipped work is part of the time that a stage takes for its weight, at what it would have cost, so skipping in one stage doesn't make another look quick. If none of a stage's units were timed, those that it skips outside a pause once it expects no more items are left out, so that the job stays warmed up.
- An empty report or skip isn't progress, and nor is revising, opening or closing a total.
- Work that's reported during a pause is counted but not timed, and the working time since the report before it is dropped too.
- Skipped work counts as done, and as progress, but is never timed. The working time since the report or skip before it is dropped, and the next report is timed from the skip, however soon it comes, unless it's in the 50 ms below. During a pause, a skip is just like a report.
- A skipped item isn't taken to be the one that's under way, so pieces that were timed before it go with the next item that's reported.
- Reports that come within a twentieth of the wait for the one before them arrive together, and share its time. So an item may be reported just before its units, or a batch in many calls.
- Times that agree to the microsecond aren't taken to be any more exact than that, in deciding whether they clearly separate the costs.
- An item's first piece may or may not hold its overhead, so it doesn't set the cost of a unit until the item is finished. If it's the only piece that has been timed, a unit may cost anything from nothing to what it did there. The low end of the range supposes that an item under way has paid its overhead.
- If an item's first or last piece is reported but goes untimed, its other end is left out of the costs too, and only the pieces between them count. Until some item's start has been timed, an item may then cost up to the stall limit. Neither holds for the first piece of a closed total's last item, since no other item will pay that overhead.
- A stall ends with a report or a skip, even one in a later pause, or with a revision that leaves the job complete or waiting. The wait for `warm_up` outlasts any pause, wait for work, completion and reopening that follow.
- The time that a job spends complete or waiting for work is treated as a pause, and the working time since its last report or skip is dropped too.
- Work that's reported within 50 ms of working time after a stall, a reopening or a report in a pause isn't timed either, since it was probably done in the time that was dropped. Waiting for work neither starts those 50 ms nor uses them up. A skip doesn't end them, and one that ends a stall starts them.
- Between reports, the low end of the range counts down to zero, and the high end stays. "At least" counts down too. Nothing counts down while the job waits for work.
- A waiting job is never offered "at least", even if another of its open totals has a standing guess.
- A time that's earlier than that of the latest progress, pause or resume, or revision of a complete or waiting job, counts as that time.
- A time left that's too long for a Duration (36,000 years) is given as the longest one.

# Notes

## Open questions
None.

## Rules that must always hold
1. I'm told that the job is complete, or shown 100%, only when every item that I declared is done.
2. However long I pause, the estimated speed is the same.
3. When nothing has advanced for longer than the stall limit, I'm offered no finishing time.
4. I'm never shown a negative estimate, or a range that's upside down.
5. Many tiny files are estimated by what tiny files cost, and not by their bytes.
6. The fraction done never goes back, unless I revise the totals.
7. A call that's refused changes nothing.
8. No stall is ever timed as work, however many there are and whatever comes between them.
9. After a stall, I'm offered no time until `warm_up` of work has been timed since it ended.

## Other rules
- A stage is finished when its items are, even if some of its declared units never came. A job with no items is complete, and a revision can reopen a complete job.
- A stage with no work has no part in the fraction. Revising a total doesn't change the stage's weight.
- An unfinished job's fraction is at most 0.999999. Where a stage's costs are in doubt, its fraction is the lowest that they allow.
- A stage can predict its own time once its timed reports span `warm_up`, unless it has been charged no time at all, or has units left and none were timed. The span runs from the start of its first timed work to the end of its latest, even if those were charged 0 s. It counts all the job's timed work in between, in any stage, and no time that went untimed.
- While an unfinished stage can't do that, the job warms up until `warm_up` of work has been timed in stages that are finished or can.
- A stage that can't is then given as much time for its weight as those take for theirs, from half to double, less its fraction done. If its own items have been charged `warm_up`, whatever they span, the low end is at least their time, and the high end adds it. A stage has no part in that, or in warming the others up, if none of its work was timed, or if it has done units and none of them were.
- An empty report isn't progress, and nor is a revision.
- Work that's reported during a pause is counted but not timed, and the working time since the report before it is dropped too.
- Reports that come within a twentieth of the wait for the one before them arrive together, and share its time. So an item may be reported just before its units, or a batch in many calls.
- An item's first piece may or may not hold its overhead, so it doesn't set the cost of a unit until the item is finished. If it's the only piece that has been timed, a unit may cost anything from nothing to what it did there. The low end of the range supposes that an item under way has paid its overhead.
- A stall ends with a report, even one in a later pause, or with a revision that completes the job. The wait for `warm_up` outlasts any pause, completion and reopening that follow.
- The time that a job spends complete, before it's reopened, is treated as a pause, and the working time since its last report is dropped too.
- Work that's reported within 50 ms of working time after a stall, a reopening or a report in a pause isn't timed either, since it was probably done in the time that was dropped.
- Between reports, the low end of the range counts down to zero, and the high end stays.
- A time that's earlier than that of the latest progress, pause or resume counts as that time.
- A time left that's too long for a Duration (36,000 years) is given as the longest one.

# Notes

## Open questions
- **Does paused time count toward the stall limit?** SPEC.md can be read both ways, so both are honored. A pause never makes a job stalled. But if the last progress is older than the limit, pauses included, no time is offered: the job is warming up until it advances again.
- **Should a pause be detected without being told?** It's taken that the caller says when the job pauses and resumes. A silence that nobody announced is a stall.
- **Can stages run at the same time?** It's taken that they share one timeline, in any order, and that their times add up.

## Rules that must always hold
1. I'm told that the job is complete, or shown 100%, only when every item that I declared is done.
2. However long I pause, the estimated speed is the same.
3. When nothing has advanced for longer than the stall limit, I'm offered no finishing time.
4. I'm never shown a negative estimate, or a range that's upside down.
5. Many tiny files are estimated by what tiny files cost, and not by their bytes.
6. The fraction done never goes back, unless I revise the totals.
7. A call that's refused changes nothing.

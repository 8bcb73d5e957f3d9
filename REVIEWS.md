# Reviews

## 2027-01-07, at d615a29
Every job here has the default options, and one stage with a closed total unless it says otherwise.

### Bug: one pause or outage partway through a file gets tiny files estimated by their bytes
**Input.** The total is 1,100 items and 401,000,000 units: 100 files of 4 MB, and then 1,000 of 1 kB. Every file takes exactly 0.2 s to open, and 10 ms for each MB. A large file is reported in four pieces of 1 MB, the last with its item. I pause just after the third piece of the 51st file, report its last piece 10 ms later, and resume 5 s after that. I look after the 100th file.

**Right answer.** 200 s are left and 11% of the time has gone, so the range should hold 200 s. Without the pause I'm told 0.05 s to 266 s, and a fraction of 0.11. The speed never changed, and no tiny file has been seen, so nothing has ruled out an item's true cost. SPEC.md says that paused time never affects the estimated speed. NOTES.md says that tiny files aren't estimated by their bytes (rule 5), and that a fraction in doubt is the lowest that the costs allow.

**What it did.** I'm told **0.05 s to 25 s**, a fraction of **0.52**, and that an item costs at most 0.023 s. The range recovers after the first tiny file, but the fraction stays at 0.52 for about 90 s.

The same fault shows in other ways:
- With no pause, and an outage of 60 s before that last piece, the answers are the same.
- Make the large files 1 MB each (101,000,000 units in all), and report each as its units and then, 10 µs later, as its item. Pause between those two reports of the 51st file. With 200 s left I'm told **0.20 s to 0.24 s**, and the fraction is **0.99** for nearly all of the rest. Without the pause it's 0.19 s to 232 s, and 0.09.
- Make them ten pieces of 1 MB each (1,001,000,000 units in all), with an outage of 60 s before the *first* piece of the 51st. With 200 s left I'm told 0.03 s to 73 s.
- Skipping the 51st file's last piece with its item, in place of the pause, gives the first answers too, though README.md advises against such a skip.

It doesn't need exact times. With 5% jitter, the first input's high end was under 150 s in 40 runs of 40, and never without the pause. With 20% jitter it didn't show.

### For the owner to decide
README.md or NOTES.md allows each of these, but a user could be hurt by it.
1. **A resumed download is offered the time for all of it.** Stage "scan" does its 100 items at 1 s each. Stage "download", of the same weight, has one item of 1,000 units at 0.1 s each, and I skip 990. With 1 s left I'm told 50 s to 200 s and a fraction of 0.5, just as before the skip, until two pieces have been timed. The ticket says that skipped work counts in the fraction, and that the time is for the work that remains.
2. **A backlog that begins with a skip looks quick.** Of 200 items of 1 s, ten are reported on time. After 100 s of silence I skip one and report 99, 10 µs apart, and then report two more on time. With 88 s left I'm told 2 s to 27 s. If the skip is a report, I'm told 74 s to 104 s.
3. **Skipping beside the work makes it look quick.** Of 1,100 items, 100 need copying, at 1 s each. During each of the first 50, another worker skips 20 items, the last of them 0.1 s before the copy ends. With 50 s left and nothing more to skip, I'm told 4.5 s to 5.6 s.
4. **Noise in tiny files can pass for the cost of a byte.** 200 files of up to 4 kB come before ten of 100 MB, at 0.1 s a file and 100 MB a second, with 20% jitter. In 54 runs of 400, some low end was over ten times the truth, at worst 5,312 s with 29 s left. That's under 2% of the ranges, so it's within "nine times in ten".
5. **A skip in a pause can undo the warm-up.** A stage of 10 items and 1,000 units reports its items at 1 s each, with no units, and a second stage hasn't begun. I'm told 5 s to 20 s. I pause, skip the 1,000 units and resume, and the job is warming up. Outside a pause, that skip keeps the range.
6. **A job that mostly skips may get no time.** After a skip that ends a stall, 500 more skips in 500 s leave it warming up (the open question in NOTES.md). So do 99 of 100 files whose items are reported and whose units are all skipped.
7. **Older limits give narrow, wrong ranges.** If every tenth item takes 60 s and the rest 1 s, I'm told 45 s to 56 s with 345 s left. Halfway through a stage of 1 s that follows one of 100 s with the same weight, I'm told 25 s to 100 s. Halfway through a first file of 10 s, with 999 tiny ones to come and an overhead of 1 s at each file's end, I'm told 4 s to 229 s with 1,005 s left.

### What else was tried
All of it went through a separate program that added the package with `stet add`.
- Thousands of jobs built from known costs, with files sorted or shuffled, whole or in pieces. They had up to three stages in turns, skipped files, resumed downloads, pauses with no report in them, and open totals with true guesses. With exact times, no other range missed.
- 800,000 random calls with the largest totals and weights, tied and backward times, and gaps of years. There was no panic, NaN or negative answer.
- README.md's three samples and the demo build and run. A report takes about 0.6 µs, even among 100,000 stages, where `outlook` takes 7 ms.

# Reviews
The bugs in both reviews have since been fixed, and their main inputs are in tests/doubts.tests. Of the points that were left to the owner, a backlog that begins with a skip has been fixed, and the rest are to stay as they are.

## 2027-01-07, at d615a29
Every job here has the default options, and one stage with a closed total unless it says otherwise.

### Bug: one pause or outage partway through a file gets tiny files estimated by their bytes
**Input.** The total is 1,100 items and 401,000,000 units: 100 files of 4 MB, and then 1,000 of 1 kB. Every file takes exactly 0.2 s to open, and 10 ms for each MB. A large file is reported in four pieces of 1 MB, the last with its item. I pause just after the third piece of the 51st file, report its last piece 10 ms later, and resume 5 s after that. I look after the 100th file.

**Right answer.** 200 s are left and 11% of the time has gone, so the range should hold 200 s. Without the pause I'm told 0.05 s to 266 s, and a fraction of 0.11. The speed never changed, and no tiny file has been seen, so nothing has ruled out an item's true cost. SPEC.md says that paused time never affects the estimated speed. NOTES.md says that tiny files aren't estimated by their bytes (rule 5), and that a fraction in doubt is the lowest that the costs allow.

**What it did.** I'm told **0.05 s to 25 s**, a fraction of **0.52**, and that an item costs at most 0.023 s. The range recovers after the first tiny file, but the fraction stays at 0.52 for about 90 s.

The same fault shows in other ways:
- With no pause, and an outage of 60 s before that last piece, the answers are the same.
- Make the large files 1 MB each (101,000,000 units in all), and report each as its units and then, 10 µs later, as its item. Pause between those two reports of the 51st file. With 200 s left I'm told **0.20 s to 0.24 s**, and the fraction is **0.99** for nearly all of the rest. Without the pause it's 0.19 s to 232 s, and 0.09.
- Make them ten pieces of 1 MB each (1,001,000,000 units in all), with an outage of 60 s before the *first* piece of the 51st. With 200 s left I'm told 0.03 s to 73 s.
- Skipping the 51st file's last piece with its item, in place of the pause, gives the first answers too, though README.md advises against such a skip.

It doesn't need exact times. With 5% jitter, the first input's high end was under 150 s in 40 runs of 40, and never without the pause. With 20% jitter it didn't show.

### For the owner to decide
README.md or NOTES.md allows each of these, but a user could be hurt by it.
1. **A resumed download is offered the time for all of it.** Stage "scan" does its 100 items at 1 s each. Stage "download", of the same weight, has one item of 1,000 units at 0.1 s each, and I skip 990. With 1 s left I'm told 50 s to 200 s and a fraction of 0.5, just as before the skip, until two pieces have been timed. The ticket says that skipped work counts in the fraction, and that the time is for the work that remains.
2. **A backlog that begins with a skip looks quick.** Of 200 items of 1 s, ten are reported on time. After 100 s of silence I skip one and report 99, 10 µs apart, and then report two more on time. With 88 s left I'm told 2 s to 27 s. If the skip is a report, I'm told 74 s to 104 s.
3. **Skipping beside the work makes it look quick.** Of 1,100 items, 100 need copying, at 1 s each. During each of the first 50, another worker skips 20 items, the last of them 0.1 s before the copy ends. With 50 s left and nothing more to skip, I'm told 4.5 s to 5.6 s.
4. **Noise in tiny files can pass for the cost of a byte.** 200 files of up to 4 kB come before ten of 100 MB, at 0.1 s a file and 100 MB a second, with 20% jitter. In 54 runs of 400, some low end was over ten times the truth, at worst 5,312 s with 29 s left. That's under 2% of the ranges, so it's within "nine times in ten".
5. **A skip in a pause can undo the warm-up.** A stage of 10 items and 1,000 units reports its items at 1 s each, with no units, and a second stage hasn't begun. I'm told 5 s to 20 s. I pause, skip the 1,000 units and resume, and the job is warming up. Outside a pause, that skip keeps the range.
6. **A job that mostly skips may get no time.** After a skip that ends a stall, 500 more skips in 500 s leave it warming up (the open question in NOTES.md). So do 99 of 100 files whose items are reported and whose units are all skipped.
7. **Older limits give narrow, wrong ranges.** If every tenth item takes 60 s and the rest 1 s, I'm told 45 s to 56 s with 345 s left. Halfway through a stage of 1 s that follows one of 100 s with the same weight, I'm told 25 s to 100 s. Halfway through a first file of 10 s, with 999 tiny ones to come and an overhead of 1 s at each file's end, I'm told 4 s to 229 s with 1,005 s left.

### What else was tried
All of it went through a separate program that added the package with `stet add`.
- Thousands of jobs built from known costs, with files sorted or shuffled, whole or in pieces. They had up to three stages in turns, skipped files, resumed downloads, pauses with no report in them, and open totals with true guesses. With exact times, no other range missed.
- 800,000 random calls with the largest totals and weights, tied and backward times, and gaps of years. There was no panic, NaN or negative answer.
- README.md's three samples and the demo build and run. A report takes about 0.6 µs, even among 100,000 stages, where `outlook` takes 7 ms.

## 2027-01-07, second review, at da80173
Every job here has the default options, and one stage with a closed total unless it says otherwise. None of these bugs needs a pause, an outage or a skip. The first review's bug is still open.

### Bug 1: reporting an item and its units in two calls sticks the fraction at 99%
**Input.** The total is 101 items and 11,000,000,000 units: 100 files of 10 MB, and then one of 10 GB in pieces of 100 MB. Every file takes exactly 10 ms to open, and 10 ms for each MB. Each of the 100 is reported as its item and then, at the same time or 10 µs later, as its units. I look at 11.5 s.

**Right answer.** 99.5 s of 111 s are left, so the fraction is at most 0.10. With one call for each file it's 0.09. NOTES.md says that an item may be reported just before its units, or a batch in many calls, and that a fraction in doubt is the lowest that the costs allow.

**What it did.** The fraction is **0.99**, and stays there until 110 s. The range is right, at 0 s to 122 s.
- With a real clock and `tasks.sleep(110ms)` for each file, two runs gave 0.94 and 0.97 after the 100th, beside 0.09 with one call.
- It fades as the work varies. The fraction typically gets 0.39 ahead of the truth with 5% jitter, 0.10 with 20% jitter, and 0.17 if the sizes vary by 20% either way.
- Units first does it too, in a batch. Take 100 files of 4 MB and then 1,000 of 1 kB, at 0.2 s each and 10 ms for each MB. After every fifth file, report each of the five as its units and then its item. With 200 s of 224 s left the fraction is **0.9975**, and stays there to the end. With one call for each file it's 0.09.

### Bug 2: with several workers, the low end is 30 times the truth
**Input.** The total is 3,040 items and 3,083,000,000 units: 40 files, where file i (from 0) has 10 + (37 × i mod 140) MB, and then 3,000 of 1 kB. Four workers each take the next file when they're free. A worker takes exactly 0.08 s to open a file, and 0.08 s for each MB, and reports the file whole when it's done. I look at 57 s.

**Right answer.** 65 s are left and 47% of the time has gone, so the range should hold 65 s, however wide it has to be. The speed never changed, and each report is of work that was just done. README.md doesn't warn against workers, and says to declare work that runs side by side as one stage. One worker at four times the speed is told 58 s to 74 s.

**What it did.** I'm told **2,021 s to 6,568 s**, and a fraction of **0.01**. An item is said to cost 0.9 s to 1.6 s, though one adds 0.02 s to the job. The range misses at every second from 7 s to 61 s, which is nearly half of the job.
- Jitter of 10% or 20% doesn't help. With 400 large files of random sizes, 30,000 tiny ones and eight workers, only half of the ranges held the truth.
- If the workers report pieces of 1 MB, the first input's ranges all hold.

### Bug 3: one piece that's 50 ms late sticks the fraction at 95%
**Input.** The first review's job, with no pause: 100 files of 4 MB in four pieces each, and then 1,000 of 1 kB, at 0.2 s a file and 10 ms for each MB. The second piece of the 96th file takes 60 ms in place of 10 ms. I look just after it, at 23.07 s.

**Right answer.** 201 s are left and 10% of the time has gone. One report earlier I was told 1 s to 267 s, and a fraction of 0.10. No tiny file has been seen, so one slow piece can't rule out what an item costs (NOTES.md rule 5).

**What it did.** I'm told **1.03 s to 1.27 s**, and that an item costs at most 5 ns. The range recovers two reports later, but the fraction is **0.95** for the next 190 s.
- A delay of 100 ms does the same. One of 40 ms gives a fraction of 0.36, 200 ms gives 0.23, and 500 ms does no harm.
- With 5% jitter the fraction typically gets 0.25 ahead of the truth, and with 20% it doesn't show.
- This looks like the first review's bug, but here all the work is timed, so check both after a fix.

### Bug 4: if files are sorted by size, a slowdown gives a range that covers neither pace
**Input.** 3,000 files, where file i (from 0) has 1,000 + i bytes, come before 40 of 80 MB, and each is reported whole. A file takes exactly 20 ms, and 20 ms for each MB. After the 1,000th file, everything takes twice as long. I look at 58 s, which is 38 s after the change.

**Right answer.** 172 s are left at the recent pace, and less at the average one. README.md says that after a change of speed, the range stretches to cover both.

**What it did.** I'm told **33,865 s to 55,593 s**, or over nine hours. The range goes on missing until the first large file is done, at 104 s. With the small files in a scrambled order, or all of one size, it holds. Files from largest to smallest also missed after a fourfold slowdown, by up to 26 times.

### For the owner to decide
README.md or NOTES.md allows each of these, but a user could be hurt by it. They add to the first review's list.
1. **A finished stage that's opened shows 99.9999%.** I finish 10 items at 1 s each, open the total with no guess, revise it to 1,000 and report one more. I'm told "at least 830 s", and a fraction of 0.999999, which is held until I close the total or give a guess that stands.
2. **One file with bytes withholds everything.** 1,000 empty files at 1 s each come before one of 1,000 bytes. After all 1,000, the job is still warming up, and its fraction is 0.
3. **Two stages that are reported together count the time twice.** Each has 100 items, and both report one every second. With 50 s left I'm told 68 s to 162 s.
4. **One silence under the stall limit spoils the range.** Of 100 items at 1 s each, the 21st comes 24 s late. With 79 s left I'm told 100 s to 3,301 s.
5. **A single file's range is too narrow if its speed is uneven.** With 100 pieces and 70% jitter, it held the truth 79 times in 100. The tests' single file has 1,250 pieces, and meets README.md's nine in ten.

### What else was tried
All of it went through a separate program that added the package with `stet add`. The first review scored ranges for one worker, so this one also scored the fraction, and varied how work is reported.
- Six mixes of files, with one, four or eight workers, whole or in pieces, with and without jitter. With one worker and one call for each report, the fraction was never more than 0.09 ahead at up to 20% jitter.
- Reports gathered on a timer of 0.1 s or 1 s, and clocks that tick every 16 ms or 1 s. Most mixes held the truth nine times in ten. But sorted files sometimes got a low end over 20 times the truth, and with a 1 s clock and the smallest files first, half of the ranges missed.
- Fourfold changes of speed, either way. Unless the files were sorted by size, at least 96% of the ranges held the truth from 15 s after the change.
- No run panicked.

# Reviews

## 2027-01-07, at bac86c1
One more bug in README.md's nightly step, and again none in the package's own calls. The bug in the review below is still there.

### Bug: running the latest night again can also leave every later window wrong, if that run is cut short or overlaps another
README.md says that "a night can safely be run again", and that "nothing drifts". The review below found that changing only the latest night was safe. It isn't always, so refusing to run earlier nights wouldn't be enough.

Input: README.md's `nightly`, unchanged, in a released program with real files and 10 even steps. Every day has a positive at 0.95 and a negative at 0.05.
1. Run nights 1 to 10.
2. Run night 10 again, with one more positive at 0.95, and let it stop after it has saved day-10.json. I set a limit on file size that the day's file fits and the window's doesn't, to stand for a disk that fills up.
3. Run nights 11 to 100.

The right answer: from night 40 on, day 10 is out of the window, so there are 30 positives and 30 negatives whichever version of it counts. Refusing night 11 would also do, as happens when a night's first run saves no window.

What it did: step 2 failed with an error about window-10.json, but nights 11 to 100 all succeeded. Nights 40, 41 and 100 each reported **29** positives and 30 negatives. If the late positive is at 0.35 instead, night 40 fails with `:too_few_cases`, a month after the fault, and no later night can run.

It also happens in these two ways, each tried 300 times on night 2:
- **The second run is killed** at a random moment. That left the two files disagreeing 18 times. I ran one of those on, and it had **29** positives from night 32, and still at night 100.
- **Two runs of the night overlap,** and only one has the late positive. The files disagreed 19 times. In the one that I ran on, both runs had exited with 0, and there were **31** positives at night 100. No error is shown at any point.

### Known gap, for the owner to decide
**A server that restarts from zero between two saved totals may not be noticed.** README.md offers `later.take_out(earlier)` for what a server counted in between. It warns against taking out cases that aren't there, but doesn't mention restarts. I saved a total of 1,000 cases, started afresh, and saved one of 100,000 from the same filter. With 10 even steps, taking out succeeded in 10 tries of 10, which drops 1,000 of the cases counted in between. With the recommended edges, it was refused in 9 of 10.

### What I tried
All of it was from programs that had added the package.
- Twelve shapes of realistic predictions, such as a forest's votes, F32 scores, saturated scores, rare positives and a constant, in eight layouts of edges. I checked the counts, predicted rates, ranking bounds, recommendation and floor against the raw cases: after merging and taking out, after grouping, and with every count multiplied by 2^52. All 288 sets of reports agreed.
- The same calls in a release, a development build, JavaScript and WebAssembly. The four outputs were identical.
- Saved scorecards rewritten by jq, Node and Python, or given a byte-order mark or CR LF. Each read back equal, or was refused where the other tool had rounded counts above 2^53 or made them floats. Damage deep inside the finest edges was refused, in a development build too.
- The same 100,000 cases saved by four earlier versions of the package. The files were identical to today's.
- README.md's first example, which prints what it shows, and a caller that tells `merge`'s `:different_edges` from `take_out`'s.
- Fifty tasks adding to one shared scorecard, with refused cases among the good ones. The total was right.
- README.md's timings, which hold. With every bin's mean just under its upper edge, `take_out` takes three times as long as `merge`. Memory didn't grow with 50 times as many merges and reports.

## 2027-01-07, at 39ad05c
One bug, in the nightly step that README.md gives users to copy. I found none in the package's own calls.

### Bug: running an earlier night again can leave every later window wrong, with no warning
README.md says of its nightly step that "a night can safely be run again", and that "nothing drifts". A likely reason to run one again is that more of that day's outcomes have come in.

Input: README.md's `nightly`, unchanged, with 10 even steps. Every day has a positive at 0.95 and a negative at 0.05.
1. Run nights 1 and 2.
2. Run night 1 again, with one more positive at 0.95.
3. Run nights 3 to 100.

The right answer: from night 31 on, day 1 is out of the window, so there are 30 positives and 30 negatives whichever version of day 1 counts. Refusing step 2 would also do.

What it did: every call succeeded, and nights 31, 32 and 100 each reported **29** positives and 30 negatives. So the mistake outlives the day that caused it. Night 30 also lacked the late case, with 30 positives where the saved days hold 31.

If the late positive is at 0.35 instead, night 31 fails with `:too_few_cases` and saves nothing, and night 32 then fails for lack of window-31.json. By then step 2 has overwritten the version of day 1 that could have been taken out.

The answers were right when I ran a night again with the same cases, or changed only the latest night, or ran all the later nights again too.

### Known gaps, for the owner to decide
README.md or NOTES.md names each of these. I tried them, and they could hurt a user.
- **Taking a day out twice can succeed.** With 10 even steps, merge a day with a positive at 0.95 and a day with positives at 0.94 and 0.96. Take the first out twice. Both calls succeed, one positive is left, and taking out the second day is then refused. The busier the bins, the less likely such a slip is to be caught.
- **A saved scorecard has no checksum.** Save a negative at 0.25 and a positive at 0.75, in 2 steps, and swap each bin's two counts in the file. It loads, and the ranking score goes from 1 to 0.
- **An F32's 0.7 falls below the edge 0.7.** A positive there is reported as missed at 0.7, though a filter that compares F32s would flag it.

The other two that I tried did no harm. A positive at 0.91 can't be taken out of one at 0.95, which is NOTES.md's open question. A case at 5e-21 has a predicted rate of 1e-30, as NOTES.md says.

### What I tried
All of it was from programs that had added the package.
- 3,000 random histories of adding, merging, taking out, combining, coarsening, grouping and saving, against a model in exact fractions. All 18,086 sets of reports agreed. They drew on ties, the floats beside each edge, subnormal numbers, -0.0, huge counts, prices of 0 and 2^63 - 1, and a scorecard merged with or taken out of itself.
- All 60 choices of crowded edges, against exact decimals.
- A saved scorecard that was cut at every byte, doubled, nested in another document, reordered, or given repeated or unknown fields. Another 100,000 had their numbers changed. Each was refused, or loaded and went through the reports without a panic.
- Up to 4 million edges through saving, merging, taking out, combining and grouping. Time grew in step with the edges, and each run took under a second. `Scorecard(2^63 - 1)` stops the program for lack of memory.
- The nightly step with a night skipped, and with a window's file cut short or deleted. Each failed with a clear error.

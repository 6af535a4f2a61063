# Notes

## Open questions
- **Is a prediction that equals the threshold flagged?** SPEC.md doesn't say. It is here, as in `probability >= threshold`, and that holds at 0 and at 1 too.
- **May the recommendation be to flag nothing?** It may here. A threshold of 1 still flags predictions of exactly 1, so the edges end with infinity. Without it, a user could be told to run a filter that costs more than having none.
- **What does a tie count for in the ranking score?** "Outscores" suggests nothing, and the usual area under the ROC curve gives it a half. The bounds hold either way.
- **Should a saved scorecard carry a checksum?** It has none here, so one that's changed to other plausible numbers loads. Save cases at 0.25, 0.5 and 0.75 with the edge 0.5, change that edge to 0.6, and the table at 0.6 flags the case at 0.5. A checksum would catch such damage, though not forgery, and would change the format.
- **Does the predicted rate matter below 1e-18?** It's kept to 18 decimal places here, so a case at 5e-21, in a bin from 1e-30 to 1e-20, is reported as 1e-30. The counts are still exact, and no scorecard can hold enough cases to test such a rate. A wider sum would change the format.
- **Should F32 predictions have their own call?** They're widened without a word here, so an F32's 0.7 isn't flagged at the edge 0.7, though a filter that compares F32s would flag it. README.md gives the way around. The alternative is a constructor whose even edges are F32s.

## Rules that must always hold
1. Every case that I add is counted once, in the bin that its probability belongs to. A call that's refused changes nothing.
2. Merging scorecards gives me what one scorecard would have, had it seen all of their cases.
3. The confusion table at each edge is what I'd get by keeping every case and counting.
4. The true ranking score is never outside the bounds that I'm given, however close it is to 0 or 1.
5. No edge would have cost me less than the one that's recommended.
6. A ratio is undefined exactly when its denominator is empty. I never get a NaN, or a 0 that stands for "no data".
7. Calibration compares what was really predicted in a bin with what really happened there. A bin's predicted rate is never outside that bin.
8. A scorecard that I saved reads back as it was. One whose counts don't add up, or whose predictions don't belong in their bins, is refused.
9. Multiplying a ranking bound by a whole number up to a million, or adding up a million bounds, never stops my program, and the result is exact.

## Other rules
- A scorecard with no cases still gives a recommendation. Every edge ties at no cost, so it's to flag nothing.
- Edges that repeat or are out of order are refused, and not sorted.
- Scorecards merge if their edges are equal, whether they were made by `Scorecard(steps)` or `with_edges`.
- Merging the same scorecard twice counts its cases twice.
- A prediction or an edge of -0.0 is taken as 0. An edge that's written that way in a saved scorecard keeps its sign, but still equals 0.

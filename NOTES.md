# Notes

## Open questions
- **Is a prediction that equals the threshold flagged?** SPEC.md doesn't say. It is here, as in `probability >= threshold`, and that holds at 0 and at 1 too.
- **May the recommendation be to flag nothing?** It may here. A threshold of 1 still flags predictions of exactly 1, so the edges end with infinity. Without it, a user could be told to run a filter that costs more than having none.
- **What does a tie count for in the ranking score?** "Outscores" suggests nothing, and the usual area under the ROC curve gives it a half. The bounds hold either way.

## Rules that must always hold
1. Every case that I add is counted once, in the bin that its probability belongs to. A call that's refused changes nothing.
2. Merging scorecards gives me what one scorecard would have, had it seen all of their cases.
3. The confusion table at each edge is what I'd get by keeping every case and counting.
4. The true ranking score is never outside the bounds that I'm given.
5. No edge would have cost me less than the one that's recommended.
6. A ratio is undefined exactly when its denominator is empty. I never get a NaN, or a 0 that stands for "no data".
7. Calibration compares what was really predicted in a bin with what really happened there. A bin's predicted rate is never outside that bin.
8. A scorecard that I saved reads back as it was. One whose counts don't add up, or whose predictions don't belong in their bins, is refused.

## Other rules
- A scorecard with no cases still gives a recommendation. Every edge ties at no cost, so it's to flag nothing.
- Edges that repeat or are out of order are refused, and not sorted.
- Scorecards merge if their edges are equal, whether they were made by `Scorecard(steps)` or `with_edges`.
- Merging the same scorecard twice counts its cases twice.
- A prediction or an edge of -0.0 is taken as 0.

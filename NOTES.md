# Notes

## Rules that must always hold
1. Every case that I add is counted once, in the bin that its probability belongs to, until I take it out. A call that's refused changes nothing.
2. Merging scorecards gives me what one scorecard would have, had it seen all of their cases.
3. The confusion table at each edge is what I'd get by keeping every case and counting.
4. The true ranking score is never outside the bounds that I'm given, however close it is to 0 or 1.
5. No edge would have cost me less than the one that's recommended.
6. A ratio is undefined exactly when its denominator is empty. I never get a NaN, or a 0 that stands for "no data".
7. Calibration compares what was really predicted in a bin with what really happened there. A bin's predicted rate is never outside that bin.
8. A scorecard that I saved reads back as it was. One whose counts don't add up, or whose predictions don't belong in their bins, is refused.
9. Multiplying a ranking bound by a whole number up to a million, or adding up a million bounds, never stops my program, and the result is exact.
10. A coarsened or combined scorecard equals the one that I'd have had by starting with its edges and adding the same cases, and saves and reads back like any other. Those that I gave are unchanged.
11. No threshold at all would have cost me less than the cost floor, and the floor is never above the recommendation's cost.
12. Merging a scorecard in and later taking it out always works, and leaves just what I'd have had if I'd never merged it, however many nights I do this. The one that I take out is unchanged.
13. Every window that README.md's nightly step gives me holds just its last 30 days, each once and as first saved, however nights are repeated, overlapped or cut short.
14. A night that's refused leaves every saved scorecard as it was.
15. Taking out is refused if it would leave predictions that no cases could have had, as taking a positive at 0.91 out of one at 0.95 would. That never happens when the cases are really there.

## Other rules
- A prediction that equals the threshold is flagged, at 0 and at 1 too.
- The recommendation may be to flag nothing. Its threshold is then infinity, since a threshold of 1 still flags predictions of exactly 1.
- The ranking bounds hold whether a tie counts as a loss, a win or half of one.
- A saved scorecard has no checksum, so one that's changed to other plausible numbers loads, and may give wrong tables.
- Predicted rates are kept to 18 decimal places, and no further. A case at 5e-21, in a bin from 1e-30 to 1e-20, is reported as 1e-30. The counts are still exact.
- F32 predictions have no call of their own, and are widened to F64s. README.md gives the way around.
- A scorecard with no cases still gives a recommendation. Every edge ties at no cost, so it's to flag nothing.
- Edges that repeat or are out of order are refused, and not sorted.
- Scorecards merge if their edges are equal, however each was made.
- Merging or combining the same scorecard twice counts its cases twice.
- A prediction or an edge of -0.0 is taken as 0. An edge that's written that way in a saved scorecard keeps its sign, but still equals 0.
- If the digits and the places of crowded edges are both wrong, the error names the digits.
- A list to coarsen to can't name infinity, just as `with_edges` can't. If its first wrong number breaks one of `with_edges`'s rules and also isn't an edge, the error is the one that `with_edges` would give.
- Groups can leave an empty bin below 1, since the edge just above the highest case may be kept.
- A bin can hold only one number if no probability, as an F64, lies between its edges. The cost floor splits any other bin, even if the sum of its predictions shows that they were all the same.
- If several reasons to refuse taking out apply, in any bins, the error is about the edges, or else about too few cases. It's about the predictions only if neither applies.
- A scorecard doesn't remember what was merged into it. One that was never merged, or was already taken out, can be taken out if the counts and predictions that it leaves are plausible. The reports may then be wrong, and taking out one that really was merged may be refused.
- The nightly step knows which nights have run by the files named window-N.json in its folder. So removing both of the latest night's files undoes that night, and it can then be run with other cases.

# Notes

## Rules that must always hold
1. Every case that I add is counted once, in the bin that its probability belongs to, until I take it out.
2. A call that's refused changes nothing, and a night that's refused leaves every saved scorecard as it was.
3. A merged, coarsened or combined scorecard equals the one that I'd have had by starting with its edges and adding the same cases. A scorecard that I merge in, take out, coarsen or combine is itself unchanged.
4. Merging a scorecard in and later taking it out always works, and leaves just what I'd have had if I'd never merged it, however many nights I do this. Taking out is refused if it would leave predictions that no cases could have had, as taking a positive at 0.91 out of one at 0.95 would. That never happens when the cases are really there.
5. The confusion table at each edge is what I'd get by keeping every case and counting.
6. The true ranking score is never outside the bounds that I'm given, however close it is to 0 or 1.
7. Multiplying a ranking bound by a whole number up to a million, or adding up a million bounds, never stops my program, and the result is exact.
8. No edge would have cost me less than the one that's recommended, and no threshold at all would have cost me less than the cost floor. The floor is never above the recommendation's cost.
9. A ratio is undefined exactly when its denominator is empty. I never get a NaN, or a 0 that stands for "no data".
10. Calibration compares what was really predicted in a bin with what really happened there. A bin's predicted rate is never outside that bin.
11. A scorecard that I saved reads back as it was, however it was made. One whose counts don't add up, or whose predictions don't belong in their bins, is refused.
12. Every window that README.md's nightly step gives me holds just its last 30 days, each once and as first saved, however nights are repeated, overlapped or cut short.

## Other rules
- A scorecard with no cases still gives a recommendation, which is to flag nothing.
- Edges are the same if their numbers are equal, however each scorecard was made. A prediction or an edge of -0.0 is taken as 0, though an edge that's written that way in a saved scorecard keeps its sign.
- Merging or combining the same scorecard twice counts its cases twice.
- Once cases that weren't there have been taken out, taking out a scorecard that really was merged may be refused.
- If the digits and the places of crowded edges are both wrong, the error names the digits.
- If the first wrong number in a list to coarsen to breaks one of `with_edges`'s rules and also isn't an edge, the error is the one that `with_edges` would give.
- Groups can leave an empty bin below 1, since the edge just above the highest case may be kept.
- The cost floor splits every bin that could hold more than one F64 probability, even if the sum of its predictions shows that they were all the same.
- The nightly step knows which nights have run by the files named window-N.json in its folder. So removing both of the latest night's files undoes that night, and it can then be run with other cases.

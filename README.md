# scorecard
This Stet package judges a classifier, such as a spam filter or a defect detector, over more cases than you can store. Each case is a predicted probability and a true outcome. A *scorecard* counts it in a *bin*, which is the range between two fixed *edges*, and doesn't keep the case itself.

From the bins you get confusion tables, calibration, bounds on the ranking score (ROC AUC) and the cheapest threshold, with a floor on what any other threshold could have cost. You can save scorecards, merge them, and take one out of another.

## Getting started
Make a program and add the package to it, with `DIR` set to this folder's path.
```sh
stet new judge tool empty
cd judge
stet add "$DIR" local/scorecard
```
Put this in its src/main.stet. It counts six cases, and finds the cheapest threshold if a false positive costs five times as much as a false negative.
```stet
import local/scorecard { Prices, Scorecard }

fn main() {
  var card = Scorecard.with_crowded_edges(digits: 2, places: 9)
  for probability in [0.95, 0.72, 0.35] { card.add(probability, is_positive: true) }
  for probability in [0.05, 0.31, 0.64] { card.add(probability, is_positive: false) }

  prices = Prices { false_positive: 5, false_negative: 1 }
  best = card.cheapest(prices)
  Console.print("flag from {best.threshold}, at a cost of {best.cost(prices)}")
  if best.recall() is some(recall) { Console.print("recall {recall.to_fixed(2)}") }
  if card.ranking_score() is some(score) { Console.print("AUC {score.low} to {score.high}") }
  Console.print("no threshold costs less than {card.cost_floor(prices).cost}")
}
```
Then `stet run` prints:
```text
flag from 0.72, at a cost of 1
recall 0.67
AUC 0.888888888888 to 0.888888888889
no threshold costs less than 1
```
demo/main.stet is a longer program, which merges the scorecards of two servers and prints every report. Build it with `stet build demo/main.stet -o tmp/demo`, and run tmp/demo.

## Which edges to start with
Start with `Scorecard.with_crowded_edges(digits: 2, places: 9)`. Real predictions crowd near 0 and 1, where even edges can't tell them apart. These 1,362 edges are at every hundredth in the middle, and get closer toward each end, as in 0.99, 0.9993 and 0.999999999. On one overconfident spam filter, 1,000 even steps recommended a threshold that cost 101,335. These edges brought that down to 49,374, where the best threshold cost 49,369.

You can drop edges afterwards, but never add them. So count finely, and coarsen to read, as in `card.in_groups(10).calibration()`.

To see what your edges may be costing you, compare `cheapest` with `cost_floor`. If the floor is much lower, count more finely in the bin that it names. The floor assumes the luckiest order in that bin, so finer edges may save less than the difference, or nothing.

## Calls
A case is *flagged* when `probability >= threshold`. Every scorecard has the edges 0, 1 and infinity, so its thresholds run from flagging everything to flagging nothing. A bin runs from one edge up to, but not including, the next, so predictions of exactly 1 have their own.

| Call | What it does |
|-|-|
| `Scorecard(steps)` | Starts with even edges from 0 to 1. `steps` is at least 1. |
| `Scorecard.with_edges([0.9, 0.99, 0.999])` | Starts with your own edges. It fails unless they're increasing probabilities. |
| `Scorecard.with_crowded_edges(digits, places)` | Starts with every decimal from 0 to 0.5 that has at most those significant digits and decimal places, and 1 minus each. It fails unless `digits` is 1 to 4 and `places` is 1 to 15. |
| `add(probability, is_positive)` | Counts a case. It fails for a NaN, or a number outside 0 to 1. |
| `merge(other)` | Adds another scorecard's cases. It fails unless their edges are the same. |
| `take_out(other)` | Removes another scorecard's cases, as the reverse of `merge`. It fails with a `TakeOutError`, which is the first of these that applies: `:different_edges`; `:too_few_cases`, if any bin has fewer positives or fewer negatives than the other's; or `:different_predictions`, if a bin would be left with predictions that its cases couldn't have had. |
| `a.combined_with(b)` | Returns a new scorecard with the cases of both, and just the edges that both have. It fails only if there would be too many cases. |
| `coarsened_to([0.5, 0.999])` | Returns a new scorecard with just those edges, 0, 1 and infinity. It fails as `with_edges` does, or with `NotAnEdge` for a number that isn't one of this scorecard's edges. |
| `in_groups(n)` | Returns a new scorecard with about equal groups. For each k from 1 to n - 1, it keeps the lowest edge that has at least k / n of the cases below it, so there may be fewer than n. It fails if n is less than 1. |
| `a == b` | Says whether two scorecards have the same edges, and the same counts and sum of predictions in each bin. |
| `total()`, `positives`, `negatives` | Say how many cases there are. `add`, `merge` and `combined_with` fail rather than pass 2^63 - 1. |
| `confusions()` | Returns a table for each edge, with its `threshold`, its four counts, `precision()`, `recall()` and `cost(prices)`. |
| `confusion_at(threshold)` | Returns one of those tables, or none if the threshold isn't an edge. |
| `cheapest(prices)` | Returns the table with the lowest cost. Its threshold is infinity if it's cheapest to flag nothing, since 1 still flags predictions of exactly 1. Prices are whole numbers from 0 up, in any unit. |
| `cost_floor(prices)` | Returns the least `cost` that any threshold could have had, if the cases in each bin fell in the luckiest order. If that's less than `cheapest` costs, `bin` has the `low` and `high` edges of the bin where it's reached, or of the highest if bins tie. Otherwise `bin` is none, and the recommendation can't be beaten. |
| `calibration()` | Returns a row for each bin, with its `count`, the mean `predicted` rate and the `observed` one. |
| `ranking_score()` | Returns `low` and `high` bounds on how often a positive case outscores a negative one. They're Decimals with 12 places, rounded outward, and more edges bring them closer. `score.low * 100` is an exact percentage. |
| `pairs()` | Returns the exact counts behind those bounds. |
| `json.encode(card)`, `json.decode<Scorecard>(text)` | Save a scorecard, or send it to be merged, and read it back. |

A ratio with an empty denominator is undefined, which is `none`.

### What to take care with
- Predictions and edges are compared as F64s, and an F32's 0.7 is just under the edge 0.7. If your filter compares F32s, pass its F32 thresholds to `with_edges`.
- Take out only cases that are really there. A scorecard doesn't remember what was merged into it, so it can't refuse other cases if what they leave is plausible. Its reports may then be wrong.
- Each `confusion_at` takes as long as `confusions()`, so call that once if you want many tables.

### Speed and memory
Memory depends only on the number of edges. With a thousand, `add` takes about 12 ns if they're even and 30 ns if they aren't, and a report or a coarsening takes under 0.1 ms. With the finest crowded edges, of which there are 208,002, `add` takes about 100 ns, and the cost floor or a coarsening a few ms. `in_groups` goes through the edges and not the groups, so n can be as large as you like. With the recommended edges, `merge` takes about 5 µs and `take_out` about 10, however many cases there are.

## The last 30 days
Each night, merge the new day with the running scorecard, and take out the day that's now too old. Nothing drifts, however many nights you do this.

The program below does that. Make a new one as in Getting started, and put this in its src/main.stet.
```stet
import io
import json
import local/scorecard { Scorecard }

type DayIsFinal { day: Int }

DayIsFinal is Shown {
  fn text(self) -> LogLine { "day {@day} is final, and was saved with other cases" }
}

fn read(file: Path) -> Scorecard { json.decode<Scorecard>(io.read(file)) }

// Whether this night, or a later one, has saved its window.
fn has_reached(day: Int) -> Bool {
  io.list_names(".").any(
    name => name.strip_prefix("window-")?.strip_suffix(".json")?.to_int() is some(n) and n >= day
  )
}

// Days are numbered from 1.
fn nightly(day: Int, today: Scorecard) -> Scorecard {
  // Runs take turns. One that returns, fails or is killed lets the next in.
  _turn = io.lock("nightly.lock")

  is_saved = io.exists("day-{day}.json")
  if is_saved and read("day-{day}.json") != today { fail DayIsFinal { day } }

  var window = copy today
  if day > 1 { window.merge(read("window-{day - 1}.json")) }
  if day > 30 { window.take_out(read("day-{day - 30}.json")) }

  // If the day's file has been removed, only its window can show that these cases are the same.
  if not is_saved and has_reached(day) and read("window-{day}.json") != window {
    fail DayIsFinal { day }
  }

  // The day is saved first, so that no window holds a day that could still change.
  io.save("day-{day}.json", json.encode(today))
  io.save("window-{day}.json", json.encode(window))
  window
}

fn main() -> u8 {
  day = Env.args().first()?.to_int() else {
    Log.line("usage: nightly DAY")
    return 2
  }

  // Count the day's real cases here, with the same edges every night.
  var today = Scorecard(10)
  today.add(0.95, is_positive: true)
  today.add(0.05, is_positive: false)

  window = nightly(day, today)
  Console.print("positives: {window.positives}, negatives: {window.negatives}")
  0
}
```
It keeps its files in the folder that it's run in. It needs to write three kinds of file there, and also to list the folder. So add both of these lines to its package.stet, just under `limits src/main.stet`.
```limits
  may read .
  may edit day-*.json, window-*.json, nightly.lock
```
Then build it, and run it once each night with the day's number.
```sh
stet build -o nightly
./nightly 1
./nightly 2
```
The two nights print:
```text
positives: 1, negatives: 1
positives: 2, negatives: 2
```
The sample day has 10 even steps. Choose your real edges before night 1, since a night with other edges is refused. Run a night with an empty scorecard for a day with no cases.

### Running a night again
**A saved day is final, for as long as its file is kept.** Outcomes that come in late go in the next night's scorecard.
- Running a night again with an equal scorecard gives the same window, so long as the files that it needs are still there. Any other scorecard is refused, and no saved scorecard changes.
- Runs that overlap end as if one had followed the other. They take turns by locking the empty file nightly.lock, so leave that in place.
- To finish a night that was cut short, run it again with the same cases. Until then, the next night either fails or is right.
- If its day was saved and you no longer have just those cases, finish it from that file, with `nightly(day, read("day-{day}.json"))`. Cases that the file lacks go in the next night's scorecard.
- A night that's run too early fails, and doesn't make its day final.

### Looking after the files
Once a night has succeeded, later nights need only its window and the last 30 days' files. An old night is still refused with other cases after its day's file is removed, and with any cases once its window is gone too.

The step trusts the last window, so one that's already wrong stays wrong. If a day's file was ever replaced with other cases, merge the last 30 days' files, and save the result over the last window.

## Between two saved totals
The call `later.take_out(earlier)` leaves what a server counted between two of its saved totals. **Both totals must come from one unbroken count.** A server that restarts should read its last saved total back, and go on from there. If it starts from zero instead, that's a new count, so never take an older total out of it. Two totals can't always show a restart, so `take_out` may succeed and leave too few cases.

## What's proved
In short, the compiler proves that a scorecard counts the cases that you gave it, and that its reports are right for those cases.
- Each case is counted once until you take it out, however you merge, coarsen or save the scorecard.
- The confusion counts are exact at every edge, and the true ranking score is within the bounds.
- No edge costs less than the recommended one, and no threshold at all costs less than the floor.
- A ratio is undefined exactly when its denominator is empty, and no count or cost overflows.

The nightly step's handling of files is only tested, and so are the other things under [What's only tested](#whats-only-tested).

**The reports are only proved right for a scorecard that holds real cases.** That's no longer so once you take out cases that weren't in it, or read a file whose numbers were changed. Neither is always refused.

The proofs compare a scorecard with the list of cases that it stands for: those that were added or merged into it, and not yet taken out. They cover up to 2^48 cases, and tests try a few scorecards that are larger. The rest of this section says just what they show.

### Edges
- `Scorecard(steps)` has just the edges i / steps, for i from 0 to `steps`, and infinity. `with_edges` has just yours, 0, 1 and infinity, and fails only for the reasons in the table of calls, naming the first edge that's wrong.
- `with_crowded_edges` has just the edges that the table says, each as a whole number divided by a power of ten, and infinity. It fails just when the digits or the places are out of range, and says which.

### Adding, merging, coarsening and saving
- Each case is counted once, in its bin, and a merged scorecard equals one that had seen the cases of both. `add` and `merge` fail only for the reasons in the table of calls, give the right one, and then change nothing.
- A coarsened, grouped or combined scorecard equals one that started with its edges and was given the same cases, and reads back from JSON as it was. Each call keeps just the edges that the table says, and fails just for the reasons there. `coarsened_to` names the first number that's wrong, and why.
- A scorecard reads back from JSON as it was written, so the checks at run time never refuse one that was really counted.

### Taking out
- `take_out` subtracts just the other's positives, negatives and predictions from each bin, and keeps the edges. It fails just for the reasons in the table of calls, gives the right one, and then changes nothing. If the edges match and the other's cases are really there, it's never refused, and leaves just the rest.
- A scorecard of any size that was merged in can be taken out later, which leaves just what you'd have had without it. You may add, merge and take out others in between, so long as each of those calls succeeds, and would have succeeded without it too.
- A nightly window of any length is never refused, and holds just the cases of its last days, so long as each day is taken out once, with the same cases that it was merged with. That holds after any number of nights, with every scorecard saved and read back. The limit of 2^48 is only on the cases that the window holds at one time.

### Counts and rates
- All four counts are exact, at every edge.
- Precision, recall, both calibration rates and the ranking score are undefined exactly when their denominators are empty. Precision, recall and the observed rate are otherwise the right counts divided as floats.
- A bin's predicted rate is worked out from just its own cases, each kept to 15 digits or 18 decimal places, whichever is coarser. It's never outside the bin: if that rounding would take it there, it's the nearest probability in the bin.
- No count or cost overflows.

### The ranking score
- The true ranking score is within the bounds, whether a tie counts as a loss, a win or half of one. Each bound is worked out from `pairs()`, and rounded outward by less than one in the twelfth decimal place. Apart from that rounding, the bounds differ by no more than the share of pairs whose positive and negative case are in the same bin.
- Multiplying a bound by any whole number from minus a million to a million, or adding up a million bounds, never overflows and gives the exact result. That holds for every scorecard, of any size.

### Costs
- No edge costs less than the recommended one, and nor does flagging everything or nothing. If edges tie, the highest is recommended.
- No threshold costs less than the floor, whether or not it's an edge, and the floor is never above the recommendation's cost. A NaN doesn't count as a threshold.
- The floor names a bin just when it's below the recommendation's cost, and is then exactly what the luckiest order in that bin would cost. Of the bins that can hold more than one number, that's the cheapest, or the highest if several tie.

## What's only tested
These are tested, and not proved.
- `pairs()` counts a pair as won just when an edge puts its positive case above its negative one. The proofs say that its counts bound the true ones.
- The saved format stays the same from one version to the next.
- The nightly step above, with its files, and its rule that a saved day is final. Random histories repeat nights, remove old files and make disk calls fail, and each window is compared with one that's rebuilt from its days as they were first saved. One night is killed, loses power or meets a disk error at each point in turn. Simulations overlap runs in many orders, with and without faults.
- The words of each error's message.
- Dividing i by `steps`, or a whole number by a power of ten, gives the float that you'd type, such as 0.3 or 0.9993.
- `in_groups` finishes at once for the largest n.
- The predicted rate is the true mean to about 15 digits or 18 decimal places, whichever is coarser, and doesn't drift as cases pile up.

The tests also compare every report with one that's worked out from a kept list of cases, and take a scorecard with a million edges through saving, merging, coarsening, taking out and every report. Another counts 400,000 overconfident predictions with the finest crowded edges, and compares the floor with their best threshold. Those in tests/ are run again from a program that has added the package.

## What's checked at run time
- Reading JSON fails unless the edges are in order, the counts add up, and each bin's predictions average between its edges, to about 18 decimal places. That can't show that the cases were real: a file that's edited to other plausible numbers loads, and the proofs about cases say nothing of it.
- A negative price, or fewer than 1 step, is the caller's mistake, and panics.

## Working on the package
Run `stet prove --thorough` and then `stet test --thorough --scripts` before you commit. NOTES.md has the rules that must always hold.

| Where | What belongs there |
|-|-|
| scorecard.stet | It has the scorecard itself, and lists its parts. Those are bin.stet, and a file for each report, for coarsening and for taking out. Users can call what these mark `pub`. |
| edges.stet, edges/ | They have the edges, and the ways to make them. Users never hold an `Edges`. |
| proofs/ | It has the lemmas behind the claims. A claim and its spec functions go beside the code that they check. `stet prove` writes proofs/found/. |
| proved.stet | It follows the cases the whole way, from adding them, through saving and merging, to each report, to prove that the claims join up. |
| A .tests file beside the code | It has the few tests that need that module's private names, and the smallest tests of its own calls. |
| tests/ | It has all the other tests, in a file for each subject. They may use only what a user can, since they're also run from a user's program. Their shared helpers are in cards.tests and samples.tests. |
| tests/nightly/ | It has a copy of the nightly step, and the tests that run it on a fake disk. |
| test/ | It has the scripts that `--scripts` runs, for what needs a real program. They run this page's examples just as they're shown, run tests/ as a user, and try the largest scorecards. |

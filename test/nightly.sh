#!/bin/sh
# Builds the nightly step just as README.md shows it, in a program that has added the package, and
# runs each night as a process of its own, on real files.
set -eu

package=$PWD
work=$(mktemp -d)
trap 'rm -rf "$work"' EXIT

fail() {
  echo "$1" >&2
  exit 1
}

step=$(sed -n '/^## The last 30 days/,/^## Calls/p' README.md | sed -n '/^```stet/,/^```$/p' | grep -v '^```')

# The other tests of the step run a copy of it, and say nothing of README.md unless the two match.
shown=$(printf '%s\n' "$step" | sed '1,/^$/d')
copied=$(sed '1,/^$/d; s/^pub //' tests/nightly/step.tests)
[ "$shown" = "$copied" ] || fail "tests/nightly/step.tests should match README.md's nightly step"

stet new "$work/user" tool empty
cd "$work/user"
echo '  may edit .' >> package.stet
stet add "$package" local/scorecard
printf '%s\n' "$step" > src/main.stet
cat >> src/main.stet <<'END'

// Takes the day, and then the predictions of any late positives.
fn main() {
  args = Env.args()
  var today = Scorecard(10)
  today.add(0.95, is_positive: true)
  today.add(0.05, is_positive: false)
  for late in args[1..] { today.add(late.to_float() else panic("not a number"), is_positive: true) }

  window = nightly(args[0].to_int() else panic("not a day"), today)
  Console.print("{window.positives} and {window.negatives}")
}
END
stet build src/main.stet --dev -o "$work/nightly"

start_afresh() { cd "$(mktemp -d "$work/nights.XXXXXX")"; }
night() { "$work/nightly" "$@"; }

# Runs the nights from $1 to $2, and checks that each has the right counts.
nights() {
  for day in $(seq "$1" "$2"); do
    days=$((day < 30 ? day : 30))
    [ "$(night "$day")" = "$days and $days" ] || fail "night $day should have $days and $days"
  done
}

start_afresh
nights 1 100

# Of two runs of a night at once with different cases, just one succeeds, and its day is the one
# that counts. Without the lock, most tries go wrong.
for _ in $(seq 20); do
  start_afresh
  nights 1 1
  night 2 > usual 2>&1 &
  night 2 0.95 > late 2>&1 || true
  wait

  case "$(cat usual) / $(cat late)" in
    "2 and 2 / "*"day 2 is final"*) positives=3 ;;
    *"day 2 is final"*" / 3 and 2") positives=4 ;;
    *) fail "just one run should succeed, but they said: $(cat usual late)" ;;
  esac

  [ "$(night 3)" = "$positives and 3" ] || fail "night 3 should hold the day that succeeded"
done

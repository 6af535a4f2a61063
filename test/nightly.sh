#!/bin/sh
# Builds the nightly step just as README.md shows it, with just the access that it names, and runs
# each night as a process of its own, on real files.
. test/new_program.sh

program=$PWD
section='The last 30 days'
readme "$section" stet > src/main.stet

# The other tests of the step run a copy of it, and say nothing of README.md unless the two match.
shown=$(sed '1,/^$/d; /^fn main/,$d' src/main.stet)
copied=$(sed '1,/^$/d; s/^pub //' "$package/tests/nightly/step.tests")
[ "$shown" = "$copied" ] || fail "tests/nightly/step.tests should match README.md's nightly step"

readme "$section" limits > "$work/access"
sed "/^limits /r $work/access" package.stet > "$work/package.stet"
mv "$work/package.stet" package.stet

printed=$(readme "$section" sh | sh -e | grep '^positives')
[ "$printed" = "$(readme "$section" text)" ] || fail "the first two nights printed: $printed"

# A second program's days have a late positive too.
readme "$section" stet | sed '/today.add(0.95/p' > src/main.stet
stet build src/main.stet --dev -o late_nightly

start_afresh() { cd "$(mktemp -d "$work/nights.XXXXXX")"; }
night() { "$program/nightly" "$1"; }
window() { echo "positives: $1, negatives: $2"; }

# Runs the nights from $1 to $2, and checks that each has the right counts.
nights() {
  for day in $(seq "$1" "$2"); do
    days=$((day < 30 ? day : 30))
    [ "$(night "$day")" = "$(window "$days" "$days")" ] || fail "night $day should have $days and $days"
  done
}

start_afresh
nights 1 100

# Of two runs of a night at once with different cases, just one succeeds, and its day is the one
# that counts. Without the lock, most tries go wrong.
for _ in $(seq 20); do
  start_afresh
  nights 1 1
  night 2 > usual 2>&1 &
  "$program/late_nightly" 2 > late 2>&1 || true
  wait

  case "$(cat usual) / $(cat late)" in
    "$(window 2 2) / "*"day 2 is final"*) positives=3 ;;
    *"day 2 is final"*" / $(window 3 2)") positives=4 ;;
    *) fail "just one run should succeed, but they said: $(cat usual late)" ;;
  esac

  [ "$(night 3)" = "$(window "$positives" 3)" ] || fail "night 3 should hold the day that succeeded"
done

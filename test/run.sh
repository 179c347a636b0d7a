#!/bin/sh
# Runs the built program, $PROGRAM, at sizes that are too slow for the other tests. It exits with 1
# if its audit finds a rule broken, which fails this script.
set -eu

expect_text() {
  grep -qE -- "$1" out || { echo "expected '$1', but got: $(cat out)"; exit 1; }
}

project=$(dirname "$0")/..

# Compares out with the lines that README.md shows below this command.
expect_as_shown() {
  shown=$(awk -v prompt="    \$ $1" '
    /^[^ ]/ || /^    \$ / { is_shown = ($0 == prompt); next }
    is_shown { print substr($0, 5) }' "$project/README.md")
  printf '%s\n' "$shown" | diff - out
}

# A busy hour.
"$PROGRAM" run --shoppers 5000 > out
expect_text '^Rules +all held'
expect_text ' 6 planned restarts'

# Message faults, splits and planned restarts alone cost no copy.
"$PROGRAM" run --loss 30 --duplicate 30 --delay 30 --crashes 0 --rack-outages 0 --splits 40 > out
expect_text '^Baskets .* 0 lost'
expect_text '^One copy +never'

# Hours of heavy trouble, long enough for sessions to expire and be forgotten.
for racks in 2 3 4; do
  for per_rack in 1 2 3; do
    for seed in 1 2; do
      "$PROGRAM" run --racks $racks --per-rack $per_rack --seed $seed --duration 3h \
        --loss 15 --duplicate 15 --delay 15 --crashes 60 --splits 60 --restarts 20 > out \
        || { cat out; exit 1; }
    done
  done
done

# The same trouble, with rescues and as many retirements as may be.
for shop in '2 2 1' '3 2 2' '4 3 5'; do
  set -- $shop
  "$PROGRAM" run --racks $1 --per-rack $2 --retirements $3 --rescue-after 5s --duration 3h \
    --loss 15 --duplicate 15 --delay 15 --crashes 60 --splits 60 --restarts 20 > out \
    || { cat out; exit 1; }
  expect_text "^Machines .*retired:( [a-d][1-3]){$3}(,|\$)"
done

# A busy hour with both.
"$PROGRAM" run --shoppers 5000 --rescue-after 5s --retirements 2 > out
expect_text '^Rescues +[1-9]'

# The longest periods with one copy are listed first.
"$PROGRAM" run > out
expect_text 'more, none longer'
sed -n 's/^ *shopper.*: \([0-9.]*\)s from.*/\1/p' out > lengths
[ "$(wc -l < lengths)" -eq 3 ]
sort -c -r -n lengths

# README.md's examples print what it shows. The first is that same run.
expect_as_shown 'tmp/buddies run'
cat "$project/scripts/crash.txt" > out
expect_as_shown 'cat scripts/crash.txt'
"$PROGRAM" play "$project/scripts/crash.txt" > out
expect_as_shown 'tmp/buddies play scripts/crash.txt'

# One long session, from standard input.
seq 1 2000 | sed 's|$|s ann/1 add 1 tea|' | "$PROGRAM" play - | tail -n 12 > out
expect_text 'ann, preserved: 2000 tea'

# Each rack of a busy shop restarts in turn, and no basket is ever down to one copy.
for per_rack in 2 6; do
  { seq 1 5000 | sed 's|.*|&0ms s&/1 add 1 tea|'; printf '30s restart rack %s\n' a b c; } \
    | "$PROGRAM" play - --per-rack $per_rack | tail -n 12 > out
  expect_text '^Baskets +5,000 preserved'
  expect_text '^One copy +never'
  expect_text "^Machines +0 crashes, $((3 * per_rack)) planned restarts"
  expect_text '^Rules +all held'
done

# A report that can't be written is an error.
if [ -w /dev/full ]; then
  code=0
  "$PROGRAM" run --shoppers 1 > /dev/full 2> out || code=$?
  [ "$code" -eq 3 ]
fi

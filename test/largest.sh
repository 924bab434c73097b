#!/bin/sh
# Gives the built program the largest roast, a reading for every minute that can be written, and
# ten thousand side dishes.
set -eu

awk 'BEGIN {
  print "diameter 200 cm\nlength 200 cm\noven 160 C\ntarget 57 C\nshelves 99\nstart 0:00 5 C"
  for (minute = 1; minute < 14400; minute++) {
    degrees = minute < 14398 ? 5 : 57
    printf "probe %d:%02d+%d %d C\n", minute / 60 % 24, minute % 60, minute / 1440, degrees
  }
  for (dish = 1; dish <= 10000; dish++) print "side 9999 min dish", dish
}' > dinner

"$PROGRAM" dinner > out
grep -q '^Target reached' out
grep -q "^The model can't confirm" out
test "$(grep -c 'Put in dish' out)" = 10000
awk '/Put in/ && ++inside > 99 { exit 1 } /Take out/ { inside-- }' out

# The same roast and as many dishes are planned for, with a time that they can't meet.
{ grep -v -e '^probe' -e '^start' dinner; printf 'start 5 C\nserve 23:59+9\n'; } > plan
code=0
"$PROGRAM" plan 2> out || code=$?
test "$code" = 1
grep -q 'needs a start before 00:00' out

# With a smaller roast and quicker dishes, they can.
sed 's/200 cm/20 cm/; s/9999 min/99 min/' plan | "$PROGRAM" > out
test "$(grep -c 'Put in dish' out)" = 10000
test "$(tail -1 out)" = '  23:59+9  Serve'
awk '/Put in/ && ++inside > 99 { exit 1 } /Take out/ { inside-- }' out

# Every other dish is fresh. Once the first of those is out, no ordinary one is still to come out.
awk '{ print } /^side/ && $5 % 2 { print "fresh dish", $5 }' plan > fresh
sed 's/200 cm/20 cm/; s/9999 min/99 min/' fresh | "$PROGRAM" > out
test "$(grep -c 'Put in dish' out)" = 10000
grep -q '^There are more fresh dishes than shelves' out
test "$(grep -c '23:59+9  Take out dish [0-9]*[13579]$' out)" = 99
awk '/Put in/ && ++inside > 99 { exit 1 } /Take out/ { inside-- }' out
awk '/Take out/ { if ($5 % 2) { if (!first) first = $1 } else if (first && $1 != first) exit 1 }' out

# With no timetable, all of ten thousand dishes that have gone in are listed, though most are overdue.
{
  grep -v -e '^probe' -e '^side' dinner
  awk 'BEGIN {
    for (dish = 1; dish <= 10000; dish++) {
      print "side 1 min dish", dish
      printf "put %d:%02d+%d dish %d\n", dish / 60 % 24, dish % 60, dish / 1440, dish
    }
  }'
} | "$PROGRAM" > out
grep -q '^No forecast' out
test "$(grep -c 'Take out dish' out)" = 10000

# Ten dishes are searched, and many shelves for the quick fresh ones don't make that any longer.
{
  printf 'diameter 5 cm\nlength 5 cm\noven 160 C\ntarget 57 C\nshelves 99\nstart 5 C\nserve 12:00\n'
  echo 'side 600 min Ham'
  for tray in 1 2 3 4 5 6 7 8 9; do printf 'side 5 min Toast\nfresh Toast\n'; done
} | "$PROGRAM" > out
test "$(grep -c '12:00  Take out' out)" = 10

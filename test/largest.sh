#!/bin/sh
# Gives the built program the largest roast, a reading for every minute that can be written, and
# ten thousand side dishes.
set -eu

awk 'BEGIN {
  print "diameter 200 cm\nlength 200 cm\noven 160 C\ntarget 57 C\nshelves 99\nstart 0:00 5 C"
  for (minute = 1; minute < 14400; minute++) {
    degrees = minute < 14398 ? 5 : 57
    printf "probe %d:%02d+%d %d C\n", minute / 60 % 24, minute % 60, minute / 1440, degrees
  }
  for (dish = 1; dish <= 10000; dish++) print "side 9999 min dish", dish
}' > dinner

"$PROGRAM" dinner > out
grep -q '^Target reached' out
test "$(grep -c 'Put in dish' out)" = 10000
awk '/Put in/ && ++inside > 99 { exit 1 } /Take out/ { inside-- }' out

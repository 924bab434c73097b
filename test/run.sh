#!/bin/sh
# Runs the built program, $PROGRAM, with the real C library, in an empty folder.
set -eu

expect_text() {
  grep -qF -- "$1" out || { echo "expected '$1', but got: $(head -20 out)"; exit 1; }
}

cat > dinner <<END
diameter 12 cm
length 25 cm
oven 160 C
target 57 C
shelves 1
side 50 min Potatoes
start 13:00 5 C
END
"$PROGRAM" dinner > out
expect_text 'Please take another reading'

printf 'probe 13:30 7 C\nprobe 13:50 17 C\nprobe 14:10 31 C\n' >> dinner
"$PROGRAM" dinner > out
expect_text 'between 14:40 and 15:03'
expect_text '14:28  Put in Potatoes'

printf 'put 14:28 Potatoes\nprobe 14:51 57 C\n' >> dinner
"$PROGRAM" < dinner > out
expect_text 'Target reached'
expect_text '15:18  Serve'

for argument in dinner --help -h; do
  code=0
  "$PROGRAM" "$argument" > /dev/full 2> out || code=$?
  test "$code" = 3 || { echo "losing the output of '$argument' exited with $code"; exit 1; }
  expect_text 'the output is incomplete'
done

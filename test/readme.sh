#!/bin/sh
# Runs the commands that README.md shows, in order, and compares what they print with what it shows.
set -eu

project=$(dirname "$0")/..
mkdir examples tmp
cp "$project"/examples/*.txt examples
ln -s "$PROGRAM" tmp/main

# An example is an indented block that begins with a command. Blank lines aren't compared.
awk '/^[^ ]/ { inside = 0 } /^    \$ / { inside = 1 } inside && NF { print substr($0, 5) }' \
  "$project/README.md" > shown
grep -q '^\$ tmp/main' shown

sed -n 's/^\$ //p' shown > commands
sh -e commands > printed
grep -v '^\$ ' shown > expected
grep . printed | diff expected -

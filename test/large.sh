#!/bin/sh
# Runs the built program, $PROGRAM, on long inputs and on searches that can't finish.
set -eu

# Judges the files `text` and `seen`, and checks the exit code.
expect_exit() {
  code=0
  "$PROGRAM" text seen > out || code=$?
  [ "$code" = "$1" ] || { echo "$2: expected exit code $1, but got $code"; exit 1; }
}

{ echo 'To go:'; seq 100000 | sed 's/.*/&. Optionally, call "&"./'; } > text
{ echo 'run go'; seq 1 2 100000 | sed 's/.*/call "&"/'; echo returned; } > seen
expect_exit 0 '100,000 optional steps'
[ "$(grep -c skipped out)" = 50000 ]

{ printf 'To go:\n1. In any order:\n'; seq 150 | sed 's/.*/  &. Call "&"./'; } > text
{ echo 'run go'; seq 150 -1 1 | sed 's/.*/call "&"/'; echo returned; } > seen
expect_exit 0 '150 unordered steps, seen in reverse'

printf 'run go\nreturned 1\n' > seen

awk 'BEGIN {
  print "To go:"
  for (i = 0; i < 999; i++) { print indent "1. Optionally:"; indent = indent " " }
  print indent "1. Return 1."
}' > text
expect_exit 0 'the deepest nesting'

{ printf 'To go:\n1. In any order:\n'; seq 5000 | sed 's/.*/  &. Note: silent./'; } > text
expect_exit 3 'too many orders to try'

printf 'To go:\n1. Optionally, run go.\n' > text
expect_exit 3 'endless recursion'
grep -q 'within [0-9]* more' out

cat > text <<'END'
To go:
  1. Let log be [].
  2. While true, do one of:
    1. Append "x" to log.
    2. Append "y" to log.
END
expect_exit 3 'ever larger states'

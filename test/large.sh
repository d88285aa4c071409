#!/bin/sh
# Runs the built program, $PROGRAM, on long inputs and on searches that can't finish.
set -eu

# Judges the files `text` and `seen`, with any options in $3, and checks the exit code. None of these
# takes more than a few seconds, so a search that outruns its budget is stopped, with the code 124.
expect_exit() {
  code=0
  timeout 20 "$PROGRAM" text seen ${3:-} > out || code=$?
  [ "$code" = "$1" ] || { echo "$2: expected exit code $1, but got $code"; exit 1; }
}

{ echo 'To go:'; seq 100000 | sed 's/.*/&. Optionally, call "&"./'; } > text
{ echo 'run go'; seq 1 2 100000 | sed 's/.*/call "&"/'; echo returned; } > seen
expect_exit 0 '100,000 optional steps'
[ "$(grep -c skipped out)" = 50000 ]

{ printf 'To go:\n1. In any order:\n'; seq 200 | sed 's/.*/  &. Call "&"./'; } > text
{ echo 'run go'; seq 200 -1 1 | sed 's/.*/call "&"/'; echo returned; } > seen
expect_exit 0 '200 unordered steps, seen in reverse'

cat > text <<END
To go:
  1. For each source of ["$(seq -s '", "' 20)"]:
    1. For each n of [1, 2, 3, 4, 5], queue a task on source, call source with n.
END
{
  printf 'run go\nreturned\n'
  for n in 1 2 3 4 5; do seq 20 -1 1 | sed "s/.*/call \"&\" with $n/"; done
} > seen
expect_exit 0 '20 sources that take turns'
echo 'call "wrong"' >> seen
expect_exit 1 '20 sources, and then a wrong line'

cat > text <<'END'
To go:
  1. While true:
    1. Optionally, return.
    2. Let size be the result of calling "read".
    3. If size is not false, call "progress" with size + 1.
END
{ echo 'run go'; seq 10000 | sed 's/.*/call "read" returned ?\ncall "progress" with &/'; } > lines
{ cat lines; echo 'returned ?'; } > seen
expect_exit 0 '10,000 unrecorded replies'
{ cat lines; echo 'threw ?'; } > seen
expect_exit 1 '10,000 unrecorded replies, and then a wrong line'

cat > text <<'END'
To poll given blocked:
  1. Let url be the result of calling "address".
  2. Let tried be [].
  3. While true:
    1. Append url to tried.
    2. If tried contains blocked, throw "SecurityError".
    3. Let done be the result of calling "fetch".
    4. If done is true, return.
END
{
  printf 'run poll with "%s"\n' "$(head -c 20000 /dev/zero | tr '\0' x)"
  echo 'call "address" returned ?'
  seq 1500 | sed 's/.*/call "fetch"/'
  printf 'call "fetch" returned true\nreturned\n'
} > seen
expect_exit 0 'polling an unrecorded address'
head -6 text > lines
mv lines text
expect_exit 3 'polling an unrecorded address forever'

cat > text <<'END'
To paint:
  1. Let before be the result of calling "pixels".
  2. Let after be the result of calling "pixels".
  3. If after is not before, call "change".
END
{
  printf 'run paint\ncall "pixels" returned ?\n'
  echo "call \"pixels\" returned [$(seq 65536 | sed 's/.*/?/' | paste -sd, -)]"
  printf 'call "change"\nreturned\n'
} > seen
expect_exit 0 'comparing a ? with 65,536 of them'

printf 'run go\nreturned 1\n' > seen

awk 'BEGIN {
  print "To go:"
  for (i = 0; i < 999; i++) { print indent "1. Optionally:"; indent = indent " " }
  print indent "1. Return 1."
}' > text
expect_exit 0 'the deepest nesting'

{ printf 'To go:\n1. In any order:\n'; seq 14 | sed 's/.*/  &. Do nothing./'; } > text
expect_exit 1 '14 silent unordered steps'

{ printf 'To go:\n1. In any order:\n'; seq 5000 | sed 's/.*/  &. Do nothing./'; } > text
expect_exit 3 'too many orders to try'

printf 'To go:\n1. Optionally, run go.\n' > text
expect_exit 3 'endless recursion'
grep -q 'performed step 1' out
[ "$(grep -c within out)" = 0 ]

printf 'To go:\n1. Optionally, throw 2.\n2. Run go.\n' > text
expect_exit 3 'endless recursion that never returns'
grep -q 'within [0-9]* more' out

cat > text <<'END'
To go:
  1. Let log be [].
  2. While true, do one of:
    1. Append "x" to log.
    2. Append "y" to log.
END
expect_exit 3 'ever larger states'

long=$(head -c 1000000 /dev/zero | tr '\0' a)

# Checks that an endless counting loop, which also does this step, runs out of budget.
expect_runaway() {
  cat > text <<END
To go:
  1. Let n be 0.
  2. While true:
    1. Set n to n + 1.
    2. $1
END
  expect_exit 3 "$2"
  grep -q 'the budget of 1000000 ran out' out
}

expect_runaway "If \"$long\" is not \"$long\", return." 'comparing long literals'
expect_runaway "Optionally, call \"$long\"." 'calls with a long name'
expect_runaway "If [$(seq -s , 100000)] contains 0, return." 'searching a long list'
expect_runaway "Let total be $(seq -s + 100000)." 'a long sum'
expect_runaway "Let s be \"$long\".
    3. If $(seq 1000 | sed 's/.*/s is not s or/' | tr '\n' ' ') n is 0, return." 'rereading a string'
expect_runaway 'Queue a microtask, return.' 'ever more microtasks'
expect_runaway "Let s be \"$long\".
    3. Optionally, queue a task on \"a\", return." 'tasks that each copy a long string'
expect_runaway "Optionally, queue a task on \"$long\", return." 'a source with a long name'

# Checks that these steps run out of budget, if they're given a reply that wasn't recorded.
expect_endless_guesses() {
  printf 'To go:\n1. Let x be the result of calling "x".\n2. Let n be 0.\n3. %s\n' "$1" > text
  expect_exit 3 "$2"
  grep -q 'the budget of 1000000 ran out' out
}

printf 'run go\ncall "x" returned ?\nreturned 1\n' > seen
expect_endless_guesses 'For each item of x, do nothing.' 'a list of any size'
expect_endless_guesses 'Return x + x.' 'a sum that is never odd'
expect_endless_guesses 'While x is not n, set n to n + 1.' 'ever more values ruled out'
expect_endless_guesses "While x is not \"$long\", set n to n + 1." 'a long string ruled out'
expect_endless_guesses "If x is \"$long\", return [x$(seq 100000 | sed 's/.*/,x/' | tr -d '\n')]." \
  'many copies of a ? that is a long string'
printf 'run go\nreturned 1\n' > seen

cat > text <<'END'
To go:
  1. Queue a task on "a", run go.
  2. Queue a task on "b", run go.
  3. Return 1.
END
expect_exit 3 'tasks that multiply'

# The search remembers some attempts for its report. Whatever their size and however they stopped,
# that mustn't slow the many small ones that follow, whether those pause or diverge.
for large in 'Run sink with 12000.' "Run hold with [$(seq -s , 100000)]."; do
  for stop in 'call "bottom"' 'throw 2' 'call 5'; do
    for small in 'set n to n + 1' 'call "small"'; do
      cat > text <<END
To go:
  1. Optionally, run count.
  2. $large
To count:
  1. Let n be 0.
  2. While true:
    1. Set n to n + 1.
    2. Optionally, $small.
To sink given n:
  1. If n is 0, $stop.
  2. Run sink with n - 1.
  3. Return.
To hold given items:
  1. If items contains 1, $stop.
END
      expect_exit 3 "small attempts that $small, after a large one did $stop" '--budget 4000000'
    done
  done
done

#!/bin/sh
# Runs the built program on long inputs and on searches that can't finish. The cases that have a `?`
# are in unknowns.sh.
set -eu
. "$(dirname "$0")/helpers.sh"

write_text "$(numbered 100000 'Optionally, call "&".')"
write_seen "$(seq 1 2 100000 | sed 's/.*/call "&"/')" returned
expect_verdict permitted '100,000 optional steps'
[ "$(grep -c skipped out)" = 50000 ] || fail 'expected 50,000 steps to be skipped'

write_text 'In any order:' "$(numbered 200 ' Call "&".')"
write_seen "$(numbered 200 'call "&"' | tac)" returned
expect_verdict permitted '200 unordered steps, seen in reverse'

# Writes a text that has 20 sources with five tasks each, and a log in which they take turns.
write_sources() {
  write_text "For each source of [$(numbered 20 '"&"' | paste -sd , -)]:" \
    ' For each n of [1, 2, 3, 4, 5], queue a task on source, call source with n.'
  write_seen returned "$(for n in 1 2 3 4 5; do numbered 20 "call \"&\" with $n" | tac; done)"
}

write_sources
expect_verdict permitted '20 sources that take turns'

write_sources
echo 'call "wrong"' >> seen
expect_verdict not_permitted '20 sources, and then a wrong line'

write_text "$(awk 'BEGIN {
  for (i = 0; i < 999; i++) { print indent "Optionally:"; indent = indent " " }
  print indent "Return 1."
}')"
write_seen 'returned 1'
expect_verdict permitted 'the deepest nesting'

write_text 'In any order:' "$(numbered 14 ' Do nothing.')"
write_seen 'returned 1'
expect_verdict not_permitted '14 silent unordered steps'

write_text 'In any order:' "$(numbered 5000 ' Do nothing.')"
write_seen 'returned 1'
expect_verdict out_of_budget 'too many orders to try'

write_text 'Optionally, run go.'
write_seen 'returned 1'
expect_verdict out_of_budget 'endless recursion'
expect_text out 'performed step 1'
[ "$(grep -c within out)" = 0 ] || fail 'expected the furthest step to be the outermost'

write_text 'Optionally, throw 2.' 'Run go.'
write_seen 'returned 1'
expect_verdict out_of_budget 'endless recursion that never returns'
expect_text out 'within [0-9]* more'

write_text 'Let log be [].' 'While true, do one of:' ' Append "x" to log.' ' Append "y" to log.'
write_seen 'returned 1'
expect_verdict out_of_budget 'ever larger states'

write_text 'Queue a task on "a", run go.' 'Queue a task on "b", run go.' 'Return 1.'
write_seen 'returned 1'
expect_verdict out_of_budget 'tasks that multiply'

# expect_runaway NAME SUBSTEP...
# Checks that an endless counting loop, which also has these substeps, runs out of budget.
expect_runaway() {
  name=$1
  shift
  write_text 'Let n be 0.' 'While true:' ' Set n to n + 1.' "$@"
  write_seen 'returned 1'
  expect_verdict out_of_budget "$name"
}

long="\"$(copies 1000000 a)\""
expect_runaway 'comparing long literals' " If $long is not $long, return."
expect_runaway 'calls with a long name' " Optionally, call $long."
expect_runaway 'searching a long list' " If [$(seq -s , 100000)] contains 0, return."
expect_runaway 'a long sum' " Let total be $(seq -s + 100000)."
expect_runaway 'rereading a string' " Let s be $long." \
  " If $(copies 1000 's is not s or' ' ') n is 0, return."
expect_runaway 'ever more microtasks' ' Queue a microtask, return.'
expect_runaway 'tasks that each copy a long string' " Let s be $long." \
  ' Optionally, queue a task on "a", return.'
expect_runaway 'a source with a long name' " Optionally, queue a task on $long, return."

# The search remembers some attempts for its report. Whatever their size and however they stopped,
# that mustn't slow the many small ones that follow, whether those pause or diverge.
for large in 'Run sink with 12000.' "Run hold with [$(seq -s , 100000)]."; do
  for stop in 'call "bottom"' 'throw 2' 'call 5'; do
    for small in 'set n to n + 1' 'call "small"'; do
      cat > text <<END
To go:
  1. Optionally, run count.
  2. $large
To count:
  1. Let n be 0.
  2. While true:
    1. Set n to n + 1.
    2. Optionally, $small.
To sink given n:
  1. If n is 0, $stop.
  2. Run sink with n - 1.
  3. Return.
To hold given items:
  1. If items contains 1, $stop.
END
      write_seen 'returned 1'
      expect_verdict out_of_budget "small attempts that $small, after a large one did $stop" 4000000
    done
  done
done

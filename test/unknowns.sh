#!/bin/sh
# Runs the built program on logs that have many `?`s, or in which a `?` meets a large value. At the
# default budget, each has to take seconds and not minutes.
set -eu
. "$(dirname "$0")/helpers.sh"

# Prints a step for each name, which gives that variable the reply of the callback with that name.
ask() {
  for variable in "$@"; do echo "Let $variable be the result of calling \"$variable\"."; done
}

# reply NAME VALUE
# Prints the log's line for such a step.
reply() { printf 'call "%s" returned %s\n' "$1" "$2"; }

# Prints a list of $1 copies of $2.
list_of() { printf '[%s]' "$(copies "$1" "$2" ,)"; }

# Prints a string of $1 copies of $2.
string_of() { printf '"%s"' "$(copies "$1" "$2")"; }

## Many replies, or one that the search has to guess at forever

# Writes a text that reads any number of sizes, and a log of 10,000 that ends with this line.
write_reads() {
  write_text 'While true:' ' Optionally, return.' " $(ask size)" \
    ' If size is not false, call "progress" with size + 1.'
  write_seen "$(numbered 10000 'call "size" returned ?\ncall "progress" with &')" "$1"
}

write_reads 'returned ?'
expect_verdict permitted '10,000 unrecorded replies'

write_reads 'threw ?'
expect_verdict not_permitted '10,000 unrecorded replies, and then a wrong line'

# expect_endless_guesses NAME STEP
expect_endless_guesses() {
  write_text "$(ask x)" 'Let n be 0.' "$2"
  write_seen "$(reply x '?')" 'returned 1'
  expect_verdict out_of_budget "$1"
}

expect_endless_guesses 'a list of any size' 'For each item of x, do nothing.'
expect_endless_guesses 'a sum that is never odd' 'Return x + x.'
expect_endless_guesses 'ever more values ruled out' 'While x is not n, set n to n + 1.'
expect_endless_guesses 'a long string ruled out' \
  "While x is not $(string_of 1000000 a), set n to n + 1."
expect_endless_guesses 'many copies of a ? that is a long string' \
  "If x is $(string_of 1000000 a), return $(list_of 100001 x)."

## Comparing a `?` with a large value

# Writes a text that keeps searching a growing list of one `?` for a string of 20 KB, and also has
# these substeps in its loop. In the log, it fetches 1,501 times.
write_polling() {
  write_text "$(ask blocked url)" 'Let tried be [].' 'While true:' ' Append url to tried.' \
    ' If tried contains blocked, throw "SecurityError".' "$@"
  write_seen "$(reply blocked "$(string_of 20000 x)")" "$(reply url '?')" \
    "$(numbered 1500 'call "fetch"')" "$(reply fetch true)" returned
}

write_polling " $(ask fetch)" ' If fetch is true, return.'
expect_verdict permitted 'polling an unrecorded address'

write_polling
expect_verdict out_of_budget 'polling an unrecorded address forever'

# Prints a large value of this kind.
large_value() {
  case $1 in
    string) string_of 20000 x ;;
    escapes) string_of 20000 '\u0001' ;;
    numbers) list_of 20000 1 ;;
    holes) list_of 20000 '?' ;;
  esac
}

# expect_endless_search KIND NAME LIST [FIRST_STEP]
# Checks that it runs out of budget to search a list for a large value, over and over.
expect_endless_search() {
  write_text "$(ask x holes large)" 'Let n be 0.' "${4:-Do nothing.}" "Let list be $3." \
    "While $(copies 20 'list does not contain large and' ' ') 1 is 1, set n to n + 1."
  write_seen "$(reply x '?')" "$(reply holes "$(list_of 30 '?')")" \
    "$(reply large "$(large_value "$1")")" 'returned 1'
  expect_verdict out_of_budget "searching $2 for $1"
}

for kind in string escapes numbers holes; do
  expect_endless_search $kind 'copies of one ?' "$(list_of 5000 x)"
  expect_endless_search $kind 'numbers and one ?' "[$(copies 5000 1 ,), x]"
  expect_endless_search $kind 'different ?s' holes
  expect_endless_search $kind 'sums of one ?' "[x + $(seq -s ', x + ' 5000)]" \
    'If x is less than 0 or x is greater than 9, return.'

  write_text "$(ask x large)" 'Let n be 0.' 'While x is not large and large is not x, set n to n + 1.'
  write_seen "$(reply x '?')" "$(reply large "$(large_value $kind)")" 'returned 1'
  expect_verdict out_of_budget "comparing a ? with $kind"
done

## Checking a run with real values, however many `?`s it told apart and however

write_text "$(ask before after)" 'If after is not before, call "change".'
write_seen "$(reply before '?')" "$(reply after "$(list_of 65536 '?')")" 'call "change"' returned
expect_verdict permitted 'comparing a ? with 65,536 of them'

for step in 'If x is large, throw 1.' 'If large is x, throw 1.' 'If large is holes, throw 1.' \
  'If holes contains x or x is large or x is holes, throw 1.' \
  'If x is large or holes is large or x is holes, throw 1.'; do
  write_text "$(ask x holes large)" "$step"
  write_seen "$(reply x '?')" "$(reply holes "$(list_of 20 '?')")" \
    "$(reply large "$(list_of 30000 '?')")" returned
  expect_verdict permitted "$step"
done

write_text "$(ask x)" 'Let n be 0.' 'While n is less than 300:' ' If x is n, throw 1.' \
  ' Set n to n + 1.' 'If x is less than 0, throw 1.' "$(ask y z)" 'If y is z, throw 1.'
write_seen "$(reply x '?')" "$(reply y '?')" "$(reply z "$(list_of 65536 '?')")" returned
expect_verdict permitted 'many values ruled out for one ?, and a long list for another'

write_text "$(ask x large)" 'If x is large, throw 1.' 'Set large to 0.' 'Optionally, do nothing.' \
  'Return x.'
write_seen "$(reply x '?')" "$(reply large "$(list_of 30000 '?')")" 'returned 1'
expect_verdict permitted 'a ? that is shown after the list that it differs from is gone'

## A `?` that only the last line shows to be large is cheap for the search, but not for the check

# Writes a text that polls an address 1,500 times, and a log whose ending shows it to have $1 bytes.
write_late_address() {
  write_text "$(ask url blocked)" 'Let n be 0.' 'Let tried be [].' 'While n is less than 1500:' \
    ' Append url to tried.' ' If tried contains blocked, throw 1.' ' Set n to n + 1.' 'Return url.'
  write_seen "$(reply url '?')" "$(reply blocked '"blocked"')" "returned $(string_of "$1" x)"
}

write_late_address 20000
expect_verdict permitted 'polling an address that turns out to have 20 KB'

write_late_address 1000000
expect_verdict out_of_budget 'polling an address that turns out to have 1 MB'

# The same goes for whatever a run does with it, whether that takes time or memory.
for kind in string strings holes; do
  case $kind in
    string) ending="returned $(string_of 2000000 x)" ;;
    strings) ending="returned $(list_of 65536 '"a"')" ;;
    holes) ending="returned $(list_of 65536 '?')" ;;
  esac

  write_text "$(ask x)" 'Let n be 0.' 'While n is less than 40000 and x is x, set n to n + 1.' \
    'Return x.'
  write_seen "$(reply x '?')" "$ending"
  expect_verdict out_of_budget "comparing a ? that turns out to be $kind" 200000

  write_text "$(ask x)" 'Let n be 0.' 'While n is less than 1500:' ' Queue a microtask, return.' \
    ' Set n to n + 1.' 'Return x.'
  write_seen "$(reply x '?')" "$ending"
  expect_verdict out_of_budget "queueing a ? that turns out to be $kind"

  write_text "$(ask x)" "Call \"a\" with $(copies 3000 x ,)." 'Return x.'
  write_seen "$(reply x '?')" "call \"a\" with $(copies 3000 '?' ,)" "$ending"
  expect_verdict out_of_budget "one step that copies a ? that turns out to be $kind"

  write_text "$(ask x)" 'Let n be 0.' 'While n is less than 3000:' " $(ask y)" \
    ' If y is not x, throw 1.' ' Set n to n + 1.' 'Return x.'
  write_seen "$(reply x '?')" "$(numbered 3000 "$(reply y '?')")" "$ending"
  expect_verdict out_of_budget "many replies that equal a ? that turns out to be $kind"
done

## A much mentioned `?` that turns out to be a long list

# Once a `?` is taken to be a long list, so is all that mentions it. That's far more than the budget
# covers, which has to be found out without going through the list for each mention.
write_text "$(ask x)" "If [$(seq -s , 600)] contains x, throw 1." "$(ask y)" 'If x is y, call "same".'
write_seen "$(reply x '?')" "$(reply y "$(list_of 350000 '?')")" 'call "same"' returned
expect_verdict out_of_budget 'a guess that a ? with many values ruled out is a long list'

write_text "$(ask x holes)" 'If holes contains x, throw 1.' "$(ask y)" 'If x is y, call "same".'
write_seen "$(reply x '?')" "$(reply holes "$(list_of 500 '?')")" \
  "$(reply y "$(list_of 350000 '?')")" 'call "same"' returned
expect_verdict out_of_budget 'a guess that a ? which differs from many others is a long list'

# The same goes for a line that shows it.
write_text "$(ask x)" "If [$(seq -s , 600)] contains x, throw 1." 'Call "a" with x.'
write_seen "$(reply x '?')" "call \"a\" with $(list_of 3000000 1)" returned
expect_verdict out_of_budget 'a line that shows a ? with many values ruled out'

write_text "$(ask x)" "$(numbered 5000 'Let v& be x.')" 'Call "a" with x.' \
  "Call \"b\" with v$(seq -s ', v' 5000)."
write_seen "$(reply x '?')" "call \"a\" with $(list_of 1000000 1)" returned
expect_verdict out_of_budget 'a line that shows a ? which many variables hold'

## A line that shows a great many `?`s at once

holes=$(list_of 100000 '?')
numbers=$(list_of 100000 1)

write_text "$(ask x y)" 'Call "a" with y, x.'
write_seen "$(reply x "$holes")" "$(reply y "$holes")" "call \"a\" with $numbers, $numbers" returned
expect_verdict out_of_budget 'a line that shows two long replies, the later one first'

write_text "$(ask x y)" 'Call "a" with x, y, y, x.'
write_seen "$(reply x '?')" "$(reply y '?')" "call \"a\" with $holes, $holes, $numbers, $numbers" \
  returned
expect_verdict permitted 'a line that shows the sizes of two replies, and then their items'

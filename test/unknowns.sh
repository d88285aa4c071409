#!/bin/sh
# Runs the built program, $PROGRAM, on logs in which a `?` meets a large value. At the default budget,
# each has to take seconds and not minutes.
set -eu

# Judges the files `text` and `seen`, with any options in $3, and checks how the report begins. A
# search that outruns its budget is stopped, and prints nothing.
expect_report() {
  timeout 20 "$PROGRAM" text seen ${3:-} > out || true
  grep -q "^$1" out || { echo "$2: expected '$1', but got '$(head -c 200 out)'"; exit 1; }
}

spent='Undecided: the budget of 1000000 ran out'

# Prints $1 copies of $2, with $3 between them.
copies() { yes "$2" | head -"$1" | paste -sd "${3:-\\0}" -; }

# Prints the value that has this name.
value() {
  case $1 in
    string) printf '"%s"' "$(copies 20000 x)" ;;
    escapes) printf '"%s"' "$(copies 20000 '\u0001')" ;;
    numbers) printf '[%s]' "$(copies 20000 1 ,)" ;;
    holes) printf '[%s]' "$(copies 20000 '?' ,)" ;;
  esac
}

# Writes a text that gets the replies x, holes and large, and then takes these steps.
write_text() {
  {
    echo 'To go:'
    printf '%s\n' 'Let x be the result of calling "x".' 'Let holes be the result of calling "holes".' \
      'Let large be the result of calling "large".' 'Let n be 0.' "$@" |
      awk '{ match($0, /^ */); print substr($0, 1, RLENGTH) NR ". " substr($0, RLENGTH + 1) }'
  } > text
}

# Writes a log in which holes has $1 items and large is $2, and which then has the other lines.
write_seen() {
  printf 'run go\ncall "x" returned ?\ncall "holes" returned [%s]\ncall "large" returned %s\n' \
    "$(copies "$1" '?' ,)" "$2" > seen
  shift 2
  printf '%s\n' "$@" >> seen
}

# Checks that it runs out of budget to search the list $2 for the large value, over and over.
expect_endless_search() {
  write_text "${3:-Do nothing.}" "Let list be $2." \
    "While $(copies 20 'list does not contain large and' ' ') 1 is 1, set n to n + 1."
  expect_report "$spent" "searching $1 for $kind"
}

for kind in string escapes numbers holes; do
  write_seen 30 "$(value $kind)" 'returned 1'
  expect_endless_search 'copies of one ?' "[$(copies 5000 x ,)]"
  expect_endless_search 'numbers and one ?' "[$(copies 5000 1 ,), x]"
  expect_endless_search 'different ?s' holes
  expect_endless_search 'sums of one ?' "[x + $(seq -s ', x + ' 5000)]" \
    'If x is less than 0 or x is greater than 9, return.'

  write_text 'While x is not large and large is not x, set n to n + 1.'
  expect_report "$spent" "comparing a ? with $kind"
done

# A run that's found is checked with real values, however many ?s it told apart and however.
for step in 'If x is large, throw 1.' 'If large is x, throw 1.' 'If large is holes, throw 1.' \
  'If holes contains x or x is large or x is holes, throw 1.' \
  'If x is large or holes is large or x is holes, throw 1.'; do
  write_text "$step"
  write_seen 20 "[$(copies 30000 '?' ,)]" returned
  expect_report Permitted "$step"
done

write_text 'While n is less than 300:' ' If x is n, throw 1.' ' Set n to n + 1.' \
  'If x is less than 0, throw 1.' 'Let y be the result of calling "y".' \
  'Let z be the result of calling "z".' 'If y is z, throw 1.'
write_seen 1 1 'call "y" returned ?' "call \"z\" returned [$(copies 65536 '?' ,)]" returned
expect_report Permitted 'many values ruled out for one ?, and a long list for another'

write_text 'If x is large, throw 1.' 'Set large to 0.' 'Optionally, do nothing.' 'Return x.'
write_seen 1 "[$(copies 30000 '?' ,)]" 'returned 1'
expect_report Permitted 'a ? that is shown after the list that it differs from is gone'

# A ? that the log shows only at its end was cheap for the search, but isn't for the check.
write_text 'Let tried be [].' 'While n is less than 1500:' ' Append x to tried.' \
  ' If tried contains large, throw 1.' ' Set n to n + 1.' 'Return x.'
write_seen 1 '"blocked"' "returned $(value string)"
expect_report Permitted 'polling an address that turns out to have 20 KB'
write_seen 1 '"blocked"' "returned \"$(copies 1000000 x)\""
expect_report "$spent" 'polling an address that turns out to have 1 MB'

# The same goes for whatever a run does with it, whether that takes time or memory.
expect_costly_check() {
  name=$1
  shift
  write_text "$@" 'Return x.'
  expect_report "$spent" "$name a ? that turns out to be $kind"
}

for kind in string strings holes; do
  case $kind in
    string) late="\"$(copies 2000000 x)\"" ;;
    strings) late="[$(copies 65536 '"a"' ,)]" ;;
    holes) late="[$(copies 65536 '?' ,)]" ;;
  esac

  write_seen 1 1 "returned $late"
  write_text 'While n is less than 40000 and x is x, set n to n + 1.' 'Return x.'
  expect_report 'Undecided: the budget of 200000' "comparing a ? that turns out to be $kind" '--budget 200000'
  expect_costly_check queueing 'While n is less than 1500:' ' Queue a microtask, return.' \
    ' Set n to n + 1.'
  write_seen 1 1 "call \"a\" with $(copies 3000 '?' ,)" "returned $late"
  expect_costly_check 'one step that copies' "Call \"a\" with $(copies 3000 x ,)."
  write_seen 1 1 "$(copies 3000 'call "y" returned ?' '\n')" "returned $late"
  expect_costly_check 'many replies that equal' 'While n is less than 3000:' \
    ' Let y be the result of calling "y".' ' If y is not x, throw 1.' ' Set n to n + 1.'
done

# Once a ? is taken to be a long list, so is all that mentions it. That's far more than the budget
# covers, which has to be found out without going through the list for each mention.
rule_out="If [$(seq -s , 600)] contains x, throw 1."
take_as_y='Let y be the result of calling "y".'
long="[$(copies 350000 '?' ,)]"
write_text "$rule_out" "$take_as_y" 'If x is y, call "same".'
write_seen 1 1 "call \"y\" returned $long" 'call "same"' returned
expect_report "$spent" 'a guess that a ? with many values ruled out is a long list'

write_text 'If holes contains x, throw 1.' "$take_as_y" 'If x is y, call "same".'
write_seen 500 1 "call \"y\" returned $long" 'call "same"' returned
expect_report "$spent" 'a guess that a ? which differs from many others is a long list'

# The same goes for a line that shows it.
write_seen 1 1 "call \"a\" with [$(copies 3000000 1 ,)]" returned
write_text "$rule_out" 'Call "a" with x.'
expect_report "$spent" 'a line that shows a ? with many values ruled out'

write_seen 1 1 "call \"a\" with [$(copies 1000000 1 ,)]" returned
write_text "$(seq 5000 | sed 's/.*/Let v& be x./')" 'Call "a" with x.' \
  "Call \"b\" with v$(seq -s ', v' 5000)."
expect_report "$spent" 'a line that shows a ? which many variables hold'

# A line may show a great many ?s at once.
write_text "$take_as_y" 'Call "a" with y, large.'
holes="[$(copies 100000 '?' ,)]"
numbers="[$(copies 100000 1 ,)]"
write_seen 1 "$holes" "call \"y\" returned $holes" "call \"a\" with $numbers, $numbers" returned
expect_report "$spent" 'a line that shows two long replies, the later one first'

write_text "$take_as_y" 'Call "a" with x, y, y, x.'
write_seen 1 1 'call "y" returned ?' "call \"a\" with $holes, $holes, $numbers, $numbers" returned
expect_report Permitted 'a line that shows the sizes of two replies, and then their items'

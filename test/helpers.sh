# Helpers for the scripts in this folder. Each of those runs in an empty folder, with the path of the
# built program in $PROGRAM.

# expect_exit CODE NAME [ARGUMENT...]
# Runs the program, saves what it prints in the files out and err, and checks its exit code. No case
# takes more than a few seconds, so a search that outruns its budget is stopped, with the code 124.
expect_exit() {
  expected_code=$1 case_name=$2 code=0
  shift 2
  timeout 20 "$PROGRAM" "$@" > out 2> err || code=$?
  [ "$code" = "$expected_code" ] ||
    fail "expected exit code $expected_code, but got $code: $(cat out err | head -c 200)"
}

# expect_text FILE PATTERN
expect_text() {
  grep -q -- "$2" "$1" || fail "expected '$2' in $1, but got: $(head -c 200 "$1")"
}

fail() {
  echo "$case_name: $1"
  exit 1
}

# expect_verdict VERDICT NAME [BUDGET]
# Judges the files `text` and `seen`. Then it removes them, so that each case has to write its own.
expect_verdict() {
  case $1 in
    permitted) verdict_code=0 opening='Permitted' ;;
    not_permitted) verdict_code=1 opening='Not permitted' ;;
    out_of_budget) verdict_code=3 opening="Undecided: the budget of ${3:-1000000} ran out" ;;
    *) echo "there's no verdict named $1"; exit 1 ;;
  esac

  expect_exit "$verdict_code" "$2" text seen ${3:+--budget "$3"}
  expect_text out "^$opening"
  rm text seen
}

# write_text STEP...
# Writes an algorithm named go with these steps, and numbers them. A substep starts with a space.
write_text() {
  {
    echo 'To go:'
    printf '%s\n' "$@" |
      awk '{ match($0, /^ */); print substr($0, 1, RLENGTH) NR ". " substr($0, RLENGTH + 1) }'
  } > text
}

# write_seen LINE...
# Writes a log of go that has these lines.
write_seen() { printf '%s\n' 'run go' "$@" > seen; }

# copies COUNT TEXT [SEPARATOR]
# Prints copies of a text, with one character or nothing between them.
copies() { yes "$2" | head -"$1" | paste -sd "${3:-\\0}" -; }

# numbered COUNT TEXT
# Prints a line for each number from 1, with that number in place of each & in the text.
numbered() { seq "$1" | sed "s/.*/$2/"; }

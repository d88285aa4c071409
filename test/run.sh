#!/bin/sh
# Tests the output and exit codes of the built program.
set -eu
. "$(dirname "$0")/helpers.sh"

write_text 'Optionally, call "a".'
printf 'run go\ncall "a"\nreturned\n' > good
printf 'run go\ncall "b"\nreturned\n' > bad

expect_exit 0 'standard input' text - < good
expect_text out 'performed step 1 of "go"'

expect_exit 1 'a wrong call' text bad
expect_text out 'Not permitted'

expect_exit 3 'a small budget' text good --budget 1
expect_text out 'Undecided'

expect_exit 2 'a missing file' text missing
expect_text err 'no such file or folder'

expect_exit 0 'help' --help
expect_text out usage

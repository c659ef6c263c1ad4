#!/bin/sh
# Tests the output and exit codes of the built program, $PROGRAM. It runs in an empty folder.
set -eu

here=$(dirname "$0")
. "$here/helpers.sh"
examples=$here/../examples

expect_exit 0 "$PROGRAM" "$examples/unique.txt"
expect_text out 'The data supports the intended answer alone.'

expect_exit 1 "$PROGRAM" "$examples/rival.txt"
expect_text out 'Result: ambiguous. 2 pairings'

expect_exit 3 "$PROGRAM" "$examples/needs-search.txt" --limit 1
expect_text out 'Result: undecided.'

expect_exit 2 "$PROGRAM" missing
expect_text err 'no such file or folder'

# A puzzle mustn't pass if its report was lost.
if [ -w /dev/full ]; then
  expect_exit 2 sh -c '"$0" "$1" > /dev/full' "$PROGRAM" "$examples/unique.txt"
  expect_text err 'the report is incomplete'
fi

expect_exit 0 "$PROGRAM" --help
expect_text out usage

#!/bin/sh
# Tests the output and exit codes of the built program, $PROGRAM. It runs in an empty folder.
set -eu
. "$(dirname "$0")/helpers.sh"

expect_exit 1 "$PROGRAM" "$examples/rules.txt" "$examples/counts.txt"
expect_text out 'RESULT: NOT BALANCED'

expect_exit 2 "$PROGRAM" "$examples/rules.txt" missing
expect_text err 'no such file or folder'

expect_exit 0 "$PROGRAM" --help
expect_text out usage
expect_text out --totals

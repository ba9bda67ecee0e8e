#!/bin/sh
# Tests the output and exit codes of the built program, $PROGRAM. It runs in an empty folder.
set -eu
. "$(dirname "$0")/helpers.sh"

expect_exit 0 "$PROGRAM" ring x16x16x16,12
expect_text out 135264

expect_exit 1 "$PROGRAM" ring x14.14x
expect_text out 'Row 3 repeats row 1'

"$PROGRAM" ring -16-16-16,12 --only rows | expect_exit 0 "$PROGRAM" compress
expect_text out x16x16x16,12

if [ -w /dev/full ]; then
  expect_exit 3 sh -c '"$PROGRAM" ring x16 > /dev/full'
  expect_exit 101 sh -c '"$PROGRAM" --help > /dev/full'
fi

expect_exit 2 "$PROGRAM" ring x18 --bells 6
expect_text err 'no place 8'

expect_exit 0 "$PROGRAM" --help
expect_text out usage

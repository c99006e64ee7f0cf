#!/bin/sh
# Tests the output and exit codes of the built program, $PROGRAM. It runs in an empty folder.
set -eu
. "$(dirname "$0")/helpers.sh"

examples=$(dirname "$0")/../examples

expect_exit 1 "$PROGRAM" "$examples/relaying.plan"
diff "$examples/relaying.report" out

expect_exit 0 "$PROGRAM" --regulate "$examples/tamping.plan"
diff "$examples/tamping.report" out

sed 's/due=05:30/due=06:00/' "$examples/relaying.plan" > later.plan
expect_exit 0 "$PROGRAM" < later.plan
expect_text out 'to spare'

expect_exit 2 "$PROGRAM" missing
expect_text err 'no such file or folder'

expect_exit 0 "$PROGRAM" --help
expect_text out usage
expect_text out --regulate
expect_text out cautious

expect_exit 2 "$PROGRAM" --no-such-option

# A report that's lost mustn't look like a verdict on the plan.
if [ -w /dev/full ]; then
  expect_exit 3 sh -c '"$PROGRAM" later.plan > /dev/full'
  expect_text err 'the report is incomplete'
fi

#!/bin/sh
# Runs long chains of followers through the built program, $PROGRAM.
set -eu
. "$(dirname "$0")/helpers.sh"

# Writes a plan in which each of 5,000 crews follows the one on the next line. $1 ends the last line.
write_chain() {
  awk -v ending="$1" 'BEGIN {
    print "possession from=00:00 due=06:00 limits=1\nsection 1 length=100m"
    for (i = 1; i <= 5000; i++) {
      print "crew C" i " site=1 setup=1s work=1s clear=1s " (i < 5000 ? "after=C" i + 1 : ending)
    }
  }' > plan
}

write_chain ''
expect_exit 0 "$PROGRAM" plan
expect_report 'BEGIN {
  print "Handback at 04:10:00, with 1h 50min to spare (due by 06:00:00)\n\nSites"
  for (i = 1; i <= 5000; i++) {
    s = (5000 - i) * 3
    print "  crew C" i ": section 1, opens at " clock(s) ", on track at " clock(s) ", closes at " clock(s + 3)
    if (s) print "    starts " span(s) " late, after crew C" i + 1
  }
}'

# The same chain, closed into a circle.
write_chain after=C1
expect_refusal 'line 3: after=C2: C1 would have to wait for itself'

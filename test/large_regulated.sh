#!/bin/sh
# Runs regulated nights of 100 sections, 30 trains and 70 crews through the built program, $PROGRAM.
# Each has to take under 5 seconds, and overruns.
set -eu
. "$(dirname "$0")/helpers.sh"

# The crews hold sections 1 to 70 for an hour. Each train then runs to the far end and back, which
# is 199 sections at 10 seconds each, and all the later ones are kept back until it has left.
awk 'BEGIN {
  print "possession from=00:00 due=17:30 limits=1-100"
  for (i = 1; i <= 100; i++) print "section " i " length=100m"
  for (i = 1; i <= 70; i++) print "crew C" i " site=" i " setup=5min work=50min clear=5min"
  for (i = 1; i <= 30; i++) print "train T" i " route=1,100,1 speed=36km/h"
}' > plan
expect_exit 1 timeout 5 "$PROGRAM" --regulate plan

expect_report '
function enters(i) { return 3600 + (i - 1) * 1990 }
function line(from, until, why) { print "      " clock(from) " to " clock(until) ": " why }
BEGIN {
  print "Handback at 17:35:00, 5min late (due by 17:30:00)"
  print "\nOverruns\n  train T30: leaves at 17:35:00, 5min late"
  print "\nKept back"
  for (i = 2; i <= 30; i++) {
    names = names (i > 2 ? ", " : "") "train T" i - 1
    print "  train T" i ": outside section 1 from 00:00:00 to " clock(enters(i)) ", for " names
  }
  print "\nSites"
  for (i = 1; i <= 70; i++) {
    print "  crew C" i ": section " i ", opens at 00:00:00, on track at 00:00:00, closes at 01:00:00"
  }
  print "\nTrains"
  for (i = 1; i <= 30; i++) {
    print "  train T" i ": enters at " clock(enters(i)) ", leaves at " clock(enters(i + 1))
    print "    waits " span(enters(i)) " for section 1"
    line(0, 3600, "crew C1 holds section 1")
    for (j = 1; j < i; j++) {
      line(enters(j), enters(j) + 10, "train T" j " holds section 1")
      line(enters(j) + 10, enters(j + 1) - 10, "kept back for train T" j)
      line(enters(j + 1) - 10, enters(j + 1), "train T" j " holds section 1")
    }
  }
}'

# Trains come from both ends at different speeds, and each makes 50 stops all over the line.
awk 'BEGIN {
  print "possession from=00:00 due=06:00 limits=1-100"
  for (i = 1; i <= 100; i++) print "section " i " length=" 100 + i * 37 % 800 "m"
  for (i = 1; i <= 70; i++) {
    first = 1 + i * 29 % 97
    print "crew C" i " site=" first "-" first + i % 4 " start=0" i % 6 ":00 setup=5min work=" i "min clear=5min"
  }
  for (i = 1; i <= 30; i++) {
    route = i % 2 ? 1 : 100
    for (j = 1; j <= 50; j++) route = route "," 1 + (i * 13 + j * j * 7) % 100 "(" j % 5 "min)"
    print "train T" i " route=" route "," (i % 3 ? 1 : 100) " speed=" 10 + i "km/h"
  }
}' > plan
expect_exit 1 timeout 5 "$PROGRAM" --regulate plan
head -n 1 out | grep -q '^Handback at '
[ "$(grep -c '^  train T[0-9]*: enters at .*, leaves at ' out)" = 30 ]

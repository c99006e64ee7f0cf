#!/bin/sh
# Runs plans far larger than a real night's through the built program, $PROGRAM.
set -eu
. "$(dirname "$0")/helpers.sh"

# 250 crews hold the 500 sections for an hour. Then 300 trains follow each other through, a minute
# apart and at a minute a section, so the last one leaves after 60 + 299 + 500 minutes.
awk 'BEGIN {
  print "possession from=00:00 due=06:00 limits=1-500"
  for (i = 1; i <= 500; i++) print "section " i " length=100m"
  for (i = 1; i < 500; i += 2) print "crew C" i " site=" i "-" i + 1 " setup=5min work=50min clear=5min"
  for (i = 1; i <= 300; i++) print "train T" i " route=1,500 speed=6km/h"
}' > plan
expect_exit 1 "$PROGRAM" plan

# Train i waits behind the first crew and every earlier train, and leaves after 60 + (i - 1) + 500
# minutes.
expect_report '
function at(minutes) { return clock(60 * minutes) }
BEGIN {
  print "Handback at 14:19:00, 8h 19min late (due by 06:00:00)"
  print "\nOverruns"
  for (i = 1; i <= 300; i++) print "  train T" i ": leaves at " at(559 + i) ", " span(60 * (199 + i)) " late"
  print "\nSites"
  for (i = 1; i < 500; i += 2) {
    print "  crew C" i ": sections " i "-" i + 1 ", opens at 00:00:00, on track at 00:00:00, closes at 01:00:00"
  }
  print "\nTrains"
  for (i = 1; i <= 300; i++) {
    print "  train T" i ": enters at " at(59 + i) ", leaves at " at(559 + i)
    print "    waits " span(60 * (59 + i)) " for section 1"
    print "      00:00:00 to 01:00:00: crew C1 holds section 1"
    for (j = 1; j < i; j++) print "      " at(59 + j) " to " at(60 + j) ": train T" j " holds section 1"
  }
}'

# Every number is as large as it can be. The slow train takes 3.6 seconds a metre, rounded up, and
# the fast one 3 seconds. With four of the longest durations, that's 62,910,962,950,245 seconds.
most=4294967295
longest=${most}h${most}min${most}s
cat > plan <<END
possession from=00:00 due=23:59:59 limits=$most
section $most length=${most}m
crew C site=$most setup=$longest work=$longest clear=$longest
train Slow route=$most($longest) speed=1km/h
train Fast route=$most speed=${most}mph
END
expect_exit 1 "$PROGRAM" plan
head -n 1 out > headline
echo 'Handback at 06:10:45+728136145d, 17475267462h 10min 46s late (due by 23:59:59)' | diff - headline

# 600,000 of the longest unloading times are more than the clock can count.
awk -v longest="$longest" 'BEGIN {
  print "possession from=00:00 due=06:00 limits=1\nsection 1 length=1m"
  printf "train T speed=1km/h route=1"
  for (i = 0; i < 600000; i++) printf ",1(%s)", longest
  print ""
}' > plan
expect_refusal "the plan's times add up to more than the clock can count"

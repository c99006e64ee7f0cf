#!/bin/sh
# Runs plans far larger than a real night's through the built program, $PROGRAM.
set -eu

# Rehearses the file `plan`, which has to overrun, and checks the report's first line.
expect_headline() {
  code=0
  "$PROGRAM" plan > out || code=$?
  headline=$(head -n 1 out)
  if [ "$code" != 1 ] || [ "$headline" != "$1" ]; then
    echo "expected '$1' and exit code 1, but got '$headline' and $code"
    exit 1
  fi
}

# 250 crews hold the 500 sections for an hour. Then 300 trains follow each other through, a minute
# apart and at a minute a section, so the last one leaves after 60 + 299 + 500 minutes.
awk 'BEGIN {
  print "possession from=00:00 due=06:00 limits=1-500"
  for (i = 1; i <= 500; i++) print "section " i " length=100m"
  for (i = 1; i < 500; i += 2) print "crew C" i " site=" i "-" i + 1 " setup=5min work=50min clear=5min"
  for (i = 1; i <= 300; i++) print "train T" i " route=1,500 speed=6km/h"
}' > plan
expect_headline 'Handback at 14:19:00, 8h 19min late (due by 06:00:00)'

# The rest of that report, in full. Train i waits behind the first crew and every earlier train,
# and leaves after 60 + (i - 1) + 500 minutes.
awk '
function clock(minutes) { return sprintf("%02d:%02d:00", minutes / 60, minutes % 60) }
function span(minutes) { return int(minutes / 60) "h" (minutes % 60 ? " " minutes % 60 "min" : "") }
BEGIN {
  print "\nOverruns"
  for (i = 1; i <= 300; i++) print "  train T" i ": leaves at " clock(559 + i) ", " span(199 + i) " late"
  print "\nSites"
  for (i = 1; i < 500; i += 2) {
    print "  crew C" i ": sections " i "-" i + 1 ", opens at 00:00:00, on track at 00:00:00, closes at 01:00:00"
  }
  print "\nTrains"
  for (i = 1; i <= 300; i++) {
    print "  train T" i ": enters at " clock(59 + i) ", leaves at " clock(559 + i)
    print "    waits " span(59 + i) " for section 1"
    print "      00:00:00 to 01:00:00: crew C1 holds section 1"
    for (j = 1; j < i; j++) print "      " clock(59 + j) " to " clock(60 + j) ": train T" j " holds section 1"
  }
}' > expected
tail -n +2 out | cmp expected -

# Every number is as large as it can be. The slow train takes 3.6 seconds a metre, rounded up, and
# the fast one 3 seconds. With four of the longest durations, that's 62,910,962,950,245 seconds.
most=4294967295
longest=${most}h${most}min${most}s
cat > plan <<END
possession from=00:00 due=23:59:59 limits=$most
section $most length=${most}m
crew C site=$most setup=$longest work=$longest clear=$longest
train Slow route=$most($longest) speed=1km/h
train Fast route=$most speed=${most}mph
END
expect_headline 'Handback at 06:10:45+728136145d, 17475267462h 10min 46s late (due by 23:59:59)'

# 600,000 of the longest unloading times are more than the clock can count.
awk -v longest="$longest" 'BEGIN {
  print "possession from=00:00 due=06:00 limits=1\nsection 1 length=1m"
  printf "train T speed=1km/h route=1"
  for (i = 0; i < 600000; i++) printf ",1(%s)", longest
  print ""
}' > plan
code=0
"$PROGRAM" plan > out 2> err || code=$?
if [ "$code" != 2 ] || [ -s out ]; then
  echo "expected the plan to be refused, but got exit code $code: $(head -n 1 err)"
  exit 1
fi
echo "rehearse: the plan's times add up to more than the clock can count" | cmp - err

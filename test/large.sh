#!/bin/sh
# Runs plans far larger than a real night's through the built program, $PROGRAM.
set -eu

# Rehearses the file `plan`, which has to overrun, and checks the report's first line.
expect_headline() {
  code=0
  "$PROGRAM" plan > out || code=$?
  headline=$(head -n 1 out)
  if [ "$code" != 1 ] || [ "$headline" != "$1" ]; then
    echo "expected '$1' and exit code 1, but got '$headline' and $code"
    exit 1
  fi
}

# 250 crews hold the 500 sections for an hour. Then 300 trains follow each other through, a minute
# apart and at a minute a section, so the last one leaves after 60 + 299 + 500 minutes.
awk 'BEGIN {
  print "possession from=00:00 due=06:00 limits=1-500"
  for (i = 1; i <= 500; i++) print "section " i " length=100m"
  for (i = 1; i < 500; i += 2) print "crew C" i " site=" i "-" i + 1 " setup=5min work=50min clear=5min"
  for (i = 1; i <= 300; i++) print "train T" i " route=1,500 speed=6km/h"
}' > plan
expect_headline 'Handback at 14:19:00, 8h 19min late (due by 06:00:00)'

# Every number is as large as it can be. The slow train takes 3.6 seconds a metre, rounded up, and
# the fast one 3 seconds. With four of the longest durations, that's 62,910,962,950,245 seconds.
most=4294967295
longest=${most}h${most}min${most}s
cat > plan <<END
possession from=00:00 due=23:59:59 limits=$most
section $most length=${most}m
crew C site=$most setup=$longest work=$longest clear=$longest
train Slow route=$most($longest) speed=1km/h
train Fast route=$most speed=${most}mph
END
expect_headline 'Handback at 06:10:45+728136145d, 17475267462h 10min 46s late (due by 23:59:59)'

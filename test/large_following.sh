#!/bin/sh
# Runs long chains of followers through the built program, $PROGRAM.
set -eu

# Writes a plan in which each of 5,000 crews follows the one on the next line. $1 ends the last line.
write_chain() {
  awk -v ending="$1" 'BEGIN {
    print "possession from=00:00 due=06:00 limits=1\nsection 1 length=100m"
    for (i = 1; i <= 5000; i++) {
      print "crew C" i " site=1 setup=1s work=1s clear=1s " (i < 5000 ? "after=C" i + 1 : ending)
    }
  }' > plan
}

write_chain ''
"$PROGRAM" plan > out
awk '
function clock(s) { return sprintf("%02d:%02d:%02d", s / 3600, s / 60 % 60, s % 60) }
function part(count, unit) { return count ? " " count unit : "" }
function span(s) { return part(int(s / 3600), "h") part(int(s / 60) % 60, "min") part(s % 60, "s") }
BEGIN {
  print "Handback at 04:10:00, with 1h 50min to spare (due by 06:00:00)\n\nSites"
  for (i = 1; i <= 5000; i++) {
    s = (5000 - i) * 3
    print "  crew C" i ": section 1, opens at " clock(s) ", on track at " clock(s) ", closes at " clock(s + 3)
    if (s) print "    starts" span(s) " late, after crew C" i + 1
  }
}' | cmp - out

# The same chain, closed into a circle.
write_chain after=C1
code=0
"$PROGRAM" plan > out 2> err || code=$?
if [ "$code" != 2 ] || [ -s out ]; then
  echo "expected the plan to be refused, but got exit code $code: $(head -n 1 err)"
  exit 1
fi
echo "rehearse: line 3: after=C2: C1 would have to wait for itself" | cmp - err

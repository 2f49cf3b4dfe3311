#!/bin/sh
# Marks an answer of about 2,000 lines against a chart with ten branches, which is far more than
# anyone would write from memory.
set -eu

awk 'BEGIN {
  print "line Main"
  for (i = 1; i <= 500; i++) {
    print "station Halt " i; print "speed " (i % 2 ? 60 : 30); print "signal S" i; print "junction J" i
  }
  for (i = 1; i <= 10; i++) {
    print "branch Spur " i " from J" i * 50; print "speed 10"; print "station End " i
  }
}' > chart

# The answer takes the last branch, but forgets its limit and one signal in ten.
sed -n '2,2001p' chart | grep -v '^signal .*0$' | sed 's/Halt/Hallt/' > answer
echo 'station End 10' >> answer

"$PROGRAM" chart answer > out
grep -qxF 'Route:   Spur 10' out
grep -qxF 'Score:   1951 of 2002' out
grep -qxF 'Speed:   TOO FAST on 1 stretch' out
grep -qF '  1. Too fast: the limit is 10, not 30, on a stretch between junction J500 and' out

# That's 97.45 percent. A brief report keeps the warning, and leaves out 500 misspelled stations and
# 50 forgotten signals.
"$PROGRAM" --brief 98 chart answer | cmp - out
"$PROGRAM" --brief 97 chart answer > brief
{ head -n 5 out; grep -A 1 -xF 'Revision list' out; echo; } > expected
echo 'Brief report: 550 revision items left out.' >> expected
cmp brief expected

# The same answer starts early and runs on, when a part of that branch is set.
"$PROGRAM" --from 'junction J250' --to 'junction J499' chart answer > out
grep -qxF 'Route:   Main, from junction J250 to junction J499' out
grep -qxF 'Score:   974 of 998' out
grep -qxF 'Speed:   never too fast on this route' out

# Going back, its signals face the other way, and it has every other place out of order.
"$PROGRAM" --back --branch 'Spur 10' chart answer > out
grep -qxF 'Route:   Spur 10, back from station End 10 to station Halt 1' out
[ "$(grep -c 'Not on this journey: signal' out)" = 450 ]

# A right answer with every line written twice, and then all of it pasted again.
sed -n '2,2001p' chart | sed p > doubled
cat doubled doubled > answer
"$PROGRAM" --brief 100 chart answer > out
grep -qxF 'Score:   2000 of 2000' out
grep -qxF 'Speed:   never too fast on this route' out

# One line of 100,000 words, which ends in a number but starts with no charted place.
awk 'BEGIN { printf "station"; for (i = 0; i < 100000; i++) printf " word"; print " 90" }' > answer
"$PROGRAM" chart answer > out
grep -qF 'Not on the chart: station word word' out

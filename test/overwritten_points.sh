#!/bin/sh
# Each of 100,000 setups stands on the last one's shot, and the first is corrected. Then every
# station is entered again, so the last point's cause leads back through all of their first lines.
set -eu

awk 'BEGIN {
  print "control 0 0 0 0"
  print "control 1 10 0 0"
  for (n = 1; n <= 100000; n++) {
    print "setup S" n " on " n " height 1.5 target 1.5"
    print "backsight " (n - 1) " 0-00-00"
    print "shot " (n + 1) " 180-00-00 90-00-00 10"
  }
  print "correct S1 height 2.5"
  for (n = 2; n <= 100000; n++) print "control " n " " (10 * n) " 0 1"
}' > book

code=0
"$PROGRAM" compare book > out || code=$?
test "$code" = 1
test "$(grep -c '^overwritten: ' out)" = 99999

cat > expected <<'END'
point 100001 moves 1.000 (north +0.000, east +0.000, up +1.000)
  corrected instrument height: setup S1 used the one first booked, carried through point 100000 of line 299999
overwritten: point 2 of line 5
  corrected instrument height: setup S1 used the one first booked
overwritten: point 3 of line 8
  corrected instrument height: setup S1 used the one first booked, carried through point 2 of line 5
END
grep -A 5 '^point ' out | diff expected -
test "$(tail -n 1 out)" = "Points that differ from the old module's: 1 of 100002"

#!/bin/sh
# Corrects the first of 100,000 setups, each of which stands on the last one's shot.
set -eu

awk 'BEGIN {
  print "control 0 0 0 0"
  print "control 1 10 0 0"
  for (n = 1; n <= 100000; n++) {
    print "setup S" n " on " n " height 1.5 target 1.5"
    print "backsight " (n - 1) " 0-00-00"
    print "shot " (n + 1) " 180-00-00 90-00-00 10"
  }
  print "correct S1 backsight 0 90-00-00"
}' > book

code=0
"$PROGRAM" compare book > out || code=$?
test "$code" = 1

# The line ran north for a million, and now runs west.
cat > expected <<'END'
point 100001 moves 1414213.562 (north -1000000.000, east -1000000.000, up +0.000)
  corrected direction: setup S1 used the one first booked, carried through point 100000

Points that differ from the old module's: 100000 of 100002
END
tail -n 4 out | diff expected -

"$PROGRAM" points book > out 2> err
test "$(tail -n 1 out)" = '100001,10.000,-1000000.000,0.000,'
grep -qF 'recomputes points 2-100001' err

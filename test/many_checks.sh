#!/bin/sh
# Each of 100,000 setups makes a check. They run north from control in two lines, taking turns, so
# that a check across to the other line has a route as long as the book.
set -eu

# Writes the book, given the point and the observation of setup n's check, as an awk expression.
write_book() {
  awk 'BEGIN {
    print "control 0 10 0 0"
    print "control 1 10 0 0"
    print "control 999999 0 0 0"
    print "tolerance 0.010 0.010"
    for (n = 1; n <= 100000; n++) {
      back = n > 2 ? n - 3 : 999999
      print "setup S" n " on " (n - 1) " height 1.5 target 1.5"
      print "backsight " back " 0-00-00"
      print "shot " (n + 1) " 180-00-00 90-00-00 10"
      print "check " '"$1"'
    }
  }' > book
}

write_book 'back " 0-00-00 90-00-00 10"'
"$PROGRAM" compare book > out
test "$(grep -c ': checked: .* misses by 0.000 .* over [12]0.000$' out)" = 100000

# Every check on the point before fails by 1, and its route runs down both lines.
write_book 'n " 180-00-00 90-00-00 " (n % 2 ? 1 : 11)'
code=0
"$PROGRAM" points book > out 2> err || code=$?
test "$code" = 1
test "$(grep -c ': failed: ' err)" = 100000
test "$(grep -c ': suspect: ' err)" = 100000

cat > expected <<'END'
line 400001: suspect: setup S100000 places point 100001, but is on the route of the failed check on line 400004
line 400004: failed: point 100000 from setup S100000 misses by 1.000 on the plan (north +1.000, east +0.000, up +0.000) over 1000001.000, 1:1000001; allowed 0.010 on the plan and 0.010 in elevation
END
tail -n 2 err | diff expected -

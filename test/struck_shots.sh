#!/bin/sh
# Each of 100,000 setups stands on the last one's shot. It takes that shot twice, and the longer one
# is struck.
set -eu

# Writes the book, given the order of each setup's two shots as an awk expression.
write_book() {
  awk 'BEGIN {
    print "control 0 0 0 0"
    print "control 1 10 0 0"
    for (n = 1; n <= 100000; n++) {
      good = "shot " (n + 1) " 180-00-00 90-00-00 10\n"
      bad = "struck shot " (n + 1) " 180-00-00 90-00-00 11\n"
      print "setup S" n " on " n " height 1.5 target 1.5"
      print "backsight " (n - 1) " 0-00-00"
      printf "%s", '"$1"'
    }
  }' > book
}

write_book 'bad good'
"$PROGRAM" compare book > out
test "$(grep -c ': struck: ' out)" = 100000
test "$(tail -n 1 out)" = "Points that differ from the old module's: 0 of 100002"

# Now the old module keeps every struck shot, but the coordinates don't. Every setup but the first
# stands on a reused number.
write_book 'good bad'
code=0
"$PROGRAM" points book > out 2> err || code=$?
test "$code" = 1
test "$(grep -c ': struck: ' err)" = 100000
test "$(grep -c ': doubtful: ' err)" = 99999
grep -v '^struck' book > deleted
"$PROGRAM" points deleted | cmp - out

code=0
"$PROGRAM" compare book > out || code=$?
test "$code" = 1

cat > expected <<'END'
point 100001 moves 100000.000 (north -100000.000, east +0.000, up +0.000)
  struck shot: the old module stored line 400002 as point 100001
  struck shot: the old module stored line 399998 as point 100000, carried through point 100000

Points that differ from the old module's: 100000 of 100002
END
tail -n 5 out | diff expected -

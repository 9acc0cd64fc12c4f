#!/bin/sh
# Each of 100,000 setups stands on the last one's shot, has no target height, and shoots
# point 0 again. The first one's station was reused.
set -eu

awk 'BEGIN {
  print "control 0 0 0 0"
  print "control 1 10 0 0"
  print "control 1 20 0 0"
  for (n = 1; n <= 100000; n++) {
    print "setup S" n " on " n " height 1.5"
    print "backsight 0 0-00-00"
    print "shot " (n + 1) " 180-00-00 90-00-00 10"
    print "shot 0 0-00-00 90-00-00 " (10 * n)
  }
}' > book

code=0
"$PROGRAM" points book > out 2> err || code=$?
test "$code" = 1
test "$(grep -c ': doubtful: ' err)" = 100000
test "$(grep -c ': missing: ' err)" = 100000

# Confirming the first station leaves the second setup's backsight to blame.
echo 'correct S1 on 1' >> book
code=0
"$PROGRAM" points book > out 2> err || code=$?
test "$code" = 1

cat > expected <<'END'
line 8: doubtful: setup S2 places point 3, but its backsight, point 0, was reused on line 7
line 400000: doubtful: setup S100000 places point 100001, but its station, point 100000, is doubtful
END
grep ': doubtful: ' err | sed -n '1p;$p' | diff expected -

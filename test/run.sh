#!/bin/sh
# Tests the output and exit codes of the built program, $PROGRAM. It runs in an empty folder.
set -eu

# Runs a command, saves what it prints in the files out and err, and checks its exit code.
expect_exit() {
  expected_code=$1
  shift
  code=0
  "$@" > out 2> err || code=$?
  if [ "$code" != "$expected_code" ]; then
    echo "$*: expected exit code $expected_code, but got $code: $(cat err)"
    exit 1
  fi
}

expect_text() {
  grep -qF -- "$2" "$1" || { echo "expected '$2' in $1, but got: $(cat "$1")"; exit 1; }
}

cat > book <<'END'
control 1 1000 1000 50
setup A on 1 height 1.5 target 2
azimuth 0-00-00 0-00-00
shot 2 90-00-00 90-00-00 100 "iron pin"
END

expect_exit 0 "$PROGRAM" points book
expect_text out '2,1000.000,1100.000,49.500,iron pin'

expect_exit 2 "$PROGRAM" points missing
expect_text err 'no such file or folder'

expect_exit 0 "$PROGRAM" --help
expect_text out usage

expect_exit 0 "$PROGRAM" compare book
echo 'correct A target 1.75' >> book
expect_exit 1 "$PROGRAM" compare book
expect_text out 'point 2 "iron pin" moves 0.250 (north +0.000, east +0.000, up +0.250)'

if [ -w /dev/full ]; then
  expect_exit 3 sh -c '"$PROGRAM" compare book > /dev/full'
  expect_exit 3 sh -c '"$PROGRAM" points book > /dev/full'
  expect_exit 3 sh -c '"$PROGRAM" points book 2> /dev/full'
fi

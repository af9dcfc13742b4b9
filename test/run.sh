#!/bin/sh
# Tests the output and exit codes of the built program, $PROGRAM. It runs in an empty folder.
set -eu

# Runs a command, saves what it prints in the files out and err, and checks its exit code.
expect_exit() {
  expected_code=$1
  shift
  code=0
  "$@" > out 2> err || code=$?
  if [ "$code" != "$expected_code" ]; then
    echo "$*: expected exit code $expected_code, but got $code: $(cat err)"
    exit 1
  fi
}

expect_text() {
  grep -qF -- "$2" "$1" || { echo "expected '$2' in $1, but got: $(cat "$1")"; exit 1; }
}

cat > scene <<END
walk: frames 24, stride 120
ground path: width 1000 ~ 5%
END
expect_exit 0 "$PROGRAM" scene
expect_text out 'Loop 1: 96 frames'
expect_text out 'Resize path from 1000 to 960 px (-4%).'

# She's told of the resizing even if the sheet's reader stops early.
echo 'cycle tide: frames 997' | cat scene - > long
"$PROGRAM" long --csv 2> err | head -n 1 > out
expect_text out 'frame,step,walk,tide,path'
expect_text err 'cleanloop: Resize path from 1000 to'

expect_exit 1 "$PROGRAM" scene --max-frames 95
expect_text err 'no loop fits in 95 frames'
expect_text err 'the shortest loop has 96 frames, so --max-frames 96 would find it'

expect_exit 2 "$PROGRAM" missing
expect_text err 'no such file or folder'

# A sheet that couldn't be written mustn't look finished.
if [ -c /dev/full ]; then
  expect_exit 3 sh -c '"$PROGRAM" scene --csv > /dev/full'
  expect_text err 'the output is incomplete'

  # Nor is she given one without its artwork changes, or its warnings.
  printf 'walk: frames 4, stride 20\nground path: width 20\n' > warned
  for file in scene warned; do
    expect_exit 3 sh -c '"$PROGRAM" "$1" --csv 2> /dev/full' - "$file"
    test ! -s out
  done

  # Nothing else depends on standard error.
  sed 's/1000 ~ 5%/960/' scene > exact
  expect_exit 0 sh -c '"$PROGRAM" exact --csv 2> /dev/full'
  expect_text out '96,8,24,950.000'
  expect_exit 0 sh -c '"$PROGRAM" scene 2> /dev/full'
  expect_exit 1 sh -c '"$PROGRAM" scene --csv --max-frames 95 2> /dev/full'
  expect_exit 1 sh -c '"$PROGRAM" scene --csv --length 95 2> /dev/full'
  expect_exit 2 sh -c '"$PROGRAM" missing --csv 2> /dev/full'
fi

expect_exit 3 sh -c '"$PROGRAM" scene --csv 2>&-'
test ! -s out

expect_exit 0 "$PROGRAM" --help
expect_text out usage
expect_text out --whole-pixels

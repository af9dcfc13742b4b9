#!/bin/sh
# The built program, $PROGRAM, has to advise on a deep scene in seconds, and mustn't keep her
# waiting in silence when it can't.
set -eu
. "$(dirname "$0")/helpers.sh"

# Prints a layer of width $1 for each number that it reads. $2 follows that number in the speed.
layers() {
  while read -r number; do echo "layer l$number: width $1, speed $number$2"; done
}

# Prints a scene at 60 fps, whose layers behind the ground have these speeds.
at_60_fps() {
  echo 'fps: 60'
  echo 'walk: frames 24 ~ 4, stride 360'
  echo 'ground path: width 1920 ~ 5%'
  printf '%s\n' "$@" | layers '1920 ~ 5%' ' ~ 10%'
}

{
  echo 'walk: frames 24 ~ 4, stride 120 ~ 5%'
  echo 'ground path: width 3840 ~ 5%'
  seq 24 -1 1 | layers '3840 ~ 5%' '/10 ~ 1%'
} | expect_refusal 10 '--length 5s..60s' \
  '1440 frames would do' 'let l1 speed go to 2 8/15 (+2433.33%)'

{
  echo 'walk: frames 24 ~ 4, stride 360 ~ 5%'
  seq 19 -1 1 | layers '1920 ~ 1%' ' ~ 1%'
  echo 'ground path: width 1920 ~ 1%'
} | expect_refusal 10 '--length 5s..60s' \
  'path is listed behind l1,' '1428 frames would do with these changes:'

at_60_fps 0.1 0.25 0.5 1 2 4 8 15 25 |
  expect_refusal 10 '--length 5s..600s' '33500 frames would do'

# Thirty layers, with each mix of these orders, widths and speeds, and the ground first or last.
# The sky is too slow for any of them to have a loop.
in_order=$(seq 28 -1 1)
reversed=$(seq 28)
shuffled=$(for i in $reversed; do echo $((i * 12 % 29)); done)
close_together=$(seq 128 -1 101)
walk='walk: frames 24 ~ 4, stride 360 ~ 5%'
for numbers in "$in_order" "$reversed" "$shuffled" "$close_together"; do
  for width in '3840 ~ 5%' '1920 ~ 1%' '997 ~ 1'; do
    for speed in ' ~ 1%' ' ~ 10%' '/10 ~ 1%' '/10 ~ 10%'; do
      echo "$numbers" | layers "$width" "$speed" > strips
      echo "layer sky: width $width, speed 0.05 ~ 10%" >> strips
      printf '%s\n' "$walk" "ground path: width $width" > ground
      cat ground strips | expect_refusal 10 '--length 5s..60s' 'frames would do'
      cat strips ground | expect_refusal 10 '--length 5s..60s' 'frames would do'
    done
  done
done

# Reads a scene whose advice for `--length $1` is slow, and expects to see just the lines in the
# other arguments meanwhile.
expect_meanwhile() {
  length=$1
  shift
  cat > scene
  printf 'cleanloop: %s\n' "$@" > expected
  : > err
  timeout 20 "$PROGRAM" scene --length "$length" 2> err &
  for _ in $(seq 100); do
    if cmp -s expected err; then break; fi
    sleep 0.1
  done

  kill $!
  wait $! 2> /dev/null || true
  diff expected err
}

at_60_fps $(seq 29) | expect_meanwhile 1..1000000 \
  'no loop has 1 to 1000000 frames' "l2 is listed behind l1, but can't be slower than it"
{
  echo 'walk: frames 24 ~ 22, stride 360'
  echo 'ground path: width 1920 ~ 5%'
  seq 1029 -1 1001 | layers '1000 ~ 5%' '/1000000 ~ 1%'
} | expect_meanwhile 1..800000 \
  'no loop has 1 to 800000 frames' 'the nearest longer loop has 941028 frames'

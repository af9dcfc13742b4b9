#!/bin/sh
# A scene that has no loop makes the built program, $PROGRAM, try every length. That has to take
# seconds even if the scene is deep, so each length has to be ruled out cheaply.
set -eu

# Prints a walk, a ground and 30 layers whose widths bend a long way. $1 follows each speed.
deep_scene() {
  echo 'walk: frames 8 ~ 4, stride 400'
  echo 'ground path: width 3840 ~ 25%'
  for i in $(seq 30); do
    echo "layer strip$i: width $((3840 + 64 * i)) ~ 25%, speed $((31 - i)) $1"
  done
}

# Reads a scene, and expects it to be turned down in time, for the reason in $1.
expect_reason() {
  code=0
  timeout 20 "$PROGRAM" - 2> err || code=$?
  if [ "$code" != 1 ] || ! grep -qF -- "$1" err; then
    echo "expected '$1' within 20 s, but got exit code $code: $(cat err)"
    exit 1
  fi
}

{ echo 'layer fence: width 700, speed 1.4 ~ 10%'; deep_scene '~ 10%'; } |
  expect_reason 'path is listed behind fence'

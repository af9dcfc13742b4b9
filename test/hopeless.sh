#!/bin/sh
# A scene that has no loop makes the built program, $PROGRAM, try every length. That has to take
# seconds even if the scene is deep, so each length has to be ruled out cheaply.
set -eu
. "$(dirname "$0")/helpers.sh"

# Prints a walk, a ground and 30 layers whose widths bend a long way. $1 follows each speed.
deep_scene() {
  echo 'walk: frames 8 ~ 4, stride 400'
  echo 'ground path: width 3840 ~ 25%'
  for i in $(seq 30); do
    echo "layer strip$i: width $((3840 + 64 * i)) ~ 25%, speed $((31 - i)) $1"
  done
}

# Each kind of obstacle, in front of the deep scene or behind it, with speeds that bend or don't.
for bend in '~ 10%' ''; do
  { echo 'layer fence: width 700, speed 1.4 ~ 10%'; deep_scene "$bend"; } |
    expect_refusal 20 '' 'path is listed behind fence'
  { deep_scene "$bend"; echo 'layer clouds: width 700, speed 3 ~ 10%'; } |
    expect_refusal 20 '' 'clouds is listed behind strip30'
  { echo 'layer fence: width 100003, speed 250.01'; deep_scene "$bend"; } |
    expect_refusal 20 '' "but fence can't join in"
  { deep_scene "$bend"; echo 'layer clouds: width 100003, speed 0.01'; } |
    expect_refusal 20 '' "but clouds can't join in"
  { deep_scene "$bend"; echo 'layer panorama: width 900000 ~ 5%, speed 1/2'; } |
    expect_refusal 20 '' "but panorama can't join in"
  { deep_scene "$bend"; echo 'cycle tide: frames 999983'; } |
    expect_refusal 20 '' "but tide can't join in"

  # The ground fits behind the fence or in front of the hedge, but no timing does for both.
  {
    echo 'layer fence: width 1 ~ 1..9, speed 90'
    deep_scene "$bend" | sed '2a\
layer hedge: width 1 ~ 1..9, speed 85'
  } | expect_refusal 20 '' "but hedge can't join in"

  # The first layer makes the loop long, so each part that's added takes a long search.
  {
    echo 'layer fence: width 3841, speed 250.01'
    deep_scene "$bend"
    echo 'layer clouds: width 1921, speed 0.1'
  } | expect_refusal 20 '' "but clouds can't join in"
done

# Looking on past a limit of 10,000 tries all million lengths too.
{ deep_scene '~ 10%'; echo 'cycle tide: frames 999983'; } |
  expect_refusal 20 '--max-frames 10000' "but tide can't join in"
{ deep_scene '~ 10%'; echo 'cycle tide: frames 1000000'; } |
  expect_refusal 20 '--max-frames 10000' 'so --max-frames 1000000 would find it'

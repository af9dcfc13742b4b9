#!/bin/sh
# When no loop has the length that she asked for, the built program, $PROGRAM, has to find the best
# changes in seconds, even if every layer needs one.
set -eu
. "$(dirname "$0")/helpers.sh"

# Prints a scene of ten layers up to 4,000 wide. $1 follows each width and $2 each speed, and the
# other arguments are the speeds.
ten_layers() {
  width_bend=$1
  speed_bend=$2
  shift 2
  echo 'walk: frames 24 ~ 4, stride 251 ~ 1%'
  echo "ground path: width 4000 $width_bend"
  width=4000
  for speed in "$@"; do
    width=$((width - 137))
    echo "layer at$width: width $width $width_bend, speed $speed $speed_bend"
  done
}

in_order='17.3 13.1 11.7 9.1 7.3 5.9 3.7 1.9 0.3'
reversed='0.3 1.9 3.7 5.9 7.3 9.1 11.7 13.1 17.3'
shuffled='9.1 17.3 0.3 11.7 3.7 13.1 1.9 7.3 5.9'
for speeds in "$in_order" "$reversed" "$shuffled"; do
  for width_bend in '~ 1' '~ 5%' '~ 25%'; do
    for speed_bend in '~ 0.01%' '~ 10%'; do
      ten_layers "$width_bend" "$speed_bend" $speeds |
        expect_refusal 20 '--length 5s..60s' 'frames would do with these changes:'
    done
  done
done

ten_layers '~ 5%' '' $reversed |
  expect_refusal 20 '--length 5s..60s' "at3726 can't fit however far"

# Every length there is, and the largest numbers.
ten_layers '~ 5%' '~ 10%' $shuffled |
  expect_refusal 20 '--length 1000000' '1000000 frames would do'
expect_refusal 20 '--length 1..1000000' 'let hills speed go to' <<END
walk: frames 24 ~ 4, stride 120 ~ 1%
ground path: width 1921 ~ 1
layer hills: width 3840 ~ 20%, speed 30 ~ 10%
END
expect_refusal 20 '--length 1000000' 'let near speed go to 1.999964 (+99998100%)' <<END
walk: frames 1000000 ~ 999998..1000000, steps 1, stride 999999.999999 ~ 0.000001
layer near: width 999983 ~ 1, speed 0.000002 ~ 0.000001
ground: width 999999 ~ 1
layer far: width 500000 ~ 1, speed 500000.000001 ~ 0.000001
layer farther: width 2 ~ 1, speed 999999.000001 ~ 0.000001
END

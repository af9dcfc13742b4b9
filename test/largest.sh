#!/bin/sh
# Runs the built program, $PROGRAM, at the largest numbers that a scene may have.
set -eu

cat > longest <<END
walk: frames 1000000, steps 1000000, stride 999999.999999
layer near: width 1, speed 1000000
ground: width 999999
layer far: width 1000000 ~ 1..1000000, speed 1/2
END
"$PROGRAM" longest --csv > out
test "$(wc -l < out)" -eq 1000001
test "$(tail -n 1 out)" = 1000000,1000000,1000000,0.000,999998.000,499999.500
"$PROGRAM" longest > out
test "$(tail -n 1 out)" = 'Export frames 1 to 1000000. Frame 1000001 would be frame 1 again.'

# Even a millionth of a pixel is too much for a stride in whole pixels.
code=0
"$PROGRAM" longest --whole-pixels > out 2> err || code=$?
test "$code" -eq 1
test ! -s out
grep -qF 'has a stride of 999999.999999 px, so the feet would slide' err

# Whole pixels don't drift. In frame n, far is at exactly (n - 1) / 2, and a half goes up.
# It's resized to 500,000 px, so its last position rounds to its width.
sed 's/stride 999999.999999/stride 999999/; s/ground: width 999999/ground: width 1000000/' \
  longest > whole
"$PROGRAM" whole --whole-pixels --csv > out
test "$(awk -F , 'NR > 1 && $6 == int($1 / 2) % 500000' out | wc -l)" -eq 1000000
test "$(tail -n 1 out)" = 1000000,1000000,1000000,0,1,0
"$PROGRAM" whole --whole-pixels > out
test "$(tail -n 3 out | head -n 1)" = '1000000  1000000  1000000     0       1       0'

# This has to try every length before it can give up.
cat > hopeless <<END
walk: frames 24 ~ 4, stride 120
layer fence: width 1009, speed 17
ground path: width 1921
layer hills: width 3840 ~ 20%, speed 2 ~ 10%
END
code=0
"$PROGRAM" hopeless 2> err || code=$?
test "$code" -eq 1
grep -qF "but path can't join in" err

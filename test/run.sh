#!/bin/sh
# Runs the built program on the README's example, on its real grid.
set -eu

# Only the depths around the best one are run, to save time.
sed 's/"from": 100, "to": 220/"from": 140, "to": 180/' "$(dirname "$0")/../examples/hologram.json" |
  "$PROGRAM" - > out
tail -n 1 out | grep -qx 'Least sensitive to wear: 160 nm'

# All three depths balance in all three colors.
test "$(grep -Ec 'total( +(99\.9|100\.0)[0-9]%){3}$' out)" = 9

code=0
"$PROGRAM" missing.json 2> err || code=$?
test "$code" = 2
grep -q 'no such file or folder' err

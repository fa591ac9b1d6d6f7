#!/bin/sh
# Runs the built program on the README's examples, on their real grids.
set -eu

examples="$(dirname "$0")/../examples"

# Only the depths around the best one are run, to save time.
sed 's/"from": 100, "to": 220/"from": 140, "to": 180/' "$examples/hologram.json" |
  "$PROGRAM" - > out
tail -n 1 out | grep -qx 'Least sensitive to wear: 160 nm'

# All three depths balance in all three colors.
test "$(grep -Ec 'total( +(99\.9|100\.0)[0-9]%){3}$' out)" = 9

"$PROGRAM" "$examples/stamps.json" > out
tail -n 1 out | grep -qx 'Least sensitive to wear: 171.5 nm'

"$PROGRAM" "$examples/life.json" > out
tail -n 1 out | grep -qx 'Longest life: 160 nm, to 15% wear'

code=0
"$PROGRAM" missing.json 2> err || code=$?
test "$code" = 2
grep -q 'no such file or folder' err

#!/bin/sh
# Runs the built program on each case in reports/, on its real grid, and compares all that it prints.
#
# A case says what it's for, and gives the program's arguments, its input and its exit code, each on
# one line. All that comes after the first blank line is the output.
set -eu

# field NAME
field() { sed -n "/^\$/q; s/^$1: //p" "$report"; }

for report in "$(dirname "$0")"/reports/*.txt; do
  code=0
  field input | "$PROGRAM" $(field arguments) > out || code=$?
  sed '1,/^$/d' "$report" | diff - out || { echo "$report has other output"; exit 1; }
  test "$code" = "$(field 'exit code')" || { echo "$report exited with $code"; exit 1; }
done

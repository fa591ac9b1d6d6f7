#!/bin/sh
# Runs the built program on each foil in reports/, on its real grid, and compares all that it prints.
set -eu

# check NAME EXIT_CODE [OPTION]
check() {
  sample="$(dirname "$0")/reports/$1"
  code=0
  "$PROGRAM" ${3-} - < "$sample.json" > out || code=$?
  diff "$sample.out" out
  test "$code" = "$2" || { echo "$1 exited with $code"; exit 1; }
}

check silver_neck 1
check infrared 0
check worn_pinch 0
check picometer_pinch 1
check grazing_silver 1
check own_metal 0 --json
check smooth_silver 0 --json
check life_drift 0
check life_brightness 0
check life_pinch 0
check life_unbalanced 0
check life_to_limit 0
check life_none 1
check life_stages 0 --json
check list_order 0
check list_of_one 0
check list_skipped 0
check list_tie 0 --json
check list_life 0
check list_life_json 0 --json
check shallow_sine 0
check shallow_square 1 --json
check shallow_square_finer 0
check shallow_life 0
check shallow_clear 0
check dim_sawtooth 0
check dim_v 0
check two_coats 0
check two_silver_coats 0
check list_repeat_at_20_cells 0
check lacquered_sawtooth 0
check dim_shallow_and_usable 0 --json

# Each of these checks what its namesake above would, if all its depths were deep enough to judge.
check silver_neck_deep 0
check worn_pinch_deep 0
check picometer_pinch_deep 0
check life_brightness_deep 0
check life_pinch_deep 0
check life_none_deep 1
check life_stages_deep 0 --json
check list_skipped_deep 0
check list_life_json_deep 0 --json

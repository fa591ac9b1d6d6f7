#!/bin/sh
# Measures README.md's tables of errors again. It takes about ten minutes on four cores.
set -eu

cd "$(dirname "$0")/.."
stet build -o tmp/grooves
stet build reference/survey.stet -o tmp/survey
PROGRAM=tmp/grooves tmp/survey

#!/bin/sh
# Compares the built program's figures with the reference's. That's built here, since a script in Stet
# isn't optimized and would take five times as long.
set -eu

stet build "$(dirname "$0")/../reference/accuracy.stet" -o accuracy
./accuracy

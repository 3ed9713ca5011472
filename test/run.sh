#!/bin/sh
# Runs the built program on the example.
set -eu
examples=$(dirname "$0")/../examples

"$PROGRAM" "$examples/faults.json" > report
grep -q '^Breeze' report

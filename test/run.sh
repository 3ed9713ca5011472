#!/bin/sh
# Runs the built program on the example.
set -eu
examples=$(dirname "$0")/../examples

"$PROGRAM" "$examples/faults.json" deck.txt > report.txt
diff "$examples/deck.txt" deck.txt
diff "$examples/report.txt" report.txt

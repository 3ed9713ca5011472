#!/bin/sh
# Runs the built program on the example.
set -eu
examples=$(dirname "$0")/../examples

"$PROGRAM" "$examples/faults.json" deck.txt > report.txt
diff "$examples/deck.txt" deck.txt
diff "$examples/report.txt" report.txt

# A report that can't be written is an error, but the deck is still saved.
if [ -w /dev/full ]; then
  status=0
  "$PROGRAM" "$examples/faults.json" saved.txt > /dev/full 2> error.txt || status=$?
  [ "$status" -eq 2 ]
  grep -q "the deck was saved, but the report is incomplete" error.txt
  diff "$examples/deck.txt" saved.txt
fi

# The table isn't overwritten through a link either.
cp "$examples/faults.json" table.json
ln -s table.json link.txt
status=0
"$PROGRAM" table.json link.txt 2> error.txt || status=$?
[ "$status" -eq 2 ]
grep -q "the deck would overwrite the table" error.txt
diff "$examples/faults.json" table.json

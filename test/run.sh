#!/bin/sh
# Runs the built program on the example.
set -eu
examples=$(dirname "$0")/../examples

"$PROGRAM" "$examples/faults.json" deck.txt > report.txt
diff "$examples/deck.txt" deck.txt
diff "$examples/report.txt" report.txt

# A report that can't be written is an error, but the deck is still saved.
if [ -w /dev/full ]; then
  status=0
  "$PROGRAM" "$examples/faults.json" saved.txt > /dev/full 2> error.txt || status=$?
  [ "$status" -eq 2 ]
  grep -q "the deck was saved, but the report is incomplete" error.txt
  diff "$examples/deck.txt" saved.txt
fi

# The table isn't overwritten through a link either.
cp "$examples/faults.json" table.json
ln -s table.json link.txt
status=0
"$PROGRAM" table.json link.txt 2> error.txt || status=$?
[ "$status" -eq 2 ]
grep -q "the deck would overwrite the table" error.txt
diff "$examples/faults.json" table.json

# Another file is kept, even through a link, and even if it's one line that wouldn't fit in memory.
cp "$examples/deck.txt" huge.txt
python3 -c 'for name in "huge.img", "huge.txt": open(name, "ab").truncate(1 << 36)'
for kept in link.txt huge.img huge.txt; do
  status=0
  "$PROGRAM" "$examples/faults.json" "$kept" > report.txt 2> error.txt || status=$?
  [ "$status" -eq 2 ]
  [ ! -s report.txt ]
  grep -q "\"$kept\" isn't a deck" error.txt
done
diff "$examples/faults.json" table.json
rm huge.img huge.txt

# A deck is replaced through a link, wherever its title falls among the pieces that are read.
ln -s old.txt current.txt
printf '%4090sHEARING AID HELP CARDS%70000s\r\n' '' '' > old.txt
"$PROGRAM" "$examples/faults.json" current.txt > report.txt
diff "$examples/deck.txt" old.txt

# Devices and pipes are written without being read.
"$PROGRAM" "$examples/faults.json" /dev/null | diff "$examples/report.txt" -
cat "$examples/deck.txt" "$examples/report.txt" > both.txt
"$PROGRAM" "$examples/faults.json" /dev/stdout | diff both.txt -

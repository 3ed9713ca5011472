# Reviews

## 2027-01-09, at 14e9ee0
**No bug was found.** All of this was tried on the built program:
- 1,600 random tables with `sometimes`, swapped wordings, repeated names in lists, shared remedies,
  extreme difficulties and text that looks like a deck's own lines. Every combination of answers was
  walked through the old reader, and compared with a separate model of the rules and the report, and
  with the deck that has no `wording`.
- Each mistake in a `wording`, near-alike questions and remedies, and JSON that's cut short, doubled,
  deeply nested or in another encoding.
- DECK as a hard, dangling or looping link, a folder, a pipe, standard output and someone's other
  file. Also TABLE from a pipe, six runs at once, a kill, and a file put at DECK during a run.
- 27 shapes of table with one model, 80 checks and 300 faults of six `sometimes` checks each. The
  slowest took 4.4 seconds.

### For the owner to decide
These keep to README.md and NOTES.md, but could hurt someone.
1. **Notes under the deck's title are lost.** A file with `HEARING AID HELP CARDS` on its first line
   and `Meeting notes` on its second counts as a deck. As DECK it's replaced, with exit 0, and so is
   a real deck with notes added by hand. Should a file be kept unless the old reader can read it?
2. **Some texts that sound the same are accepted.** With "Wait… is it silent?" (one ellipsis
   character) and "Wait... is it silent?", a path asked both. With the remedies "Wait 1,000 seconds."
   and "Wait 1000 seconds.", callers did a check of difficulty 5 to choose between them. `ʼ` beside
   `'`, and `？` beside `?`, are accepted too. Should more marks be ignored?
3. **A caller who fits no fault still gets a remedy.** If one fault is only silent and the other only
   whistles, a caller with neither sign hears the second's remedy. You've settled that already, but
   README.md didn't say that the remedy may be wrong.
4. **`sometimes` can be costly beyond one model of 80 checks.** Sixty such models took 32 seconds and
   4.4 GB, and ten whose faults show nearly every sign took 47 seconds and 5.7 GB. The worst had eight
   models and 300 faults, each with a check of its own and the same six easier `sometimes` checks.
   That took 157 seconds and 4.6 GB, and gave the same deck that takes 2 seconds without `sometimes`.
   It isn't counted as a bug, since no support line would use its paths of up to 299 questions.

## 2027-01-09, at ca599fe
**One small bug was found.** This review looked where the one above didn't, on the built program:
- Which question is chosen, on 1,500 random tables with many ties, on both sides of 12 ways. Every
  path matched a separate model of README.md's method, and no card was unused or there twice.
- Builds from before `wording` and before `sometimes`. On 1,000 of those tables and 11 large ones
  that lack the newer fields, the deck and report were the same, and the large ones were as quick.
- 3,000 copies of the example with a field dropped, moved or mistyped, and the limits of a
  difficulty. Each gave a deck, or exit 1 with one line and no deck.
- Marks and blanks among digits, in 3,000 random texts with one change each and by hand. Also accents,
  other alphabets, and long questions in the largest table.
- The Python's surroundings: an empty or hostile environment, another `cards.py` in the folder, the
  program moved or linked, `main.foreign` missing, closed streams, and either process killed.
- DECK by roundabout names (`notes/`, `missing/../notes`, `/dev/fd/3`), with odd bytes in its name,
  and with the two arguments swapped. No other file was harmed.

### Bug: two differences that are each ignored aren't ignored together
```json
{"checks": [
   {"name": "a", "difficulty": 1, "question": "Is it 1.5 after 2, 3 or 4 taps?"},
   {"name": "b", "difficulty": 1, "question": "Is it 1. 5 after 2 3 or 4 taps?"},
   {"name": "wax", "difficulty": 5, "question": "Open the filter cover. Is there wax inside?"}],
 "models": [{"name": "Pebble", "checks": ["a", "b", "wax"]}],
 "faults": [
   {"name": "A", "signs": ["a"], "remedy": "Dry it."},
   {"name": "B", "signs": ["b"], "remedy": "Charge it."},
   {"name": "C", "signs": ["wax"], "remedy": "Try programs 1,2 and 3. 5 minutes each will do."},
   {"name": "D", "signs": [], "remedy": "Try programs 1, 2 and 3; 5 minutes each will do."}]}
```
**The right answer** is exit 1 and no deck, with "listed twice" for the questions, or once those are
mended, "sound the same" for the remedies. Each pair differs in just two places. One is a space after
a mark between digits, and README.md and NOTES.md say that "1.5" and "1. 5" sound the same. The other
is a mark that has no digit directly after it, which README.md says is ignored. The program agrees
about each alone: undo either difference in either pair, and it refuses the table.

**The program** exits with 0 and saves the deck. Callers with fault B, C or D hear both questions,
against rule 1. Those with C or D then open the filter cover to choose between two endings that sound
the same, against rule 10. Two such questions are accepted in a model's `wording` too. It will be
rare, since the texts need two places where only marks and blanks come between digits.

### For the owner to decide
The four above are still open.

5. **Long questions slow the largest table past its ten seconds.** The `sometimes` ticket set that
   time for one model, 80 checks and 300 faults of six such checks each. If every fault shows nearly
   every sign, README.md says "about six". That took 5 seconds with questions of a few characters, 8
   with ones as long as the example's longest, 12 with 200 characters, and 13 to 18 (and 2 GB) with
   130 characters of Hindi. With 7 or 40 signs to a fault, all stayed under 6 seconds, so it isn't
   counted as a bug. Does the ten seconds have to hold for such a table?
6. **`"models": null` gives a fault to every model.** A fault's empty `models` is refused, and so is
   `null` for `signs`, `sometimes` or `wording`, but neither page mentions this one. Put on the
   example's "Damp tube", it tells a Halo's callers to shake the water out of the tube, with exit 0.
   A tool that exports a blank cell as `null` could do that. Should it be refused?
7. **If the Python is killed during its walk, the run ends in a panic.** It prints a stack trace and
   exits with 101, which README.md doesn't list. So does a run under `ulimit -f 500`, even on the
   example, and that one blames "too many open files". DECK is left as it was. No table was found
   that causes it, so it isn't counted as a bug. Should it be exit 3, with one line?

## Since then
The owner has decided all seven. The bug and numbers 1, 6 and 7 are fixed, and the others are rules
in NOTES.md.

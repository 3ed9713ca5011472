# Reviews

## 2027-01-09, at 14e9ee0
**No bug was found.** All of this was tried on the built program:
- 1,600 random tables with `sometimes`, swapped wordings, repeated names in lists, shared remedies,
  extreme difficulties and text that looks like a deck's own lines. Every combination of answers was
  walked through the old reader, and compared with a separate model of the rules and the report, and
  with the deck that has no `wording`.
- Each mistake in a `wording`, near-alike questions and remedies, and JSON that's cut short, doubled,
  deeply nested or in another encoding.
- DECK as a hard, dangling or looping link, a folder, a pipe, standard output and someone's other
  file. Also TABLE from a pipe, six runs at once, a kill, and a file put at DECK during a run.
- 27 shapes of table with one model, 80 checks and 300 faults of six `sometimes` checks each. The
  slowest took 4.4 seconds.

### For the owner to decide
These keep to README.md and NOTES.md, but could hurt someone.
1. **Notes under the deck's title are lost.** A file with `HEARING AID HELP CARDS` on its first line
   and `Meeting notes` on its second counts as a deck. As DECK it's replaced, with exit 0, and so is
   a real deck with notes added by hand. Should a file be kept unless the old reader can read it?
2. **Some texts that sound the same are accepted.** With "Wait… is it silent?" (one ellipsis
   character) and "Wait... is it silent?", a path asked both. With the remedies "Wait 1,000 seconds."
   and "Wait 1000 seconds.", callers did a check of difficulty 5 to choose between them. `ʼ` beside
   `'`, and `？` beside `?`, are accepted too. Should more marks be ignored?
3. **A caller who fits no fault still gets a remedy.** If one fault is only silent and the other only
   whistles, a caller with neither sign hears the second's remedy. You've settled that already, but
   README.md didn't say that the remedy may be wrong.
4. **`sometimes` can be costly beyond one model of 80 checks.** Sixty such models took 32 seconds and
   4.4 GB, and ten whose faults show nearly every sign took 47 seconds and 5.7 GB. The worst had eight
   models and 300 faults, each with a check of its own and the same six easier `sometimes` checks.
   That took 157 seconds and 4.6 GB, and gave the same deck that takes 2 seconds without `sometimes`.
   It isn't counted as a bug, since no support line would use its paths of up to 299 questions.

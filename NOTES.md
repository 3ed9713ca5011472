# Notes

## Open questions about the spec
- **Are "Is it 1.5?" and "Is it 1. 5?" one question?** As written, the full stop counts only in the
  first, which would make them two. But they differ only in spacing, and with an invisible character
  in place of the space they'd look just the same. So rule 1 wins, and they're one. "1. 5" also
  sounds the same as "15". Remedies are compared in the same way.

## Rules that must always hold
1. Nobody hears the same question twice.
2. Nobody is asked for a check that their model lacks.
3. A fault that the model's checks can tell from all the others reaches its listed remedy.
4. A fault that they can't tell from another one leads to a specialist.
5. Every jump goes forward, so every call ends.
6. Easy questions come first, and nobody does an awkward check if easier ones would have settled
   their call.
7. No deck is saved unless the old reader has walked every fault to the right ending.
8. A run never destroys a file that holds anything but a deck.
9. A refused run leaves DECK as it was.
10. No two endings of a deck sound the same.

## Other rules
- Faults that look alike go to a specialist, even if they have the same remedy. To give the remedy,
  list them as one fault.
- Easy wins over short. A caller may answer several easy questions to be spared one awkward check,
  and an easy question that spares nobody anything may stay.
- A fault always shows just the signs that it lists. One that shows in several ways is listed once
  for each, with a different name each time.
- A caller whose fault isn't listed takes a listed fault's path. The cards stop once one ending is
  left, and don't confirm it.
- Real tables have a few hundred faults at most, and the speed that README.md gives is enough.
- Among equally easy and equally good questions, the one that's first in the table is asked.
- A question isn't asked if the same thing would follow either answer.
- Faults with exactly the same remedy share an ending. The remedy "Refer the caller to a
  specialist." is the specialist's ending.
- Remedies that sound the same are reported only if the table has no other mistake.
- A model with one fault starts at its remedy, and a model with none starts at the specialist.
- A table is refused if it has no models, an unknown field or name, or a fault with an empty
  `models`.
- It's refused if two names of one kind differ only in case, spacing or invisible characters, as
  "Halo 2" and "halo2" do. Punctuation counts in a name.
- Names, questions and remedies are one line each, with something visible in it and no space at
  either end.
- A blank line of DECK has only spaces, tabs and carriage returns. A file of blank lines is neither
  empty nor a deck, and a tab or a byte-order mark beside the title makes it another line.
- DECK is judged by what it leads to, so /dev/stdout is refused if it's been sent to a file that
  already holds something else.
- A DECK that's TABLE is reported first, then one that isn't a deck, and then a mistake in the table.

# Notes

## Open questions about the spec
None.

## Rules that must always hold
On a model, a *way* of a fault is one choice of answers to those of its `sometimes` checks that the
model has. With none, it has one way.

1. Nobody hears the same question twice.
2. Nobody is asked for a check that their model lacks.
3. A way that no other fault of the model can show reaches its fault's remedy. So a caller gets a
   specialist only if another fault could give all the same answers, or that's their fault's remedy.
4. A way that another fault of the model can show leads to a specialist. So however a listed fault
   shows, its caller never gets another fault's remedy.
5. Every jump goes forward, so every call ends.
6. Easy questions come first, and nobody does an awkward check if easier ones would have settled
   their own call.
7. No deck is saved unless the old reader has walked every way of every fault to the right ending.
8. A run never destroys a file that the old reader can't read as a deck, unless it's empty.
9. A refused run leaves DECK as it was.
10. No two endings of a deck sound the same.
11. A caller hears each check in their own model's wording, or in its usual words if it gives none.
12. Wording changes only the words. A caller is asked for the same checks, in the same order, and
    gets the same ending, as they would without it.

## Other rules
These are the rules that neither SPEC.md nor README.md gives.

### Choosing questions
- Easy wins over short. A caller may answer several easy questions to be spared one awkward check,
  and an easy question that spares nobody anything may stay.
- Among equally easy and equally good questions, the one that's first in the table is asked. A way
  that several faults can show counts once for each of them.
- The cards stop once one ending is left, and don't confirm it. So a model with one fault starts at
  its remedy.
- A card that models share may stand for a different check on each. The report gives each model its
  own check's name and difficulty.

### Mistakes in a table
- A table is refused if it has no models, an unknown field or name, or a fault with an empty
  `models`.
- It's refused if two names of one kind differ only in case, spacing or invisible characters, as
  "Halo 2" and "halo2" do. Punctuation counts in a name.
- Names, questions and remedies are one line each, with something visible in it and no space at
  either end.
- A model's own question is compared with each of the others that this model has, even if no path
  would ask both. It may be the same as a usual question that this model lacks or has reworded.
- A mistake in a `wording` shows the check's whole name, with no JSON escapes. A table that isn't
  JSON in UTF-8 at all is reported as that, with no name.

### Which problem is reported
- A DECK that's TABLE is reported first, then one that isn't a deck, and then a mistake in the table.
  Remedies that sound the same are reported only if the table has no other mistake.
- A `sometimes` list is refused for an unknown check, then for one that's also in `signs`, and then
  for more than six different checks, whatever the models.
- A `wording` is refused for an unknown check, then for one that the model doesn't have, and then
  for two questions that sound the same. A check that's named twice in it, or text that isn't one
  line, is a mistake in the JSON, so it's reported before those.

### The file at DECK
- A blank line has only spaces, tabs and carriage returns. A file of blank lines is neither empty nor
  a deck, and a tab or a byte-order mark beside the title makes it another line.
- The old reader is given DECK as UTF-8, with its line ends as they are. A deck in another encoding
  is kept, and a file with nothing but the title is a deck.
- DECK is judged by what it leads to, so /dev/stdout is refused if it's been sent to a file that
  already holds something else.

### Speed
- Real tables have a few hundred faults at most, so the speed that README.md gives is enough. Its
  table of 80 checks and 300 faults is the largest with `sometimes`, and has to take under ten
  seconds.

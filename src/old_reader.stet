// The support line's own reader, in legacy/cards.py. old_reader.py answers the port.
import glue
import ./models { Signs }

// The people who ring about one model, each with the questions to which they answer yes.
pub data Callers { model: Text, signs: List<Signs> }

// `numbers` has each card that was visited, and then the ending. No remedy means a specialist.
pub data Call { numbers: List<Int>, questions: List<Text>, remedy: Text? }

// A call panics if the reader's process dies, so make each one in `tasks.isolated`.
pub port OldReader {
  // Fails unless the whole of the text can be read as a deck.
  parse(deck: Str) readonly fails glue.LibraryError

  // Returns a call for each caller of each model, in order. It fails if the deck can't be read.
  walk(deck: Str, callers: [Callers]) readonly -> List<List<Call>> fails glue.LibraryError
}

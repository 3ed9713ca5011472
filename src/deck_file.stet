// Tells an old deck, which may be replaced, from someone's other files.
import io
import ./old_reader { OldReader }

const title = "HEARING AID HELP CARDS"
const padding = ascii_set(" \r")
const blanks = ascii_set(" \t\r")

// Only an ordinary file, or a link to one, has anything to lose. Fails if that can't be read.
pub fn is_replaceable(path: Path) -> Bool {
  // Rule 8.
  claim if succeeds and result { was_no_file(path) or held_only_a_deck(path) }

  found = io.stat(path) else return true
  if found.kind is not :file { return true }

  var input = io.reader(path)
  input.fill(1) == 0 or is_deck(edit input)
}

spec fn was_no_file(path: Path) -> Bool {
  last io.stat(path) returned found and not (found is some(entry) and entry.kind is :file)
}

// When it was last read, it was empty or the old reader had read just those bytes as a deck.
spec fn held_only_a_deck(path: Path) -> Bool {
  last io.read(path, _) returned contents
    and (contents.is_empty() or any OldReader.parse(text) returned _ { text.bytes == contents })
}

// The first line that isn't blank is the title. A file that's named by mistake can be huge and have
// no line breaks, so this doesn't read whole lines.
fn is_deck(edit input: io.Reader) -> Bool {
  loop {
    skip_all(edit input, padding)
    if skip_text(edit input, title) { break }

    skip_all(edit input, blanks)
    if not skip_text(edit input, "\n") { return false }
  }

  skip_all(edit input, padding)
  input.fill(1) == 0 or skip_text(edit input, "\n")
}

fn skip_all(edit input: io.Reader, set: AsciiSet) {
  while input.fill(1) > 0 and set.has(input.buffered()[0]) { input.skip(1) }
}

// Returns false, and skips nothing, unless this text comes next.
fn skip_text(edit input: io.Reader, text: Str) -> Bool {
  is_next = input.fill(text.size) >= text.size and input.buffered().starts_with(text)
  if is_next { input.skip(text.size) }
  is_next
}

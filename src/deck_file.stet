// Tells an old deck, which may be replaced, from someone's other files. A deck has to pass two
// tests: `starts_with_title`, and being read whole by the old reader.
import glue
import io
import tasks
import ./old_reader { OldReader }

// What one look at the file shows, before the old reader is asked.
type Look = nothing_to_lose | not_a_deck | maybe_a_deck(List<u8>)

// Only an ordinary file, or a link to one, has anything to lose. Fails if that can't be read.
pub fn is_replaceable(path: Path) -> Bool {
  // Rule 8.
  claim if succeeds and result { was_no_file(path) or held_only_a_deck(path) }

  // The old reader takes a while, so the file is looked at again afterward. This goes around once
  // for a deck, and again only if someone edited it in the meantime.
  var accepted = List<u8>(), look = look_at(path)
  while look is :maybe_a_deck(contents) and contents != accepted {
    invariant is_empty_or_parsed(accepted)

    if not old_reader_accepts(contents) { return false }
    accepted = contents
    look = look_at(path)
  }

  look is not :not_a_deck
}

spec fn was_no_file(path: Path) -> Bool {
  last io.stat(path) returned found and not (found is some(entry) and entry.kind is :file)
}

spec fn held_only_a_deck(path: Path) -> Bool {
  last io.read(path, _) returned contents and is_empty_or_parsed(contents)
}

// There's nothing to lose, or the old reader has read just these bytes as a deck.
spec fn is_empty_or_parsed(contents: [u8]) -> Bool {
  contents.is_empty() or any OldReader.parse(text) returned _ { text.bytes == contents }
}

fn look_at(path: Path) -> Look {
  found = io.stat(path) else return :nothing_to_lose
  if found.kind is not :file { return :nothing_to_lose }

  // A file that's named by mistake can be huge and have no line breaks. So it isn't loaded until
  // it has passed these two, which never hold even one whole line.
  var input = io.reader(path)
  if input.fill(1) > 0 {
    if not starts_with_title(edit input) or not might_be_deck_lines(edit input) {
      return :not_a_deck
    }
  }

  contents = io.read(path)
  if contents.is_empty() { :nothing_to_lose } else { :maybe_a_deck(contents) }
}

fn old_reader_accepts(contents: [u8]) -> Bool {
  text = contents.utf8() else return false
  tasks.isolated(() => OldReader.parse(text)) catch glue.LibraryError(_) { return false }
  true
}

const title = "HEARING AID HELP CARDS"
const padding = ascii_set(" \r")
const blanks = ascii_set(" \t\r")

// The rule for a deck's first line that isn't blank, which this reads past. Nothing else enforces
// it, since the old reader is less strict: that allows any kind of space beside the title, even a
// tab.
fn starts_with_title(edit input: io.Reader) -> Bool {
  loop {
    skip_all(edit input, padding)
    if skip_text(edit input, title) { break }

    skip_all(edit input, blanks)
    if not skip_text(edit input, "\n") { return false }
  }

  skip_all(edit input, padding)
  input.fill(1) == 0 or skip_text(edit input, "\n")
}

// How each kind of line begins, by START, ENTRY and JUMP in legacy/cards.py.
const first_words: List<Text> = ["Start at ", "Card ", "Yes: ", "No: ", "Remedy ", "Specialist "]

// This is only a shortcut, and not a rule. It has to accept all that the old reader does, or a real
// deck would be refused, so keep `first_words` and `skip_spaces` in step with that. Accepting more
// does no harm. test/edited_decks.py compares the two.
fn might_be_deck_lines(edit input: io.Reader) -> Bool {
  loop {
    skip_spaces(edit input)
    if input.fill(1) == 0 { return true }
    if not first_words.any(word => skip_text(edit input, word)) { return false }

    while input.fill(1) > 0 and input.buffered()[0] != '\n' {
      input.skip(input.buffered().find_or_end('\n'))
    }
  }
}

// Skips what the old reader does between lines, which is all that Python counts as a space.
fn skip_spaces(edit input: io.Reader) {
  while input.fill(4) > 0 {
    (char, size) = input.buffered().decode_char(0) else return
    if not char.is_space() and char is not '\x1c'..='\x1f' { return }
    input.skip(size)
  }
}

fn skip_all(edit input: io.Reader, set: AsciiSet) {
  while input.fill(1) > 0 and set.has(input.buffered()[0]) { input.skip(1) }
}

// Returns false, and skips nothing, unless this text comes next.
fn skip_text(edit input: io.Reader, text: Str) -> Bool {
  is_next = input.fill(text.size) >= text.size and input.buffered().starts_with(text)
  if is_next { input.skip(text.size) }
  is_next
}

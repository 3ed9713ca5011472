// Tells an old deck, which may be replaced, from someone's other files.
import glue
import io
import tasks
import ./old_reader { OldReader }

const title = "HEARING AID HELP CARDS"
const first_words: List<Text> = ["Start at ", "Card ", "Yes: ", "No: ", "Remedy ", "Specialist "]
const padding = ascii_set(" \r")
const blanks = ascii_set(" \t\r")

// Only an ordinary file, or a link to one, has anything to lose. Fails if that can't be read.
pub fn is_replaceable(path: Path) -> Bool {
  // Rule 8.
  claim if succeeds and result { was_no_file(path) or held_only_a_deck(path) }

  // The old reader takes a while, so the file is read again after it, in case it's been edited.
  var parsed = List<u8>()
  loop {
    invariant is_empty_or_parsed(parsed)

    found = io.stat(path) else return true
    if found.kind is not :file { return true }
    if not is_worth_reading(path) { return false }

    contents = io.read(path)
    if contents.is_empty() or contents == parsed { return true }

    text = contents.utf8() else return false
    tasks.isolated(() => OldReader.parse(text)) catch glue.LibraryError(_) { return false }
    parsed = contents
  }
}

spec fn was_no_file(path: Path) -> Bool {
  last io.stat(path) returned found and not (found is some(entry) and entry.kind is :file)
}

spec fn held_only_a_deck(path: Path) -> Bool {
  last io.read(path, _) returned contents and is_empty_or_parsed(contents)
}

// There's nothing to lose, or the old reader has read just these bytes as a deck.
spec fn is_empty_or_parsed(contents: [u8]) -> Bool {
  contents.is_empty() or any OldReader.parse(text) returned _ { text.bytes == contents }
}

// A file that's named by mistake can be huge and have no line breaks. So this turns away what's
// plainly no deck, without holding even one whole line.
fn is_worth_reading(path: Path) -> Bool {
  var input = io.reader(path)
  input.fill(1) == 0 or (skip_title(edit input) and has_only_deck_lines(edit input))
}

// Returns false unless the first line that isn't blank is the title.
fn skip_title(edit input: io.Reader) -> Bool {
  loop {
    skip_all(edit input, padding)
    if skip_text(edit input, title) { break }

    skip_all(edit input, blanks)
    if not skip_text(edit input, "\n") { return false }
  }

  skip_all(edit input, padding)
  input.fill(1) == 0 or skip_text(edit input, "\n")
}

fn has_only_deck_lines(edit input: io.Reader) -> Bool {
  loop {
    skip_spaces(edit input)
    if input.fill(1) == 0 { return true }
    if not first_words.any(word => skip_text(edit input, word)) { return false }

    while input.fill(1) > 0 and input.buffered()[0] != '\n' {
      input.skip(input.buffered().find_or_end('\n'))
    }
  }
}

// Skips what the old reader does between lines, which is all that Python counts as a space.
fn skip_spaces(edit input: io.Reader) {
  while input.fill(4) > 0 {
    (char, size) = input.buffered().decode_char(0) else return
    if not char.is_space() and char is not '\x1c'..='\x1f' { return }
    input.skip(size)
  }
}

fn skip_all(edit input: io.Reader, set: AsciiSet) {
  while input.fill(1) > 0 and set.has(input.buffered()[0]) { input.skip(1) }
}

// Returns false, and skips nothing, unless this text comes next.
fn skip_text(edit input: io.Reader, text: Str) -> Bool {
  is_next = input.fill(text.size) >= text.size and input.buffered().starts_with(text)
  if is_next { input.skip(text.size) }
  is_next
}

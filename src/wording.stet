// Says which texts sound alike on the telephone.
import unicode

// Pasted text often has characters that aren't seen, such as a soft hyphen or a zero-width space.
pub fn is_blank(char: Char) -> Bool { char.is_space() or unicode.is_default_ignorable(char) }

// Names that differ only in case, spacing or invisible characters sound alike.
pub fn as_heard(name: Str) -> Text {
  unicode.name_key(unicode.split_where(name, is_blank).join(""))
}

// Questions and remedies are compared without their marks as well.
pub spec fn sound_alike(first: Str, second: Str) -> Bool {
  key_as_written(first) == key_as_written(second) or key_closed_up(first) == key_closed_up(second)
}

// They're exactly the same text, or a caller can hear the difference.
pub spec fn same_or_distinct(first: Str, second: Str) -> Bool {
  first == second or not sound_alike(first, second)
}

// "1. 5" has no mark directly between digits, so it sounds like "15".
fn key_as_written(text: Str) -> Text { as_heard(without_marks(text)) }

// It also sounds like "1.5", since a blank alone never makes a new wording. No one key can say
// both, as "1.5" and "15" differ.
fn key_closed_up(text: Str) -> Text { as_heard(without_marks(as_heard(text))) }

// A mark that has a digit directly on each side is kept.
fn without_marks(text: Str) -> Text {
  chars = text.char_list()
  var kept = ""
  for at, char in chars {
    is_in_number = 0 < at < chars.size - 1 and chars[at - 1].is_digit() and chars[at + 1].is_digit()
    if is_in_number or not is_mark(char) { kept.push_char(char) }
  }

  kept
}

fn is_mark(char: Char) -> Bool {
  char is '.' | ',' | ';' | ':' | '?' | '!' | '\'' | '"' | '‘' | '’' | '“' | '”'
}

pub spec fn none_sound_alike(texts: [Text]) -> Bool {
  every later in 0..texts.size {
    every earlier in 0..later { not sound_alike(texts[earlier], texts[later]) }
  }
}

// Finds the first text that sounds like an earlier one, and returns the two in order.
pub fn find_alike(texts: [Text]) -> (Text, Text)? {
  claim (result is none) == none_sound_alike(texts)
  claim if result is some((first, second)) {
    sound_alike(first, second)
      and any later, text in texts { text == second and texts[..later].has(first) }
  }

  var by_written = Map<Text, Size>(), by_closed_up = Map<Text, Size>()
  for at, text in texts {
    invariant every key, earlier in by_written {
      earlier < at and key == key_as_written(texts[earlier])
    }

    invariant every key, earlier in by_closed_up {
      earlier < at and key == key_closed_up(texts[earlier])
    }

    invariant every done in texts[..at] {
      by_written.has(key_as_written(done)) and by_closed_up.has(key_closed_up(done))
    }

    invariant none_sound_alike(texts[..at])

    (written, closed_up) = (key_as_written(text), key_closed_up(text))
    if (by_written.get(written) else by_closed_up.get(closed_up)) is some(earlier) {
      prove sound_alike(texts[earlier], texts[at])
      return (texts[earlier], text)
    }

    by_written[written] = at
    by_closed_up[closed_up] = at
  }

  none
}

pub proof fn any_two_are_distinct(texts: [Text]) {
  require none_sound_alike(texts)
  claim every first in texts {
    every second in texts { same_or_distinct(first, second) }
  }
}

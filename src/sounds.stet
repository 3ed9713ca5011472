// Says which texts sound alike on the telephone. The rule is here, and sounds/search.stet applies
// it quickly to a long list.
part sounds/search

import unicode

// Pasted text often has characters that aren't seen, such as a soft hyphen or a zero-width space.
pub fn is_blank(char: Char) -> Bool { char.is_space() or unicode.is_default_ignorable(char) }

// Drops a text's blanks, and evens out its case and how its characters were typed. Its marks stay.
// Names are compared by this alone, and not by `sound_alike`.
pub fn as_heard(text: Str) -> Text {
  unicode.name_key(unicode.split_where(text, is_blank).join(""))
}

// Questions and remedies are compared without their marks as well, but each place between two
// digits is judged by itself.
pub spec fn sound_alike(first: Str, second: Str) -> Bool {
  opaque

  claim if first == second { result }

  bare_words(first) == bare_words(second) and are_alike(places_in(first), places_in(second))
}

// They're exactly the same text, or a caller can hear the difference.
pub spec fn same_or_distinct(first: Str, second: Str) -> Bool {
  first == second or not sound_alike(first, second)
}

// What's left of a text without any of its marks. The inner `as_heard` turns a Greek question mark
// into the semicolon that it stands for. The outer one joins a letter to an accent, if a mark had
// come between them.
fn bare_words(text: Str) -> Text {
  as_heard(unicode.split_where(as_heard(text), is_mark).join(""))
}

// What comes between one digit and the next, by its two keys. Sharing either makes two alike.
data Place { as_written: Text, closed_up: Text }

fn Place.is_like(self, other: Place) -> Bool {
  @as_written == other.as_written or @closed_up == other.closed_up
}

fn places_in(text: Str) -> List<Place> {
  parts = unicode.split_where(text, char => char.is_digit())
  if parts.size < 3 { return [] }

  parts[1..parts.size - 1].map(part => {
    // Splitting dropped the digits, but a mark counts only between two. Any digit will do, since
    // `bare_words` compares the real ones.
    in_digits = "0{part}0"
    Place { as_written: key_as_written(in_digits), closed_up: key_closed_up(in_digits) }
  })
}

fn are_alike(first: [Place], second: [Place]) -> Bool {
  first.size == second.size and every at, place in first { place.is_like(second[at]) }
}

// "1. 5" has no mark directly between digits, so it sounds like "15".
fn key_as_written(text: Str) -> Text { as_heard(without_marks(text)) }

// It also sounds like "1.5", since a blank alone never makes a new text. No one key can say both,
// as "1.5" and "15" differ. The inner `as_heard` drops the blanks before the marks are judged, and
// the outer one joins letters to accents, as in `bare_words`.
fn key_closed_up(text: Str) -> Text { as_heard(without_marks(as_heard(text))) }

// A mark that has a digit directly on each side is kept.
fn without_marks(text: Str) -> Text {
  chars = text.char_list()
  var kept = ""
  for at, char in chars {
    is_in_number = 0 < at < chars.size - 1 and chars[at - 1].is_digit() and chars[at + 1].is_digit()
    if is_in_number or not is_mark(char) { kept.push_char(char) }
  }

  kept
}

fn is_mark(char: Char) -> Bool {
  char is '.' | ',' | ';' | ':' | '?' | '!' | '\'' | '"' | '‘' | '’' | '“' | '”'
}

pub spec fn none_sound_alike(texts: [Text]) -> Bool {
  every later in 0..texts.size {
    every earlier in 0..later { not sound_alike(texts[earlier], texts[later]) }
  }
}

pub proof fn order_is_ignored() {
  claim every first: Text {
    every second: Text { sound_alike(first, second) == sound_alike(second, first) }
  }
}

pub proof fn any_two_are_distinct(texts: [Text]) {
  require none_sound_alike(texts)
  claim every first in texts {
    every second in texts { same_or_distinct(first, second) }
  }
}

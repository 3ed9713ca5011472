// Blank and Spelling make texts for the tests of a table's refusals.

// Any of the characters that Unicode says leave no mark. The range is drawn first, so that the
// longest doesn't crowd out the others.
pub data Blank { is_space: Bool, range: u8, offset: u16 }

pub fn Blank.char(self) -> Char {
  property = if @is_space { "White_Space" } else { "Default_Ignorable_Code_Point" }
  ends = unicode.property_ranges(property) else panic("Unicode has this property")
  at = Int(@range) % (ends.size / 2) * 2
  code = ends[at] + Int(@offset) % (ends[at + 1] - ends[at] + 1)
  Char.of(u32(code)) else panic("no surrogate has this property")
}

pub const silent_marks = ".,;:?!'\"‘’“”".char_list()

// One text, to be generated with marks and blanks around its words. The gaps in `places` have a
// digit on each side.
pub data Spelling { gaps: [Gap; 8], is_shouted: Bool }
const places = [2, 3, 6]
pub type Gap = List<Filler> where it.size <= 2
pub type Filler = mark(MarkNumber) | space | unseen
pub type MarkNumber = Int where 0 <= it < 12

pub fn Spelling.text(self) -> Text {
  var text = ""
  for at, word in ["", "Set", "0", "9", "5", "or", "2", "3"] {
    text.add(if @is_shouted { word.upper_ascii() } else { word })
    for filler in @gaps[at] {
      text.push_char(match filler {
        :mark(number) => silent_marks[number]
        :space => ' '
        :unseen => '\u{200b}'
      })
    }
  }

  text.trim()
}

fn lone_mark(gap: [Filler]) -> Int? {
  if gap is [:mark(number)] { number } else { none }
}

pub fn Spelling.sounds_like(self, other: Spelling) -> Bool {
  places.all(at => is_ignored(@gaps[at], other.gaps[at]))
}

// A mark counts if it's alone between the digits, but blanks never make a difference by themselves.
fn is_ignored(own: [Filler], others: [Filler]) -> Bool {
  lone_mark(own) == lone_mark(others)
    or lone_mark(own.filter(filler => filler is :mark(_)))
      == lone_mark(others.filter(filler => filler is :mark(_)))
}

test "a Greek question mark is dropped like a semicolon" {
  expect bare_words("Is it on\u{37e}") == bare_words("Is it on")
}

test "an accent joins its letter once the mark between them is dropped" {
  expect bare_words("e.\u{301}") == bare_words("é")
  expect key_closed_up("e.\u{301}") == key_closed_up("é")
}

test "a place is the same whichever digits are around it" {
  expect places_in("1.5") == places_in("7.9")
  expect places_in("1.5") != places_in("15")
}

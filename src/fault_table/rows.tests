import ../sounds { Blank }

// Each kind of text that has to be one line, with an example and where that first appears.
table LineField | text: Str     | path: Str {
  check         | "silent"      | "checks[1].name"
  question      | "Any wax?"    | "checks[0].question"
  model         | "Halo"        | "models[1].name"
  fault         | "Battery"     | "faults[1].name"
  remedy        | "New filter." | "faults[0].remedy"
}

fn LineField.message(self) -> Text {
  "\"{@path}\": must be one line of visible text, with no space at either end"
}

test "a question or a remedy that would be printed as a blank is refused" {
  field = each(LineField.question, :remedy)
  expect read(edited([:text(field.text, "\u{200b}")])) fails Mistake { message: field.message() }
}

test "every name, question and remedy has a character that's seen" (blanks: List<Blank>) {
  field = each("silent", "Silent?", "Halo", "Battery", "New filter.")
  unseen = blanks.map(blank => "{blank.char()}").join("")
  expect read(edited([:text(field, unseen)])) fails Mistake { .. }
}

test "text that wouldn't fit on a line of the deck is refused" {
  escaped = each("", " a", `a\u00a0`, `a\nYes: go to 2`, `a\rb`, `a\u0085b`, `a\u2028b`)
  field = each(LineField.all)
  expect read(edited([:raw(field.text, escaped)])) fails Mistake { message: field.message() }
}

test "a line has no control character or line break, and no space of any kind at either end" {
  for code in 0..=0x3000 {
    char = Char.of(u32(code)) else panic("surrogates come later")
    is_barred = code is 0..=0x1f | 0x7f..=0x9f | 0x2028 | 0x2029
    is_space = code is 0x20 | 0xa0 | 0x1680 | 0x2000..=0x200a | 0x202f | 0x205f | 0x3000
    expect is_line("a{char}b") == not is_barred
    expect is_line("{char}b") == not (is_barred or is_space)
    expect is_line("a{char}") == not (is_barred or is_space)
  }
}

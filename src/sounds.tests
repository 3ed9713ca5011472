test "a Greek question mark is dropped like a semicolon" {
  expect bare_words("Is it on\u{37e}") == bare_words("Is it on")
}

test "an accent joins its letter once the mark between them is dropped" {
  expect bare_words("e.\u{301}") == bare_words("é")
  expect key_closed_up("e.\u{301}") == key_closed_up("é")
}

test "a place is the same whichever digits are around it" {
  expect places_in("1.5") == places_in("7.9")
  expect places_in("1.5") != places_in("15")
}

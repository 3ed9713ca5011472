import ../sounds { Blank, Spelling, silent_marks }

// The checks, questions, models and faults each have a second name, which is free to change.
table Renamed | first: Str | second: Str {
  check       | "wax"      | "silent"
  question    | "Any wax?" | "Silent?"
  model       | "Pebble"   | "Halo"
  fault       | "Filter"   | "Battery"
}

test "nothing is listed twice, even in another case or spacing" {
  expect read(edited([:text("Silent?", "any  WAX?")])) fails Mistake {
    message: `the question "any  WAX?" is listed twice`,
  }

  expect read(edited([:raw(`"name": "silent"`, `"name": "wax"`)])) fails Mistake {
    message: `the check "wax" is listed twice`,
  }

  expect read(edited([:text("Halo", "pebble")])) fails Mistake {
    message: `the model "pebble" is listed twice`,
  }

  expect read(edited([:text("Battery", "Filter")])) fails Mistake {
    message: `the fault "Filter" is listed twice`,
  }
}

test "a question can't be repeated by adding or dropping a space" {
  again = each("Any wax ?", "Anywax?", "Any\u{a0}wax?")
  expect read(edited([:text("Silent?", again)])) fails Mistake {
    message: "the question \"{again}\" is listed twice",
  }
}

test "a question can't be repeated by adding a character that isn't seen" {
  again = each("Any wax?\u{200b}", "\u{feff}Any wax?", "Any w\u{ad}ax?")
  expect read(edited([:text("Silent?", again)])) fails Mistake {
    message: "the question \"{again}\" is listed twice",
  }
}

test "a question can't be repeated with a curly apostrophe" {
  again = "Is it true that it won’t start?"
  source = edited([:text("Any wax?", "Is it true that it won't start?"), :text("Silent?", again)])
  expect read(source) fails Mistake { message: "the question \"{again}\" is listed twice" }
}

test "a mark counts only if it's directly between two digits from 0 to 9" {
  for (first, second) in [("Is it 1.5?", "Is it 15?"), ("Is it 1.5?", "Is it 1,5?")] {
    expect read(edited([:text("Any wax?", first), :text("Silent?", second)])) succeeds
  }

  for (first, second) in [("15", each("1. 5", "1..5", ".15", "15.")), ("Is it ١.٥?", "Is it ١٥?")] {
    expect read(edited([:text("Any wax?", first), :text("Silent?", second)])) fails Mistake { .. }
  }
}

test "a blank beside a mark that counts doesn't make a new question" {
  again = each("Is it 1. 5?", "Is it 1\u{200b}.5?", "Is it 1.\u{ad}5")
  source = edited([:text("Any wax?", "Is it 1.5?"), :text("Silent?", again)])
  expect read(source) fails Mistake { .. }
}

test "only a character that's seen makes a new name or question" (
  renamed: Renamed,
  blanks: List<(u8, Blank)>,
) {
  var chars = renamed.first.char_list()
  for (at, blank) in blanks { chars.insert(Int(at) % (chars.size + 1), blank.char()) }
  again = chars.map(char => "{char}").join("")
  expect read(edited([:text(renamed.second, again)])) fails Mistake { .. }

  if is_line(again) {
    expect read(edited([:text(renamed.second, again + each("2", "+", "é", "耳"))])) succeeds
  }
}

test "two spellings of a question are refused if they sound the same, and only then" (
  first: Spelling,
  second: Spelling,
) {
  source = edited([:text("Any wax?", first.text()), :text("Silent?", second.text())])
  if first.sounds_like(second) {
    expect read(source) fails Mistake {
      message: "the question \"{second.text()}\" is listed twice",
    }
  } else {
    expect read(source) succeeds
  }
}

test "two spellings of a remedy are refused if they sound the same, and only then" (
  first: Spelling,
  second: Spelling,
) {
  same = edited([:text("New filter.", first.text()), :text("New battery.", first.text())])
  expect read(same) succeeds

  source = edited([:text("New filter.", first.text()), :text("New battery.", second.text())])
  if first.sounds_like(second) and first.text() != second.text() {
    expect read(source) fails Mistake {
      message: "the remedies \"{first.text()}\" and \"{second.text()}\" sound the same",
    }
  } else {
    expect read(source) succeeds
  }
}

test "remedies that sound the same are refused even on different models" {
  source = edited([:text("New filter.", "New battery"), :field("Filter", "models", `["Halo"]`)])
  expect read(source) fails Mistake {
    message: `the remedies "New battery" and "New battery." sound the same`,
  }
}

test "the referral is a remedy of every table" {
  expect read(edited([:text("New filter.", "Refer the caller to a specialist")])) fails Mistake {
    message: `the remedies "Refer the caller to a specialist." and "Refer the caller to a specialist" sound the same`,
  }

  expect read(edited([:text("New filter.", "Refer the caller to a specialist.")])) succeeds
}

test "any other mistake is reported before remedies that sound the same" {
  source = edited([:text("New filter.", "New battery"), :raw(`["Pebble"]`, `["Peble"]`)])
  expect read(source) fails Mistake { message: `fault "Battery" names the unknown model "Peble"` }
}

test "just twelve marks are ignored in a question, and none in a name" {
  renamed = each(Renamed.check, :model, :fault)
  for code in 0x21..0x2028 {
    if code is not 0x21..=0x7e | 0xae..=0xbf | 0x2010..=0x2027 { continue }
    char = Char.of(u32(code)) else panic("none of these is a surrogate")
    if silent_marks.has(char) {
      expect read(edited([:text("Silent?", "Any{char} wax?")])) fails Mistake { .. }
    } else {
      expect read(edited([:text("Silent?", "Any{char} wax?")])) succeeds
    }

    expect read(edited([:text(renamed.second, "{renamed.first}{char}")])) succeeds
  }
}

test "case is ignored in any alphabet, and so is how an accent was typed" {
  again = each("écho", "E\u{301}cho")
  expect read(edited([:text("Filter", "Écho"), :text("Battery", again)])) fails Mistake {
    message: "the fault \"{again}\" is listed twice",
  }
}

test "a misspelled name is refused" {
  expect read(edited([:raw(`"wax"]`, `"wux"]`)])) fails Mistake {
    message: `model "Pebble" names the unknown check "wux"`,
  }

  expect read(edited([:raw(`["wax"`, `["wux"`)])) fails Mistake {
    message: `fault "Filter" names the unknown check "wux"`,
  }

  expect read(edited([:raw(`["Pebble"]`, `["Peble"]`)])) fails Mistake {
    message: `fault "Battery" names the unknown model "Peble"`,
  }

  expect read(edited([:raw(`"models": ["P`, `"model": ["P`)])) fails Mistake {
    message: `"faults[1]": line 9: model isn't allowed here. Did you mean models?`,
  }
}

test "an empty list of signs that show sometimes changes nothing, and nor does a repeat" {
  expect read(edited([:field("Battery", "sometimes", "[]")])) == read(sample)

  once = edited([:field("Battery", "sometimes", `["wax"]`)])
  repeated = edited([:field("Battery", "sometimes", json.encode(List.filled(7, "wax")))])
  expect read(repeated) == read(once)
}

test "a sign that shows sometimes is a known check that doesn't always show" {
  expect read(edited([:field("Battery", "sometimes", `["silent", "wux"]`)])) fails Mistake {
    message: `fault "Battery" names the unknown check "wux"`,
  }

  expect read(edited([:field("Battery", "sometimes", `["wax", "silent"]`)])) fails Mistake {
    message: `fault "Battery" shows the check "silent" both always and sometimes`,
  }

  no_list = each(`"wax"`, "[1]", "null")
  expect read(edited([:field("Battery", "sometimes", no_list)])) fails Mistake { .. }
}

test "a fault needs a model, and so does the table" {
  expect read(edited([:raw(`["Pebble"]`, "[]")])) fails Mistake {
    message: `fault "Battery" has an empty list of models`,
  }

  expect read(`{"checks": [], "models": [], "faults": []}`) fails Mistake {
    message: "there are no models",
  }
}

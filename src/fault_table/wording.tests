import ../sounds { Spelling }

// A character of a name, and whether the table spells it with \u.
data Letter { char: Char, is_escaped: Bool }

fn Letter.written(self) -> Text {
  code = Int(@char)
  if not @is_escaped {
    return json.quote("{@char}").trim_prefix(`"`).trim_suffix(`"`)
  }

  if code < 0x10000 { return "\\u{code.hex(4)}" }
  "\\u{(0xd7c0 + code / 0x400).hex(4)}\\u{(0xdc00 + code % 0x400).hex(4)}"
}

table Flaw | value: Str       | reason: Str {
  spaced   | `"Quiet? "`      | "must be one line of visible text, with no space at either end"
  blank    | `null`           | "is null"
  number   | `1`              | "must be a string"
  nested   | `{"a": ["b"]}`   | "must be a string"
  half     | `"Quiet\ud83d?"` | "has half of a surrogate pair"
  repeated | `"Quiet?"`       | "appears twice"
}

test "an empty wording changes nothing, and nor does a check's usual question" {
  wording = each(`{}`, `{"wax": "Any wax?"}`)
  expect read(edited([:field("Pebble", "wording", wording)])) == read(sample)
}

test "a model may use the words of a check that it lacks, and that check's signs don't count" {
  signs = each(`["wax"]`, `[], "sometimes": ["wax"]`)
  wording = `{"silent": "Any wax?"}`
  halo = read(edited([:field("Halo", "wording", wording), :raw(`["wax", "silent"]`, signs)]))[1]
  expect halo.checks == [Check { question: "Any wax?", difficulty: 1 }]
  expect halo.faults == [Fault { name: "Filter", signs: Set(), remedy: "New filter." }]
}

test "a wording is for known checks that the model has" {
  unknown = `{"wax": "Wax?", "Silent": "Quiet?"}`
  expect read(edited([:field("Halo", "wording", unknown)])) fails Mistake {
    message: `model "Halo" names the unknown check "Silent"`,
  }

  lacking = `{"silent": "Quiet?", "wax": "Any wax?"}`
  expect read(edited([:field("Halo", "wording", lacking)])) fails Mistake {
    message: `model "Halo" has wording for the check "wax", which it doesn't have`,
  }

  mistyped = each("null", "[]", `"Quiet?"`, `{"silent": null}`)
  expect read(edited([:field("Halo", "wording", mistyped)])) fails Mistake { .. }
}

test "a wording names a check just once, however that's escaped" {
  again = each(`"silent": "Quiet?"`, `"silent": "Hushed?"`, `"\u0073ilent": "Hushed?"`)
  wording = "\{\"silent\": \"Quiet?\", {again}}"
  expect read(edited([:field("Halo", "wording", wording)])) fails Mistake {
    message: `"models[1].wording.silent": appears twice`,
  }
}

test "every mistake in a wording has the whole name, however it's spelled" (letters: List<Letter>) {
  tail = each("", `\",:.{}[]*`.repeat(20))
  name = letters.map(letter => "{letter.char}").join("") + tail
  key = `"` + letters.map(letter => letter.written()).join("") + json.quote(tail)[1..]
  expect read(edited([:field("Halo", "wording", "\{{key}: \"Quiet?\"}")])) fails Mistake {
    message: "model \"Halo\" names the unknown check \"{name}\"",
  }

  for flaw in Flaw.all {
    earlier = json.quote(if flaw is :repeated { name } else { "{name}2" })
    source = edited([:field("Halo", "wording", "\{{earlier}: \"Hushed?\",{key}:{flaw.value}}")])
    for spelled in [source, "\u{feff}" + source.replace(`"wording": {`, `"w\u006frding": {`)] {
      expect read(spelled) fails Mistake { message: "\"models[1].wording.{name}\": {flaw.reason}" }
    }
  }
}

test "a model's own question is one visible line, like any other" {
  text = each("", " a", "a\u{a0}", "a\nYes: go to 2", "a\u{2028}b", "\u{200b}")
  wording = json.object().put("silent", text).finish()
  expect read(edited([:field("Halo", "wording", wording)])) fails Mistake {
    message: `"models[1].wording.silent": must be one line of visible text, with no space at either end`,
  }
}

test "a model's own question can't sound like another that it has" {
  (wording, again) = each(
    (`{"wax": "Silent?"}`, "Silent?"),
    (`{"silent": "any  WAX"}`, "any  WAX"),
    (`{"silent": "Quiet?", "wax": "Quiet!"}`, "Quiet?"),
  )

  expect read(edited([:field("Pebble", "wording", wording)])) fails Mistake {
    message: "the question \"{again}\" is listed twice for model \"Pebble\"",
  }
}

test "a model's own question may sound like one that its callers never hear" {
  wording = each(
    `{"wax": "any wax"}`,
    `{"wax": "Silent?", "silent": "Quiet?"}`,
    `{"wax": "Silent?", "silent": "Any wax?"}`,
  )

  expect read(edited([:field("Pebble", "wording", wording)])) succeeds
}

test "two spellings in a wording are refused if they sound the same, and only then" (
  first: Spelling,
  second: Spelling,
) {
  wording = json.object().put("wax", first.text()).put("silent", second.text()).finish()
  if first.sounds_like(second) {
    expect read(edited([:field("Pebble", "wording", wording)])) fails Mistake { .. }
  } else {
    expect read(edited([:field("Pebble", "wording", wording)])) succeeds
  }
}

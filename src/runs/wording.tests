// Whole runs on tables in which a model has its own `wording`.
import server/scenarios { read_file }
import ../main { expect_mistake, expect_report, with_tool }

// A table with two checks and three faults, for these models.
fn tune_table(models: Str) -> Text {
  """
    \{"checks": [
      \{"name": "silent", "difficulty": 1, "question": "Is it silent?"},
      \{"name": "no tune", "difficulty": 2,
        "question": "Switch it off and on. Is the tune missing?"}],
    "models": [{models}],
    "faults": [
      \{"name": "Flat battery", "signs": ["silent", "no tune"], "remedy": "Fit a new battery."},
      \{"name": "Muted", "signs": ["silent"], "remedy": "Turn the sound on."},
      \{"name": "Too quiet", "signs": [], "remedy": "Turn it up."}]}
    """
}

fn tune_model(name: Str, wording: Str) -> Text {
  "\{\"name\": \"{name}\", \"checks\": [\"silent\", \"no tune\"], \"wording\": {wording}}"
}

const breeze = `{"name": "Breeze", "checks": ["silent", "no tune"]}`
const top_button = `{"no tune": "Hold the top button. Is the tune missing?"}`

test "a model's cards have its own question, and the others keep theirs" with scenarios {
  source = tune_table("{breeze}, {tune_model("Halo", top_button)}")
  expected = """
    Breeze: 3 faults, 0 to a specialist
    Fault         Path       Hardest  Ending
    Flat battery  1 > 2 > 6        2  Fit a new battery.
    Muted         1 > 2 > 7        2  Turn the sound on.
    Too quiet     1 > 5            1  Turn it up.

    Halo: 3 faults, 0 to a specialist
    Fault         Path       Hardest  Ending
    Flat battery  3 > 4 > 6        2  Fit a new battery.
    Muted         3 > 4 > 7        2  Turn the sound on.
    Too quiet     3 > 5            1  Turn it up.

    """

  with_tool(() => {
    expect_report(source, expected)
    expect read_file("deck") == """
      HEARING AID HELP CARDS

      Start at 1 for Breeze
      Start at 3 for Halo

      Card 1: Is it silent?
        Yes: go to 2
        No: go to 5

      Card 2: Switch it off and on. Is the tune missing?
        Yes: go to 6
        No: go to 7

      Card 3: Is it silent?
        Yes: go to 4
        No: go to 5

      Card 4: Hold the top button. Is the tune missing?
        Yes: go to 6
        No: go to 7

      Remedy 5: Turn it up.

      Remedy 6: Fit a new battery.

      Remedy 7: Turn the sound on.

      """
  })
}

test "the cards after a model's own question are still shared" with scenarios {
  halo = tune_model("Halo", `{"silent": "Out of its charger, is it silent?"}`)
  expected = """
    Breeze: 3 faults, 0 to a specialist
    Fault         Path       Hardest  Ending
    Flat battery  1 > 3 > 5        2  Fit a new battery.
    Muted         1 > 3 > 6        2  Turn the sound on.
    Too quiet     1 > 4            1  Turn it up.

    Halo: 3 faults, 0 to a specialist
    Fault         Path       Hardest  Ending
    Flat battery  2 > 3 > 5        2  Fit a new battery.
    Muted         2 > 3 > 6        2  Turn the sound on.
    Too quiet     2 > 4            1  Turn it up.

    """

  with_tool(() => expect_report(tune_table("{breeze}, {halo}"), expected))
}

test "models share their cards if the words are the same, however they're given" with scenarios {
  models = [
    tune_model("Breeze", `{}`),
    tune_model("Halo", top_button),
    tune_model("Pebble", `{"no tune": "Switch it off and on. Is the tune missing?"}`),
    tune_model("Halo Mini", top_button),
  ]

  expected = """
    Breeze: 3 faults, 0 to a specialist
    Fault         Path       Hardest  Ending
    Flat battery  1 > 2 > 6        2  Fit a new battery.
    Muted         1 > 2 > 7        2  Turn the sound on.
    Too quiet     1 > 5            1  Turn it up.

    Halo: 3 faults, 0 to a specialist
    Fault         Path       Hardest  Ending
    Flat battery  3 > 4 > 6        2  Fit a new battery.
    Muted         3 > 4 > 7        2  Turn the sound on.
    Too quiet     3 > 5            1  Turn it up.

    Pebble: 3 faults, 0 to a specialist
    Fault         Path       Hardest  Ending
    Flat battery  1 > 2 > 6        2  Fit a new battery.
    Muted         1 > 2 > 7        2  Turn the sound on.
    Too quiet     1 > 5            1  Turn it up.

    Halo Mini: 3 faults, 0 to a specialist
    Fault         Path       Hardest  Ending
    Flat battery  3 > 4 > 6        2  Fit a new battery.
    Muted         3 > 4 > 7        2  Turn the sound on.
    Too quiet     3 > 5            1  Turn it up.

    """

  with_tool(() => expect_report(tune_table(models.join(", ")), expected))
}

test "a reworded check keeps its name, its difficulty and its place for ties" with scenarios {
  source = """
    \{"checks": [
      \{"name": "silent", "difficulty": 1, "question": "Is it silent?"},
      \{"name": "whistles", "difficulty": 1, "question": "Does it whistle?"},
      \{"name": "wax", "difficulty": 5, "question": "Open the filter cover. Is there wax?"}],
    "models": [
      \{"name": "Pebble", "checks": ["wax", "whistles", "silent"], "wording":
        \{"wax": "Pull off the dome. Is there wax?", "whistles": "Any whistle when you chew?"}},
      \{"name": "Halo", "checks": ["silent", "whistles"],
        "wording": \{"silent": "Out of its charger, is it silent?"}}],
    "faults": [
      \{"name": "Blocked filter", "signs": ["wax"],
        "sometimes": ["silent"], "remedy": "Fit a new filter."},
      \{"name": "Muted", "signs": ["silent"], "remedy": "Turn the sound on."},
      \{"name": "Loose fit", "signs": ["whistles"],
        "sometimes": ["silent"], "remedy": "Put it back in."}]}
    """

  expected = """
    Pebble: 3 faults, 0 to a specialist
    Fault                         Path           Hardest  Ending
    Blocked filter (silent: yes)  1 > 2 > 3 > 7        5  Fit a new filter.
    Blocked filter (silent: no)   1 > 2 > 7            1  Fit a new filter.
    Muted                         1 > 2 > 3 > 8        5  Turn the sound on.
    Loose fit                     1 > 6                1  Put it back in.

    Halo: 3 faults, 1 to a specialist, 1 more sometimes
    Fault                         Path       Hardest  Ending
    Blocked filter (silent: yes)  4 > 5 > 9        1  Specialist: can't be told from "Muted"
    Blocked filter (silent: no)   4 > 5 > 7        1  Fit a new filter.
    Muted                         4 > 5 > 9        1  Specialist: can't be told from "Blocked filter"
    Loose fit                     4 > 6            1  Put it back in.

    """

  with_tool(() => expect_report(source, expected))
}

test "one card may stand for an easy check on one model and a hard one on another" with scenarios {
  (question, name) = each(("Any wax?", "Halo"), ("Can you see any wax?", "Pebble"))
  source = """
    \{"checks": [
      \{"name": "look", "difficulty": 1, "question": "{question}"},
      \{"name": "open", "difficulty": 5, "question": "Open the cover. Any wax?"}],
    "models": [
      \{"name": "Breeze", "checks": ["look"]},
      \{"name": "{name}", "checks": ["open"], "wording": \{"open": "{question}"}}],
    "faults": [
      \{"name": "Blocked", "signs": ["look", "open"], "remedy": "Clean it."},
      \{"name": "Quiet", "signs": [], "remedy": "Turn it up."}]}
    """

  expected = """
    Breeze: 2 faults, 0 to a specialist
    Fault    Path   Hardest  Ending
    Blocked  1 > 2        1  Clean it.
    Quiet    1 > 3        1  Turn it up.

    {name}: 2 faults, 0 to a specialist
    Fault    Path   Hardest  Ending
    Blocked  1 > 2        5  Clean it.
    Quiet    1 > 3        5  Turn it up.

    """

  with_tool(() => expect_report(source, expected))
}

test "an unknown check can't be reworded" with scenarios {
  source = """
    \{"checks": [\{"name": "silent", "difficulty": 1, "question": "Is it silent?"}],
    "models": [\{"name": "Halo", "checks": ["silent"], "wording": \{"hums": "Does it hum?"}}],
    "faults": [\{"name": "Muted", "signs": ["silent"], "remedy": "Turn the sound on."}]}
    """

  with_tool(() => expect_mistake(source, `model "Halo" names the unknown check "hums"`))
}

test "a model can't reword a check that it lacks" with scenarios {
  source = """
    \{"checks": [
      \{"name": "silent", "difficulty": 1, "question": "Is it silent?"},
      \{"name": "wax", "difficulty": 5, "question": "Open the filter cover. Is there wax?"}],
    "models": [
      \{"name": "Pebble", "checks": ["silent", "wax"]},
      \{"name": "Halo", "checks": ["silent"],
        "wording": \{"wax": "Pull off the dome. Is there wax?"}}],
    "faults": [\{"name": "Muted", "signs": ["silent"], "remedy": "Turn the sound on."}]}
    """

  message = `model "Halo" has wording for the check "wax", which it doesn't have`
  with_tool(() => expect_mistake(source, message))
}

test "a wording gives a check one line, once, that's unlike the model's others" with scenarios {
  (wording, message) = each(
    (
      `{"no tune": "Hold the top button.\nIs the tune missing?"}`,
      `"models[0].wording.no tune": must be one line of visible text, with no space at either end`,
    ),
    (
      `{"no tune": "Hold the top button. Is the tune missing?", "no tune": "Tap it twice. Is the tune missing?"}`,
      `"models[0].wording.no tune": appears twice`,
    ),
    (`{"no tune": "Is it silent"}`, `the question "Is it silent" is listed twice for model "Halo"`),
    (`{"no tune": "is it SILENT"}`, `the question "is it SILENT" is listed twice for model "Halo"`),
  )

  with_tool(() => expect_mistake(tune_table(tune_model("Halo", wording)), message))
}

test "a mistake in a wording names the check, though the table escapes it" with scenarios {
  (written, name) = each((`\u00e9cho`, "écho"), (`a\"b`, `a"b`))
  source = """
    \{"checks": [\{"name": "{written}", "difficulty": 1, "question": "Does it echo?"}],
    "models": [
      \{"name": "Halo", "checks": ["{written}"], "wording": \{"{written}": "Is there an echo? "}}],
    "faults": [\{"name": "Loose fit", "signs": ["{written}"], "remedy": "Put it back in."}]}
    """

  rule = "must be one line of visible text, with no space at either end"
  with_tool(() => expect_mistake(source, "\"models[0].wording.{name}\": {rule}"))
}

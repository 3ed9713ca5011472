// These tests run the real main on a simulated machine, with the real Python reader.
import file_details
import glue
import server/scenarios {
  CommandResult, check_all_or_nothing, check_concurrent, main_host, read_file, read_file_bytes,
  run_command, write_file,
}
import sim
import ./old_reader { Call, Callers, OldReader }

const example_table: [u8] = embed "../examples/faults.json"
const example_deck: [u8] = embed "../examples/deck.txt"
const example_report: [u8] = embed "../examples/report.txt"

const small_table = `{"checks": [], "models": [{"name": "Écho", "checks": []}], "faults": []}`

const one_fault = small_table.replace(
  `"faults": []`,
  `"faults": [{"name": "Flat", "signs": [], "remedy": "Charge it."}]`,
)

const small_deck = "HEARING AID HELP CARDS\n\nStart at 1 for Écho\n\nSpecialist 1: Refer the caller to a specialist.\n"

const old_deck = "\r\n  HEARING AID HELP CARDS \r\n\r\nStart at 1 for Breeze\r\n\r\nRemedy 1: Order a new tube.\r\n"

fn with_tool(scene: fn()) {
  files = [("faults", example_table), ("small", small_table.bytes), ("deck", old_deck.bytes)]
  scenarios.run(main, autostart: false, files: files, scene)
}

fn expect_refusal(arguments: Str, exit_code: u8, message: Str) {
  expect run_command(arguments) == CommandResult { exit_code, stderr: "helpcards: {message}\n" }
  expect read_file("deck") == old_deck
}

fn expect_report(source: Str, stdout: Str) {
  write_file("table", source)
  expect run_command("table deck") == CommandResult { stdout }
}

fn expect_mistake(source: Str, message: Str) {
  write_file("table", source)
  expect_refusal("table deck", 1, "table: {message}")
}

// The file is refused as DECK, and is left just as it was.
fn expect_kept(table_name: Str, name: Str) {
  before = read_file_bytes(name)
  expect_refusal("{table_name} {name}", 2, "\"{name}\" isn't a deck, so it wasn't replaced")
  expect read_file_bytes(name) == before
}

fn expect_replaced(name: Str) {
  expect run_command("small {name}").exit_code == 0
  expect read_file(name) == small_deck
}

test "the example gives its deck and its report" with scenarios {
  with_tool(() => {
    expect run_command("faults deck") == CommandResult { stdout: example_report.utf8_lossy() }
    expect read_file("deck") == example_deck.utf8_lossy()
  })
}

test "a model with no faults starts at the specialist" with scenarios {
  with_tool(() => {
    expect_report(small_table, "Écho: 0 faults, 0 to a specialist\n")
    expect read_file("deck") == small_deck
  })
}

test "a fault that needs no question has no hardest check" with scenarios {
  expected = """
    Écho: 1 fault, 0 to a specialist
    Fault  Path  Hardest  Ending
    Flat   1           -  Charge it.

    """

  with_tool(() => expect_report(one_fault, expected))
}

test "nobody does a check just to choose between two referrals" with scenarios {
  source = """
    \{"checks": [\{"name": "wax", "question": "Open the cover. Any wax?", "difficulty": 5}],
    "models": [\{"name": "Pebble", "checks": ["wax"]}],
    "faults": [
      \{"name": "Clogged", "signs": ["wax"], "remedy": "Refer the caller to a specialist."},
      \{"name": "Muted", "signs": [], "remedy": "Unmute it."},
      \{"name": "Flat", "signs": [], "remedy": "Charge it."}]}
    """

  expected = """
    Pebble: 3 faults, 3 to a specialist
    Fault    Path  Hardest  Ending
    Clogged  1           -  Refer the caller to a specialist.
    Muted    1           -  Specialist: can't be told from "Flat"
    Flat     1           -  Specialist: can't be told from "Muted"

    """

  with_tool(() => {
    expect_report(source, expected)
    expect read_file("deck")
      == "HEARING AID HELP CARDS\n\nStart at 1 for Pebble\n\nSpecialist 1: Refer the caller to a specialist.\n"
  })
}

test "nobody does a check just to choose between two spellings" with scenarios {
  (blocked, weak) = each(
    ("Fit a new battery.", "Fit a new battery"),
    ("Refer the caller to a specialist.", "Refer the caller to a specialist"),
  )

  source = """
    \{"checks": [\{"name": "wax", "question": "Open the cover. Any wax?", "difficulty": 5}],
    "models": [\{"name": "Halo", "checks": ["wax"]}],
    "faults": [
      \{"name": "Blocked", "signs": ["wax"], "remedy": "{blocked}"},
      \{"name": "Weak", "signs": [], "remedy": "{weak}"}]}
    """

  message = "the remedies \"{blocked}\" and \"{weak}\" sound the same"
  with_tool(() => expect_mistake(source, message))
}

test "a mark between digits tells questions and remedies apart" with scenarios {
  source = """
    \{"checks": [
      \{"name": "low", "difficulty": 1, "question": "Is it 1.5?"},
      \{"name": "high", "difficulty": 1, "question": "Is it 15?"}],
    "models": [\{"name": "Halo", "checks": ["low", "high"]}],
    "faults": [
      \{"name": "Low", "signs": ["low"], "remedy": "Set it to 2.5."},
      \{"name": "High", "signs": ["high"], "remedy": "Set it to 25."},
      \{"name": "Also high", "signs": ["high", "low"], "remedy": "Set it to 25."}]}
    """

  expected = """
    Halo: 3 faults, 0 to a specialist
    Fault      Path   Hardest  Ending
    Low        1 > 3        1  Set it to 2.5.
    High       1 > 2        1  Set it to 25.
    Also high  1 > 2        1  Set it to 25.

    """

  with_tool(() => expect_report(source, expected))
}

// A table with this second question, and these last two remedies.
fn taps_table(question: Str, remedy: Str = "Fit a filter.", last: Str = "Turn it up.") -> Text {
  """
    \{"checks": [
      \{"name": "a", "difficulty": 1, "question": "Is it 1.5 after 2, 3 or 4 taps?"},
      \{"name": "b", "difficulty": 1, "question": "{question}"},
      \{"name": "wax", "difficulty": 5, "question": "Open the filter cover. Is there wax inside?"}],
    "models": [\{"name": "Pebble", "checks": ["a", "b", "wax"]}],
    "faults": [
      \{"name": "A", "signs": ["a"], "remedy": "Dry it."},
      \{"name": "B", "signs": ["b"], "remedy": "Charge it."},
      \{"name": "C", "signs": ["wax"], "remedy": "{remedy}"},
      \{"name": "D", "signs": [], "remedy": "{last}"}]}
    """
}

const programs = "Try programs 1,2 and 3. 5 minutes each will do."

test "two differences that are each ignored are ignored together" with scenarios {
  question = "Is it 1. 5 after 2 3 or 4 taps?"
  remedy = "Try programs 1, 2 and 3; 5 minutes each will do."
  with_tool(() => {
    expect_mistake(taps_table(question), "the question \"{question}\" is listed twice")
    expect_mistake(
      taps_table("Does it whistle?", programs, remedy),
      "the remedies \"{programs}\" and \"{remedy}\" sound the same",
    )
  })
}

test "one difference that's heard is enough, beside one that's ignored" with scenarios {
  remedy = "Try programs 12 and 3; 5 minutes each will do."
  expected = """
    Pebble: 4 faults, 0 to a specialist
    Fault  Path           Hardest  Ending
    A      1 > 4                1  Dry it.
    B      1 > 2 > 5            1  Charge it.
    C      1 > 2 > 3 > 6        5  Try programs 1,2 and 3. 5 minutes each will do.
    D      1 > 2 > 3 > 7        5  Try programs 12 and 3; 5 minutes each will do.

    """

  source = taps_table("Is it 15 after 2 3 or 4 taps?", programs, remedy)
  with_tool(() => expect_report(source, expected))
}

test "a sign that shows sometimes changes nothing if it isn't asked" with scenarios {
  source = """
    \{"checks": [
      \{"name": "whistles", "difficulty": 1, "question": "Does it whistle?"},
      \{"name": "drops", "difficulty": 3, "question": "Are there drops in the tube?"}],
    "models": [
      \{"name": "Breeze", "checks": ["whistles", "drops"]},
      \{"name": "Halo", "checks": ["whistles"]}],
    "faults": [
      \{"name": "Loose fit", "signs": ["whistles"],
        "sometimes": ["drops"], "remedy": "Put it back in."},
      \{"name": "Damp tube", "signs": ["drops"], "sometimes": [], "remedy": "Dry the tube."}]}
    """

  expected = """
    Breeze: 2 faults, 0 to a specialist
    Fault      Path   Hardest  Ending
    Loose fit  1 > 2        1  Put it back in.
    Damp tube  1 > 3        1  Dry the tube.

    Halo: 2 faults, 0 to a specialist
    Fault      Path   Hardest  Ending
    Loose fit  1 > 2        1  Put it back in.
    Damp tube  1 > 3        1  Dry the tube.

    """

  with_tool(() => expect_report(source, expected))
}

test "a fault goes to a specialist only in the way that another can show" with scenarios {
  source = """
    \{"checks": [
      \{"name": "silent", "difficulty": 1, "question": "Is it silent?"},
      \{"name": "cuts out", "difficulty": 1, "question": "Does the sound come and go?"},
      \{"name": "wax", "difficulty": 5, "question": "Open the filter cover. Is there wax?"}],
    "models": [
      \{"name": "Pebble", "checks": ["silent", "cuts out", "wax"]},
      \{"name": "Halo", "checks": ["silent", "cuts out"]}],
    "faults": [
      \{"name": "Blocked filter", "signs": ["wax"],
        "sometimes": ["silent"], "remedy": "Fit a new filter."},
      \{"name": "Flat battery", "signs": ["silent"], "remedy": "Fit a new battery."},
      \{"name": "Weak battery", "signs": ["cuts out"], "remedy": "Fit a new battery."}]}
    """

  expected = """
    Pebble: 3 faults, 0 to a specialist
    Fault                         Path       Hardest  Ending
    Blocked filter (silent: yes)  1 > 2 > 5        5  Fit a new filter.
    Blocked filter (silent: no)   1 > 4 > 5        1  Fit a new filter.
    Flat battery                  1 > 2 > 6        5  Fit a new battery.
    Weak battery                  1 > 4 > 6        1  Fit a new battery.

    Halo: 3 faults, 1 to a specialist, 1 more sometimes
    Fault                         Path       Hardest  Ending
    Blocked filter (silent: yes)  3 > 7            1  Specialist: can't be told from "Flat battery"
    Blocked filter (silent: no)   3 > 4 > 5        1  Fit a new filter.
    Flat battery                  3 > 7            1  Specialist: can't be told from "Blocked filter"
    Weak battery                  3 > 4 > 6        1  Fit a new battery.

    """

  with_tool(() => expect_report(source, expected))
}

test "a fault's answers are reported in the order asked, with the yes first" with scenarios {
  source = """
    \{"checks": [
      \{"name": "drops", "difficulty": 3, "question": "Are there drops in the tube?"},
      \{"name": "no tune", "difficulty": 2, "question": "Is the start-up tune missing?"},
      \{"name": "silent", "difficulty": 1, "question": "Is it silent?"}],
    "models": [\{"name": "Breeze", "checks": ["drops", "no tune", "silent"]}],
    "faults": [
      \{"name": "Damp tube", "signs": ["drops"],
        "sometimes": ["no tune", "silent"], "remedy": "Dry the tube."},
      \{"name": "Flat battery", "signs": ["silent", "no tune"],
        "remedy": "Fit a new battery."},
      \{"name": "Weak battery", "signs": ["silent"],
        "sometimes": ["no tune"], "remedy": "Fit a new battery."}]}
    """

  expected = """
    Breeze: 3 faults, 1 to a specialist, 1 more sometimes
    Fault                                  Path           Hardest  Ending
    Damp tube (silent: yes, no tune: yes)  1 > 2 > 3 > 5        3  Dry the tube.
    Damp tube (silent: yes, no tune: no)   1 > 2 > 4 > 5        3  Dry the tube.
    Damp tube (silent: no)                 1 > 5                1  Dry the tube.
    Flat battery                           1 > 2 > 3 > 6        3  Specialist: can't be told from "Weak battery"
    Weak battery (no tune: yes)            1 > 2 > 3 > 6        3  Specialist: can't be told from "Flat battery"
    Weak battery (no tune: no)             1 > 2 > 4 > 7        3  Fit a new battery.

    """

  with_tool(() => expect_report(source, expected))
}

test "a fault counts as referred if its every way is, for whatever reason" with scenarios {
  source = """
    \{"checks": [
      \{"name": "silent", "difficulty": 1, "question": "Is it silent?"},
      \{"name": "whistles", "difficulty": 1, "question": "Does it whistle?"},
      \{"name": "cuts out", "difficulty": 1, "question": "Does the sound come and go?"}],
    "models": [\{"name": "Halo", "checks": ["silent", "whistles", "cuts out"]}],
    "faults": [
      \{"name": "Damp", "signs": ["silent"], "sometimes": ["whistles"], "remedy": "Dry it."},
      \{"name": "Muted", "signs": ["silent"], "remedy": "Hold the top button."},
      \{"name": "Blocked", "signs": ["silent", "whistles"], "remedy": "Fit a new filter."},
      \{"name": "Cracked", "signs": ["cuts out"],
        "sometimes": ["whistles"], "remedy": "Refer the caller to a specialist."},
      \{"name": "Quiet", "signs": [], "remedy": "Turn it up."}]}
    """

  expected = """
    Halo: 5 faults, 4 to a specialist
    Fault    Path       Hardest  Ending
    Damp     1 > 3            1  Specialist: can't be told from "Muted"
    Muted    1 > 3            1  Specialist: can't be told from "Damp"
    Blocked  1 > 3            1  Specialist: can't be told from "Damp"
    Cracked  1 > 2 > 3        1  Refer the caller to a specialist.
    Quiet    1 > 2 > 4        1  Turn it up.

    """

  with_tool(() => expect_report(source, expected))
}

const seven_checks = """
  \{"name": "silent", "difficulty": 1, "question": "Is it silent?"},
  \{"name": "whistles", "difficulty": 1, "question": "Does it whistle?"},
  \{"name": "cuts out", "difficulty": 1, "question": "Does the sound come and go?"},
  \{"name": "no tune", "difficulty": 2, "question": "Is the start-up tune missing?"},
  \{"name": "press", "difficulty": 2, "question": "Does pressing it stop a whistle?"},
  \{"name": "drops", "difficulty": 3, "question": "Are there drops in the tube?"},
  \{"name": "wax", "difficulty": 5, "question": "Open the filter cover. Is there wax?"}
  """

test "six signs may show sometimes, and a repeat isn't a seventh" with scenarios {
  source = """
    \{"checks": [{seven_checks}],
    "models": [
      \{"name": "Pebble",
        "checks": ["silent", "whistles", "cuts out", "no tune", "press", "drops", "wax"]}],
    "faults": [
      \{"name": "Damp", "signs": ["wax"],
        "sometimes": ["silent", "whistles", "cuts out", "no tune", "press", "drops", "silent"],
        "remedy": "Dry it."}]}
    """

  expected = """
    Pebble: 1 fault, 0 to a specialist
    Fault  Path  Hardest  Ending
    Damp   1           -  Dry it.

    """

  with_tool(() => expect_report(source, expected))
}

test "a sign can't show both always and sometimes" with scenarios {
  source = """
    \{"checks": [\{"name": "silent", "difficulty": 1, "question": "Is it silent?"}],
    "models": [\{"name": "Halo", "checks": ["silent"]}],
    "faults": [
      \{"name": "Muted", "signs": ["silent"],
        "sometimes": ["silent"], "remedy": "Hold the top button."}]}
    """

  message = `fault "Muted" shows the check "silent" both always and sometimes`
  with_tool(() => expect_mistake(source, message))
}

test "seven signs can't show sometimes, even if the model has just one of them" with scenarios {
  source = """
    \{"checks": [{seven_checks}],
    "models": [\{"name": "Halo", "checks": ["silent"]}],
    "faults": [
      \{"name": "Damp", "signs": [],
        "sometimes": ["silent", "whistles", "cuts out", "no tune", "press", "drops", "wax"],
        "remedy": "Dry it."}]}
    """

  message = `fault "Damp" shows 7 checks sometimes, but may have at most 6`
  with_tool(() => expect_mistake(source, message))
}

test "an unknown check can't show sometimes" with scenarios {
  source = """
    \{"checks": [\{"name": "silent", "difficulty": 1, "question": "Is it silent?"}],
    "models": [\{"name": "Halo", "checks": ["silent"]}],
    "faults": [
      \{"name": "Muted", "signs": ["silent"],
        "sometimes": ["hums"], "remedy": "Hold the top button."}]}
    """

  message = `fault "Muted" names the unknown check "hums"`
  with_tool(() => expect_mistake(source, message))
}

test "a null list of models is refused, and doesn't mean every model" with scenarios {
  source = """
    \{"checks": [\{"name": "cuts out", "difficulty": 1, "question": "Does the sound cut out?"}],
    "models": [
      \{"name": "Breeze", "checks": ["cuts out"]},
      \{"name": "Halo", "checks": ["cuts out"]}],
    "faults": [
      \{"name": "Damp tube", "signs": ["cuts out"],
        "remedy": "Shake the water out of the tube.", "models": null},
      \{"name": "Quiet", "signs": [], "remedy": "Turn it up."}]}
    """

  with_tool(() => expect_mistake(source, `"faults[0].models": is null`))
}

// A table with two checks and three faults, for these models.
fn tune_table(models: Str) -> Text {
  """
    \{"checks": [
      \{"name": "silent", "difficulty": 1, "question": "Is it silent?"},
      \{"name": "no tune", "difficulty": 2,
        "question": "Switch it off and on. Is the tune missing?"}],
    "models": [{models}],
    "faults": [
      \{"name": "Flat battery", "signs": ["silent", "no tune"], "remedy": "Fit a new battery."},
      \{"name": "Muted", "signs": ["silent"], "remedy": "Turn the sound on."},
      \{"name": "Too quiet", "signs": [], "remedy": "Turn it up."}]}
    """
}

fn tune_model(name: Str, wording: Str) -> Text {
  "\{\"name\": \"{name}\", \"checks\": [\"silent\", \"no tune\"], \"wording\": {wording}}"
}

const breeze = `{"name": "Breeze", "checks": ["silent", "no tune"]}`
const top_button = `{"no tune": "Hold the top button. Is the tune missing?"}`

test "a model's cards have its own question, and the others keep theirs" with scenarios {
  source = tune_table("{breeze}, {tune_model("Halo", top_button)}")
  expected = """
    Breeze: 3 faults, 0 to a specialist
    Fault         Path       Hardest  Ending
    Flat battery  1 > 2 > 6        2  Fit a new battery.
    Muted         1 > 2 > 7        2  Turn the sound on.
    Too quiet     1 > 5            1  Turn it up.

    Halo: 3 faults, 0 to a specialist
    Fault         Path       Hardest  Ending
    Flat battery  3 > 4 > 6        2  Fit a new battery.
    Muted         3 > 4 > 7        2  Turn the sound on.
    Too quiet     3 > 5            1  Turn it up.

    """

  with_tool(() => {
    expect_report(source, expected)
    expect read_file("deck") == """
      HEARING AID HELP CARDS

      Start at 1 for Breeze
      Start at 3 for Halo

      Card 1: Is it silent?
        Yes: go to 2
        No: go to 5

      Card 2: Switch it off and on. Is the tune missing?
        Yes: go to 6
        No: go to 7

      Card 3: Is it silent?
        Yes: go to 4
        No: go to 5

      Card 4: Hold the top button. Is the tune missing?
        Yes: go to 6
        No: go to 7

      Remedy 5: Turn it up.

      Remedy 6: Fit a new battery.

      Remedy 7: Turn the sound on.

      """
  })
}

test "the cards after a model's own question are still shared" with scenarios {
  halo = tune_model("Halo", `{"silent": "Out of its charger, is it silent?"}`)
  expected = """
    Breeze: 3 faults, 0 to a specialist
    Fault         Path       Hardest  Ending
    Flat battery  1 > 3 > 5        2  Fit a new battery.
    Muted         1 > 3 > 6        2  Turn the sound on.
    Too quiet     1 > 4            1  Turn it up.

    Halo: 3 faults, 0 to a specialist
    Fault         Path       Hardest  Ending
    Flat battery  2 > 3 > 5        2  Fit a new battery.
    Muted         2 > 3 > 6        2  Turn the sound on.
    Too quiet     2 > 4            1  Turn it up.

    """

  with_tool(() => expect_report(tune_table("{breeze}, {halo}"), expected))
}

test "models share their cards if the words are the same, however they're given" with scenarios {
  models = [
    tune_model("Breeze", `{}`),
    tune_model("Halo", top_button),
    tune_model("Pebble", `{"no tune": "Switch it off and on. Is the tune missing?"}`),
    tune_model("Halo Mini", top_button),
  ]

  expected = """
    Breeze: 3 faults, 0 to a specialist
    Fault         Path       Hardest  Ending
    Flat battery  1 > 2 > 6        2  Fit a new battery.
    Muted         1 > 2 > 7        2  Turn the sound on.
    Too quiet     1 > 5            1  Turn it up.

    Halo: 3 faults, 0 to a specialist
    Fault         Path       Hardest  Ending
    Flat battery  3 > 4 > 6        2  Fit a new battery.
    Muted         3 > 4 > 7        2  Turn the sound on.
    Too quiet     3 > 5            1  Turn it up.

    Pebble: 3 faults, 0 to a specialist
    Fault         Path       Hardest  Ending
    Flat battery  1 > 2 > 6        2  Fit a new battery.
    Muted         1 > 2 > 7        2  Turn the sound on.
    Too quiet     1 > 5            1  Turn it up.

    Halo Mini: 3 faults, 0 to a specialist
    Fault         Path       Hardest  Ending
    Flat battery  3 > 4 > 6        2  Fit a new battery.
    Muted         3 > 4 > 7        2  Turn the sound on.
    Too quiet     3 > 5            1  Turn it up.

    """

  with_tool(() => expect_report(tune_table(models.join(", ")), expected))
}

test "a reworded check keeps its name, its difficulty and its place for ties" with scenarios {
  source = """
    \{"checks": [
      \{"name": "silent", "difficulty": 1, "question": "Is it silent?"},
      \{"name": "whistles", "difficulty": 1, "question": "Does it whistle?"},
      \{"name": "wax", "difficulty": 5, "question": "Open the filter cover. Is there wax?"}],
    "models": [
      \{"name": "Pebble", "checks": ["wax", "whistles", "silent"], "wording":
        \{"wax": "Pull off the dome. Is there wax?", "whistles": "Any whistle when you chew?"}},
      \{"name": "Halo", "checks": ["silent", "whistles"],
        "wording": \{"silent": "Out of its charger, is it silent?"}}],
    "faults": [
      \{"name": "Blocked filter", "signs": ["wax"],
        "sometimes": ["silent"], "remedy": "Fit a new filter."},
      \{"name": "Muted", "signs": ["silent"], "remedy": "Turn the sound on."},
      \{"name": "Loose fit", "signs": ["whistles"],
        "sometimes": ["silent"], "remedy": "Put it back in."}]}
    """

  expected = """
    Pebble: 3 faults, 0 to a specialist
    Fault                         Path           Hardest  Ending
    Blocked filter (silent: yes)  1 > 2 > 3 > 7        5  Fit a new filter.
    Blocked filter (silent: no)   1 > 2 > 7            1  Fit a new filter.
    Muted                         1 > 2 > 3 > 8        5  Turn the sound on.
    Loose fit                     1 > 6                1  Put it back in.

    Halo: 3 faults, 1 to a specialist, 1 more sometimes
    Fault                         Path       Hardest  Ending
    Blocked filter (silent: yes)  4 > 5 > 9        1  Specialist: can't be told from "Muted"
    Blocked filter (silent: no)   4 > 5 > 7        1  Fit a new filter.
    Muted                         4 > 5 > 9        1  Specialist: can't be told from "Blocked filter"
    Loose fit                     4 > 6            1  Put it back in.

    """

  with_tool(() => expect_report(source, expected))
}

test "one card may stand for an easy check on one model and a hard one on another" with scenarios {
  source = """
    \{"checks": [
      \{"name": "look", "difficulty": 1, "question": "Any wax?"},
      \{"name": "open", "difficulty": 5, "question": "Open the cover. Any wax?"}],
    "models": [
      \{"name": "Breeze", "checks": ["look"]},
      \{"name": "Halo", "checks": ["open"], "wording": \{"open": "Any wax?"}}],
    "faults": [
      \{"name": "Blocked", "signs": ["look", "open"], "remedy": "Clean it."},
      \{"name": "Quiet", "signs": [], "remedy": "Turn it up."}]}
    """

  expected = """
    Breeze: 2 faults, 0 to a specialist
    Fault    Path   Hardest  Ending
    Blocked  1 > 2        1  Clean it.
    Quiet    1 > 3        1  Turn it up.

    Halo: 2 faults, 0 to a specialist
    Fault    Path   Hardest  Ending
    Blocked  1 > 2        5  Clean it.
    Quiet    1 > 3        5  Turn it up.

    """

  with_tool(() => expect_report(source, expected))
}

test "an unknown check can't be reworded" with scenarios {
  source = """
    \{"checks": [\{"name": "silent", "difficulty": 1, "question": "Is it silent?"}],
    "models": [\{"name": "Halo", "checks": ["silent"], "wording": \{"hums": "Does it hum?"}}],
    "faults": [\{"name": "Muted", "signs": ["silent"], "remedy": "Turn the sound on."}]}
    """

  with_tool(() => expect_mistake(source, `model "Halo" names the unknown check "hums"`))
}

test "a model can't reword a check that it lacks" with scenarios {
  source = """
    \{"checks": [
      \{"name": "silent", "difficulty": 1, "question": "Is it silent?"},
      \{"name": "wax", "difficulty": 5, "question": "Open the filter cover. Is there wax?"}],
    "models": [
      \{"name": "Pebble", "checks": ["silent", "wax"]},
      \{"name": "Halo", "checks": ["silent"],
        "wording": \{"wax": "Pull off the dome. Is there wax?"}}],
    "faults": [\{"name": "Muted", "signs": ["silent"], "remedy": "Turn the sound on."}]}
    """

  message = `model "Halo" has wording for the check "wax", which it doesn't have`
  with_tool(() => expect_mistake(source, message))
}

test "a wording gives a check one line, once, that's unlike the model's others" with scenarios {
  (wording, message) = each(
    (
      `{"no tune": "Hold the top button.\nIs the tune missing?"}`,
      `"models[0].wording.no tune": must be one line of visible text, with no space at either end`,
    ),
    (
      `{"no tune": "Hold the top button. Is the tune missing?", "no tune": "Tap it twice. Is the tune missing?"}`,
      `"models[0].wording.no tune": appears twice`,
    ),
    (`{"no tune": "Is it silent"}`, `the question "Is it silent" is listed twice for model "Halo"`),
  )

  with_tool(() => expect_mistake(tune_table(tune_model("Halo", wording)), message))
}

test "a mistake in a wording names the check, though the table escapes it" with scenarios {
  (written, name) = each((`\u00e9cho`, "écho"), (`a\"b`, `a"b`))
  source = """
    \{"checks": [\{"name": "{written}", "difficulty": 1, "question": "Does it echo?"}],
    "models": [
      \{"name": "Halo", "checks": ["{written}"], "wording": \{"{written}": "Is there an echo? "}}],
    "faults": [\{"name": "Loose fit", "signs": ["{written}"], "remedy": "Put it back in."}]}
    """

  rule = "must be one line of visible text, with no space at either end"
  with_tool(() => expect_mistake(source, "\"models[0].wording.{name}\": {rule}"))
}

test "a missing argument is a problem with the arguments" with scenarios {
  with_tool(() => expect run_command("faults").exit_code == 2)
}

test "a table or a file that's wrong is reported, and the old deck is kept" with scenarios {
  with_tool(() => {
    expect_mistake(`{"checks": [], "models": [], "faults": []}`, "there are no models")
    expect_refusal("x deck", 2, `"x": no such file or folder`)
    expect_refusal("faults x/deck", 2, `"x/deck": no such file or folder`)
    expect_refusal("deck ./deck", 2, "the deck would overwrite the table")
  })
}

test "a second table isn't replaced by the first one's deck" with scenarios {
  with_tool(() => expect_kept("faults", "small"))
}

const checklist = """
  HEARING AID HELP CARDS

  Start at 1 for Halo

  Card 1: Is it silent?
    Yes: go to 2
    No: go to 3

  Remedy 2: Hold the top button.

  Specialist 3: Refer the caller to a specialist.

  """

test "notes are kept, even under a deck's title or at its end" with scenarios {
  contents = each(
    "HEARING AID HELP CARDS\nMeeting notes\n- Order more wax filters.\n",
    "{checklist}\nNote: ring the Halo callers back on Friday.\n",
  )

  with_tool(() => {
    write_file("notes", contents)
    expect_kept("small", "notes")
    expect_kept("deck", "notes")
  })
}

test "an old checklist is replaced, even with Windows line ends or a new remedy" with scenarios {
  (before, after) = each(("\n", "\n"), ("\n", "\r\n"), ("the top", "the lower"))
  with_tool(() => {
    write_file("checklist", checklist.replace(before, after))
    expect_replaced("checklist")
  })
}

test "an empty file is replaced, but not one of blank lines" with scenarios {
  with_tool(() => {
    write_file("empty", "")
    expect_replaced("empty")

    write_file("blank", " \n")
    expect_kept("small", "blank")
  })
}

test "swapped arguments are reported before the mistake in the table" with scenarios {
  with_tool(() => {
    expect_kept("deck", "small")
    expect_refusal("small small", 2, "the deck would overwrite the table")
    expect_refusal("x small", 2, `"x": no such file or folder`)
  })
}

test "a file that can be written but not read is kept" with scenarios {
  with_tool(() => {
    contents = each("", old_deck)
    write_file("locked", contents)
    main_host().edit_disk(disk => with Fs, Disk, FileInfo, FileControl = edit disk {
      file_details.chmod("locked", 0o200) catch e { panic("{e}") }
    })

    expect_refusal("small locked", 2, `"locked": access is denied`)
    expect read_file("locked") == contents
  })
}

// Files are generated from these, so that many of them are decks or nearly so.
table Gap | text: Str {
  space   | " "
  newline | "\n"
  windows | "\r\n"
  tab     | "\t"
}

table Heading | text: Str {
  title       | "HEARING AID HELP CARDS"
  absent      | ""
  cut_short   | "HEARING AID HELP CARD"
  lower_case  | "Hearing aid help cards"
  marked      | "\u{feff}HEARING AID HELP CARDS"
  second_line | "Notes\nHEARING AID HELP CARDS"
}

type Gaps = List<Gap> where it.size <= 4

// README.md's test of a deck, with the whole file in hand.
fn is_plainly_a_deck(contents: [u8]) -> Bool {
  first =
    contents.split('\n').first_where(line => not line.trim_chars(ascii_set(" \t\r")).is_empty())
  OldReader.parse(contents.utf8() else return false) catch _ { return false }
  first is some(line) and line.trim_chars(ascii_set(" \r")) == "HEARING AID HELP CARDS".bytes
}

test "a file is replaced if it's empty or a deck, and only then" (
  before: Gaps,
  after: Gaps,
  rest: List<u8>,
) with scenarios {
  start = before.map(gap => gap.text).join("") + each(Heading.all).text
  body = each("", "\nRemedy 1: Dry it.")
  contents = concat([start, after.map(gap => gap.text).join(""), body, rest])
  with_tool(() => {
    write_file("file", contents)
    if contents.is_empty() or is_plainly_a_deck(contents) {
      expect_replaced("file")
    } else {
      expect_kept("small", "file")
    }
  })
}

test "a file that's put at DECK while the cards are being made is kept" with scenarios {
  with_tool(() => {
    operation = each(1..=40)
    (outcome, was_walked) = sim.pause_at_file_operation(
      operation,
      1m,
      () => run_command("small deck"),
      _ => {
        write_file("deck", "My notes")
        OldReader.walk.calls.size > 0
      },
    )

    if operation == 40 { expect was_walked != false }  // So no earlier operation was left out.
    if was_walked == false {
      expect outcome.exit_code == 2
      expect read_file("deck") == "My notes"
    }
  })
}

test "a note that's added while the old reader is reading DECK is kept" with scenarios {
  reading = each(1, 2)  // One comes before the cards are made, and one after.
  noted = old_deck + "Ring back."
  with_tool(() => {
    // This looks for the first file operation that follows that reading.
    for operation in 1..=60 {
      write_file("deck", old_deck)
      earlier = OldReader.parse.calls.size
      (outcome, readings) = sim.pause_at_file_operation(
        operation,
        1m,
        () => run_command("small deck"),
        _ => {
          write_file("deck", noted)
          OldReader.parse.calls.size - earlier
        },
      )

      if readings == reading {
        expect outcome.exit_code == 2
        expect read_file("deck") == noted
        return
      }
    }

    panic("the old reader reads DECK twice")
  })
}

test "a deck that fails in the old reader isn't saved" with scenarios {
  OldReader.walk.answer_next([])
  with_tool(
    () => expect_refusal(
      "faults deck",
      3,
      "no deck was saved, because the old reader didn't walk each fault once",
    )
  )
}

test "a deck with a wrong call isn't saved, and the fault is named" with scenarios {
  OldReader.walk.answer_next([[Call { numbers: [1], questions: [], remedy: none }]])
  with_tool(() => {
    write_file("one", one_fault)
    expect_refusal(
      "one deck",
      3,
      `no deck was saved, because the old reader went wrong for "Flat" on "Écho"`,
    )
  })
}

// It accepts any deck and walks the small table, until its process dies, which makes a call panic.
type DyingReader { fatal_call: Int }

fn DyingReader.die_if_due(self) {
  calls = OldReader.parse.calls.size + OldReader.walk.calls.size
  if calls == @fatal_call { panic("the process was killed") }
}

DyingReader is OldReader {
  fn parse(self, _deck: Str) fails glue.LibraryError { @die_if_due() }

  fn walk(self, _deck: Str, _callers: [Callers]) -> List<List<Call>> fails glue.LibraryError {
    @die_if_due()
    [[]]
  }
}

test "whichever call the old reader dies in, the run says that no deck was saved"
    with scenarios, OldReader = DyingReader { fatal_call: each(1..=4) } {
  sim.allow_panics(1)
  with_tool(() => {
    if OldReader.fatal_call == 4 {
      expect run_command("small deck").exit_code == 0  // So no call was left out.
    } else {
      expect_refusal("small deck", 3, "no deck was saved, because the old reader stopped partway")
    }
  })
}

test "whatever fails, the deck is the old one or the new one" with scenarios {
  with_tool(() => check_all_or_nothing("small deck"))
}

test "two runs at once leave one whole deck" with scenarios {
  with_tool(() => check_concurrent("faults deck", "small deck"))
}

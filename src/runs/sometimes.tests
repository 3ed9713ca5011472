// Whole runs on tables with signs that show only sometimes.
import server/scenarios
import ../main { expect_mistake, expect_report, with_tool }

const seven_checks = """
  \{"name": "silent", "difficulty": 1, "question": "Is it silent?"},
  \{"name": "whistles", "difficulty": 1, "question": "Does it whistle?"},
  \{"name": "cuts out", "difficulty": 1, "question": "Does the sound come and go?"},
  \{"name": "no tune", "difficulty": 2, "question": "Is the start-up tune missing?"},
  \{"name": "press", "difficulty": 2, "question": "Does pressing it stop a whistle?"},
  \{"name": "drops", "difficulty": 3, "question": "Are there drops in the tube?"},
  \{"name": "wax", "difficulty": 5, "question": "Open the filter cover. Is there wax?"}
  """

test "a sign that shows sometimes changes nothing if it isn't asked" with scenarios {
  source = """
    \{"checks": [
      \{"name": "whistles", "difficulty": 1, "question": "Does it whistle?"},
      \{"name": "drops", "difficulty": 3, "question": "Are there drops in the tube?"}],
    "models": [
      \{"name": "Breeze", "checks": ["whistles", "drops"]},
      \{"name": "Halo", "checks": ["whistles"]}],
    "faults": [
      \{"name": "Loose fit", "signs": ["whistles"],
        "sometimes": ["drops"], "remedy": "Put it back in."},
      \{"name": "Damp tube", "signs": ["drops"], "sometimes": [], "remedy": "Dry the tube."}]}
    """

  expected = """
    Breeze: 2 faults, 0 to a specialist
    Fault      Path   Hardest  Ending
    Loose fit  1 > 2        1  Put it back in.
    Damp tube  1 > 3        1  Dry the tube.

    Halo: 2 faults, 0 to a specialist
    Fault      Path   Hardest  Ending
    Loose fit  1 > 2        1  Put it back in.
    Damp tube  1 > 3        1  Dry the tube.

    """

  with_tool(() => expect_report(source, expected))
}

test "a fault goes to a specialist only in the way that another can show" with scenarios {
  source = """
    \{"checks": [
      \{"name": "silent", "difficulty": 1, "question": "Is it silent?"},
      \{"name": "cuts out", "difficulty": 1, "question": "Does the sound come and go?"},
      \{"name": "wax", "difficulty": 5, "question": "Open the filter cover. Is there wax?"}],
    "models": [
      \{"name": "Pebble", "checks": ["silent", "cuts out", "wax"]},
      \{"name": "Halo", "checks": ["silent", "cuts out"]}],
    "faults": [
      \{"name": "Blocked filter", "signs": ["wax"],
        "sometimes": ["silent"], "remedy": "Fit a new filter."},
      \{"name": "Flat battery", "signs": ["silent"], "remedy": "Fit a new battery."},
      \{"name": "Weak battery", "signs": ["cuts out"], "remedy": "Fit a new battery."}]}
    """

  expected = """
    Pebble: 3 faults, 0 to a specialist
    Fault                         Path       Hardest  Ending
    Blocked filter (silent: yes)  1 > 2 > 5        5  Fit a new filter.
    Blocked filter (silent: no)   1 > 4 > 5        1  Fit a new filter.
    Flat battery                  1 > 2 > 6        5  Fit a new battery.
    Weak battery                  1 > 4 > 6        1  Fit a new battery.

    Halo: 3 faults, 1 to a specialist, 1 more sometimes
    Fault                         Path       Hardest  Ending
    Blocked filter (silent: yes)  3 > 7            1  Specialist: can't be told from "Flat battery"
    Blocked filter (silent: no)   3 > 4 > 5        1  Fit a new filter.
    Flat battery                  3 > 7            1  Specialist: can't be told from "Blocked filter"
    Weak battery                  3 > 4 > 6        1  Fit a new battery.

    """

  with_tool(() => expect_report(source, expected))
}

test "a fault's answers are reported in the order asked, with the yes first" with scenarios {
  source = """
    \{"checks": [
      \{"name": "drops", "difficulty": 3, "question": "Are there drops in the tube?"},
      \{"name": "no tune", "difficulty": 2, "question": "Is the start-up tune missing?"},
      \{"name": "silent", "difficulty": 1, "question": "Is it silent?"}],
    "models": [\{"name": "Breeze", "checks": ["drops", "no tune", "silent"]}],
    "faults": [
      \{"name": "Damp tube", "signs": ["drops"],
        "sometimes": ["no tune", "silent"], "remedy": "Dry the tube."},
      \{"name": "Flat battery", "signs": ["silent", "no tune"],
        "remedy": "Fit a new battery."},
      \{"name": "Weak battery", "signs": ["silent"],
        "sometimes": ["no tune"], "remedy": "Fit a new battery."}]}
    """

  expected = """
    Breeze: 3 faults, 1 to a specialist, 1 more sometimes
    Fault                                  Path           Hardest  Ending
    Damp tube (silent: yes, no tune: yes)  1 > 2 > 3 > 5        3  Dry the tube.
    Damp tube (silent: yes, no tune: no)   1 > 2 > 4 > 5        3  Dry the tube.
    Damp tube (silent: no)                 1 > 5                1  Dry the tube.
    Flat battery                           1 > 2 > 3 > 6        3  Specialist: can't be told from "Weak battery"
    Weak battery (no tune: yes)            1 > 2 > 3 > 6        3  Specialist: can't be told from "Flat battery"
    Weak battery (no tune: no)             1 > 2 > 4 > 7        3  Fit a new battery.

    """

  with_tool(() => expect_report(source, expected))
}

test "a fault counts as referred if its every way is, for whatever reason" with scenarios {
  source = """
    \{"checks": [
      \{"name": "silent", "difficulty": 1, "question": "Is it silent?"},
      \{"name": "whistles", "difficulty": 1, "question": "Does it whistle?"},
      \{"name": "cuts out", "difficulty": 1, "question": "Does the sound come and go?"}],
    "models": [\{"name": "Halo", "checks": ["silent", "whistles", "cuts out"]}],
    "faults": [
      \{"name": "Damp", "signs": ["silent"], "sometimes": ["whistles"], "remedy": "Dry it."},
      \{"name": "Muted", "signs": ["silent"], "remedy": "Hold the top button."},
      \{"name": "Blocked", "signs": ["silent", "whistles"], "remedy": "Fit a new filter."},
      \{"name": "Cracked", "signs": ["cuts out"],
        "sometimes": ["whistles"], "remedy": "Refer the caller to a specialist."},
      \{"name": "Quiet", "signs": [], "remedy": "Turn it up."}]}
    """

  expected = """
    Halo: 5 faults, 4 to a specialist
    Fault    Path       Hardest  Ending
    Damp     1 > 3            1  Specialist: can't be told from "Muted"
    Muted    1 > 3            1  Specialist: can't be told from "Damp"
    Blocked  1 > 3            1  Specialist: can't be told from "Damp"
    Cracked  1 > 2 > 3        1  Refer the caller to a specialist.
    Quiet    1 > 2 > 4        1  Turn it up.

    """

  with_tool(() => expect_report(source, expected))
}

test "with more than 12 ways, a fault whose ways all take one path has one row" with scenarios {
  source = """
    \{"checks": [
      \{"name": "crackles", "difficulty": 1, "question": "Does it crackle?"},
      \{"name": "whistles", "difficulty": 1, "question": "Does it whistle?"},
      \{"name": "cuts out", "difficulty": 1, "question": "Does the sound come and go?"},
      \{"name": "silent", "difficulty": 1, "question": "Is it silent?"}],
    "models": [\{"name": "Breeze", "checks": ["crackles", "whistles", "cuts out", "silent"]}],
    "faults": [
      \{"name": "Flat battery", "signs": ["silent"],
        "sometimes": ["crackles", "whistles", "cuts out"], "remedy": "Fit a new battery."},
      \{"name": "Loose fit", "signs": ["whistles"],
        "sometimes": ["crackles", "cuts out"], "remedy": "Put it back in."},
      \{"name": "Damp", "signs": ["cuts out"], "sometimes": ["crackles"], "remedy": "Dry it."},
      \{"name": "Quiet", "signs": [], "remedy": "Turn it up."}]}
    """

  expected = """
    Breeze: 4 faults, 0 to a specialist
    Fault         Path           Hardest  Ending
    Flat battery  1 > 4                1  Fit a new battery.
    Loose fit     1 > 2 > 5            1  Put it back in.
    Damp          1 > 2 > 3 > 6        1  Dry it.
    Quiet         1 > 2 > 3 > 7        1  Turn it up.

    """

  with_tool(() => expect_report(source, expected))
}

test "six signs may show sometimes, and a repeat isn't a seventh" with scenarios {
  source = """
    \{"checks": [{seven_checks}],
    "models": [
      \{"name": "Pebble",
        "checks": ["silent", "whistles", "cuts out", "no tune", "press", "drops", "wax"]}],
    "faults": [
      \{"name": "Damp", "signs": ["wax"],
        "sometimes": ["silent", "whistles", "cuts out", "no tune", "press", "drops", "silent"],
        "remedy": "Dry it."}]}
    """

  expected = """
    Pebble: 1 fault, 0 to a specialist
    Fault  Path  Hardest  Ending
    Damp   1           -  Dry it.

    """

  with_tool(() => expect_report(source, expected))
}

test "a sign can't show both always and sometimes" with scenarios {
  source = """
    \{"checks": [\{"name": "silent", "difficulty": 1, "question": "Is it silent?"}],
    "models": [\{"name": "Halo", "checks": ["silent"]}],
    "faults": [
      \{"name": "Muted", "signs": ["silent"],
        "sometimes": ["silent"], "remedy": "Hold the top button."}]}
    """

  message = `fault "Muted" shows the check "silent" both always and sometimes`
  with_tool(() => expect_mistake(source, message))
}

test "seven signs can't show sometimes, even if the model has just one of them" with scenarios {
  source = """
    \{"checks": [{seven_checks}],
    "models": [\{"name": "Halo", "checks": ["silent"]}],
    "faults": [
      \{"name": "Damp", "signs": [],
        "sometimes": ["silent", "whistles", "cuts out", "no tune", "press", "drops", "wax"],
        "remedy": "Dry it."}]}
    """

  message = `fault "Damp" shows 7 checks sometimes, but may have at most 6`
  with_tool(() => expect_mistake(source, message))
}

test "an unknown check can't show sometimes" with scenarios {
  source = """
    \{"checks": [\{"name": "silent", "difficulty": 1, "question": "Is it silent?"}],
    "models": [\{"name": "Halo", "checks": ["silent"]}],
    "faults": [
      \{"name": "Muted", "signs": ["silent"],
        "sometimes": ["hums"], "remedy": "Hold the top button."}]}
    """

  message = `fault "Muted" names the unknown check "hums"`
  with_tool(() => expect_mistake(source, message))
}

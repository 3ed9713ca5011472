// Whole runs on plain tables, and the reports that they print.
import server/scenarios { read_file }
import ../main { expect_report, one_fault, small_deck, small_table, with_tool }

test "a model with no faults starts at the specialist" with scenarios {
  with_tool(() => {
    expect_report(small_table, "Écho: 0 faults, 0 to a specialist\n")
    expect read_file("deck") == small_deck
  })
}

test "a fault that needs no question has no hardest check" with scenarios {
  expected = """
    Écho: 1 fault, 0 to a specialist
    Fault  Path  Hardest  Ending
    Flat   1           -  Charge it.

    """

  with_tool(() => expect_report(one_fault, expected))
}

test "nobody does a check just to choose between two referrals" with scenarios {
  source = """
    \{"checks": [\{"name": "wax", "question": "Open the cover. Any wax?", "difficulty": 5}],
    "models": [\{"name": "Pebble", "checks": ["wax"]}],
    "faults": [
      \{"name": "Clogged", "signs": ["wax"], "remedy": "Refer the caller to a specialist."},
      \{"name": "Muted", "signs": [], "remedy": "Unmute it."},
      \{"name": "Flat", "signs": [], "remedy": "Charge it."}]}
    """

  expected = """
    Pebble: 3 faults, 3 to a specialist
    Fault    Path  Hardest  Ending
    Clogged  1           -  Refer the caller to a specialist.
    Muted    1           -  Specialist: can't be told from "Flat"
    Flat     1           -  Specialist: can't be told from "Muted"

    """

  with_tool(() => {
    expect_report(source, expected)
    expect read_file("deck")
      == "HEARING AID HELP CARDS\n\nStart at 1 for Pebble\n\nSpecialist 1: Refer the caller to a specialist.\n"
  })
}

test "each model has a section, and may start at a remedy that another's cards reach"
    with scenarios {
  source = """
    \{"checks": [
      \{"name": "wax", "difficulty": 5, "question": "Open the filter cover. Is there wax?"},
      \{"name": "silent", "difficulty": 1, "question": "Is it silent?"},
      \{"name": "cuts out", "difficulty": 1, "question": "Does the sound come and go?"}],
    "models": [
      \{"name": "Pebble", "checks": ["wax", "silent", "cuts out"]},
      \{"name": "Halo", "checks": ["silent"]},
      \{"name": "Bud", "checks": []}],
    "faults": [
      \{"name": "Blocked filter", "signs": ["wax", "silent", "cuts out"],
        "remedy": "Fit a new filter.", "models": ["Pebble"]},
      \{"name": "Flat battery", "signs": ["silent"],
        "remedy": "Fit a new battery.", "models": ["Pebble", "Halo"]},
      \{"name": "Weak battery", "signs": ["cuts out"],
        "remedy": "Fit a new battery.", "models": ["Pebble"]}]}
    """

  expected = """
    Pebble: 3 faults, 0 to a specialist
    Fault           Path       Hardest  Ending
    Blocked filter  1 > 2 > 5        1  Fit a new filter.
    Flat battery    1 > 2 > 3        1  Fit a new battery.
    Weak battery    1 > 3            1  Fit a new battery.

    Halo: 1 fault, 0 to a specialist
    Fault         Path  Hardest  Ending
    Flat battery  3           -  Fit a new battery.

    Bud: 0 faults, 0 to a specialist

    """

  with_tool(() => expect_report(source, expected))
}

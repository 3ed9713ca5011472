// Whole runs on plain tables, and the reports that they print.
import server/scenarios { read_file }
import ../main { expect_report, one_fault, small_deck, small_table, with_tool }

test "a model with no faults starts at the specialist" with scenarios {
  with_tool(() => {
    expect_report(small_table, "Écho: 0 faults, 0 to a specialist\n")
    expect read_file("deck") == small_deck
  })
}

test "a fault that needs no question has no hardest check" with scenarios {
  expected = """
    Écho: 1 fault, 0 to a specialist
    Fault  Path  Hardest  Ending
    Flat   1           -  Charge it.

    """

  with_tool(() => expect_report(one_fault, expected))
}

test "nobody does a check just to choose between two referrals" with scenarios {
  source = """
    \{"checks": [\{"name": "wax", "question": "Open the cover. Any wax?", "difficulty": 5}],
    "models": [\{"name": "Pebble", "checks": ["wax"]}],
    "faults": [
      \{"name": "Clogged", "signs": ["wax"], "remedy": "Refer the caller to a specialist."},
      \{"name": "Muted", "signs": [], "remedy": "Unmute it."},
      \{"name": "Flat", "signs": [], "remedy": "Charge it."}]}
    """

  expected = """
    Pebble: 3 faults, 3 to a specialist
    Fault    Path  Hardest  Ending
    Clogged  1           -  Refer the caller to a specialist.
    Muted    1           -  Specialist: can't be told from "Flat"
    Flat     1           -  Specialist: can't be told from "Muted"

    """

  with_tool(() => {
    expect_report(source, expected)
    expect read_file("deck")
      == "HEARING AID HELP CARDS\n\nStart at 1 for Pebble\n\nSpecialist 1: Refer the caller to a specialist.\n"
  })
}

// Whole runs on tables whose questions or remedies sound the same, or nearly do.
import server/scenarios
import ../main { expect_mistake, expect_report, with_tool }

// A table with this second question, and these last two remedies.
fn taps_table(question: Str, remedy: Str = "Fit a filter.", last: Str = "Turn it up.") -> Text {
  """
    \{"checks": [
      \{"name": "a", "difficulty": 1, "question": "Is it 1.5 after 2, 3 or 4 taps?"},
      \{"name": "b", "difficulty": 1, "question": "{question}"},
      \{"name": "wax", "difficulty": 5, "question": "Open the filter cover. Is there wax inside?"}],
    "models": [\{"name": "Pebble", "checks": ["a", "b", "wax"]}],
    "faults": [
      \{"name": "A", "signs": ["a"], "remedy": "Dry it."},
      \{"name": "B", "signs": ["b"], "remedy": "Charge it."},
      \{"name": "C", "signs": ["wax"], "remedy": "{remedy}"},
      \{"name": "D", "signs": [], "remedy": "{last}"}]}
    """
}

const programs = "Try programs 1,2 and 3. 5 minutes each will do."

test "nobody does a check just to choose between two spellings" with scenarios {
  (blocked, weak) = each(
    ("Fit a new battery.", "Fit a new battery"),
    ("Refer the caller to a specialist.", "Refer the caller to a specialist"),
  )

  source = """
    \{"checks": [\{"name": "wax", "question": "Open the cover. Any wax?", "difficulty": 5}],
    "models": [\{"name": "Halo", "checks": ["wax"]}],
    "faults": [
      \{"name": "Blocked", "signs": ["wax"], "remedy": "{blocked}"},
      \{"name": "Weak", "signs": [], "remedy": "{weak}"}]}
    """

  message = "the remedies \"{blocked}\" and \"{weak}\" sound the same"
  with_tool(() => expect_mistake(source, message))
}

test "a mark between digits tells questions and remedies apart" with scenarios {
  source = """
    \{"checks": [
      \{"name": "low", "difficulty": 1, "question": "Is it 1.5?"},
      \{"name": "high", "difficulty": 1, "question": "Is it 15?"}],
    "models": [\{"name": "Halo", "checks": ["low", "high"]}],
    "faults": [
      \{"name": "Low", "signs": ["low"], "remedy": "Set it to 2.5."},
      \{"name": "High", "signs": ["high"], "remedy": "Set it to 25."},
      \{"name": "Also high", "signs": ["high", "low"], "remedy": "Set it to 25."}]}
    """

  expected = """
    Halo: 3 faults, 0 to a specialist
    Fault      Path   Hardest  Ending
    Low        1 > 3        1  Set it to 2.5.
    High       1 > 2        1  Set it to 25.
    Also high  1 > 2        1  Set it to 25.

    """

  with_tool(() => expect_report(source, expected))
}

test "two differences that are each ignored are ignored together" with scenarios {
  question = "Is it 1. 5 after 2 3 or 4 taps?"
  remedy = "Try programs 1, 2 and 3; 5 minutes each will do."
  with_tool(() => {
    expect_mistake(taps_table(question), "the question \"{question}\" is listed twice")
    expect_mistake(
      taps_table("Does it whistle?", programs, remedy),
      "the remedies \"{programs}\" and \"{remedy}\" sound the same",
    )
  })
}

test "one difference that's heard is enough, beside one that's ignored" with scenarios {
  remedy = "Try programs 12 and 3; 5 minutes each will do."
  expected = """
    Pebble: 4 faults, 0 to a specialist
    Fault  Path           Hardest  Ending
    A      1 > 4                1  Dry it.
    B      1 > 2 > 5            1  Charge it.
    C      1 > 2 > 3 > 6        5  Try programs 1,2 and 3. 5 minutes each will do.
    D      1 > 2 > 3 > 7        5  Try programs 12 and 3; 5 minutes each will do.

    """

  source = taps_table("Is it 15 after 2 3 or 4 taps?", programs, remedy)
  with_tool(() => expect_report(source, expected))
}

// Whole runs with a wrong argument, file or table, and which problem is reported first.
import server/scenarios { read_file, run_command, write_file }
import ../main { expect_kept, expect_mistake, expect_refusal, with_tool }

const repeated_model = """
  \{"checks": [
    \{"name": "silent", "difficulty": 1, "question": "Is it silent?"},
    \{"name": "whistles", "difficulty": 1, "question": "Does it whistle?"}],
  "models": [\{"name": "Halo 2", "checks": ["silent"]}, \{"name": "halo2", "checks": ["silent"]}],
  "faults": [
    \{"name": "Muted", "signs": ["silent"], "remedy": "Hold the top button."},
    \{"name": "Quiet", "signs": [], "remedy": "Turn it up."}]}
  """

test "a missing argument is a problem with the arguments" with scenarios {
  with_tool(() => expect run_command("faults").exit_code == 2)
}

test "a table or a file that's wrong is reported, and the old deck is kept" with scenarios {
  with_tool(() => {
    expect_mistake(`{"checks": [], "models": [], "faults": []}`, "there are no models")
    expect_refusal("x deck", 2, `"x": no such file or folder`)
    expect_refusal("faults x/deck", 2, `"x/deck": no such file or folder`)
    expect_refusal("deck ./deck", 2, "the deck would overwrite the table")
  })
}

test "a null list of models is refused, and doesn't mean every model" with scenarios {
  source = """
    \{"checks": [\{"name": "cuts out", "difficulty": 1, "question": "Does the sound cut out?"}],
    "models": [
      \{"name": "Breeze", "checks": ["cuts out"]},
      \{"name": "Halo", "checks": ["cuts out"]}],
    "faults": [
      \{"name": "Damp tube", "signs": ["cuts out"],
        "remedy": "Shake the water out of the tube.", "models": null},
      \{"name": "Quiet", "signs": [], "remedy": "Turn it up."}]}
    """

  with_tool(() => expect_mistake(source, `"faults[0].models": is null`))
}

test "swapped arguments are reported before the mistake in the table" with scenarios {
  with_tool(() => {
    expect_kept("deck", "small")
    expect_refusal("small small", 2, "the deck would overwrite the table")
    expect_refusal("x small", 2, `"x": no such file or folder`)
  })
}

test "two models can't differ only in case and spacing" with scenarios {
  with_tool(() => expect_mistake(repeated_model, `the model "halo2" is listed twice`))
}

test "a DECK that's TABLE, or is a damaged deck, is reported before a mistake" with scenarios {
  jumps_to_nothing = """
    HEARING AID HELP CARDS

    Start at 1 for Halo

    Card 1: Is it silent?
      Yes: go to 2
      No: go to 4

    Remedy 2: Hold the top button.

    Remedy 3: Turn it up.

    """

  with_tool(() => {
    write_file("table", repeated_model)
    write_file("damaged", jumps_to_nothing)
    expect_refusal("table ./table", 2, "the deck would overwrite the table")
    expect_kept("table", "damaged")
    expect read_file("table") == repeated_model
  })
}

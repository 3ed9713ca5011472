// Whole runs with a wrong argument, file or table, and which problem is reported first.
import server/scenarios { run_command }
import ../main { expect_kept, expect_mistake, expect_refusal, with_tool }

test "a missing argument is a problem with the arguments" with scenarios {
  with_tool(() => expect run_command("faults").exit_code == 2)
}

test "a table or a file that's wrong is reported, and the old deck is kept" with scenarios {
  with_tool(() => {
    expect_mistake(`{"checks": [], "models": [], "faults": []}`, "there are no models")
    expect_refusal("x deck", 2, `"x": no such file or folder`)
    expect_refusal("faults x/deck", 2, `"x/deck": no such file or folder`)
    expect_refusal("deck ./deck", 2, "the deck would overwrite the table")
  })
}

test "a null list of models is refused, and doesn't mean every model" with scenarios {
  source = """
    \{"checks": [\{"name": "cuts out", "difficulty": 1, "question": "Does the sound cut out?"}],
    "models": [
      \{"name": "Breeze", "checks": ["cuts out"]},
      \{"name": "Halo", "checks": ["cuts out"]}],
    "faults": [
      \{"name": "Damp tube", "signs": ["cuts out"],
        "remedy": "Shake the water out of the tube.", "models": null},
      \{"name": "Quiet", "signs": [], "remedy": "Turn it up."}]}
    """

  with_tool(() => expect_mistake(source, `"faults[0].models": is null`))
}

test "swapped arguments are reported before the mistake in the table" with scenarios {
  with_tool(() => {
    expect_kept("deck", "small")
    expect_refusal("small small", 2, "the deck would overwrite the table")
    expect_refusal("x small", 2, `"x": no such file or folder`)
  })
}

// These tests run the real main on a simulated machine, with the real Python reader.
import server/scenarios {
  CommandResult, check_all_or_nothing, check_concurrent, read_file, run_command, write_file,
}
import ./old_reader { Call, OldReader }

const example_table: [u8] = embed "../examples/faults.json"
const example_deck: [u8] = embed "../examples/deck.txt"
const example_report: [u8] = embed "../examples/report.txt"

const small_table = `{"checks": [], "models": [{"name": "Écho", "checks": []}], "faults": []}`

const one_fault = small_table.replace(
  `"faults": []`,
  `"faults": [{"name": "Flat", "signs": [], "remedy": "Charge it."}]`,
)

fn with_tool(scene: fn()) {
  files = [("faults", example_table), ("small", small_table.bytes), ("deck", "old".bytes)]
  scenarios.run(main, autostart: false, files: files, scene)
}

fn expect_refusal(arguments: Str, exit_code: u8, message: Str) {
  expect run_command(arguments) == CommandResult { exit_code, stderr: "helpcards: {message}\n" }
  expect read_file("deck") == "old"
}

test "the example gives its deck and its report" with scenarios {
  with_tool(() => {
    expect run_command("faults deck") == CommandResult { stdout: example_report.utf8_lossy() }
    expect read_file("deck") == example_deck.utf8_lossy()
  })
}

test "a model with no faults starts at the specialist" with scenarios {
  with_tool(() => {
    expect run_command("small deck")
      == CommandResult { stdout: "Écho: 0 faults, 0 to a specialist\n" }
    expect read_file("deck")
      == "HEARING AID HELP CARDS\n\nStart at 1 for Écho\n\nSpecialist 1: Refer the caller to a specialist.\n"
  })
}

test "a fault that needs no question has no hardest check" with scenarios {
  with_tool(() => {
    write_file("one", one_fault)
    expect run_command("one deck").stdout == """
      Écho: 1 fault, 0 to a specialist
      Fault  Path  Hardest  Ending
      Flat   1           -  Charge it.

      """
  })
}

test "nobody does a check just to choose between two referrals" with scenarios {
  with_tool(() => {
    write_file(
      "referrals",
      """
        \{"checks": [\{"name": "wax", "question": "Open the cover. Any wax?", "difficulty": 5}],
        "models": [\{"name": "Pebble", "checks": ["wax"]}],
        "faults": [
          \{"name": "Clogged", "signs": ["wax"], "remedy": "Refer the caller to a specialist."},
          \{"name": "Muted", "signs": [], "remedy": "Unmute it."},
          \{"name": "Flat", "signs": [], "remedy": "Charge it."}]}
        """,
    )

    expect run_command("referrals deck").stdout == """
      Pebble: 3 faults, 3 to a specialist
      Fault    Path  Hardest  Ending
      Clogged  1           -  Refer the caller to a specialist.
      Muted    1           -  Specialist: can't be told from "Flat"
      Flat     1           -  Specialist: can't be told from "Muted"

      """
    expect read_file("deck")
      == "HEARING AID HELP CARDS\n\nStart at 1 for Pebble\n\nSpecialist 1: Refer the caller to a specialist.\n"
  })
}

test "a missing argument is a problem with the arguments" with scenarios {
  with_tool(() => expect run_command("faults").exit_code == 2)
}

test "a table or a file that's wrong is reported, and the old deck is kept" with scenarios {
  with_tool(() => {
    write_file("empty", `{"checks": [], "models": [], "faults": []}`)
    expect_refusal("empty deck", 1, "empty: there are no models")
    expect_refusal("x deck", 2, `"x": no such file or folder`)
    expect_refusal("faults x/deck", 2, `"x/deck": no such file or folder`)
    expect_refusal("deck ./deck", 2, "the deck would overwrite the table")
  })
}

test "a second table isn't replaced by the first one's deck" with scenarios {
  with_tool(() => {
    expect_refusal("faults small", 2, `"small" isn't a deck, so it wasn't replaced`)
    expect read_file("small") == small_table
  })
}

test "a deck that fails in the old reader isn't saved" with scenarios {
  OldReader.walk.answer_next([])
  with_tool(
    () => expect_refusal(
      "faults deck",
      3,
      "no deck was saved, because the old reader didn't walk each fault once",
    )
  )
}

test "a deck with a wrong call isn't saved, and the fault is named" with scenarios {
  OldReader.walk.answer_next([[Call { numbers: [1], questions: [], remedy: none }]])
  with_tool(() => {
    write_file("one", one_fault)
    expect_refusal(
      "one deck",
      3,
      `no deck was saved, because the old reader went wrong for "Flat" on "Écho"`,
    )
  })
}

test "whatever fails, the deck is the old one or the new one" with scenarios {
  with_tool(() => check_all_or_nothing("small deck"))
}

test "two runs at once leave one whole deck" with scenarios {
  with_tool(() => check_concurrent("faults deck", "small deck"))
}

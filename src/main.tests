// These tests run the real main on a simulated machine.
import server/scenarios { CommandResult, run_command, write_file }

const example: [u8] = embed "../examples/faults.json"

fn with_tool(scene: fn()) {
  scenarios.run(main, autostart: false, files: [("faults.json", example)], scene)
}

test "the example is read" with scenarios {
  with_tool(() => {
    expect run_command("faults.json").stdout.starts_with("Breeze: 7 checks, 9 faults\n")
  })
}

test "a table that's missing or wrong is reported" with scenarios {
  with_tool(() => {
    expect run_command("x")
      == CommandResult { exit_code: 2, stderr: "helpcards: \"x\": no such file or folder\n" }

    write_file("x", `{"checks": [], "models": [], "faults": []}`)
    expect run_command("x")
      == CommandResult { exit_code: 1, stderr: "helpcards: x: there are no models\n" }
  })
}

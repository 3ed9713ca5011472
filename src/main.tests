// These tests run the real main on a simulated machine, with the real Python reader. So do those in
// runs/, which share the helpers here.
import server/scenarios {
  CommandResult, check_all_or_nothing, check_concurrent, read_file, read_file_bytes, run_command,
  write_file,
}

const example_table: [u8] = embed "../examples/faults.json"
const example_deck: [u8] = embed "../examples/deck.txt"
const example_report: [u8] = embed "../examples/report.txt"

pub const small_table = `{"checks": [], "models": [{"name": "Écho", "checks": []}], "faults": []}`

pub const one_fault = small_table.replace(
  `"faults": []`,
  `"faults": [{"name": "Flat", "signs": [], "remedy": "Charge it."}]`,
)

pub const small_deck = "HEARING AID HELP CARDS\n\nStart at 1 for Écho\n\nSpecialist 1: Refer the caller to a specialist.\n"

pub const old_deck = "\r\n  HEARING AID HELP CARDS \r\n\r\nStart at 1 for Breeze\r\n\r\nRemedy 1: Order a new tube.\r\n"

// The machine starts with the tables "faults" and "small", and with an old deck in "deck".
pub fn with_tool(scene: fn()) {
  files = [("faults", example_table), ("small", small_table.bytes), ("deck", old_deck.bytes)]
  scenarios.run(main, autostart: false, files: files, scene)
}

pub fn expect_refusal(arguments: Str, exit_code: u8, message: Str) {
  expect run_command(arguments) == CommandResult { exit_code, stderr: "helpcards: {message}\n" }
  expect read_file("deck") == old_deck
}

pub fn expect_report(source: Str, stdout: Str) {
  write_file("table", source)
  expect run_command("table deck") == CommandResult { stdout }
}

pub fn expect_mistake(source: Str, message: Str) {
  write_file("table", source)
  expect_refusal("table deck", 1, "table: {message}")
}

// The file is refused as DECK, and is left just as it was.
pub fn expect_kept(table_name: Str, name: Str) {
  before = read_file_bytes(name)
  expect_refusal("{table_name} {name}", 2, "\"{name}\" isn't a deck, so it wasn't replaced")
  expect read_file_bytes(name) == before
}

pub fn expect_replaced(name: Str) {
  expect run_command("small {name}").exit_code == 0
  expect read_file(name) == small_deck
}

test "the example gives its deck and its report" with scenarios {
  with_tool(() => {
    expect run_command("faults deck") == CommandResult { stdout: example_report.utf8_lossy() }
    expect read_file("deck") == example_deck.utf8_lossy()
  })
}

test "whatever fails, the deck is the old one or the new one" with scenarios {
  with_tool(() => check_all_or_nothing("small deck"))
}

test "two runs at once leave one whole deck" with scenarios {
  with_tool(() => check_concurrent("faults deck", "small deck"))
}

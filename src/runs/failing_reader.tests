// Whole runs in which the old reader goes wrong or dies.
import glue
import sim
import server/scenarios { run_command, write_file }
import ../main { expect_refusal, one_fault, with_tool }
import ../old_reader { Call, Callers, OldReader }

// It accepts any deck and walks the small table, until its process dies, which makes a call panic.
type DyingReader { fatal_call: Int }

fn DyingReader.die_if_due(self) {
  calls = OldReader.parse.calls.size + OldReader.walk.calls.size
  if calls == @fatal_call { panic("the process was killed") }
}

DyingReader is OldReader {
  fn parse(self, _deck: Str) fails glue.LibraryError { @die_if_due() }

  fn walk(self, _deck: Str, _callers: [Callers]) -> List<List<Call>> fails glue.LibraryError {
    @die_if_due()
    [[]]
  }
}

test "a deck that fails in the old reader isn't saved" with scenarios {
  OldReader.walk.answer_next([])
  with_tool(
    () => expect_refusal(
      "faults deck",
      3,
      "no deck was saved, because the old reader didn't walk each fault once",
    )
  )
}

test "a deck with a wrong call isn't saved, and the fault is named" with scenarios {
  OldReader.walk.answer_next([[Call { numbers: [1], questions: [], remedy: none }]])
  with_tool(() => {
    write_file("one", one_fault)
    expect_refusal(
      "one deck",
      3,
      `no deck was saved, because the old reader went wrong for "Flat" on "Écho"`,
    )
  })
}

test "whichever call the old reader dies in, the run says that no deck was saved"
    with scenarios, OldReader = DyingReader { fatal_call: each(1..=4) } {
  sim.allow_panics(1)
  with_tool(() => {
    if OldReader.fatal_call == 4 {
      expect run_command("small deck").exit_code == 0  // So no call was left out.
    } else {
      expect_refusal("small deck", 3, "no deck was saved, because the old reader stopped partway")
    }
  })
}

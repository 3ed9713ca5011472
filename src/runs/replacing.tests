// Whole runs that find a file at DECK, and have to keep it or replace it.
import file_details
import sim
import server/scenarios { main_host, read_file, run_command, write_file }
import ../main { expect_kept, expect_refusal, expect_replaced, old_deck, small_table, with_tool }
import ../old_reader { OldReader }

const checklist = """
  HEARING AID HELP CARDS

  Start at 1 for Halo

  Card 1: Is it silent?
    Yes: go to 2
    No: go to 3

  Remedy 2: Hold the top button.

  Specialist 3: Refer the caller to a specialist.

  """

// Files are generated from these, so that many of them are decks or nearly so.
table Gap | text: Str {
  space   | " "
  newline | "\n"
  windows | "\r\n"
  tab     | "\t"
}

table Heading | text: Str {
  title       | "HEARING AID HELP CARDS"
  absent      | ""
  cut_short   | "HEARING AID HELP CARD"
  lower_case  | "Hearing aid help cards"
  marked      | "\u{feff}HEARING AID HELP CARDS"
  second_line | "Notes\nHEARING AID HELP CARDS"
}

type Gaps = List<Gap> where it.size <= 4

// README.md's test of a deck, with the whole file in hand.
fn is_plainly_a_deck(contents: [u8]) -> Bool {
  first =
    contents.split('\n').first_where(line => not line.trim_chars(ascii_set(" \t\r")).is_empty())
  OldReader.parse(contents.utf8() else return false) catch _ { return false }
  first is some(line) and line.trim_chars(ascii_set(" \r")) == "HEARING AID HELP CARDS".bytes
}

test "a second table isn't replaced by the first one's deck" with scenarios {
  with_tool(() => expect_kept("faults", "small"))
}

test "notes are kept, even under a deck's title or at its end" with scenarios {
  contents = each(
    "HEARING AID HELP CARDS\nMeeting notes\n- Order more wax filters.\n",
    "{checklist}\nNote: ring the Halo callers back on Friday.\n",
  )

  with_tool(() => {
    write_file("notes", contents)
    expect_kept("small", "notes")
    expect_kept("deck", "notes")
  })
}

test "an old checklist is replaced, even with Windows line ends or a new remedy" with scenarios {
  (before, after) = each(("\n", "\n"), ("\n", "\r\n"), ("the top", "the lower"))
  with_tool(() => {
    write_file("checklist", checklist.replace(before, after))
    expect_replaced("checklist")
  })
}

test "a deck with a tab before its title is kept, though the old reader reads it" with scenarios {
  tabbed = "\t{checklist}"
  expect OldReader.parse(tabbed) succeeds
  with_tool(() => {
    write_file("tabbed", tabbed)
    expect_kept("small", "tabbed")
    expect read_file("small") == small_table
  })
}

test "an empty file is replaced, but not one of blank lines" with scenarios {
  with_tool(() => {
    write_file("empty", "")
    expect_replaced("empty")

    write_file("blank", " \n")
    expect_kept("small", "blank")
  })
}

test "a file that can be written but not read is kept" with scenarios {
  with_tool(() => {
    contents = each("", old_deck)
    write_file("locked", contents)
    main_host().edit_disk(disk => with Fs, Disk, FileInfo, FileControl = edit disk {
      file_details.chmod("locked", 0o200) catch e { panic("{e}") }
    })

    expect_refusal("small locked", 2, `"locked": access is denied`)
    expect read_file("locked") == contents
  })
}

test "a file is replaced if it's empty or a deck, and only then" (
  before: Gaps,
  after: Gaps,
  rest: List<u8>,
) with scenarios {
  start = before.map(gap => gap.text).join("") + each(Heading.all).text
  body = each("", "\nRemedy 1: Dry it.")
  contents = concat([start, after.map(gap => gap.text).join(""), body, rest])
  with_tool(() => {
    write_file("file", contents)
    if contents.is_empty() or is_plainly_a_deck(contents) {
      expect_replaced("file")
    } else {
      expect_kept("small", "file")
    }
  })
}

test "a file that's put at DECK while the cards are being made is kept" with scenarios {
  with_tool(() => {
    operation = each(1..=40)
    (outcome, was_walked) = sim.pause_at_file_operation(
      operation,
      1m,
      () => run_command("small deck"),
      _ => {
        write_file("deck", "My notes")
        OldReader.walk.calls.size > 0
      },
    )

    if operation == 40 { expect was_walked != false }  // So no earlier operation was left out.
    if was_walked == false {
      expect outcome.exit_code == 2
      expect read_file("deck") == "My notes"
    }
  })
}

test "a note that's added while the old reader is reading DECK is kept" with scenarios {
  reading = each(1, 2)  // One comes before the cards are made, and one after.
  noted = old_deck + "Ring back."
  with_tool(() => {
    // This looks for the first file operation that follows that reading.
    for operation in 1..=60 {
      write_file("deck", old_deck)
      earlier = OldReader.parse.calls.size
      (outcome, readings) = sim.pause_at_file_operation(
        operation,
        1m,
        () => run_command("small deck"),
        _ => {
          write_file("deck", noted)
          OldReader.parse.calls.size - earlier
        },
      )

      if readings == reading {
        expect outcome.exit_code == 2
        expect read_file("deck") == noted
        return
      }
    }

    panic("the old reader reads DECK twice")
  })
}

// These tests call the real Python, unless they set its answer.
import ./deck
import ./printing
import ./samples { Sketch, model }

fn pebble() -> Model {
  model("a1 b2", "ab:Dry. a:Clean. -:Wait. c:Wait.", name: "Pebble")
}

fn printed(models: [Model]) -> Text { printing.deck_text(deck.for_models(models)) }

fn walk_edited(before: Str, after: Str) -> List<List<Call>> {
  walk_every_fault(printed([pebble()]).replace(before, after), [pebble()])
}

test "the old reader walks every fault" {
  referral = Call { numbers: [1, 3], questions: ["a"], remedy: none }
  expect walk_every_fault(printed([pebble()]), [pebble()]) == [
    [
      Call { numbers: [1, 2, 4], questions: ["a", "b"], remedy: "Dry." },
      Call { numbers: [1, 2, 5], questions: ["a", "b"], remedy: "Clean." },
      referral,
      referral,
    ],
  ]
}

test "a deck that the old reader can't read is refused" {
  expect walk_edited("go to 4", "go to 1") fails :unreadable(
    "DeckError: card 2 doesn't jump forward"
  )
}

test "a deck that gives a wrong ending is refused" {
  expect walk_edited("go to 5", "go to 4") fails :wrong_call("Pebble", "a:Clean.")
  expect walk_edited("go to 4", "go to 3") fails :wrong_call("Pebble", "ab:Dry.")
  expect walk_edited("Specialist 3", "Remedy 3") fails :wrong_call("Pebble", "-:Wait.")
}

test "a call that repeats a question, or asks one that the model lacks, is refused" {
  questions: List<Text> = each(["a", "a"], ["b"])
  OldReader.walk.answer_next([[Call { numbers: [1, 2], questions, remedy: "x" }]])
  expect walk_every_fault("", [model("a1", "a:x")]) fails :wrong_call("M", "a:x")
}

test "a reader that skips a model or a fault is refused" {
  OldReader.walk.answer_next(each([], [[]]))
  expect walk_every_fault("", [pebble()]) fails :missing_calls
}

// This works from the spec's words, and not from `Model.cases`.
test "in the old reader, a fault gets its remedy unless another answers alike" (
  first: Sketch,
  second: Sketch,
) {
  models = [first.model("first"), second.model("second")]
  calls = walk_every_fault(printed(models), models)
  for number, device in models {
    available = Set.of(device.checks.map(check => check.question))
    for at, fault in device.faults {
      shown = fault.signs.intersection(available)
      alike = device.faults.count(other => other.signs.intersection(available) == shown)
      expect calls[number][at].remedy == if alike == 1 { some(fault.remedy) } else { none }
    }
  }
}

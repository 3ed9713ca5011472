// These tests call the real Python, unless they set its answer.
import ./deck
import ./printing
import ./samples { Letters, Sketch, every_caller, faults_showing, model }
import ./ways { list_ways }

fn pebble() -> Model {
  model("a1 b2", "ab:Dry. a:Clean. -:Wait. c:Wait.", name: "Pebble")
}

fn printed(models: [Model]) -> Text { printing.deck_text(deck.for_models(list_ways(models))) }

fn calls_through(cards: Str, models: [Model]) -> List<List<Call>> {
  walk_every_way(cards, list_ways(models)).map(rehearsal => rehearsal.walks.map(walk => walk.call))
}

fn walk_edited(before: Str, after: Str) -> List<List<Call>> {
  calls_through(printed([pebble()]).replace(before, after), [pebble()])
}

test "the old reader walks every fault" {
  referral = Call { numbers: [1, 3], questions: ["a"], remedy: none }
  expect calls_through(printed([pebble()]), [pebble()]) == [
    [
      Call { numbers: [1, 2, 4], questions: ["a", "b"], remedy: "Dry." },
      Call { numbers: [1, 2, 5], questions: ["a", "b"], remedy: "Clean." },
      referral,
      referral,
    ],
  ]
}

test "each call comes with the way that it was made for" {
  models = [model("a1 b1", "a?b:x -:y", name: "first"), pebble()]
  all_ways = list_ways(models)
  rehearsals = walk_every_way(printed(models), all_ways)
  expect rehearsals.map(rehearsal => rehearsal.model.name) == ["first", "Pebble"]
  for at, rehearsal in rehearsals {
    expect rehearsal.walks.map(walk => copy walk.way) == all_ways[at].ways
    expect rehearsal.walks.all(walk => ends_at(walk.call, walk.way.ending))
  }
}

test "a deck that the old reader can't read is refused" {
  expect walk_edited("go to 4", "go to 1") fails :unreadable(
    "DeckError: card 2 doesn't jump forward"
  )
}

test "a deck that gives a wrong ending is refused" {
  expect walk_edited("go to 5", "go to 4") fails :wrong_call("Pebble", "a:Clean.")
  expect walk_edited("go to 4", "go to 3") fails :wrong_call("Pebble", "ab:Dry.")
  expect walk_edited("Specialist 3", "Remedy 3") fails :wrong_call("Pebble", "-:Wait.")
}

test "a deck that's wrong for just one way of a fault is refused" {
  models = [model("a1 b1", "a?b:x -:y")]
  expect calls_through(printed(models), models)[0].size == 3

  forgetful = printed([model("a1 b1", each("ab:x a:z -:y", "ab:z a:x -:y"))])
  expect calls_through(forgetful, models) fails :wrong_call("M", "a?b:x")
}

test "a call that repeats a question, or asks one that the model lacks, is refused" {
  questions: List<Text> = each(["a", "a"], ["b"])
  OldReader.walk.answer_next([[Call { numbers: [1, 2], questions, remedy: "x" }]])
  expect calls_through("", [model("a1", "a:x")]) fails :wrong_call("M", "a:x")
}

test "the real reader reports a repeated or missing check, though the endings are right" {
  cards = """
    HEARING AID HELP CARDS
    Start at 1 for M
    Card 1: {each("a", "b")}
      Yes: go to 2
      No: go to 2
    Card 2: a
      Yes: go to 3
      No: go to 4
    Remedy 3: x
    Remedy 4: y
    """

  models = [model("a1", "a:x -:y")]
  expect calls_through(cards, models) fails :wrong_call("M", "a:x")
  expect calls_through(cards.replace("Start at 1", "Start at 2"), models) succeeds
}

// The deck is built for other difficulties than the walk knows, so its endings are all right.
fn walk_misjudged(built_for: Str, checks: Str, faults: Str) -> List<List<Call>> {
  calls_through(printed([model(built_for, faults)]), [model(checks, faults)])
}

test "a deck that asks an easy question after a hard one is refused" {
  faults = "ah:w a:x h:y -:z"
  expect walk_misjudged("a5 h1", "a1 h5", faults) fails :wrong_call("M", "ah:w")
  expect walk_misjudged("a5 h1", "a1 h1", faults) succeeds
}

test "a deck that asks for an awkward check where an easy one would do is refused" {
  expect walk_misjudged("a5 h1", "a1 h5", "ah:x -:y") fails :wrong_call("M", "ah:x")
  expect walk_misjudged("a1 h5 b5", "a1 h5 b2", "ahb:x a:y -:z") fails :wrong_call("M", "ahb:x")
}

// Rules 1, 2 and 6 from their words in NOTES.md, without the code's shortcuts.
fn is_plainly_fair(device: Model, ways: [Way], own: Way, asked: [Text]) -> Bool {
  var last = Int.min_value()
  for at, question in asked {
    check = device.checks.first_where(check => check.question == question) else return false
    if asked[..at].has(question) or check.difficulty < last { return false }
    last = check.difficulty

    easier = device.checks.filter(other => other.difficulty < check.difficulty)
    left = ways.filter(way => {
      easier.all(other => way.signs.has(other.question) == own.signs.has(other.question))
    })

    if left.all(way => way.ending == own.ending) { return false }
  }

  true
}

test "a call is passed if it's fair, and only then" (sketch: Sketch, letters: Letters) {
  device = sketch.model()
  call = Call {
    numbers: [],
    questions: letters.map(letter => samples.questions[letter]),
    remedy: none,
  }

  listed = ModelWays(device)
  judge = Judge.new(listed)
  ways = listed.ways
  for at, way in ways {
    expect judge.is_fair(at, call) == is_plainly_fair(device, ways, way, call.questions)
  }
}

test "a way needs a difficulty if any other way is its rival, and only then" (sketch: Sketch) {
  device = sketch.model()
  listed = ModelWays(device)
  judge = Judge.new(listed)
  for check in device.checks {
    for at, way in judge.ways {
      expect judge.needs(at, check.difficulty)
        == is_plainly_fair(device, judge.ways, way, [check.question])
    }
  }
}

test "a reader that skips a model or a fault is refused" {
  OldReader.walk.answer_next(each([], [[]]))
  expect calls_through("", [pebble()]) fails :missing_calls
}

// This works from the spec's words, and not from ways.stet.
test "in the old reader, a fault gets its remedy unless another could answer alike" (
  first: Sketch,
  second: Sketch,
) {
  models = [first.model("first"), second.model("second")]
  cards = printed(models)
  expect calls_through(cards, models) succeeds

  groups = models.map(device => Callers { model: device.name, signs: every_caller(device) })
  calls = OldReader.walk(cards, groups)
  for number, device in models {
    for caller, shown in groups[number].signs {
      faults = faults_showing(device, shown)
      for at in faults {
        remedy = device.faults[at].remedy
        is_referred = faults.size > 1 or remedy == "Refer the caller to a specialist."
        expect calls[number][caller].remedy == if is_referred { none } else { some(remedy) }
      }
    }
  }
}

// Walks every way of every fault through a printed deck with the old reader, and checks each call.
// Every jump is taken by some way, so this catches a deck that was misprinted, or that the reader
// misreads.
import glue
import tasks
import ./models { Check, Ending, Model, Signs }
import ./ways { ModelWays, Way, answers_to, are_ways_of }
import ./old_reader { Call, Callers, OldReader }
import ./rules {
  answer_alike, are_available, can_show, due_ending, is_easiest_first, needs_difficulty,
  never_repeats,
}

pub type Problem = unreadable(Text) | missing_calls | wrong_call(model: Text, fault: Text)

pub fn Problem.message(self) -> Text {
  match self {
    :unreadable(reason) => "the old reader refused the deck: {reason}"
    :missing_calls => "the old reader didn't walk each fault once"
    :wrong_call(model, fault) => "the old reader went wrong for \"{fault}\" on \"{model}\""
  }
}

// A way, and the call that the old reader made for it.
pub data Walk { way: read Way, call: Call }

// A walk for each of the model's ways, in their order.
pub data Rehearsal { model: read Model, walks: List<Walk> }

// Returns each model's rehearsal, once all the calls have been found to keep the rules.
pub fn walk_every_way(deck: Str, all_ways: [ModelWays]) -> List<Rehearsal> {
  claim if succeeds {
    any OldReader.walk(text, groups) returned calls {
      text == deck
        and groups.size == all_ways.size
        and calls.size == all_ways.size
        and result.size == all_ways.size
        and every at, listed in all_ways {
          settle_every_way(listed.model, groups[at], calls[at])
            and result[at].records(listed.model, groups[at], calls[at])
        }
    }
  }

  judges = all_ways.map(listed => Judge.new(listed))
  callers = judges.map(judge => judge.callers())
  calls = tasks.isolated(() => OldReader.walk(deck, callers)) catch glue.LibraryError(e) {
    fail Problem.unreadable(e.message)
  }

  if calls.size != all_ways.size { fail Problem.missing_calls }
  for at, judge in judges { judge.check_calls(calls[at]) }

  var rehearsals = List<Rehearsal>()
  spec reported = calls
  for at, own_calls in take calls {
    invariant rehearsals.size == at
    invariant every done, rehearsal in rehearsals {
      rehearsal.records(all_ways[done].model, callers[done], reported[done])
    }

    rehearsals.push(Rehearsal.new(all_ways[at], own_calls))
  }

  rehearsals
}

// It has just these calls, each with the way whose answers that caller gave.
spec fn Rehearsal.records(self, model: Model, group: Callers, calls: [Call]) -> Bool {
  identical(@model, model)
    and @walks.size == calls.size
    and @walks.size == group.signs.size
    and every at, walk in @walks { walk.call == calls[at] and walk.way.signs == group.signs[at] }
}

fn Rehearsal.new(listed: ModelWays, take calls: List<Call>) -> Rehearsal {
  require calls.size == listed.ways.size
  claim identical(result.model, listed.model) and result.walks.size == listed.ways.size
  claim every at, walk in result.walks {
    identical(walk.way, listed.ways[at]) and identical(walk.call, (old calls)[at])
  }

  var walks = List<Walk>()
  for at, call in take calls { walks.push(Walk { way: listed.ways[at], call }) }
  Rehearsal { model: listed.model, walks }
}

// However one of the model's faults shows, a caller gave those answers, and their call kept the
// rules.
spec fn settle_every_way(model: Model, group: Callers, calls: [Call]) -> Bool {
  group.model == model.name and calls.size == group.signs.size and every at, fault in model.faults {
    every signs: Signs {
      if can_show(model.checks, fault, signs) {
        any number, caller in group.signs {
          answer_alike(model.checks, caller, signs)
            and ends_as_due(model, at, caller, calls[number])
            and was_fair(model, at, caller, calls[number])
        }
      }
    }
  }
}

spec fn ends_as_due(model: Model, at: Int, signs: Signs, call: Call) -> Bool {
  require 0 <= at < model.faults.size

  match due_ending(model, at, signs) {
    :remedy(remedy) => call.remedy is some(given) and given == remedy
    :specialist => call.remedy is none
  }
}

// Rules 1, 2 and 6, of the questions that the old reader put to one caller.
spec fn was_fair(model: Model, at: Int, signs: Signs, call: Call) -> Bool {
  require 0 <= at < model.faults.size

  any asked: List<Check> {
    asked.map(check => check.question) == call.questions
      and never_repeats(asked)
      and are_available(model.checks, asked)
      and is_easiest_first(asked)
      and every check in asked { needs_difficulty(model, at, signs, check.difficulty) }
  }
}

// What it takes to judge a model's calls. `checks` has the easiest first, and `answers` has each
// way's answers to them.
type Judge {
  model: read Model,
  ways: [Way],
  checks: List<Check>,
  by_question: Map<Text, Check>,
  answers: List<List<Bool>>,
  rivals: List<List<Size>>,
}
  claim are_ways_of(@model, @ways) and @answers.size == @ways.size
  claim is_easiest_first(@checks) and are_available(@checks, @model.checks)
  claim every question, check in @by_question {
    check.question == question and @model.checks.has(check)
  }
  claim every at, row in @answers {
    row.size == @checks.size
      and every number, check in @checks { row[number] == @ways[at].signs.has(check.question) }
  }

fn Judge.new(listed: ModelWays) -> Judge {
  claim identical(result.model, listed.model) and identical(result.ways, listed.ways)

  ModelWays { model, ways } = listed
  checks = model.checks.sorted_by(check => check.difficulty)
  answers = ways.map(way => answers_to(checks, way.signs))
  rivals = closest_rivals(ways, answers)
  Judge {
    model,
    ways,
    checks,
    by_question: Map.of(model.checks, check => (check.question, check)),
    answers,
    rivals,
  }
}

// For each way, finds the nearest before it and after it that need another ending, in the order of
// their answers. Of all that need another ending, one of these two answers like it for the longest.
fn closest_rivals(ways: [Way], answers: [List<Bool>]) -> List<List<Size>> {
  in_order = List.filled_by(ways.size, at => Size(at)).sorted_by(at => answers[at][..])
  runs = in_order.chunks_by(at => ways[at].ending)
  var rivals = List.filled(ways.size, List<Size>())
  for number in 1..runs.size {
    (before, after) = (runs[number - 1], runs[number])
    for at in before { rivals[at].push(after[0]) }
    for at in after { rivals[at].push(before[before.size - 1]) }
  }

  rivals
}

fn Judge.callers(self) -> Callers {
  Callers { model: @model.name, signs: @ways.map(way => way.signs) }
}

fn Judge.check_calls(self, calls: [Call]) {
  claim if succeeds { settle_every_way(@model, @callers(), calls) }

  if calls.size != @ways.size { fail Problem.missing_calls }
  for at, call in calls {
    if not @is_fair(at, call) or not ends_at(call, @ways[at].ending) {
      fail Problem.wrong_call(@model.name, @model.faults[@ways[at].fault].name)
    }
  }
}

fn Judge.is_fair(self, at: Size, call: Call) -> Bool {
  require at < @ways.size
  claim if result { was_fair(@model, @ways[at].fault, @ways[at].signs, call) }

  if Set.of(call.questions).size != call.questions.size { return false }

  var asked = List<Check>()
  for done, question in call.questions {
    invariant asked.map(check => check.question) == call.questions[..done]
    invariant are_available(@model.checks, asked)

    asked.push(@by_question.get(question) else return false)
  }

  prove never_repeats(asked)
  prove if asked.map(check => check.difficulty).is_sorted() { is_easiest_first(asked) }
  prove every check in asked {
    if check.difficulty <= asked[asked.size - 1].difficulty
        and needs_difficulty(
          @model,
          @ways[at].fault,
          @ways[at].signs,
          asked[asked.size - 1].difficulty,
        ) {
      needs_difficulty(@model, @ways[at].fault, @ways[at].signs, check.difficulty)
    }
  }

  hardest = asked.last() else return true
  asked.map(check => check.difficulty).is_sorted() and @needs(at, hardest.difficulty)
}

// All of the easier checks would leave this way mixed up with one that needs another ending.
fn Judge.needs(self, at: Size, difficulty: Int) -> Bool {
  require at < @ways.size
  claim if result {
    needs_difficulty(@model, @ways[at].fault, @ways[at].signs, difficulty)
  }

  easier = @checks.partition_point(check => check.difficulty < difficulty)
  own = @answers[at][..easier]
  for other in @rivals[at] {
    if @answers[other][..easier] == own and @ways[other].ending != @ways[at].ending { return true }
  }

  false
}

fn ends_at(call: Call, ending: Ending) -> Bool {
  match ending {
    :remedy(remedy) => call.remedy is some(given) and given == remedy
    :specialist => call.remedy is none
  }
}

// Walks every fault through a printed deck with the old reader, and checks each call. Every jump is
// taken by some fault, so this catches a deck that was misprinted, or that the reader misreads.
import ./models { Case, Check, Ending, Model, answers_to }
import ./old_reader { Call, Callers, OldReader }
import ./rules { are_available, due_ending, is_easiest_first, needs_difficulty, never_repeats }

pub type Problem = unreadable(Text) | missing_calls | wrong_call(model: Text, fault: Text)

pub fn Problem.message(self) -> Text {
  match self {
    :unreadable(reason) => "the old reader refused the deck: {reason}"
    :missing_calls => "the old reader didn't walk each fault once"
    :wrong_call(model, fault) => "the old reader went wrong for \"{fault}\" on \"{model}\""
  }
}

// Returns a call for each fault of each model.
pub fn walk_every_fault(deck: Str, models: [Model]) -> List<List<Call>> {
  claim if succeeds {
    any OldReader.walk(text, groups) returned calls {
      text == deck
        and calls == result
        and groups.size == models.size
        and every at, model in models { are_callers_of(model, groups[at]) }
    }
  }

  claim if succeeds {
    result.size == models.size and every at, model in models { keep_the_rules(model, result[at]) }
  }

  calls = OldReader.walk(deck, models.map(model => callers(model))) catch e {
    fail Problem.unreadable(e.message)
  }

  if calls.size != models.size { fail Problem.missing_calls }
  for at, model in models { check_calls(model, calls[at]) }
  calls
}

spec fn are_callers_of(model: Model, group: Callers) -> Bool {
  group.model == model.name
    and group.signs.size == model.faults.size
    and every at, fault in model.faults { identical(group.signs[at], fault.signs) }
}

spec fn end_as_due(model: Model, calls: [Call]) -> Bool {
  calls.size == model.faults.size and every at, call in calls {
    match due_ending(model, at) {
      :remedy(remedy) => call.remedy is some(given) and given == remedy
      :specialist => call.remedy is none
    }
  }
}

// Rules 1, 2 and 6, of the questions that the old reader put to one fault's caller.
spec fn was_fair(model: Model, at: Int, call: Call) -> Bool {
  require 0 <= at < model.faults.size

  any asked: List<Check> {
    asked.map(check => check.question) == call.questions
      and never_repeats(asked)
      and are_available(model.checks, asked)
      and is_easiest_first(asked)
      and every check in asked { needs_difficulty(model, at, check.difficulty) }
  }
}

spec fn keep_the_rules(model: Model, calls: [Call]) -> Bool {
  end_as_due(model, calls) and every at, call in calls { was_fair(model, at, call) }
}

fn callers(model: Model) -> Callers {
  Callers { model: model.name, signs: model.faults.map(fault => fault.signs) }
}

fn check_calls(model: Model, calls: [Call]) {
  claim if succeeds { keep_the_rules(model, calls) }

  if calls.size != model.faults.size { fail Problem.missing_calls }

  judge = Judge.new(model)
  for at, call in calls {
    if not judge.is_fair(at, call) or not ends_at(call, judge.cases[at].ending) {
      fail Problem.wrong_call(model.name, model.faults[at].name)
    }
  }
}

// What it takes to judge a model's calls. `checks` has the easiest first, and `answers` has each
// fault's answers to them.
type Judge {
  model: read Model,
  cases: List<Case>,
  checks: List<Check>,
  by_question: Map<Text, Check>,
  answers: List<List<Bool>>,
}
  claim @cases.size == @model.faults.size and @answers.size == @model.faults.size
  claim every at, case in @cases { case.ending == due_ending(@model, at) }
  claim is_easiest_first(@checks) and are_available(@checks, @model.checks)
  claim every question, check in @by_question {
    check.question == question and @model.checks.has(check)
  }
  claim every at, row in @answers {
    row.size == @checks.size and every number, check in @checks {
      row[number] == @model.faults[at].signs.has(check.question)
    }
  }

fn Judge.new(model: Model) -> Judge {
  claim identical(result.model, model)

  checks = model.checks.sorted_by(check => check.difficulty)
  Judge {
    model,
    cases: model.cases(),
    checks,
    by_question: Map.of(model.checks, check => (check.question, check)),
    answers: model.faults.map(fault => answers_to(checks, fault.signs)),
  }
}

fn Judge.is_fair(self, at: Size, call: Call) -> Bool {
  require at < @cases.size
  claim if result { was_fair(@model, at, call) }

  if Set.of(call.questions).size != call.questions.size { return false }

  var asked = List<Check>()
  for done, question in call.questions {
    invariant asked.map(check => check.question) == call.questions[..done]
    invariant are_available(@model.checks, asked)

    asked.push(@by_question.get(question) else return false)
  }

  prove never_repeats(asked)
  prove asked.map(check => check.question) == call.questions
  prove if asked.map(check => check.difficulty).is_sorted() { is_easiest_first(asked) }
  prove every check in asked {
    if check.difficulty <= asked[asked.size - 1].difficulty
        and needs_difficulty(@model, at, asked[asked.size - 1].difficulty) {
      needs_difficulty(@model, at, check.difficulty)
    }
  }

  hardest = asked.last() else return true
  asked.map(check => check.difficulty).is_sorted() and @needs(at, hardest.difficulty)
}

// All of the easier checks would leave this fault mixed up with one that needs another ending.
fn Judge.needs(self, at: Size, difficulty: Int) -> Bool {
  require at < @cases.size
  claim if result { needs_difficulty(@model, at, difficulty) }

  easier = @checks.partition_point(check => check.difficulty < difficulty)
  own = @answers[at][..easier]
  for other, row in @answers {
    if row[..easier] == own and @cases[other].ending != @cases[at].ending { return true }
  }

  false
}

fn ends_at(call: Call, ending: Ending) -> Bool {
  match ending {
    :remedy(remedy) => call.remedy is some(given) and given == remedy
    :specialist => call.remedy is none
  }
}

// Walks every fault through a printed deck with the old reader, and checks each call. Every jump is
// taken by some fault, so this catches a deck that was misprinted, or that the reader misreads.
import ./models { Ending, Model }
import ./old_reader { Call, Callers, OldReader }
import ./rules { due_ending }

pub type Problem = unreadable(Text) | missing_calls | wrong_call(model: Text, fault: Text)

pub fn Problem.message(self) -> Text {
  match self {
    :unreadable(reason) => "the old reader refused the deck: {reason}"
    :missing_calls => "the old reader didn't walk each fault once"
    :wrong_call(model, fault) => "the old reader went wrong for \"{fault}\" on \"{model}\""
  }
}

// Returns a call for each fault of each model.
pub fn walk_every_fault(deck: Str, models: [Model]) -> List<List<Call>> {
  claim if succeeds {
    any OldReader.walk(text, groups) returned calls {
      text == deck
        and calls == result
        and groups.size == models.size
        and every at, model in models { are_callers_of(model, groups[at]) }
    }
  }

  claim if succeeds {
    result.size == models.size and every at, model in models { end_as_due(model, result[at]) }
  }

  calls = OldReader.walk(deck, models.map(model => callers(model))) catch e {
    fail Problem.unreadable(e.message)
  }

  if calls.size != models.size { fail Problem.missing_calls }
  for at, model in models { check_calls(model, calls[at]) }
  calls
}

spec fn are_callers_of(model: Model, group: Callers) -> Bool {
  group.model == model.name
    and group.signs.size == model.faults.size
    and every at, fault in model.faults { identical(group.signs[at], fault.signs) }
}

spec fn end_as_due(model: Model, calls: [Call]) -> Bool {
  calls.size == model.faults.size and every at, call in calls {
    match due_ending(model, at) {
      :remedy(remedy) => call.remedy is some(given) and given == remedy
      :specialist => call.remedy is none
    }
  }
}

fn callers(model: Model) -> Callers {
  Callers { model: model.name, signs: model.faults.map(fault => fault.signs) }
}

fn check_calls(model: Model, calls: [Call]) {
  claim if succeeds { end_as_due(model, calls) }

  if calls.size != model.faults.size { fail Problem.missing_calls }

  available = Set.of(model.checks.map(check => check.question))
  for at, case in model.cases() {
    asked = Set.of(calls[at].questions)
    is_fair = asked.size == calls[at].questions.size and available.has_all(asked)
    if not is_fair or ending_of(calls[at]) != case.ending {
      fail Problem.wrong_call(model.name, model.faults[at].name)
    }
  }
}

fn ending_of(call: Call) -> Ending {
  if call.remedy is some(remedy) { :remedy(remedy) } else { :specialist }
}

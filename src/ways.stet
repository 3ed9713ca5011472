// Lists the ways in which a model's faults can show, and the ending that each is due.
import ./models { Check, Ending, Fault, Model, Signs, referral }
import ./rules { answer_alike, can_show, due_ending, has_look_alike }

// One way of a fault: how its caller answers, and where the call has to end. `fault` is a position
// in the model, and `look_alike` is the first other that can show this way. The signs are shared,
// since the tree copies a way for each question that its caller is asked.
pub data Way { fault: Size, signs: Frozen<Signs>, look_alike: Size?, ending: Ending }

// The way's fault can show it, and it has the ending that's due.
pub spec fn is_way_of(model: Model, way: Way) -> Bool {
  way.fault < model.faults.size
    and can_show(model.checks, model.faults[way.fault], way.signs)
    and way.ending == due_ending(model, way.fault, way.signs)
}

// No way of any fault is left out.
pub spec fn are_ways_of(model: Model, ways: [Way]) -> Bool {
  (every way in ways { is_way_of(model, way) }) and every at, fault in model.faults {
    every signs: Signs {
      if can_show(model.checks, fault, signs) {
        any way in ways {
          way.fault == at and answer_alike(model.checks, way.signs, signs)
        }
      }
    }
  }
}

// A model, with each way of each of its faults in the faults' order. They're listed once, for the
// tree, the rehearsal and the report to share.
pub type ModelWays { pub readonly model: read Model, pub readonly ways: List<Way> }
  claim are_ways_of(@model, @ways)

pub fn ModelWays.new(model: Model) -> ModelWays {
  claim identical(result.model, model)

  ModelWays { model, ways: ways_in(model) }
}

pub spec fn models_of(all_ways: [ModelWays]) -> [Model] { all_ways.map(listed => listed.model) }

pub fn list_ways(models: [Model]) -> List<ModelWays> {
  claim identical(models_of(result), models)

  models.map(model => ModelWays.new(model))
}

fn ways_in(model: Model) -> List<Way> {
  claim are_ways_of(model, result)
  claim every way in result {
    (way.look_alike is not none) == has_look_alike(model, way.fault, way.signs)
      and if way.look_alike is some(other) {
        other != way.fault
          and other < model.faults.size
          and can_show(model.checks, model.faults[other], way.signs)
      }
  }

  ways = ways_alone(model)
  answers = ways.map(way => answers_to(model.checks, way.signs))
  look_alikes = find_look_alikes(ways, answers)
  prove every at, way in ways {
    (look_alikes[at] is not none) == has_look_alike(model, way.fault, way.signs)
  } by {
    same_answers_are_look_alikes(model, ways, answers, at)
  }

  List.filled_by(ways.size, at => Way {
    ..ways[at],
    look_alike: look_alikes[at],
    ending: if look_alikes[at] is none { ways[at].ending } else { :specialist },
  })
}

// The way's fault can show it, and it ends with that fault's remedy.
spec fn is_way_alone(model: Model, way: Way) -> Bool {
  way.fault < model.faults.size
    and can_show(model.checks, model.faults[way.fault], way.signs)
    and way.ending == ending_for(model.faults[way.fault].remedy)
}

spec fn has_every_way(model: Model, at: Int, ways: [Way]) -> Bool {
  require 0 <= at < model.faults.size

  every signs: Signs {
    if can_show(model.checks, model.faults[at], signs) {
      any way in ways {
        way.fault == at and answer_alike(model.checks, way.signs, signs)
      }
    }
  }
}

// Returns each fault's ways as they'd be if it were the model's only fault, with no look-alikes.
fn ways_alone(model: Model) -> List<Way> {
  claim every way in result { is_way_alone(model, way) }
  claim every at in 0..model.faults.size { has_every_way(model, at, result) }

  var ways = List<Way>()
  for at in 0..model.faults.size { ways.append(ways_of_fault(model, at)) }

  ways
}

fn ways_of_fault(model: Model, at: Size) -> List<Way> {
  require at < model.faults.size
  claim every way in result { is_way_alone(model, way) }
  claim has_every_way(model, at, result)

  ending = ending_for(model.faults[at].remedy)
  possible_signs(model.faults[at], model.checks)
    .map(signs => Way { fault: at, signs: Frozen.of(signs), look_alike: none, ending })
}

fn ending_for(remedy: Text) -> Ending {
  if remedy == referral { :specialist } else { :remedy(remedy) }
}

// Returns the signs for each choice of answers. A check that the model lacks makes no new way.
fn possible_signs(fault: Fault, checks: [Check]) -> List<Signs> {
  claim every choice in result { can_show(checks, fault, choice) }
  claim every signs: Signs {
    if can_show(checks, fault, signs) {
      any choice in result { answer_alike(checks, choice, signs) }
    }
  }

  var choices: List<Signs> = [fault.signs]
  for at, check in checks {
    invariant every choice in choices { can_show(checks, fault, choice) }
    invariant every signs: Signs {
      if can_show(checks, fault, signs) {
        any choice in choices { agrees_so_far(checks, at, choice, signs) }
      }
    }

    if fault.sometimes.has(check.question) {
      choices = choices.map(choice => with_yes(choice, check)) + choices
    }
  }

  choices
}

// The choice has all of the caller's yeses to the first `count` checks, and no yes that they lack.
spec fn agrees_so_far(checks: [Check], count: Int, choice: Signs, signs: Signs) -> Bool {
  every at, check in checks {
    if choice.has(check.question) {
      signs.has(check.question)
    } else {
      at >= count or not signs.has(check.question)
    }
  }
}

fn with_yes(take signs: Signs, check: Check) -> Signs {
  claim every question: Text {
    result.has(question) == ((old signs).has(question) or question == check.question)
  }

  _ = signs.add(check.question)
  signs
}

// For each way, finds the first other fault that has a way with the same answers.
fn find_look_alikes(ways: [Way], answers: [List<Bool>]) -> List<Size?> {
  require answers.size == ways.size
  claim result.size == ways.size
  claim every at, way in ways {
    if result[at] is some(found) {
      found != way.fault
        and any number, other in ways { other.fault == found and answers[number] == answers[at] }
    } else {
      every number, other in ways { other.fault == way.fault or answers[number] != answers[at] }
    }
  }

  var faults_by_answers = Map<List<Bool>, List<Size>>()
  for at, way in ways {
    invariant every done in 0..at {
      faults_by_answers.get(answers[done]) is some(faults) and faults.has(ways[done].fault)
    }

    invariant every given, faults in faults_by_answers {
      every fault in faults {
        any number, other in ways { other.fault == fault and answers[number] == given }
      }
    }

    faults_by_answers.get_or_insert(answers[at], []).push(way.fault)
  }

  List.filled_by(ways.size, at => {
    faults = faults_by_answers.get(answers[at]) else panic("every way was added")
    faults.first_where(other => other != ways[at].fault)
  })
}

proof fn same_answers_are_look_alikes(model: Model, ways: [Way], answers: [List<Bool>], at: Size) {
  require at < ways.size and every way in ways { is_way_alone(model, way) }
  require every fault in 0..model.faults.size { has_every_way(model, fault, ways) }
  require answers.size == ways.size and every number, way in ways {
    answers[number].size == model.checks.size and every position, check in model.checks {
      answers[number][position] == way.signs.has(check.question)
    }
  }

  claim has_look_alike(model, ways[at].fault, ways[at].signs) == any number, other in ways {
    other.fault != ways[at].fault and answers[number] == answers[at]
  }

  // Comparing two lists of answers is the same as asking each of the model's checks.
  prove every number, other in ways {
    (answers[number] == answers[at]) == answer_alike(model.checks, other.signs, ways[at].signs)
  }
}

pub fn answers_to(checks: [Check], signs: Signs) -> List<Bool> {
  claim result.size == checks.size
  claim every at, check in checks { result[at] == signs.has(check.question) }

  checks.map(check => signs.has(check.question))
}

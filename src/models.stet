// What the support line knows about each model of hearing aid.
import ./rules { answer_alike, can_show, due_ending, has_look_alike }

// A lower difficulty is easier. Within a model, a check is known by its question in that model's
// words, since that's what a caller hears.
pub data Check { question: Text, difficulty: Int }

// The questions to which someone answers yes. They answer no to all the others.
pub type Signs = Set<Text>

// `sometimes` has the questions that its caller may answer either way, each with its check's name.
pub data Fault { name: Text, signs: Signs, sometimes: Map<Text, Text> = Map(), remedy: Text }

// The checks that can be made on a model, and the faults that it can have.
pub data Model { name: Text, checks: List<Check>, faults: List<Fault> }

// What the caller hears at the specialist's ending.
pub const referral = "Refer the caller to a specialist."

// How a call ends. Endings that have the same words are equal, so they're shared.
pub type Ending = remedy(Advice) | specialist
pub type Advice = Text where it != referral

fn ending_for(remedy: Text) -> Ending {
  if remedy == referral { :specialist } else { :remedy(remedy) }
}

// One way of a fault as the cards see it: how its caller answers, and where the call has to end.
// `fault` is a position in the model, and `look_alike` is the first other that can show this way.
// The signs are shared, since the tree copies a case for each question that its caller is asked.
pub data Case { fault: Size, signs: Frozen<Signs>, look_alike: Size?, ending: Ending }

// The case is a way of its fault, and has the ending that's due.
pub spec fn is_case_of(model: Model, case: Case) -> Bool {
  case.fault < model.faults.size
    and can_show(model.checks, model.faults[case.fault], case.signs)
    and case.ending == due_ending(model, case.fault, case.signs)
}

// No way of any fault is left out.
pub spec fn are_cases_of(model: Model, cases: [Case]) -> Bool {
  (every case in cases { is_case_of(model, case) }) and every at, fault in model.faults {
    every signs: Signs {
      if can_show(model.checks, fault, signs) {
        any case in cases {
          case.fault == at and answer_alike(model.checks, case.signs, signs)
        }
      }
    }
  }
}

// Returns a case for each way of each fault, in the faults' order.
pub fn Model.cases(self) -> List<Case> {
  claim are_cases_of(self, result)
  claim every case in result {
    (case.look_alike is not none) == has_look_alike(self, case.fault, case.signs)
      and if case.look_alike is some(other) {
        other != case.fault
          and other < @faults.size
          and can_show(@checks, @faults[other], case.signs)
      }
  }

  ways = @ways()
  look_alikes = find_look_alikes(ways)
  prove every at, way in ways {
    (look_alikes[at] is not none) == has_look_alike(self, way.fault, way.signs)
  } by {
    same_answers_are_look_alikes(self, ways, way)
  }

  List.filled_by(ways.size, at => Case {
    fault: ways[at].fault,
    signs: ways[at].signs,
    look_alike: look_alikes[at],
    ending: if look_alikes[at] is none {
      ending_for(@faults[ways[at].fault].remedy)
    } else {
      :specialist
    },
  })
}

// `answers` has the caller's answer to each of the model's checks.
data Way { fault: Size, signs: Frozen<Signs>, answers: List<Bool> }

spec fn is_way_of(model: Model, way: Way) -> Bool {
  way.fault < model.faults.size
    and can_show(model.checks, model.faults[way.fault], way.signs)
    and way.answers.size == model.checks.size
    and every at, check in model.checks { way.answers[at] == way.signs.has(check.question) }
}

spec fn has_every_way(model: Model, at: Int, ways: [Way]) -> Bool {
  require 0 <= at < model.faults.size

  every signs: Signs {
    if can_show(model.checks, model.faults[at], signs) {
      any way in ways {
        way.fault == at and answer_alike(model.checks, way.signs, signs)
      }
    }
  }
}

fn Model.ways(self) -> List<Way> {
  claim every way in result { is_way_of(self, way) }
  claim every at in 0..@faults.size { has_every_way(self, at, result) }

  var ways = List<Way>()
  for at in 0..@faults.size { ways.append(@ways_of(at)) }

  ways
}

fn Model.ways_of(self, at: Size) -> List<Way> {
  require at < @faults.size
  claim every way in result { is_way_of(self, way) }
  claim has_every_way(self, at, result)

  @faults[at].ways(@checks)
    .map(signs => Way { fault: at, signs: Frozen.of(signs), answers: answers_to(@checks, signs) })
}

// Returns the signs for each choice of answers. A check that the model lacks makes no new way.
fn Fault.ways(self, checks: [Check]) -> List<Signs> {
  claim every way in result { can_show(checks, self, way) }
  claim every signs: Signs {
    if can_show(checks, self, signs) {
      any way in result { answer_alike(checks, way, signs) }
    }
  }

  var ways: List<Signs> = [@signs]
  for at, check in checks {
    invariant every way in ways { can_show(checks, self, way) }
    invariant every signs: Signs {
      if can_show(checks, self, signs) {
        any way in ways { agrees_so_far(checks, at, way, signs) }
      }
    }

    if @sometimes.has(check.question) { ways = ways.map(way => with_yes(way, check)) + ways }
  }

  ways
}

// The way has all of the caller's yeses to the first `count` checks, and no yes that they lack.
spec fn agrees_so_far(checks: [Check], count: Int, way: Signs, signs: Signs) -> Bool {
  every at, check in checks {
    if way.has(check.question) {
      signs.has(check.question)
    } else {
      at >= count or not signs.has(check.question)
    }
  }
}

fn with_yes(take signs: Signs, check: Check) -> Signs {
  claim every question: Text {
    result.has(question) == ((old signs).has(question) or question == check.question)
  }

  _ = signs.add(check.question)
  signs
}

// For each way, finds the first other fault that has a way with the same answers.
fn find_look_alikes(ways: [Way]) -> List<Size?> {
  claim result.size == ways.size
  claim every at, way in ways {
    if result[at] is some(found) {
      found != way.fault
        and any other in ways { other.fault == found and other.answers == way.answers }
    } else {
      every other in ways { other.fault == way.fault or other.answers != way.answers }
    }
  }

  var faults_by_answers = Map<List<Bool>, List<Size>>()
  for at, way in ways {
    invariant every done in ways[..at] {
      faults_by_answers.get(done.answers) is some(faults) and faults.has(done.fault)
    }

    invariant every answers, faults in faults_by_answers {
      every fault in faults {
        any other in ways { other.fault == fault and other.answers == answers }
      }
    }

    faults_by_answers.get_or_insert(way.answers, []).push(way.fault)
  }

  ways.map(way => {
    faults = faults_by_answers.get(way.answers) else panic("every way was added")
    faults.first_where(other => other != way.fault)
  })
}

proof fn same_answers_are_look_alikes(model: Model, ways: [Way], way: Way) {
  require is_way_of(model, way) and every other in ways { is_way_of(model, other) }
  require every at in 0..model.faults.size { has_every_way(model, at, ways) }
  claim has_look_alike(model, way.fault, way.signs)
    == any other in ways { other.fault != way.fault and other.answers == way.answers }

  // Comparing two lists of answers is the same as asking each of the model's checks.
  prove every other in ways {
    (other.answers == way.answers) == answer_alike(model.checks, other.signs, way.signs)
  }
}

pub fn answers_to(checks: [Check], signs: Signs) -> List<Bool> {
  claim result.size == checks.size
  claim every at, check in checks { result[at] == signs.has(check.question) }

  checks.map(check => signs.has(check.question))
}

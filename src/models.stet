// What the support line knows about each model of hearing aid.
import ./rules { answer_alike, can_show, due_ending }

// A lower difficulty is easier. A check is known by its question, since that's what a caller hears.
pub data Check { question: Text, difficulty: Int }

// The questions to which someone answers yes. They answer no to all the others.
pub type Signs = Set<Text>

// `sometimes` has the questions that its caller may answer either way, each with its check's name.
pub data Fault { name: Text, signs: Signs, sometimes: Map<Text, Text> = Map(), remedy: Text }

// The checks that can be made on a model, and the faults that it can have.
pub data Model { name: Text, checks: List<Check>, faults: List<Fault> }

// What the caller hears at the specialist's ending.
pub const referral = "Refer the caller to a specialist."

// How a call ends. Endings that have the same words are equal, so they're shared.
pub type Ending = remedy(Advice) | specialist
pub type Advice = Text where it != referral

fn ending_for(remedy: Text) -> Ending {
  if remedy == referral { :specialist } else { :remedy(remedy) }
}

// One way of a fault as the cards see it: how its caller answers, and where the call has to end.
// `fault` is a position in the model, and `look_alike` is the first other that can show this way.
// The signs are shared, since the tree copies a case for each question that its caller is asked.
pub data Case { fault: Size, signs: Frozen<Signs>, look_alike: Size?, ending: Ending }

// Each case is a way of its fault, with the ending that's due, and no way is left out.
pub spec fn are_cases_of(model: Model, cases: [Case]) -> Bool {
  (every case in cases {
    case.fault < model.faults.size
      and can_show(model.checks, model.faults[case.fault], case.signs)
      and case.ending == due_ending(model, case.fault, case.signs)
  })
    and every at, fault in model.faults {
      every signs: Signs {
        if can_show(model.checks, fault, signs) {
          any case in cases {
            case.fault == at and answer_alike(model.checks, case.signs, signs)
          }
        }
      }
    }
}

// Returns a case for each way of each fault, in the faults' order.
pub fn Model.cases(self) -> List<Case> {
  claim are_cases_of(self, result)

  ways = @ways()
  look_alikes = find_look_alikes(ways)
  List.filled_by(ways.size, at => Case {
    fault: ways[at].fault,
    signs: ways[at].signs,
    look_alike: look_alikes[at],
    ending: if look_alikes[at] is none {
      ending_for(@faults[ways[at].fault].remedy)
    } else {
      :specialist
    },
  })
}

// `answers` has the caller's answer to each of the model's checks.
data Way { fault: Size, signs: Frozen<Signs>, answers: List<Bool> }

fn Model.ways(self) -> List<Way> {
  var ways = List<Way>()
  for at, fault in @faults {
    for signs in take fault.ways(@checks) {
      answers = answers_to(@checks, signs)
      ways.push(Way { fault: at, signs: Frozen.of(signs), answers })
    }
  }

  ways
}

// Returns the signs for each choice of answers. A check that the model lacks makes no new way.
fn Fault.ways(self, checks: [Check]) -> List<Signs> {
  var ways: List<Signs> = [@signs]
  for check in checks {
    if @sometimes.has(check.question) {
      ways = ways.map(signs => signs.union(Set.of([check.question]))) + ways
    }
  }

  ways
}

// For each way, finds the first other fault that has a way with the same answers.
fn find_look_alikes(ways: [Way]) -> List<Size?> {
  var faults_by_answers = Map<List<Bool>, List<Size>>()
  for way in ways {
    faults_by_answers.get_or_insert(way.answers, []).push(way.fault)
  }

  ways.map(way => {
    faults = faults_by_answers.get(way.answers) else panic("every way was added")
    faults.first_where(other => other != way.fault)
  })
}

pub fn answers_to(checks: [Check], signs: Signs) -> List<Bool> {
  claim result.size == checks.size
  claim every at, check in checks { result[at] == signs.has(check.question) }

  checks.map(check => signs.has(check.question))
}

// What the support line knows about each model of hearing aid.
import ./rules { answer_alike, due_ending, has_look_alike }

// A lower difficulty is easier. A check is known by its question, since that's what a caller hears.
pub data Check { question: Text, difficulty: Int }

// The questions to which someone answers yes. They answer no to all the others.
pub type Signs = Set<Text>

pub data Fault { name: Text, signs: Signs, remedy: Text }

// The checks that can be made on a model, and the faults that it can have.
pub data Model { name: Text, checks: List<Check>, faults: List<Fault> }

// What the caller hears at the specialist's ending.
pub const referral = "Refer the caller to a specialist."

// How a call ends. Endings that have the same words are equal, so they're shared.
pub type Ending = remedy(Advice) | specialist
pub type Advice = Text where it != referral

fn ending_for(remedy: Text) -> Ending {
  if remedy == referral { :specialist } else { :remedy(remedy) }
}

// A fault as the cards see it: how its caller answers, and where the call has to end.
pub data Case { signs: Signs, ending: Ending }

// Returns a case for each fault, in order.
pub fn Model.cases(self) -> List<Case> {
  claim result.size == @faults.size
  claim every at, case in result {
    identical(case.signs, @faults[at].signs) and case.ending == due_ending(self, at)
  }

  look_alikes = @look_alikes()
  List.filled_by(@faults.size, at => Case {
    signs: @faults[at].signs,
    ending: if look_alikes[at] is none { ending_for(@faults[at].remedy) } else { :specialist },
  })
}

// For each fault, finds another that gives the same answer to all of this model's checks.
pub fn Model.look_alikes(self) -> List<Size?> {
  claim result.size == @faults.size
  claim every at, found in result { (found is not none) == has_look_alike(self, at) }
  claim every at, found in result {
    if found is some(other) {
      other != at
        and other < @faults.size
        and answer_alike(@checks, @faults[other].signs, @faults[at].signs)
    }
  }

  answers = @faults.map(fault => answers_to(@checks, fault.signs))
  List.filled_by(answers.size, at => find_other_copy(answers, at))
}

pub fn answers_to(checks: [Check], signs: Signs) -> List<Bool> {
  claim result.size == checks.size
  claim every at, check in checks { result[at] == signs.has(check.question) }

  checks.map(check => signs.has(check.question))
}

fn find_other_copy(rows: [List<Bool>], at: Size) -> Size? {
  require at < rows.size
  claim (result is not none) == any other, row in rows { other != at and row == rows[at] }
  claim if result is some(other) {
    other != at and other < rows.size and rows[other] == rows[at]
  }

  for other, row in rows {
    if other != at and row == rows[at] { return other }
  }

  none
}

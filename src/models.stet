// What the support line knows about each model of hearing aid.

// A lower difficulty is easier. A check is known by its question, since that's what a caller hears.
pub data Check { question: Text, difficulty: Int }

// The questions to which someone answers yes. They answer no to all the others.
pub type Signs = Set<Text>

pub data Fault { name: Text, signs: Signs, remedy: Text }

// The checks that can be made on a model, and the faults that it can have.
pub data Model { name: Text, checks: List<Check>, faults: List<Fault> }

// How a call ends. Faults that have the same remedy share an ending.
pub type Ending = remedy(Text) | specialist

// A fault as the cards see it: how its caller answers, and where the call has to end.
pub data Case { signs: Signs, ending: Ending }

// Returns a case for each fault, in order.
pub fn Model.cases(self) -> List<Case> {
  look_alikes = @look_alikes()
  List.filled_by(@faults.size, at => Case {
    signs: @faults[at].signs,
    ending: if look_alikes[at] is none { :remedy(@faults[at].remedy) } else { :specialist },
  })
}

// For each fault, finds another that gives the same answer to all of this model's checks.
pub fn Model.look_alikes(self) -> List<Size?> {
  answers = @faults.map(fault => @checks.map(check => fault.signs.has(check.question)))
  List.filled_by(answers.size, at => find_other_copy(answers, at))
}

fn find_other_copy(rows: [List<Bool>], at: Size) -> Size? {
  for other, row in rows {
    if other != at and row == rows[at] { return other }
  }

  none
}

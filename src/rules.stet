// The words in which the claims state NOTES.md's rules. None of the program's code uses them.
import ./models { Check, Ending, Fault, Model, Signs }
import ./sounds { same_or_distinct, sound_alike }

// None of these checks can tell the two callers apart.
pub spec fn answer_alike(checks: [Check], first: Signs, second: Signs) -> Bool {
  every check in checks { first.has(check.question) == second.has(check.question) }
}

// A caller with this fault could give these answers to the checks.
pub spec fn can_show(checks: [Check], fault: Fault, signs: Signs) -> Bool {
  every check in checks {
    if signs.has(check.question) {
      fault.signs.has(check.question) or fault.sometimes.has(check.question)
    } else {
      not fault.signs.has(check.question)
    }
  }
}

// Another fault than this one could give all the same answers.
pub spec fn has_look_alike(model: Model, at: Int, signs: Signs) -> Bool {
  any other, fault in model.faults { other != at and can_show(model.checks, fault, signs) }
}

// All that a caller hears of an ending.
pub spec fn words_of(ending: Ending) -> Text {
  match ending {
    :remedy(remedy) => remedy
    :specialist => "Refer the caller to a specialist."
  }
}

// Rules 3 and 4: where the call has to end when this fault shows these signs. A fault's own remedy
// may be the referral.
pub spec fn due_ending(model: Model, at: Int, signs: Signs) -> Ending {
  require 0 <= at < model.faults.size

  remedy = model.faults[at].remedy
  if has_look_alike(model, at, signs) or remedy == words_of(:specialist) {
    :specialist
  } else {
    :remedy(remedy)
  }
}

// Rule 1, by the questions' exact text.
pub spec fn never_repeats(asked: [Check]) -> Bool {
  every later in 0..asked.size {
    every earlier in 0..later { asked[earlier].question != asked[later].question }
  }
}

// Rule 1, as the caller hears it.
pub spec fn never_sounds_repeated(asked: [Check]) -> Bool {
  every later in 0..asked.size {
    every earlier in 0..later {
      not sound_alike(asked[earlier].question, asked[later].question)
    }
  }
}

// Rule 2.
pub spec fn are_available(checks: [Check], asked: [Check]) -> Bool {
  every check in asked { checks.has(check) }
}

// Rule 6, first half.
pub spec fn is_easiest_first(asked: [Check]) -> Bool {
  every later in 0..asked.size {
    every earlier in 0..later { asked[earlier].difficulty <= asked[later].difficulty }
  }
}

// No check that's easier than `difficulty` can tell the two callers apart.
pub spec fn alike_below(difficulty: Int, checks: [Check], first: Signs, second: Signs) -> Bool {
  every check in checks {
    if check.difficulty < difficulty { first.has(check.question) == second.has(check.question) }
  }
}

// Rule 6, second half: all of the easier checks together would leave this caller mixed up with one
// who needs another ending. That may be for another way of the same fault.
pub spec fn needs_difficulty(model: Model, at: Int, signs: Signs, difficulty: Int) -> Bool {
  require 0 <= at < model.faults.size

  any other, fault in model.faults {
    any rival: Signs {
      can_show(model.checks, fault, rival)
        and due_ending(model, other, rival) != due_ending(model, at, signs)
        and alike_below(difficulty, model.checks, rival, signs)
    }
  }
}

// No two of a model's checks have questions that sound the same.
pub spec fn questions_are_distinct(models: [Model]) -> Bool {
  every model in models {
    every check in model.checks {
      every other in model.checks {
        check == other or not sound_alike(check.question, other.question)
      }
    }
  }
}

// No remedy sounds like another, on any model, or like the referral.
pub spec fn remedies_are_distinct(models: [Model]) -> Bool {
  every model in models {
    every fault in model.faults {
      same_or_distinct(fault.remedy, words_of(:specialist)) and every other in models {
        every rival in other.faults { same_or_distinct(fault.remedy, rival.remedy) }
      }
    }
  }
}

pub proof fn distinct_questions_sound_different(checks: [Check], asked: [Check]) {
  require are_available(checks, asked) and never_repeats(asked)
  require every check in checks {
    every other in checks { same_or_distinct(check.question, other.question) }
  }

  claim never_sounds_repeated(asked)
}

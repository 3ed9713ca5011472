// Builds each model from a valid table, with just its own checks and faults.
part of fault_table

fn Table.model(self, row: ModelRow) -> Model {
  proved require names_are_distinct(@checks.map(check => check.name)) and @has_valid_wording(row)
  claim @lists_model(row, result)

  checks = @checks_of(row)
  prove checks.all_distinct(check => check.name)
  prove every check in checks {
    every other in checks { check.name == other.name or check.question != other.question }
  }

  questions = Map.of(checks, check => (check.name, check.question))
  prove every check in checks { questions.get(check.name) == check.question }
  proof questions_name_their_checks(checks, questions)
  prove every check in @checks {
    if row.checks.has(check.name) {
      any own in checks {
        own.name == check.name and own.question == row.words_for(check)
      }
    }
  }

  faults = @faults.filter(fault => fault.affects(row))
  Model {
    name: row.name,
    checks: checks.map(check => Check { question: check.question, difficulty: check.difficulty }),
    faults: faults.map(fault => fault.fault(questions)),
  }
}

fn FaultRow.affects(self, model: ModelRow) -> Bool {
  if @models is some(names) { names.has(model.name) } else { true }
}

// `questions` has just one model's checks. A sign that it lacks is left out, since that check's
// usual question may be the model's wording for another.
fn FaultRow.fault(self, questions: Map<Line, Line>) -> Fault {
  claim result.name == @name and result.remedy == @remedy
  claim every question: Text {
    result.signs.has(question)
      == any sign in @signs { questions.get(sign) is some(asked) and asked == question }
  }

  claim every question: Text {
    result.sometimes.has(question)
      == any sign in @sometimes { questions.get(sign) is some(asked) and asked == question }
  }

  var signs: Signs = Set(), sometimes = Map<Text, Text>()
  for sign in @signs {
    if questions.get(sign) is some(asked) { _ = signs.add(asked) }
  }

  for sign in @sometimes {
    if questions.get(sign) is some(asked) { sometimes[asked] = sign }
  }

  Fault { name: @name, signs, sometimes, remedy: @remedy }
}

// No two of a model's checks have the same question, so a sign's question stands for that check
// alone.
proof fn questions_name_their_checks(checks: [CheckRow], questions: Map<Line, Line>) {
  require every check in checks {
    every other in checks { check.name == other.name or check.question != other.question }
  }

  require every check in checks { questions.get(check.name) == check.question }
  require every name, _ in questions {
    any check in checks { check.name == name }
  }

  claim every check in checks {
    every sign: Text {
      (questions.get(sign) is some(asked) and asked == check.question) == (sign == check.name)
    }
  }
}

// Says which tables are valid, and what models a table lists. Only claims use this, and it stays
// apart from the code that it judges, however alike they look.
part of fault_table

spec fn Table.lists(self, models: [Model]) -> Bool {
  models.size == @models.size and every at, row in @models { @lists_model(row, models[at]) }
}

// The model has just the checks and faults that the table gives it, in the table's order and in its
// own words.
spec fn Table.lists_model(self, row: ModelRow, model: Model) -> Bool {
  checks = @checks.filter(check => row.checks.has(check.name))
  faults =
    @faults.filter(fault => if fault.models is some(names) { names.has(row.name) } else { true })
  model.name == row.name
    and model.checks
      == checks.map(check => Check { question: row.words_for(check), difficulty: check.difficulty })
    and model.faults.size == faults.size
    and every at, fault in faults { @lists_fault(row, fault, model.faults[at]) }
}

// The fault is word for word the table's. Of the model's checks, it shows just those that it lists,
// always or sometimes.
spec fn Table.lists_fault(self, model: ModelRow, row: FaultRow, fault: Fault) -> Bool {
  fault.name == row.name and fault.remedy == row.remedy and every check in @checks {
    if model.checks.has(check.name) {
      fault.signs.has(model.words_for(check)) == row.signs.has(check.name)
        and fault.sometimes.has(model.words_for(check)) == row.sometimes.has(check.name)
    }
  }
}

spec fn Table.is_valid(self) -> Bool {
  check_names = @checks.map(row => row.name)
  model_names = @models.map(row => row.name)
  @models.size > 0
    and names_are_distinct(check_names)
    and names_are_distinct(model_names)
    and names_are_distinct(@faults.map(row => row.name))
    and none_sound_alike(@checks.map(row => row.question))
    and @has_distinct_remedies()
    and (every model in @models { are_among(model.checks, check_names) })
    and (every model in @models { @has_valid_wording(model) })
    and every fault in @faults {
      are_among(fault.signs, check_names)
        and are_among(fault.sometimes, check_names)
        and fault.has_valid_sometimes()
        and if fault.models is some(names) { names.size > 0 and are_among(names, model_names) }
    }
}

// The 6 is README.md's. It isn't `max_sometimes`, so that a slip in that can't change both.
spec fn FaultRow.has_valid_sometimes(self) -> Bool {
  Set.of(@sometimes).size <= 6 and every name in @sometimes { not @signs.has(name) }
}

spec fn Table.has_distinct_remedies(self) -> Bool {
  every fault in @faults {
    same_or_distinct(fault.remedy, words_of(:specialist))
      and every rival in @faults { same_or_distinct(fault.remedy, rival.remedy) }
  }
}

spec fn names_are_distinct(names: [Text]) -> Bool { names.all_distinct(name => as_heard(name)) }

spec fn are_among(names: [Text], known: [Text]) -> Bool {
  every name in names { known.has(name) }
}

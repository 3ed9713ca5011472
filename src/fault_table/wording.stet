// A model's own `wording`: what it means, when it's valid, and the code that applies and refuses
// it. json_message.stet words a mistake in its JSON.
part of fault_table

// Rule 11. Only claims use this, and `checks_of` is proved to agree with it.
spec fn ModelRow.words_for(self, check: CheckRow) -> Text {
  if @wording.get(check.name) is some(own) { own } else { check.question }
}

spec fn Table.has_valid_wording(self, model: ModelRow) -> Bool {
  (every name: Text {
    if model.wording.has(name) { model.checks.has(name) }
  }) and @has_distinct_questions(model)
}

spec fn Table.has_distinct_questions(self, model: ModelRow) -> Bool {
  every at, check in @checks {
    every other_at, other in @checks {
      if at != other_at and model.checks.has(check.name) and model.checks.has(other.name) {
        not sound_alike(model.words_for(check), model.words_for(other))
      }
    }
  }
}

// Returns the model's checks in its own words. They stay in the table's order, which settles ties
// between equally good questions.
fn Table.checks_of(self, model: ModelRow) -> List<CheckRow> {
  available = Set.of(model.checks)
  @checks
    .filter(row => available.has(row.name))
    .map(row => CheckRow { ..row, question: model.wording.get(row.name) else row.question })
}

// Refuses an unknown check, then one that the model lacks, then two questions that sound the same.
fn Table.require_valid_wording(self, model: ModelRow, owner: Str, check_names: Set<Text>) {
  proved require every name in model.checks { check_names.has(name) }
  proved require none_sound_alike(@checks.map(row => row.question))
  claim succeeds == @has_valid_wording(model)

  // The usual questions have been compared already, and comparing is slow.
  if model.wording.is_empty() { return }

  require_known(owner, "check", model.wording.keys(), check_names)
  if model.wording.keys().first_where(name => not model.checks.has(name)) is some(name) {
    fail Mistake { message: "{owner} has wording for the check \"{name}\", which it doesn't have" }
  }

  questions: List<Text> = @checks_of(model).map(row => row.question)
  proof sounds.order_is_ignored()
  prove none_sound_alike(questions) == @has_distinct_questions(model)
  if find_alike(questions) is some((_, again)) {
    fail Mistake { message: "the question \"{again}\" is listed twice for {owner}" }
  }
}

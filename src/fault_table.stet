// Reads a fault table, and works out each model's checks and faults. `read` decodes the rows,
// refuses any mistake, and builds the models, and each of those jobs has a part. The spec says what
// they're proved to do. The rules for a model's own `wording` are together in the last part.
part fault_table/rows, fault_table/refusals, fault_table/building
part fault_table/spec, fault_table/wording

import json { Json }
import unicode
import ./json_message
import ./models { Check, Fault, Model, Signs, referral }
import ./rules { questions_are_distinct, remedies_are_distinct, words_of }
import ./sounds { as_heard, find_alike, is_blank, none_sound_alike, same_or_distinct, sound_alike }

pub data Mistake { message: Text }

// These bytes are a valid table in JSON, and these are its models.
pub spec fn describes(source: [u8], models: [Model]) -> Bool {
  any rows: Table {
    means(source, rows) and rows.is_valid() and rows.lists(models)
  }
}

spec fn means(source: [u8], rows: Table) -> Bool {
  is_utf8(json.unmarked(source)) and json.means_strictly(json.unmarked(source), rows)
}

pub fn read(source: [u8]) -> List<Model> {
  claim if succeeds { describes(source, result) }
  claim if succeeds {
    questions_are_distinct(result) and remedies_are_distinct(result)
  }

  claim every rows: Table {
    if means(source, rows) and rows.is_valid() { succeeds }
  }

  rows = json.decode_strict<Table>(source) catch e {
    fail Mistake { message: json_message.text(source, e) }
  }

  prove every same: Table {
    if means(source, same) { same == rows }
  }

  prove every same: Table {
    if means(source, same) and same.is_valid() { rows.is_valid() }
  } by {
    equal_tables_are_valid_alike(same, rows)
  }

  rows.validate()

  models = rows.models.map(row => rows.model(row))
  prove means(source, rows)
  prove rows.lists(models)
  proof questions_stay_distinct(rows, models)
  proof remedies_stay_distinct(rows, models)
  models
}

// Two tables can be equal without being identical, since a `wording` is a Map.
proof fn equal_tables_are_valid_alike(first: Table, second: Table) {
  claim if first == second and first.is_valid() { second.is_valid() }

  if first == second and first.is_valid() {
    prove identical(first.checks, second.checks) and identical(first.faults, second.faults)
    prove every at, model in second.models { model == first.models[at] }
    prove every at, model in second.models {
      every check in second.checks { model.words_for(check) == first.models[at].words_for(check) }
    }

    prove every at, model in second.models { second.has_distinct_questions(model) }
    prove every model in second.models { second.has_valid_wording(model) }
  }
}

proof fn questions_stay_distinct(rows: Table, models: [Model]) {
  require rows.is_valid() and rows.lists(models)
  claim questions_are_distinct(models)
}

proof fn remedies_stay_distinct(rows: Table, models: [Model]) {
  require rows.has_distinct_remedies() and rows.lists(models)
  claim remedies_are_distinct(models)
}

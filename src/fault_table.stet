// Reads a fault table, and works out each model's checks and faults.
import json { Json }
import unicode
import ./json_message
import ./models { Check, Fault, Model, Signs, referral }
import ./rules { questions_are_distinct, remedies_are_distinct, words_of }
import ./sounds { as_heard, find_alike, is_blank, none_sound_alike, same_or_distinct, sound_alike }

// A deck has one item on each line, and the old reader trims its lines.
type Line = Text where is_line(it), "must be one line of visible text, with no space at either end"

fn is_line(text: Str) -> Bool {
  for char in text.chars {
    if char is '\0'..='\x1f' | '\x7f'..='\u{9f}' | '\u{2028}' | '\u{2029}' { return false }
  }

  text.chars.any(char => not is_blank(char)) and unicode.trim(text) == text
}

data CheckRow { name: Line, question: Line, difficulty: Int }

// `wording` has the model's own question for any of its checks, by the check's name.
data ModelRow { name: Line, checks: List<Text>, wording: Map<Text, Line> = Map() }

// A fault that lists no `models` is one that every model can have.
data FaultRow {
  name: Line,
  signs: List<Text>,
  sometimes: List<Text> = [],
  remedy: Line,
  models: List<Text>?,
}

FaultRow is Json { null_is_none = false }

const max_sometimes = 6  // Each doubles the number of a fault's ways.

data Table { checks: List<CheckRow>, models: List<ModelRow>, faults: List<FaultRow> }
Table is Json

pub data Mistake { message: Text }

// These bytes are a valid table in JSON, and these are its models.
pub spec fn describes(source: [u8], models: [Model]) -> Bool {
  any rows: Table {
    means(source, rows) and rows.is_valid() and rows.lists(models)
  }
}

spec fn means(source: [u8], rows: Table) -> Bool {
  is_utf8(json.unmarked(source)) and json.means_strictly(json.unmarked(source), rows)
}

spec fn Table.lists(self, models: [Model]) -> Bool {
  models.size == @models.size and every at, row in @models { @lists_model(row, models[at]) }
}

// The model has just the checks and faults that the table gives it, in the table's order and in its
// own words.
spec fn Table.lists_model(self, row: ModelRow, model: Model) -> Bool {
  checks = @checks.filter(check => row.checks.has(check.name))
  faults =
    @faults.filter(fault => if fault.models is some(names) { names.has(row.name) } else { true })
  model.name == row.name
    and model.checks
      == checks.map(check => Check { question: row.words_for(check), difficulty: check.difficulty })
    and model.faults.size == faults.size
    and every at, fault in faults { @lists_fault(row, fault, model.faults[at]) }
}

// Rule 11.
spec fn ModelRow.words_for(self, check: CheckRow) -> Text {
  if @wording.get(check.name) is some(own) { own } else { check.question }
}

// The fault is word for word the table's. Of the model's checks, it shows just those that it lists,
// always or sometimes.
spec fn Table.lists_fault(self, model: ModelRow, row: FaultRow, fault: Fault) -> Bool {
  fault.name == row.name and fault.remedy == row.remedy and every check in @checks {
    if model.checks.has(check.name) {
      fault.signs.has(model.words_for(check)) == row.signs.has(check.name)
        and fault.sometimes.has(model.words_for(check)) == row.sometimes.has(check.name)
    }
  }
}

spec fn Table.is_valid(self) -> Bool {
  check_names = @checks.map(row => row.name)
  model_names = @models.map(row => row.name)
  @models.size > 0
    and names_are_distinct(check_names)
    and names_are_distinct(model_names)
    and names_are_distinct(@faults.map(row => row.name))
    and none_sound_alike(@checks.map(row => row.question))
    and @has_distinct_remedies()
    and (every model in @models { are_among(model.checks, check_names) })
    and (every model in @models { @has_valid_wording(model) })
    and every fault in @faults {
      are_among(fault.signs, check_names)
        and are_among(fault.sometimes, check_names)
        and fault.has_valid_sometimes()
        and if fault.models is some(names) { names.size > 0 and are_among(names, model_names) }
    }
}

spec fn Table.has_valid_wording(self, model: ModelRow) -> Bool {
  (every name: Text {
    if model.wording.has(name) { model.checks.has(name) }
  }) and @has_distinct_questions(model)
}

spec fn Table.has_distinct_questions(self, model: ModelRow) -> Bool {
  every at, check in @checks {
    every other_at, other in @checks {
      if at != other_at and model.checks.has(check.name) and model.checks.has(other.name) {
        not sound_alike(model.words_for(check), model.words_for(other))
      }
    }
  }
}

spec fn FaultRow.has_valid_sometimes(self) -> Bool {
  Set.of(@sometimes).size <= 6 and every name in @sometimes { not @signs.has(name) }
}

spec fn Table.has_distinct_remedies(self) -> Bool {
  every fault in @faults {
    same_or_distinct(fault.remedy, words_of(:specialist))
      and every rival in @faults { same_or_distinct(fault.remedy, rival.remedy) }
  }
}

spec fn names_are_distinct(names: [Text]) -> Bool { names.all_distinct(name => as_heard(name)) }

spec fn are_among(names: [Text], known: [Text]) -> Bool {
  every name in names { known.has(name) }
}

pub fn read(source: [u8]) -> List<Model> {
  claim if succeeds { describes(source, result) }
  claim if succeeds {
    questions_are_distinct(result) and remedies_are_distinct(result)
  }

  claim every rows: Table {
    if means(source, rows) and rows.is_valid() { succeeds }
  }

  rows = json.decode_strict<Table>(source) catch e {
    fail Mistake { message: json_message.text(source, e) }
  }

  prove every same: Table {
    if means(source, same) { same == rows }
  }

  prove every same: Table {
    if means(source, same) and same.is_valid() { rows.is_valid() }
  } by {
    equal_tables_are_valid_alike(same, rows)
  }

  rows.validate()

  models = rows.models.map(row => rows.model(row))
  prove means(source, rows)
  prove rows.lists(models)
  proof questions_stay_distinct(rows, models)
  proof remedies_stay_distinct(rows, models)
  models
}

fn Table.model(self, row: ModelRow) -> Model {
  proved require names_are_distinct(@checks.map(check => check.name)) and @has_valid_wording(row)
  claim @lists_model(row, result)

  checks = @checks_of(row)
  prove checks.all_distinct(check => check.name)
  prove every check in checks {
    every other in checks { check.name == other.name or check.question != other.question }
  }

  questions = Map.of(checks, check => (check.name, check.question))
  prove every check in checks { questions.get(check.name) == check.question }
  proof questions_name_their_checks(checks, questions)
  prove every check in @checks {
    if row.checks.has(check.name) {
      any own in checks {
        own.name == check.name and own.question == row.words_for(check)
      }
    }
  }

  faults = @faults.filter(fault => fault.affects(row))
  Model {
    name: row.name,
    checks: checks.map(check => Check { question: check.question, difficulty: check.difficulty }),
    faults: faults.map(fault => fault.fault(questions)),
  }
}

// Returns the model's checks in its own words. They stay in the table's order, which settles ties
// between equally good questions.
fn Table.checks_of(self, model: ModelRow) -> List<CheckRow> {
  available = Set.of(model.checks)
  @checks
    .filter(row => available.has(row.name))
    .map(row => CheckRow { ..row, question: model.wording.get(row.name) else row.question })
}

fn FaultRow.affects(self, model: ModelRow) -> Bool {
  if @models is some(names) { names.has(model.name) } else { true }
}

// `questions` has just one model's checks. A sign that it lacks is left out, since that check's
// usual question may be the model's wording for another.
fn FaultRow.fault(self, questions: Map<Line, Line>) -> Fault {
  claim result.name == @name and result.remedy == @remedy
  claim every question: Text {
    result.signs.has(question)
      == any sign in @signs { questions.get(sign) is some(asked) and asked == question }
  }

  claim every question: Text {
    result.sometimes.has(question)
      == any sign in @sometimes { questions.get(sign) is some(asked) and asked == question }
  }

  var signs: Signs = Set(), sometimes = Map<Text, Text>()
  for sign in @signs {
    if questions.get(sign) is some(asked) { _ = signs.add(asked) }
  }

  for sign in @sometimes {
    if questions.get(sign) is some(asked) { sometimes[asked] = sign }
  }

  Fault { name: @name, signs, sometimes, remedy: @remedy }
}

fn Table.validate(self) {
  claim succeeds == @is_valid()

  if @models.is_empty() { fail Mistake { message: "there are no models" } }

  check_names = distinct_names("check", @checks.map(row => row.name))
  model_names = distinct_names("model", @models.map(row => row.name))
  _ = distinct_names("fault", @faults.map(row => row.name))
  if find_alike(@checks.map(row => row.question)) is some((_, again)) {
    fail Mistake { message: "the question \"{again}\" is listed twice" }
  }

  for at, model in @models {
    invariant every done in @models[..at] { are_among(done.checks, @checks.map(row => row.name)) }
    invariant every done in @models[..at] { @has_valid_wording(done) }

    owner = "model \"{model.name}\""
    require_known(owner, "check", model.checks, check_names)
    require_known(owner, "check", model.wording.keys(), check_names)
    @require_valid_wording(model, owner)
  }

  for fault in @faults {
    owner = "fault \"{fault.name}\""
    require_known(owner, "check", fault.signs, check_names)
    require_known(owner, "check", fault.sometimes, check_names)
    fault.require_valid_sometimes(owner)
    if fault.models is some(names) {
      if names.is_empty() {
        fail Mistake { message: "{owner} has an empty list of models" }
      }

      require_known(owner, "model", names, model_names)
    }
  }

  @require_distinct_remedies()
}

fn Table.require_valid_wording(self, model: ModelRow, owner: Str) {
  proved require none_sound_alike(@checks.map(row => row.question))
  claim succeeds == @has_valid_wording(model)

  // The usual questions have been compared already, and comparing is slow.
  if model.wording.is_empty() { return }

  if model.wording.keys().first_where(name => not model.checks.has(name)) is some(name) {
    fail Mistake { message: "{owner} has wording for the check \"{name}\", which it doesn't have" }
  }

  questions: List<Text> = @checks_of(model).map(row => row.question)
  proof sounds.order_is_ignored()
  prove none_sound_alike(questions) == @has_distinct_questions(model)
  if find_alike(questions) is some((_, again)) {
    fail Mistake { message: "the question \"{again}\" is listed twice for {owner}" }
  }
}

fn FaultRow.require_valid_sometimes(self, owner: Str) {
  claim succeeds == @has_valid_sometimes()

  if @sometimes.first_where(name => @signs.has(name)) is some(name) {
    fail Mistake { message: "{owner} shows the check \"{name}\" both always and sometimes" }
  }

  count = Set.of(@sometimes).size
  if count > max_sometimes {
    fail Mistake {
      message: "{owner} shows {count} checks sometimes, but may have at most {max_sometimes}",
    }
  }
}

// Any number of faults may share exactly the same remedy, and the referral is in every table.
fn Table.require_distinct_remedies(self) {
  claim succeeds == @has_distinct_remedies()

  var remedies = Set<Text>()
  _ = remedies.add(referral)
  for fault in @faults { _ = remedies.add(fault.remedy) }
  prove every remedy in remedies.keys() {
    remedy == referral or any fault in @faults { fault.remedy == remedy }
  }

  if find_alike(remedies.keys()) is some((first, second)) {
    prove not same_or_distinct(first, second) and not same_or_distinct(second, first)
    fail Mistake { message: "the remedies \"{first}\" and \"{second}\" sound the same" }
  }

  proof sounds.any_two_are_distinct(remedies.keys())
  prove remedies.keys().has(referral)
  prove every fault in @faults { remedies.keys().has(fault.remedy) }
}

// Fails if two names differ only in case, spacing or invisible characters.
fn distinct_names(kind: Str, names: [Text]) -> Set<Text> {
  claim succeeds == names_are_distinct(names)
  claim if succeeds {
    every name: Text { result.has(name) == names.has(name) }
  }

  var heard = Set<Text>()
  for name in names {
    if not heard.add(as_heard(name)) {
      fail Mistake { message: "the {kind} \"{name}\" is listed twice" }
    }
  }

  Set.of(names)
}

fn require_known(owner: Str, kind: Str, names: [Text], known: Set<Text>) {
  claim succeeds == every name in names { known.has(name) }

  if names.first_where(name => not known.has(name)) is some(unknown) {
    fail Mistake { message: "{owner} names the unknown {kind} \"{unknown}\"" }
  }
}

// No two of a model's checks have the same question, so a sign's question stands for that check
// alone.
proof fn questions_name_their_checks(checks: [CheckRow], questions: Map<Line, Line>) {
  require every check in checks {
    every other in checks { check.name == other.name or check.question != other.question }
  }

  require every check in checks { questions.get(check.name) == check.question }
  require every name, _ in questions {
    any check in checks { check.name == name }
  }

  claim every check in checks {
    every sign: Text {
      (questions.get(sign) is some(asked) and asked == check.question) == (sign == check.name)
    }
  }
}

// Two tables can be equal without being identical, since a `wording` is a Map.
proof fn equal_tables_are_valid_alike(first: Table, second: Table) {
  claim if first == second and first.is_valid() { second.is_valid() }

  if first == second and first.is_valid() {
    prove identical(first.checks, second.checks) and identical(first.faults, second.faults)
    prove every at, model in second.models { model == first.models[at] }
    prove every at, model in second.models {
      every check in second.checks { model.words_for(check) == first.models[at].words_for(check) }
    }

    prove every at, model in second.models { second.has_distinct_questions(model) }
    prove every model in second.models { second.has_valid_wording(model) }
  }
}

proof fn questions_stay_distinct(rows: Table, models: [Model]) {
  require rows.is_valid() and rows.lists(models)
  claim questions_are_distinct(models)
}

proof fn remedies_stay_distinct(rows: Table, models: [Model]) {
  require rows.has_distinct_remedies() and rows.lists(models)
  claim remedies_are_distinct(models)
}

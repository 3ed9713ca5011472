// Reads a fault table, and works out each model's checks and faults.
import json { Json }
import unicode
import ./models { Check, Fault, Model, Signs }

// A deck has one item on each line, and the old reader trims its lines.
type Line = Text where is_line(it), "must be one line of text, with no space at either end"

fn is_line(text: Str) -> Bool {
  for char in text.chars {
    if char is '\0'..='\x1f' | '\x7f'..='\u{9f}' | '\u{2028}' | '\u{2029}' { return false }
  }

  not text.is_empty() and unicode.trim(text) == text
}

data CheckRow { name: Line, question: Line, difficulty: Int }
data ModelRow { name: Line, checks: List<Text> }

// A fault that lists no `models` is one that every model can have.
data FaultRow { name: Line, signs: List<Text>, remedy: Line, models: List<Text>? }

data Table { checks: List<CheckRow>, models: List<ModelRow>, faults: List<FaultRow> }
Table is Json

pub data Mistake { message: Text }

pub fn read(source: [u8]) -> List<Model> {
  rows = json.decode_strict<Table>(source) catch e { fail Mistake { message: "{e}" } }
  rows.validate()

  questions = Map.of(rows.checks, row => (row.name, row.question))
  rows.models.map(model => Model {
    name: model.name,
    checks: rows.checks_of(model),
    faults: rows.faults.filter(row => row.affects(model)).map(row => row.fault(questions)),
  })
}

// These stay in the table's order, which settles ties between equally good questions.
fn Table.checks_of(self, model: ModelRow) -> List<Check> {
  available = Set.of(model.checks)
  @checks
    .filter(row => available.has(row.name))
    .map(row => Check { question: row.question, difficulty: row.difficulty })
}

fn FaultRow.affects(self, model: ModelRow) -> Bool {
  if @models is some(names) { names.has(model.name) } else { true }
}

fn FaultRow.fault(self, questions: Map<Line, Line>) -> Fault {
  signs: Signs = Set.of(@signs.map(sign => questions.get(sign) else panic("signs are validated")))
  Fault { name: @name, signs, remedy: @remedy }
}

fn Table.validate(self) {
  if @models.is_empty() { fail Mistake { message: "there are no models" } }

  check_names = distinct_names("check", @checks.map(row => row.name))
  model_names = distinct_names("model", @models.map(row => row.name))
  _ = distinct_names("fault", @faults.map(row => row.name))
  _ = distinct_names("question", @checks.map(row => row.question))

  for model in @models {
    require_known("model \"{model.name}\"", "check", model.checks, check_names)
  }

  for fault in @faults {
    owner = "fault \"{fault.name}\""
    require_known(owner, "check", fault.signs, check_names)
    if fault.models is some(names) {
      if names.is_empty() {
        fail Mistake { message: "{owner} has an empty list of models" }
      }

      require_known(owner, "model", names, model_names)
    }
  }
}

// Names that differ only in case or spacing sound alike on the telephone.
fn as_heard(name: Str) -> Text { unicode.name_key(unicode.words(name).join("")) }

// Fails if two names sound alike.
fn distinct_names(kind: Str, names: [Text]) -> Set<Text> {
  var heard = Set<Text>()
  for name in names {
    if not heard.add(as_heard(name)) {
      fail Mistake { message: "the {kind} \"{name}\" is listed twice" }
    }
  }

  Set.of(names)
}

fn require_known(owner: Str, kind: Str, names: [Text], known: Set<Text>) {
  if names.first_where(name => not known.has(name)) is some(unknown) {
    fail Mistake { message: "{owner} names the unknown {kind} \"{unknown}\"" }
  }
}

// Tests of `read` as a whole. The parts' tests share `sample` and `edited`.

// The Pebble has both checks, and the Halo has only "silent".
const sample = """
  \{"checks": [
    \{"name": "wax", "question": "Any wax?", "difficulty": 5},
    \{"name": "silent", "question": "Silent?", "difficulty": 1}],
  "models": [
    \{"name": "Pebble", "checks": ["silent", "wax"]},
    \{"name": "Halo", "checks": ["silent"]}],
  "faults": [
    \{"name": "Filter", "signs": ["wax", "silent"], "remedy": "New filter."},
    \{"name": "Battery", "signs": ["silent"], "remedy": "New battery.", "models": ["Pebble"]}]}
  """

type Edit =
  | text(before: Text, after: Text)            // changes a name, question or remedy everywhere
  | field(row: Text, name: Text, value: Text)  // adds a field, in JSON, to the row of this name
  | raw(before: Text, after: Text)             // changes the JSON itself

// Returns the sample with these edits, made in order. Each has to find what it changes.
fn edited(edits: [Edit]) -> Text {
  var source = copy sample
  for change in edits {
    (found, put) = match change {
      :text(before, after) => (json.quote(before), json.quote(after))
      :field(row, name, value) =>
        ("\"name\": \"{row}\"", "\"name\": \"{row}\", \"{name}\": {value}")
      :raw(before, after) => (copy before, copy after)
    }

    expect source.contains(found)
    source = source.replace(found, put)
  }

  source
}

// A table to be generated, with four checks and four models. It names things by their positions,
// so what a model should get is known without looking up any name.
data Plan {
  difficulties: [Int; 4],
  has_check: [[Bool; 4]; 4],
  rewords: [[Bool; 4]; 4],
  faults: List<PlannedFault>,
}

data PlannedFault { shows: [Bool; 4], may_show: [Bool; 4], affects: [Bool; 4], remedy: Phrase }

fn PlannedFault.sometimes(self) -> List<Int> { positions(@may_show).filter(at => not @shows[at]) }

// Any tidying of the text would change one of these.
table Phrase | words: Str {
  plain      | "Dry it."
  spaced     | "Dry  it out."
  lower      | "dry them"
  quoted     | "Say \"Écho\" \\ e\u{301}\u{a0}№\u{2003}1."
}

fn question_at(at: Int) -> Line { "{Phrase.all[at].words} {at}?" }
fn model_at(at: Int) -> Line { "{Phrase.all[at].words} {at}" }

fn own_question(model: Int, check: Int) -> Line { "{Phrase.all[model].words} Own {check}?" }

fn Plan.question(self, model: Int, check: Int) -> Line {
  if @rewords[model][check] { own_question(model, check) } else { question_at(check) }
}

fn positions(chosen: [Bool; 4]) -> List<Int> { [0, 1, 2, 3].filter(at => chosen[at]) }

// The names are listed backward and then forward, as neither order nor repeats should matter.
fn check_names(chosen: [Int]) -> List<Text> {
  names = chosen.map(at => "c{at}")
  names.reversed() + names
}

fn Plan.source(self) -> Text {
  json.encode(Table {
    checks: List.filled_by(4, at => CheckRow {
      name: "c{at}",
      question: question_at(at),
      difficulty: @difficulties[at],
    }),
    models: List.filled_by(4, at => ModelRow {
      name: model_at(at),
      checks: check_names(positions(@has_check[at])),
      wording: Map.of(
        positions(@has_check[at]).filter(check => @rewords[at][check]).reversed(),
        check => ("c{check}", own_question(at, check)),
      ),
    }),
    faults: List.filled_by(@faults.size, at => {
      listed: List<Text> = positions(@faults[at].affects).map(model => model_at(model))
      FaultRow {
        name: "Fault  {at}",
        signs: check_names(positions(@faults[at].shows)),
        sometimes: check_names(@faults[at].sometimes()),
        remedy: @faults[at].remedy.words,
        models: if listed.is_empty() { none } else { listed },
      }
    }),
  })
}

fn Plan.model(self, number: Size) -> Model {
  var model = Model { name: model_at(number), checks: [], faults: [] }
  for at in positions(@has_check[number]) {
    model.checks.push(Check { question: @question(number, at), difficulty: @difficulties[at] })
  }

  for at, fault in @faults {
    if fault.affects.has(true) and not fault.affects[number] { continue }
    var signs = Set<Text>()
    for sign in positions(fault.shows) {
      if @has_check[number][sign] { _ = signs.add(@question(number, sign)) }
    }

    var sometimes = Map<Text, Text>()
    for sign in fault.sometimes() {
      if @has_check[number][sign] { sometimes[@question(number, sign)] = "c{sign}" }
    }

    model.faults.push(Fault { name: "Fault  {at}", signs, sometimes, remedy: fault.remedy.words })
  }

  model
}

// Returns the path of each value inside this one, and this one's JSON with a null there.
fn with_each_null(value: json.Node) -> List<(Text, Text)> {
  parts: List<(Text, Text, json.Node)> = match value.value() {
    :object(members) =>
      members.map(member => (".{member.name}", json.quote(member.name) + ":", member.value))
    :list(items) => {
      all = items.list()
      List.filled_by(all.size, at => ("[{at}]", "", all[at]))
    }
    else => []
  }

  (opening, closing) = if value.value() is :list(_) { ("[", "]") } else { ("\{", "}") }
  var written = parts.map(((_, label, part)) => label + part.json()), spoiled = List<(Text, Text)>()
  for at, (step, label, part) in parts {
    for (rest, inner) in [("", "null")] + with_each_null(part) {
      written[at] = label + inner
      spoiled.push((step + rest, opening + written.join(",") + closing))
    }

    written[at] = label + part.json()
  }

  spoiled
}

test "each model gets its own checks and faults, in the table's order" {
  wax = Check { question: "Any wax?", difficulty: 5 }
  silent = Check { question: "Silent?", difficulty: 1 }
  filter = Fault { name: "Filter", signs: Set.of(["Any wax?", "Silent?"]), remedy: "New filter." }
  battery = Fault { name: "Battery", signs: Set.of(["Silent?"]), remedy: "New battery." }
  expect read(sample) == [
    Model { name: "Pebble", checks: [wax, silent], faults: [filter, battery] },
    Model {
      name: "Halo",
      checks: [silent],
      faults: [Fault { ..filter, signs: Set.of(["Silent?"]) }],
    },
  ]
}

test "a damaged table is read or refused, and never panics" (position: u16, new_byte: u8?) {
  var source = copy sample.bytes
  at = Int(position) % source.size
  if new_byte is some(byte) { source[at] = byte } else { source.truncate(at) }
  _ = read(source) catch _ { return }
}

test "every model gets just what the table lists for it, word for word" (plan: Plan) {
  expect read(plan.source()) == List.filled_by(4, number => plan.model(number))
}

test "a null is refused wherever it is, and its field is named" (plan: Plan) {
  source = Plan { ..plan, faults: plan.faults.first_items(2) }.source()
  for (path, spoiled) in with_each_null(json.parse(source).root()) {
    expect read(spoiled) fails Mistake { message: "\"{path.trim_prefix(".")}\": is null" }
  }
}

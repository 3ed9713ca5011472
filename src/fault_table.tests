const sample = """
  \{"checks": [
    \{"name": "wax", "question": "Any wax?", "difficulty": 5},
    \{"name": "silent", "question": "Silent?", "difficulty": 1}],
  "models": [
    \{"name": "Pebble", "checks": ["silent", "wax"]},
    \{"name": "Halo", "checks": ["silent"]}],
  "faults": [
    \{"name": "Filter", "signs": ["wax", "silent"], "remedy": "New filter."},
    \{"name": "Battery", "signs": ["silent"], "remedy": "New battery.", "models": ["Pebble"]}]}
  """

type Edit =
  | text(before: Text, after: Text)            // changes a name, question or remedy everywhere
  | field(row: Text, name: Text, value: Text)  // adds a field, in JSON, to the row of this name
  | raw(before: Text, after: Text)             // changes the JSON itself

// Returns the sample with these edits, made in order. Each has to find what it changes.
fn edited(edits: [Edit]) -> Text {
  var source = copy sample
  for change in edits {
    (found, put) = match change {
      :text(before, after) => (json.quote(before), json.quote(after))
      :field(row, name, value) =>
        ("\"name\": \"{row}\"", "\"name\": \"{row}\", \"{name}\": {value}")
      :raw(before, after) => (copy before, copy after)
    }

    expect source.contains(found)
    source = source.replace(found, put)
  }

  source
}

// Each kind of text that has to be one line, with an example and where that first appears.
table LineField | text: Str     | path: Str {
  check         | "silent"      | "checks[1].name"
  question      | "Any wax?"    | "checks[0].question"
  model         | "Halo"        | "models[1].name"
  fault         | "Battery"     | "faults[1].name"
  remedy        | "New filter." | "faults[0].remedy"
}

fn LineField.message(self) -> Text {
  "\"{@path}\": must be one line of visible text, with no space at either end"
}

test "each model gets its own checks and faults, in the table's order" {
  wax = Check { question: "Any wax?", difficulty: 5 }
  silent = Check { question: "Silent?", difficulty: 1 }
  filter = Fault { name: "Filter", signs: Set.of(["Any wax?", "Silent?"]), remedy: "New filter." }
  battery = Fault { name: "Battery", signs: Set.of(["Silent?"]), remedy: "New battery." }
  expect read(sample) == [
    Model { name: "Pebble", checks: [wax, silent], faults: [filter, battery] },
    Model {
      name: "Halo",
      checks: [silent],
      faults: [Fault { ..filter, signs: Set.of(["Silent?"]) }],
    },
  ]
}

test "nothing is listed twice, even in another case or spacing" {
  expect read(edited([:text("Silent?", "any  WAX?")])) fails Mistake {
    message: `the question "any  WAX?" is listed twice`,
  }

  expect read(edited([:raw(`"name": "silent"`, `"name": "wax"`)])) fails Mistake {
    message: `the check "wax" is listed twice`,
  }

  expect read(edited([:text("Halo", "pebble")])) fails Mistake {
    message: `the model "pebble" is listed twice`,
  }

  expect read(edited([:text("Battery", "Filter")])) fails Mistake {
    message: `the fault "Filter" is listed twice`,
  }
}

test "a question can't be repeated by adding or dropping a space" {
  again = each("Any wax ?", "Anywax?", "Any\u{a0}wax?")
  expect read(edited([:text("Silent?", again)])) fails Mistake {
    message: "the question \"{again}\" is listed twice",
  }
}

test "a question can't be repeated by adding a character that isn't seen" {
  again = each("Any wax?\u{200b}", "\u{feff}Any wax?", "Any w\u{ad}ax?")
  expect read(edited([:text("Silent?", again)])) fails Mistake {
    message: "the question \"{again}\" is listed twice",
  }
}

test "a question can't be repeated with a curly apostrophe" {
  again = "Is it true that it won’t start?"
  source = edited([:text("Any wax?", "Is it true that it won't start?"), :text("Silent?", again)])
  expect read(source) fails Mistake { message: "the question \"{again}\" is listed twice" }
}

test "a mark counts only if it's directly between two digits from 0 to 9" {
  for (first, second) in [("Is it 1.5?", "Is it 15?"), ("Is it 1.5?", "Is it 1,5?")] {
    expect read(edited([:text("Any wax?", first), :text("Silent?", second)])) succeeds
  }

  for (first, second) in [("15", each("1. 5", "1..5", ".15", "15.")), ("Is it ١.٥?", "Is it ١٥?")] {
    expect read(edited([:text("Any wax?", first), :text("Silent?", second)])) fails Mistake { .. }
  }
}

test "a blank beside a mark that counts doesn't make a new question" {
  again = each("Is it 1. 5?", "Is it 1\u{200b}.5?", "Is it 1.\u{ad}5")
  source = edited([:text("Any wax?", "Is it 1.5?"), :text("Silent?", again)])
  expect read(source) fails Mistake { .. }
}

test "a question or a remedy that would be printed as a blank is refused" {
  field = each(LineField.question, :remedy)
  expect read(edited([:text(field.text, "\u{200b}")])) fails Mistake { message: field.message() }
}

// Any of the characters that Unicode says leave no mark. The range is drawn first, so that the
// longest doesn't crowd out the others.
data Blank { is_space: Bool, range: u8, offset: u16 }

fn Blank.char(self) -> Char {
  property = if @is_space { "White_Space" } else { "Default_Ignorable_Code_Point" }
  ends = unicode.property_ranges(property) else panic("Unicode has this property")
  at = Int(@range) % (ends.size / 2) * 2
  code = ends[at] + Int(@offset) % (ends[at + 1] - ends[at] + 1)
  Char.of(u32(code)) else panic("no surrogate has this property")
}

// The checks, questions, models and faults each have a second name, which is free to change.
table Renamed | first: Str | second: Str {
  check       | "wax"      | "silent"
  question    | "Any wax?" | "Silent?"
  model       | "Pebble"   | "Halo"
  fault       | "Filter"   | "Battery"
}

test "only a character that's seen makes a new name or question" (
  renamed: Renamed,
  blanks: List<(u8, Blank)>,
) {
  var chars = renamed.first.char_list()
  for (at, blank) in blanks { chars.insert(Int(at) % (chars.size + 1), blank.char()) }
  again = chars.map(char => "{char}").join("")
  expect read(edited([:text(renamed.second, again)])) fails Mistake { .. }

  if is_line(again) {
    expect read(edited([:text(renamed.second, again + each("2", "+", "é", "耳"))])) succeeds
  }
}

test "every name, question and remedy has a character that's seen" (blanks: List<Blank>) {
  field = each("silent", "Silent?", "Halo", "Battery", "New filter.")
  unseen = blanks.map(blank => "{blank.char()}").join("")
  expect read(edited([:text(field, unseen)])) fails Mistake { .. }
}

const silent_marks = ".,;:?!'\"‘’“”".char_list()

// One wording, to be generated with marks and blanks around its words. The gaps in `places` have a
// digit on each side.
data Spelling { gaps: [Gap; 8], is_shouted: Bool }
const places = [2, 3, 6]
type Gap = List<Filler> where it.size <= 2
type Filler = mark(MarkNumber) | space | unseen
type MarkNumber = Int where 0 <= it < 12

fn Spelling.text(self) -> Text {
  var text = ""
  for at, word in ["", "Set", "0", "9", "5", "or", "2", "3"] {
    text.add(if @is_shouted { word.upper_ascii() } else { word })
    for filler in @gaps[at] {
      text.push_char(match filler {
        :mark(number) => silent_marks[number]
        :space => ' '
        :unseen => '\u{200b}'
      })
    }
  }

  text.trim()
}

fn lone_mark(gap: [Filler]) -> Int? {
  if gap is [:mark(number)] { number } else { none }
}

fn Spelling.sounds_like(self, other: Spelling) -> Bool {
  places.all(at => is_ignored(@gaps[at], other.gaps[at]))
}

// A mark counts if it's alone between the digits, but blanks never make a difference by themselves.
fn is_ignored(own: [Filler], others: [Filler]) -> Bool {
  lone_mark(own) == lone_mark(others)
    or lone_mark(own.filter(filler => filler is :mark(_)))
      == lone_mark(others.filter(filler => filler is :mark(_)))
}

test "two spellings of a question are refused if they sound the same, and only then" (
  first: Spelling,
  second: Spelling,
) {
  source = edited([:text("Any wax?", first.text()), :text("Silent?", second.text())])
  if first.sounds_like(second) {
    expect read(source) fails Mistake {
      message: "the question \"{second.text()}\" is listed twice",
    }
  } else {
    expect read(source) succeeds
  }
}

test "two spellings of a remedy are refused if they sound the same, and only then" (
  first: Spelling,
  second: Spelling,
) {
  same = edited([:text("New filter.", first.text()), :text("New battery.", first.text())])
  expect read(same) succeeds

  source = edited([:text("New filter.", first.text()), :text("New battery.", second.text())])
  if first.sounds_like(second) and first.text() != second.text() {
    expect read(source) fails Mistake {
      message: "the remedies \"{first.text()}\" and \"{second.text()}\" sound the same",
    }
  } else {
    expect read(source) succeeds
  }
}

test "remedies that sound the same are refused even on different models" {
  source = edited([:text("New filter.", "New battery"), :field("Filter", "models", `["Halo"]`)])
  expect read(source) fails Mistake {
    message: `the remedies "New battery" and "New battery." sound the same`,
  }
}

test "the referral is a remedy of every table" {
  expect read(edited([:text("New filter.", "Refer the caller to a specialist")])) fails Mistake {
    message: `the remedies "Refer the caller to a specialist." and "Refer the caller to a specialist" sound the same`,
  }

  expect read(edited([:text("New filter.", "Refer the caller to a specialist.")])) succeeds
}

test "any other mistake is reported before remedies that sound the same" {
  source = edited([:text("New filter.", "New battery"), :raw(`["Pebble"]`, `["Peble"]`)])
  expect read(source) fails Mistake { message: `fault "Battery" names the unknown model "Peble"` }
}

test "just twelve marks are ignored in a question, and none in a name" {
  renamed = each(Renamed.check, :model, :fault)
  for code in 0x21..0x2028 {
    if code is not 0x21..=0x7e | 0xae..=0xbf | 0x2010..=0x2027 { continue }
    char = Char.of(u32(code)) else panic("none of these is a surrogate")
    if silent_marks.has(char) {
      expect read(edited([:text("Silent?", "Any{char} wax?")])) fails Mistake { .. }
    } else {
      expect read(edited([:text("Silent?", "Any{char} wax?")])) succeeds
    }

    expect read(edited([:text(renamed.second, "{renamed.first}{char}")])) succeeds
  }
}

test "case is ignored in any alphabet, and so is how an accent was typed" {
  again = each("écho", "E\u{301}cho")
  expect read(edited([:text("Filter", "Écho"), :text("Battery", again)])) fails Mistake {
    message: "the fault \"{again}\" is listed twice",
  }
}

test "a misspelled name is refused" {
  expect read(edited([:raw(`"wax"]`, `"wux"]`)])) fails Mistake {
    message: `model "Pebble" names the unknown check "wux"`,
  }

  expect read(edited([:raw(`["wax"`, `["wux"`)])) fails Mistake {
    message: `fault "Filter" names the unknown check "wux"`,
  }

  expect read(edited([:raw(`["Pebble"]`, `["Peble"]`)])) fails Mistake {
    message: `fault "Battery" names the unknown model "Peble"`,
  }

  expect read(edited([:raw(`"models": ["P`, `"model": ["P`)])) fails Mistake {
    message: `"faults[1]": line 9: model isn't allowed here. Did you mean models?`,
  }
}

test "an empty list of signs that show sometimes changes nothing, and nor does a repeat" {
  expect read(edited([:field("Battery", "sometimes", "[]")])) == read(sample)

  once = edited([:field("Battery", "sometimes", `["wax"]`)])
  repeated = edited([:field("Battery", "sometimes", json.encode(List.filled(7, "wax")))])
  expect read(repeated) == read(once)
}

test "a sign that shows sometimes is a known check that doesn't always show" {
  expect read(edited([:field("Battery", "sometimes", `["silent", "wux"]`)])) fails Mistake {
    message: `fault "Battery" names the unknown check "wux"`,
  }

  expect read(edited([:field("Battery", "sometimes", `["wax", "silent"]`)])) fails Mistake {
    message: `fault "Battery" shows the check "silent" both always and sometimes`,
  }

  no_list = each(`"wax"`, "[1]", "null")
  expect read(edited([:field("Battery", "sometimes", no_list)])) fails Mistake { .. }
}

test "an empty wording changes nothing, and nor does a check's usual question" {
  wording = each(`{}`, `{"wax": "Any wax?"}`)
  expect read(edited([:field("Pebble", "wording", wording)])) == read(sample)
}

test "a model may use the words of a check that it lacks, and that check's signs don't count" {
  signs = each(`["wax"]`, `[], "sometimes": ["wax"]`)
  wording = `{"silent": "Any wax?"}`
  halo = read(edited([:field("Halo", "wording", wording), :raw(`["wax", "silent"]`, signs)]))[1]
  expect halo.checks == [Check { question: "Any wax?", difficulty: 1 }]
  expect halo.faults == [Fault { name: "Filter", signs: Set(), remedy: "New filter." }]
}

test "a wording is for known checks that the model has" {
  unknown = `{"wax": "Wax?", "Silent": "Quiet?"}`
  expect read(edited([:field("Halo", "wording", unknown)])) fails Mistake {
    message: `model "Halo" names the unknown check "Silent"`,
  }

  lacking = `{"silent": "Quiet?", "wax": "Any wax?"}`
  expect read(edited([:field("Halo", "wording", lacking)])) fails Mistake {
    message: `model "Halo" has wording for the check "wax", which it doesn't have`,
  }

  mistyped = each("null", "[]", `"Quiet?"`, `{"silent": null}`)
  expect read(edited([:field("Halo", "wording", mistyped)])) fails Mistake { .. }
}

test "a wording names a check just once, however that's escaped" {
  again = each(`"silent": "Quiet?"`, `"silent": "Hushed?"`, `"\u0073ilent": "Hushed?"`)
  wording = "\{\"silent\": \"Quiet?\", {again}}"
  expect read(edited([:field("Halo", "wording", wording)])) fails Mistake {
    message: `"models[1].wording.silent": appears twice`,
  }
}

// A character of a name, and whether the table spells it with \u.
data Letter { char: Char, is_escaped: Bool }

fn Letter.written(self) -> Text {
  code = Int(@char)
  if not @is_escaped {
    return json.quote("{@char}").trim_prefix(`"`).trim_suffix(`"`)
  }

  if code < 0x10000 { return "\\u{code.hex(4)}" }
  "\\u{(0xd7c0 + code / 0x400).hex(4)}\\u{(0xdc00 + code % 0x400).hex(4)}"
}

table Flaw | value: Str       | reason: Str {
  spaced   | `"Quiet? "`      | "must be one line of visible text, with no space at either end"
  blank    | `null`           | "is null"
  number   | `1`              | "must be a string"
  nested   | `{"a": ["b"]}`   | "must be a string"
  half     | `"Quiet\ud83d?"` | "has half of a surrogate pair"
  repeated | `"Quiet?"`       | "appears twice"
}

test "every mistake in a wording has the whole name, however it's spelled" (letters: List<Letter>) {
  tail = each("", `\",:.{}[]*`.repeat(20))
  name = letters.map(letter => "{letter.char}").join("") + tail
  key = `"` + letters.map(letter => letter.written()).join("") + json.quote(tail)[1..]
  expect read(edited([:field("Halo", "wording", "\{{key}: \"Quiet?\"}")])) fails Mistake {
    message: "model \"Halo\" names the unknown check \"{name}\"",
  }

  for flaw in Flaw.all {
    earlier = json.quote(if flaw is :repeated { name } else { "{name}2" })
    source = edited([:field("Halo", "wording", "\{{earlier}: \"Hushed?\",{key}:{flaw.value}}")])
    for spelled in [source, "\u{feff}" + source.replace(`"wording": {`, `"w\u006frding": {`)] {
      expect read(spelled) fails Mistake { message: "\"models[1].wording.{name}\": {flaw.reason}" }
    }
  }
}

test "a model's own question is one visible line, like any other" {
  text = each("", " a", "a\u{a0}", "a\nYes: go to 2", "a\u{2028}b", "\u{200b}")
  wording = json.object().put("silent", text).finish()
  expect read(edited([:field("Halo", "wording", wording)])) fails Mistake {
    message: `"models[1].wording.silent": must be one line of visible text, with no space at either end`,
  }
}

test "a model's own question can't sound like another that it has" {
  (wording, again) = each(
    (`{"wax": "Silent?"}`, "Silent?"),
    (`{"silent": "any  WAX"}`, "any  WAX"),
    (`{"silent": "Quiet?", "wax": "Quiet!"}`, "Quiet?"),
  )

  expect read(edited([:field("Pebble", "wording", wording)])) fails Mistake {
    message: "the question \"{again}\" is listed twice for model \"Pebble\"",
  }
}

test "a model's own question may sound like one that its callers never hear" {
  wording = each(
    `{"wax": "any wax"}`,
    `{"wax": "Silent?", "silent": "Quiet?"}`,
    `{"wax": "Silent?", "silent": "Any wax?"}`,
  )

  expect read(edited([:field("Pebble", "wording", wording)])) succeeds
}

test "two spellings in a wording are refused if they sound the same, and only then" (
  first: Spelling,
  second: Spelling,
) {
  wording = json.object().put("wax", first.text()).put("silent", second.text()).finish()
  if first.sounds_like(second) {
    expect read(edited([:field("Pebble", "wording", wording)])) fails Mistake { .. }
  } else {
    expect read(edited([:field("Pebble", "wording", wording)])) succeeds
  }
}

test "a fault needs a model, and so does the table" {
  expect read(edited([:raw(`["Pebble"]`, "[]")])) fails Mistake {
    message: `fault "Battery" has an empty list of models`,
  }

  expect read(`{"checks": [], "models": [], "faults": []}`) fails Mistake {
    message: "there are no models",
  }
}

test "text that wouldn't fit on a line of the deck is refused" {
  escaped = each("", " a", `a\u00a0`, `a\nYes: go to 2`, `a\rb`, `a\u0085b`, `a\u2028b`)
  field = each(LineField.all)
  expect read(edited([:raw(field.text, escaped)])) fails Mistake { message: field.message() }
}

test "a line has no control character or line break, and no space of any kind at either end" {
  for code in 0..=0x3000 {
    char = Char.of(u32(code)) else panic("surrogates come later")
    is_barred = code is 0..=0x1f | 0x7f..=0x9f | 0x2028 | 0x2029
    is_space = code is 0x20 | 0xa0 | 0x1680 | 0x2000..=0x200a | 0x202f | 0x205f | 0x3000
    expect is_line("a{char}b") == not is_barred
    expect is_line("{char}b") == not (is_barred or is_space)
    expect is_line("a{char}") == not (is_barred or is_space)
  }
}

test "a damaged table is read or refused, and never panics" (position: u16, new_byte: u8?) {
  var source = copy sample.bytes
  at = Int(position) % source.size
  if new_byte is some(byte) { source[at] = byte } else { source.truncate(at) }
  _ = read(source) catch _ { return }
}

// A table to be generated, with four checks and four models. It names things by their positions,
// so what a model should get is known without looking up any name.
data Plan {
  difficulties: [Int; 4],
  has_check: [[Bool; 4]; 4],
  rewords: [[Bool; 4]; 4],
  faults: List<PlannedFault>,
}

data PlannedFault { shows: [Bool; 4], may_show: [Bool; 4], affects: [Bool; 4], remedy: Phrase }

fn PlannedFault.sometimes(self) -> List<Int> { positions(@may_show).filter(at => not @shows[at]) }

// Any tidying of the text would change one of these.
table Phrase | words: Str {
  plain      | "Dry it."
  spaced     | "Dry  it out."
  lower      | "dry them"
  quoted     | "Say \"Écho\" \\ e\u{301}\u{a0}№\u{2003}1."
}

fn question_at(at: Int) -> Line { "{Phrase.all[at].words} {at}?" }
fn model_at(at: Int) -> Line { "{Phrase.all[at].words} {at}" }

fn own_question(model: Int, check: Int) -> Line { "{Phrase.all[model].words} Own {check}?" }

fn Plan.question(self, model: Int, check: Int) -> Line {
  if @rewords[model][check] { own_question(model, check) } else { question_at(check) }
}

fn positions(chosen: [Bool; 4]) -> List<Int> { [0, 1, 2, 3].filter(at => chosen[at]) }

// The names are listed backward and then forward, as neither order nor repeats should matter.
fn check_names(chosen: [Int]) -> List<Text> {
  names = chosen.map(at => "c{at}")
  names.reversed() + names
}

fn Plan.source(self) -> Text {
  json.encode(Table {
    checks: List.filled_by(4, at => CheckRow {
      name: "c{at}",
      question: question_at(at),
      difficulty: @difficulties[at],
    }),
    models: List.filled_by(4, at => ModelRow {
      name: model_at(at),
      checks: check_names(positions(@has_check[at])),
      wording: Map.of(
        positions(@has_check[at]).filter(check => @rewords[at][check]).reversed(),
        check => ("c{check}", own_question(at, check)),
      ),
    }),
    faults: List.filled_by(@faults.size, at => {
      listed: List<Text> = positions(@faults[at].affects).map(model => model_at(model))
      FaultRow {
        name: "Fault  {at}",
        signs: check_names(positions(@faults[at].shows)),
        sometimes: check_names(@faults[at].sometimes()),
        remedy: @faults[at].remedy.words,
        models: if listed.is_empty() { none } else { listed },
      }
    }),
  })
}

fn Plan.model(self, number: Size) -> Model {
  var model = Model { name: model_at(number), checks: [], faults: [] }
  for at in positions(@has_check[number]) {
    model.checks.push(Check { question: @question(number, at), difficulty: @difficulties[at] })
  }

  for at, fault in @faults {
    if fault.affects.has(true) and not fault.affects[number] { continue }
    var signs = Set<Text>()
    for sign in positions(fault.shows) {
      if @has_check[number][sign] { _ = signs.add(@question(number, sign)) }
    }

    var sometimes = Map<Text, Text>()
    for sign in fault.sometimes() {
      if @has_check[number][sign] { sometimes[@question(number, sign)] = "c{sign}" }
    }

    model.faults.push(Fault { name: "Fault  {at}", signs, sometimes, remedy: fault.remedy.words })
  }

  model
}

test "every model gets just what the table lists for it, word for word" (plan: Plan) {
  expect read(plan.source()) == List.filled_by(4, number => plan.model(number))
}

// Returns the path of each value inside this one, and this one's JSON with a null there.
fn with_each_null(value: json.Node) -> List<(Text, Text)> {
  parts: List<(Text, Text, json.Node)> = match value.value() {
    :object(members) =>
      members.map(member => (".{member.name}", json.quote(member.name) + ":", member.value))
    :list(items) => {
      all = items.list()
      List.filled_by(all.size, at => ("[{at}]", "", all[at]))
    }
    else => []
  }

  (opening, closing) = if value.value() is :list(_) { ("[", "]") } else { ("\{", "}") }
  var written = parts.map(((_, label, part)) => label + part.json()), spoiled = List<(Text, Text)>()
  for at, (step, label, part) in parts {
    for (rest, inner) in [("", "null")] + with_each_null(part) {
      written[at] = label + inner
      spoiled.push((step + rest, opening + written.join(",") + closing))
    }

    written[at] = label + part.json()
  }

  spoiled
}

test "a null is refused wherever it is, and its field is named" (plan: Plan) {
  source = Plan { ..plan, faults: plan.faults.first_items(2) }.source()
  for (path, spoiled) in with_each_null(json.parse(source).root()) {
    expect read(spoiled) fails Mistake { message: "\"{path.trim_prefix(".")}\": is null" }
  }
}

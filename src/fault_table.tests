const sample = """
  \{"checks": [
    \{"name": "wax", "question": "Any wax?", "difficulty": 5},
    \{"name": "silent", "question": "Silent?", "difficulty": 1}],
  "models": [
    \{"name": "Pebble", "checks": ["silent", "wax"]},
    \{"name": "Halo", "checks": ["silent"]}],
  "faults": [
    \{"name": "Filter", "signs": ["wax", "silent"], "remedy": "New filter."},
    \{"name": "Battery", "signs": ["silent"], "remedy": "New battery.", "models": ["Pebble"]}]}
  """

test "each model gets its own checks and faults, in the table's order" {
  wax = Check { question: "Any wax?", difficulty: 5 }
  silent = Check { question: "Silent?", difficulty: 1 }
  filter = Fault { name: "Filter", signs: Set.of(["Any wax?", "Silent?"]), remedy: "New filter." }
  battery = Fault { name: "Battery", signs: Set.of(["Silent?"]), remedy: "New battery." }
  expect read(sample) == [
    Model { name: "Pebble", checks: [wax, silent], faults: [filter, battery] },
    Model {
      name: "Halo",
      checks: [silent],
      faults: [Fault { ..filter, signs: Set.of(["Silent?"]) }],
    },
  ]
}

fn mistake_after(before: Str, after: Str) -> Text {
  _ = read(sample.replace(before, after)) catch e { return e.message }
  "no mistake"
}

test "nothing is listed twice, even in another case or spacing" {
  expect mistake_after("Silent?", "any  WAX?") == `the question "any  WAX?" is listed twice`
  expect mistake_after(`"name": "silent"`, `"name": "wax"`) == `the check "wax" is listed twice`
  expect mistake_after("Halo", "pebble") == `the model "pebble" is listed twice`
  expect mistake_after("Battery", "Filter") == `the fault "Filter" is listed twice`
}

test "a question can't be repeated by adding or dropping a space" {
  again = each("Any wax ?", "Anywax?", "Any\u{a0}wax?")
  expect mistake_after("Silent?", again) == "the question \"{again}\" is listed twice"
}

test "a question can't be repeated by adding a character that isn't seen" {
  again = each("Any wax?\u{200b}", "\u{feff}Any wax?", "Any w\u{ad}ax?")
  expect mistake_after("Silent?", again) == "the question \"{again}\" is listed twice"
}

test "a question can't be repeated with a curly apostrophe" {
  again = "Is it true that it won’t start?"
  source = sample.replace("Any wax?", "Is it true that it won't start?").replace("Silent?", again)
  expect read(source) fails Mistake { message: "the question \"{again}\" is listed twice" }
}

test "a mark counts only if it's directly between two digits from 0 to 9" {
  questions = ("Any wax?", "Silent?")
  expect read_with_both(questions, "Is it 1.5?", each("Is it 15?", "Is it 1,5?")) succeeds
  expect read_with_both(questions, "15", each("1. 5", "1..5", ".15", "15.")) fails Mistake { .. }
  expect read_with_both(questions, "Is it ١.٥?", "Is it ١٥?") fails Mistake { .. }
}

test "a blank beside a mark that counts doesn't make a new question" {
  again = each("Is it 1. 5?", "Is it 1\u{200b}.5?", "Is it 1.\u{ad}5")
  expect read_with_both(("Any wax?", "Silent?"), "Is it 1.5?", again) fails Mistake { .. }
}

test "a question or a remedy that would be printed as a blank is refused" {
  expect mistake_after(each("Any wax?", "New filter."), "\u{200b}").contains("must be one line")
}

// Any of the characters that Unicode says leave no mark. The range is drawn first, so that the
// longest doesn't crowd out the others.
data Blank { is_space: Bool, range: u8, offset: u16 }

fn Blank.char(self) -> Char {
  property = if @is_space { "White_Space" } else { "Default_Ignorable_Code_Point" }
  ends = unicode.property_ranges(property) else panic("Unicode has this property")
  at = Int(@range) % (ends.size / 2) * 2
  code = ends[at] + Int(@offset) % (ends[at + 1] - ends[at] + 1)
  Char.of(u32(code)) else panic("no surrogate has this property")
}

// The checks, questions, models and faults each have a second name, which is free to change.
table Renamed | first: Str | second: Str {
  check       | "wax"      | "silent"
  question    | "Any wax?" | "Silent?"
  model       | "Pebble"   | "Halo"
  fault       | "Filter"   | "Battery"
}

fn read_with(before: Str, after: Text) -> List<Model> {
  read(sample.replace(json.encode(before), json.encode(after)))
}

test "only a character that's seen makes a new name or question" (
  renamed: Renamed,
  blanks: List<(u8, Blank)>,
) {
  var chars = renamed.first.char_list()
  for (at, blank) in blanks { chars.insert(Int(at) % (chars.size + 1), blank.char()) }
  again = chars.map(char => "{char}").join("")
  expect read_with(renamed.second, again) fails Mistake { .. }

  if is_line(again) {
    expect read_with(renamed.second, again + each("2", "+", "é", "耳")) succeeds
  }
}

test "every name, question and remedy has a character that's seen" (blanks: List<Blank>) {
  field = each("silent", "Silent?", "Halo", "Battery", "New filter.")
  expect read_with(field, blanks.map(blank => "{blank.char()}").join("")) fails Mistake { .. }
}

const silent_marks = ".,;:?!'\"‘’“”".char_list()

// One wording, to be generated with marks and blanks around its words. The gaps in `places` have a
// digit on each side.
data Spelling { gaps: [Gap; 8], is_shouted: Bool }
const places = [2, 3, 6]
type Gap = List<Filler> where it.size <= 2
type Filler = mark(MarkNumber) | space | unseen
type MarkNumber = Int where 0 <= it < 12

fn Spelling.text(self) -> Text {
  var text = ""
  for at, word in ["", "Set", "0", "9", "5", "or", "2", "3"] {
    text.add(if @is_shouted { word.upper_ascii() } else { word })
    for filler in @gaps[at] {
      text.push_char(match filler {
        :mark(number) => silent_marks[number]
        :space => ' '
        :unseen => '\u{200b}'
      })
    }
  }

  text.trim()
}

fn lone_mark(gap: [Filler]) -> Int? {
  if gap is [:mark(number)] { number } else { none }
}

fn Spelling.sounds_like(self, other: Spelling) -> Bool {
  places.all(at => is_ignored(@gaps[at], other.gaps[at]))
}

// A mark counts if it's alone between the digits, but blanks never make a difference by themselves.
fn is_ignored(own: [Filler], others: [Filler]) -> Bool {
  lone_mark(own) == lone_mark(others)
    or lone_mark(own.filter(filler => filler is :mark(_)))
      == lone_mark(others.filter(filler => filler is :mark(_)))
}

fn read_with_both(fields: (Str, Str), first: Text, second: Text) -> List<Model> {
  source = sample.replace(json.encode(fields.0), json.encode(first))
  read(source.replace(json.encode(fields.1), json.encode(second)))
}

test "two spellings of a question are refused if they sound the same, and only then" (
  first: Spelling,
  second: Spelling,
) {
  questions = ("Any wax?", "Silent?")
  if first.sounds_like(second) {
    expect read_with_both(questions, first.text(), second.text()) fails Mistake {
      message: "the question \"{second.text()}\" is listed twice",
    }
  } else {
    expect read_with_both(questions, first.text(), second.text()) succeeds
  }
}

test "two spellings of a remedy are refused if they sound the same, and only then" (
  first: Spelling,
  second: Spelling,
) {
  remedies = ("New filter.", "New battery.")
  expect read_with_both(remedies, first.text(), first.text()) succeeds
  if first.sounds_like(second) and first.text() != second.text() {
    expect read_with_both(remedies, first.text(), second.text()) fails Mistake {
      message: "the remedies \"{first.text()}\" and \"{second.text()}\" sound the same",
    }
  } else {
    expect read_with_both(remedies, first.text(), second.text()) succeeds
  }
}

test "remedies that sound the same are refused even on different models" {
  source = sample.replace(`"New filter."`, `"New battery", "models": ["Halo"]`)
  expect read(source) fails Mistake {
    message: `the remedies "New battery" and "New battery." sound the same`,
  }
}

test "the referral is a remedy of every table" {
  expect mistake_after("New filter.", "Refer the caller to a specialist")
    == `the remedies "Refer the caller to a specialist." and "Refer the caller to a specialist" sound the same`
  expect read_with("New filter.", "Refer the caller to a specialist.") succeeds
}

test "any other mistake is reported before remedies that sound the same" {
  source = sample.replace("New filter.", "New battery").replace(`["Pebble"]`, `["Peble"]`)
  expect read(source) fails Mistake { message: `fault "Battery" names the unknown model "Peble"` }
}

test "just twelve marks are ignored in a question, and none in a name" {
  renamed = each(Renamed.check, :model, :fault)
  for code in 0x21..0x2028 {
    if code is not 0x21..=0x7e | 0xae..=0xbf | 0x2010..=0x2027 { continue }
    char = Char.of(u32(code)) else panic("none of these is a surrogate")
    if silent_marks.has(char) {
      expect read_with("Silent?", "Any{char} wax?") fails Mistake { .. }
    } else {
      expect read_with("Silent?", "Any{char} wax?") succeeds
    }

    expect read_with(renamed.second, "{renamed.first}{char}") succeeds
  }
}

test "case is ignored in any alphabet, and so is how an accent was typed" {
  again = each("écho", "E\u{301}cho")
  expect read(sample.replace("Filter", "Écho").replace("Battery", again)) fails Mistake {
    message: "the fault \"{again}\" is listed twice",
  }
}

test "a misspelled name is refused" {
  expect mistake_after(`"wax"]`, `"wux"]`) == `model "Pebble" names the unknown check "wux"`
  expect mistake_after(`["wax"`, `["wux"`) == `fault "Filter" names the unknown check "wux"`
  expect mistake_after(`["Pebble"]`, `["Peble"]`)
    == `fault "Battery" names the unknown model "Peble"`
  expect mistake_after(`"models": ["P`, `"model": ["P`)
    == `"faults[1]": line 9: model isn't allowed here. Did you mean models?`
}

fn with_sometimes(list: Str) -> Text {
  sample.replace(`"signs": ["silent"]`, `"signs": ["silent"], "sometimes": ` + list)
}

test "an empty list of signs that show sometimes changes nothing, and nor does a repeat" {
  expect read(with_sometimes("[]")) == read(sample)
  expect read(with_sometimes(json.encode(List.filled(7, "wax")))) == read(with_sometimes(`["wax"]`))
}

test "a sign that shows sometimes is a known check that doesn't always show" {
  expect read(with_sometimes(`["silent", "wux"]`)) fails Mistake {
    message: `fault "Battery" names the unknown check "wux"`,
  }

  expect read(with_sometimes(`["wax", "silent"]`)) fails Mistake {
    message: `fault "Battery" shows the check "silent" both always and sometimes`,
  }

  expect read(with_sometimes(each(`"wax"`, "[1]", "null"))) fails Mistake { .. }
}

// The Pebble has both checks, and the Halo has only "silent".
fn with_wording(model: Str, wording: Str) -> Text {
  sample.replace("\"name\": \"{model}\"", "\"name\": \"{model}\", \"wording\": {wording}")
}

test "an empty wording changes nothing, and nor does a check's usual question" {
  expect read(with_wording("Pebble", each(`{}`, `{"wax": "Any wax?"}`))) == read(sample)
}

test "a model may use the words of a check that it lacks, and that check's signs don't count" {
  signs = each(`["wax"]`, `[], "sometimes": ["wax"]`)
  halo = read(with_wording("Halo", `{"silent": "Any wax?"}`).replace(`["wax", "silent"]`, signs))[1]
  expect halo.checks == [Check { question: "Any wax?", difficulty: 1 }]
  expect halo.faults == [Fault { name: "Filter", signs: Set(), remedy: "New filter." }]
}

test "a wording is for known checks that the model has" {
  expect read(with_wording("Halo", `{"wax": "Wax?", "Silent": "Quiet?"}`)) fails Mistake {
    message: `model "Halo" names the unknown check "Silent"`,
  }

  expect read(with_wording("Halo", `{"silent": "Quiet?", "wax": "Any wax?"}`)) fails Mistake {
    message: `model "Halo" has wording for the check "wax", which it doesn't have`,
  }

  expect read(
    with_wording("Halo", each("null", "[]", `"Quiet?"`, `{"silent": null}`))
  ) fails Mistake { .. }
}

test "a wording names a check just once, however that's escaped" {
  again = each(`"silent": "Quiet?"`, `"silent": "Hushed?"`)
  expect read(with_wording("Halo", "\{\"silent\": \"Quiet?\", {again}}")) fails Mistake {
    message: `"models[1].wording.silent": appears twice`,
  }

  expect read(
    with_wording("Halo", `{"silent": "Quiet?", "\u0073ilent": "Hushed?"}`)
  ) fails Mistake { message: `"models[1].wording.silent": appears twice` }
}

// A character of a name, and whether the table spells it with \u.
data Letter { char: Char, is_escaped: Bool }

fn Letter.written(self) -> Text {
  code = Int(@char)
  if not @is_escaped {
    return json.quote("{@char}").trim_prefix(`"`).trim_suffix(`"`)
  }

  if code < 0x10000 { return "\\u{code.hex(4)}" }
  "\\u{(0xd7c0 + code / 0x400).hex(4)}\\u{(0xdc00 + code % 0x400).hex(4)}"
}

table Flaw | value: Str       | reason: Str {
  spaced   | `"Quiet? "`      | "must be one line of visible text, with no space at either end"
  blank    | `null`           | "is null"
  number   | `1`              | "must be a string"
  nested   | `{"a": ["b"]}`   | "must be a string"
  half     | `"Quiet\ud83d?"` | "has half of a surrogate pair"
  repeated | `"Quiet?"`       | "appears twice"
}

test "every mistake in a wording has the whole name, however it's spelled" (letters: List<Letter>) {
  tail = each("", `\",:.{}[]*`.repeat(20))
  name = letters.map(letter => "{letter.char}").join("") + tail
  key = `"` + letters.map(letter => letter.written()).join("") + json.quote(tail)[1..]
  expect read(with_wording("Halo", "\{{key}: \"Quiet?\"}")) fails Mistake {
    message: "model \"Halo\" names the unknown check \"{name}\"",
  }

  for flaw in Flaw.all {
    earlier = json.quote(if flaw is :repeated { name } else { "{name}2" })
    source = with_wording("Halo", "\{{earlier}: \"Hushed?\",{key}:{flaw.value}}")
    for spelled in [source, "\u{feff}" + source.replace(`"wording": {`, `"w\u006frding": {`)] {
      expect read(spelled) fails Mistake { message: "\"models[1].wording.{name}\": {flaw.reason}" }
    }
  }
}

test "a model's own question is one visible line, like any other" {
  text = each("", " a", "a\u{a0}", "a\nYes: go to 2", "a\u{2028}b", "\u{200b}")
  expect read(with_wording("Halo", json.object().put("silent", text).finish())) fails Mistake {
    message: `"models[1].wording.silent": must be one line of visible text, with no space at either end`,
  }
}

test "a model's own question can't sound like another that it has" {
  (wording, again) = each(
    (`{"wax": "Silent?"}`, "Silent?"),
    (`{"silent": "any  WAX"}`, "any  WAX"),
    (`{"silent": "Quiet?", "wax": "Quiet!"}`, "Quiet?"),
  )

  expect read(with_wording("Pebble", wording)) fails Mistake {
    message: "the question \"{again}\" is listed twice for model \"Pebble\"",
  }
}

test "a model's own question may sound like one that its callers never hear" {
  wording = each(
    `{"wax": "any wax"}`,
    `{"wax": "Silent?", "silent": "Quiet?"}`,
    `{"wax": "Silent?", "silent": "Any wax?"}`,
  )

  expect read(with_wording("Pebble", wording)) succeeds
}

test "two spellings in a wording are refused if they sound the same, and only then" (
  first: Spelling,
  second: Spelling,
) {
  wording = json.object().put("wax", first.text()).put("silent", second.text()).finish()
  if first.sounds_like(second) {
    expect read(with_wording("Pebble", wording)) fails Mistake { .. }
  } else {
    expect read(with_wording("Pebble", wording)) succeeds
  }
}

test "a fault needs a model, and so does the table" {
  expect mistake_after(`["Pebble"]`, "[]") == `fault "Battery" has an empty list of models`
  expect read(`{"checks": [], "models": [], "faults": []}`) fails Mistake {
    message: "there are no models",
  }
}

test "text that wouldn't fit on a line of the deck is refused" {
  text = each("", " a", `a\u00a0`, `a\nYes: go to 2`, `a\rb`, `a\u0085b`, `a\u2028b`)
  field = each("Any wax?", "Halo", "New filter.", "Battery", "silent")
  expect mistake_after(field, text).contains("must be one line")
}

test "a line has no control character or line break, and no space of any kind at either end" {
  for code in 0..=0x3000 {
    char = Char.of(u32(code)) else panic("surrogates come later")
    is_barred = code is 0..=0x1f | 0x7f..=0x9f | 0x2028 | 0x2029
    is_space = code is 0x20 | 0xa0 | 0x1680 | 0x2000..=0x200a | 0x202f | 0x205f | 0x3000
    expect is_line("a{char}b") == not is_barred
    expect is_line("{char}b") == not (is_barred or is_space)
    expect is_line("a{char}") == not (is_barred or is_space)
  }
}

test "a damaged table is read or refused, and never panics" (position: u16, new_byte: u8?) {
  var source = copy sample.bytes
  at = Int(position) % source.size
  if new_byte is some(byte) { source[at] = byte } else { source.truncate(at) }
  _ = read(source) catch _ { return }
}

// A table to be generated, with four checks and four models. It names things by their positions,
// so what a model should get is known without looking up any name.
data Plan {
  difficulties: [Int; 4],
  has_check: [[Bool; 4]; 4],
  rewords: [[Bool; 4]; 4],
  faults: List<PlannedFault>,
}

data PlannedFault { shows: [Bool; 4], may_show: [Bool; 4], affects: [Bool; 4], remedy: Phrase }

fn PlannedFault.sometimes(self) -> List<Int> { positions(@may_show).filter(at => not @shows[at]) }

// Any tidying of the text would change one of these.
table Phrase | words: Str {
  plain      | "Dry it."
  spaced     | "Dry  it out."
  lower      | "dry them"
  quoted     | "Say \"Écho\" \\ e\u{301}\u{a0}№\u{2003}1."
}

fn question_at(at: Int) -> Line { "{Phrase.all[at].words} {at}?" }
fn model_at(at: Int) -> Line { "{Phrase.all[at].words} {at}" }

fn own_question(model: Int, check: Int) -> Line { "{Phrase.all[model].words} Own {check}?" }

fn Plan.question(self, model: Int, check: Int) -> Line {
  if @rewords[model][check] { own_question(model, check) } else { question_at(check) }
}

fn positions(chosen: [Bool; 4]) -> List<Int> { [0, 1, 2, 3].filter(at => chosen[at]) }

// The names are listed backward and then forward, as neither order nor repeats should matter.
fn check_names(chosen: [Int]) -> List<Text> {
  names = chosen.map(at => "c{at}")
  names.reversed() + names
}

fn Plan.source(self) -> Text {
  json.encode(Table {
    checks: List.filled_by(4, at => CheckRow {
      name: "c{at}",
      question: question_at(at),
      difficulty: @difficulties[at],
    }),
    models: List.filled_by(4, at => ModelRow {
      name: model_at(at),
      checks: check_names(positions(@has_check[at])),
      wording: Map.of(
        positions(@has_check[at]).filter(check => @rewords[at][check]).reversed(),
        check => ("c{check}", own_question(at, check)),
      ),
    }),
    faults: List.filled_by(@faults.size, at => {
      listed: List<Text> = positions(@faults[at].affects).map(model => model_at(model))
      FaultRow {
        name: "Fault  {at}",
        signs: check_names(positions(@faults[at].shows)),
        sometimes: check_names(@faults[at].sometimes()),
        remedy: @faults[at].remedy.words,
        models: if listed.is_empty() { none } else { listed },
      }
    }),
  })
}

fn Plan.model(self, number: Size) -> Model {
  var model = Model { name: model_at(number), checks: [], faults: [] }
  for at in positions(@has_check[number]) {
    model.checks.push(Check { question: @question(number, at), difficulty: @difficulties[at] })
  }

  for at, fault in @faults {
    if fault.affects.has(true) and not fault.affects[number] { continue }
    var signs = Set<Text>()
    for sign in positions(fault.shows) {
      if @has_check[number][sign] { _ = signs.add(@question(number, sign)) }
    }

    var sometimes = Map<Text, Text>()
    for sign in fault.sometimes() {
      if @has_check[number][sign] { sometimes[@question(number, sign)] = "c{sign}" }
    }

    model.faults.push(Fault { name: "Fault  {at}", signs, sometimes, remedy: fault.remedy.words })
  }

  model
}

test "every model gets just what the table lists for it, word for word" (plan: Plan) {
  expect read(plan.source()) == List.filled_by(4, number => plan.model(number))
}

// Returns the path of each value inside this one, and this one's JSON with a null there.
fn with_each_null(value: json.Node) -> List<(Text, Text)> {
  parts: List<(Text, Text, json.Node)> = match value.value() {
    :object(members) =>
      members.map(member => (".{member.name}", json.quote(member.name) + ":", member.value))
    :list(items) => {
      all = items.list()
      List.filled_by(all.size, at => ("[{at}]", "", all[at]))
    }
    else => []
  }

  (opening, closing) = if value.value() is :list(_) { ("[", "]") } else { ("\{", "}") }
  var written = parts.map(((_, label, part)) => label + part.json()), spoiled = List<(Text, Text)>()
  for at, (step, label, part) in parts {
    for (rest, inner) in [("", "null")] + with_each_null(part) {
      written[at] = label + inner
      spoiled.push((step + rest, opening + written.join(",") + closing))
    }

    written[at] = label + part.json()
  }

  spoiled
}

test "a null is refused wherever it is, and its field is named" (plan: Plan) {
  source = Plan { ..plan, faults: plan.faults.first_items(2) }.source()
  for (path, spoiled) in with_each_null(json.parse(source).root()) {
    expect read(spoiled) fails Mistake { message: "\"{path.trim_prefix(".")}\": is null" }
  }
}

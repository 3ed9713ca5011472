// Small models for the tests, in which each question is one letter.
import ./models { Check, Fault, Model, Signs }

pub fn signs(letters: Str) -> Signs { Set.of(letters.char_list().map(letter => "{letter}")) }

fn named(shown: Signs) -> Map<Text, Text> {
  Map.of(shown.keys(), question => (question, question.upper_ascii()))
}

// `model("a1 b5", "ab:clean -:wait")` has checks a and b, of difficulty 1 and 5. One fault shows
// both signs and has the remedy "clean", and the other shows neither. In "a?bc:dry", b and c show
// only sometimes, and those checks are named B and C.
pub fn model(checks: Str, faults: Str, name: Str = "M") -> Model {
  Model {
    name,
    checks: checks.words().map(word => Check {
      question: word[..1],
      difficulty: word[1..].to_int() else panic("a letter is followed by a number"),
    }),
    faults: faults.words().map(word => {
      (letters, some(remedy)) = word.cut(':') else panic("a fault has a remedy")
      (always_shown, sometimes) = letters.trim_prefix("-").cut('?')
      Fault {
        name: word,
        signs: signs(always_shown),
        sometimes: named(signs(sometimes else "")),
        remedy,
      }
    }),
  }
}

// A model to be generated. It has few checks, difficulties and remedies, so that they often clash.
pub data Sketch { difficulties: [Level?; 5], faults: List<SketchedFault> }
pub data SketchedFault { answers: [Bool; 5], sometimes: Letters, remedy: Remedy }
pub type Letter = Int where 0 <= it < 5
pub type Letters = List<Letter> where it.size <= 3
pub type Level = Int where 1 <= it <= 3

pub table Remedy | words: Str {
  dry            | "dry"
  clean          | "clean"
  charge         | "charge"
  refit          | "refit"
  refer          | "Refer the caller to a specialist."
}

pub const questions: List<Text> = ["a", "b", "c", "d", "e"]

pub fn Sketch.model(self, name: Str = "M") -> Model {
  var model = Model { name, checks: [], faults: [] }
  for at, question in questions {
    if @difficulties[at] is some(difficulty) { model.checks.push(Check { question, difficulty }) }
  }

  for number, fault in @faults {
    sometimes = Set.of(fault.sometimes.map(letter => questions[letter]))
    model.faults.push(Fault {
      name: "fault {number}",
      signs: signs_of(fault.answers).difference(sometimes),
      sometimes: named(sometimes),
      remedy: fault.remedy.words,
    })
  }

  model
}

// The same model, but each fault has just one way.
pub fn Sketch.steady_model(self) -> Model {
  faults = @faults.map(fault => SketchedFault { ..fault, sometimes: [] })
  Sketch { ..self, faults }.model()
}

// Every set of answers that a caller could give to the model's checks.
pub fn every_caller(device: Model) -> List<Signs> {
  List.filled_by(1 << device.checks.size, number => {
    var shown = Set<Text>()
    for bit, check in device.checks {
      if ((number >> bit) & 1) == 1 { _ = shown.add(check.question) }
    }

    shown
  })
}

// The positions of the faults whose callers could give these answers, by README.md's words.
pub fn faults_showing(device: Model, shown: Signs) -> List<Size> {
  List.filled_by(device.faults.size, at => Size(at)).filter(at => device.checks.all(check => {
    fault = device.faults[at]
    fault.sometimes.has(check.question)
      or shown.has(check.question) == fault.signs.has(check.question)
  }))
}

pub fn signs_of(answers: [Bool; 5]) -> Signs {
  var shown = Set<Text>()
  for at, question in questions {
    if answers[at] { _ = shown.add(question) }
  }

  shown
}

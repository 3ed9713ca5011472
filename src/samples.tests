// Small models for the tests, in which each question is one letter.
import ./models { Check, Fault, Model, Signs }

pub fn signs(letters: Str) -> Signs { Set.of(letters.char_list().map(letter => "{letter}")) }

// `model("a1 b5", "ab:clean -:wait")` has checks a and b, of difficulty 1 and 5. One fault shows
// both signs and has the remedy "clean", and the other shows neither.
pub fn model(checks: Str, faults: Str, name: Str = "M") -> Model {
  Model {
    name,
    checks: checks.words().map(word => Check {
      question: word[..1],
      difficulty: word[1..].to_int() else panic("a letter is followed by a number"),
    }),
    faults: faults.words().map(word => {
      (letters, some(remedy)) = word.cut(':') else panic("a fault has a remedy")
      Fault { name: word, signs: signs(letters.trim_prefix("-")), remedy }
    }),
  }
}

// A model to be generated. It has few checks, difficulties and remedies, so that they often clash.
pub data Sketch { difficulties: [Level?; 5], faults: List<([Bool; 5], Remedy)> }
pub type Level = Int where 1 <= it <= 3

pub table Remedy | words: Str {
  dry            | "dry"
  clean          | "clean"
  charge         | "charge"
  refit          | "refit"
  refer          | "Refer the caller to a specialist."
}

pub const questions: List<Text> = ["a", "b", "c", "d", "e"]

pub fn Sketch.model(self, name: Str = "M") -> Model {
  var model = Model { name, checks: [], faults: [] }
  for at, question in questions {
    if @difficulties[at] is some(difficulty) { model.checks.push(Check { question, difficulty }) }
  }

  for number, (answers, remedy) in @faults {
    model.faults.push(Fault {
      name: "fault {number}",
      signs: signs_of(answers),
      remedy: remedy.words,
    })
  }

  model
}

pub fn signs_of(answers: [Bool; 5]) -> Signs {
  var shown = Set<Text>()
  for at, question in questions {
    if answers[at] { _ = shown.add(question) }
  }

  shown
}

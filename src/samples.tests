// Small models for the tests, in which each question is one letter.
import ./models { Check, Fault, Model, Signs }

pub fn signs(letters: Str) -> Signs { Set.of(letters.char_list().map(letter => "{letter}")) }

// `model("a1 b5", "ab:clean -:wait")` has checks a and b, of difficulty 1 and 5. One fault shows
// both signs and has the remedy "clean", and the other shows neither.
pub fn model(checks: Str, faults: Str, name: Str = "M") -> Model {
  Model {
    name,
    checks: checks.words().map(word => Check {
      question: word[..1],
      difficulty: word[1..].to_int() else panic("a letter is followed by a number"),
    }),
    faults: faults.words().map(word => {
      (letters, some(remedy)) = word.cut(':') else panic("a fault has a remedy")
      Fault { name: word, signs: signs(letters.trim_prefix("-")), remedy }
    }),
  }
}

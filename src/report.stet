// Tells the deck's author what happened when each fault was walked through the old reader.
import unicode
import ./models { Model }
import ./old_reader { Call }

// `calls` has a call for each of each model's cases.
pub fn text(models: [Model], calls: [List<Call>]) -> Text {
  List.filled_by(models.size, at => section(models[at], calls[at])).join("\n")
}

fn section(model: Model, calls: [Call]) -> Text {
  referred = calls.count(call => call.remedy is none)
  heading = "{model.name}: {calls.size.with_noun("fault", "faults")}, {referred} to a specialist\n"
  if calls.is_empty() { return heading }

  difficulties = Map.of(model.checks, check => (check.question, check.difficulty))
  var rows: List<List<Text>> = [["Fault", "Path", "Hardest", "Ending"]]
  for at, case in model.cases() {
    call = calls[at]
    rows.push([
      model.faults[case.fault].name,
      call.numbers.map(number => "{number}").join(" > "),
      hardest(call, difficulties),
      call.remedy else why_referred(model, case.fault, case.look_alike),
    ])
  }

  heading + unicode.format_table(rows, [:left, :left, :right, :left])
}

fn hardest(call: Call, difficulties: Map<Text, Int>) -> Text {
  asked = call.questions.map(question => difficulties.get(question) else panic("calls are checked"))
  if asked.max() is some(difficulty) { "{difficulty}" } else { "-" }
}

// A fault with no look-alike is referred because its own remedy says so.
fn why_referred(model: Model, at: Size, look_alike: Size?) -> Text {
  other = look_alike else return model.faults[at].remedy
  "Specialist: can't be told from \"{model.faults[other].name}\""
}

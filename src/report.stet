// Tells the deck's author what happened when each fault was walked through the old reader.
import unicode
import ./models { Fault, Model }
import ./old_reader { Call }
import ./rehearsal { Rehearsal, Walk }

pub fn text(rehearsals: [Rehearsal]) -> Text {
  rehearsals.map(rehearsal => section(rehearsal.model, rehearsal.walks)).join("\n")
}

fn section(model: Model, walks: [Walk]) -> Text {
  by_fault = walks.chunks_by(walk => walk.way.fault)
  if by_fault.is_empty() { return heading(model, by_fault) }

  difficulties = Map.of(model.checks, check => (check.question, check.difficulty))
  var rows: List<List<Text>> = [["Fault", "Path", "Hardest", "Ending"]]
  for at, fault in model.faults {
    in_order = by_fault[at].sorted_by(walk => turns(walk, fault))
    for on_path in in_order.chunks_by(walk => walk.call.numbers) {
      call = on_path[0].call
      look_alike = on_path.filter_map(walk => walk.way.look_alike).min()
      rows.push([
        label(on_path[0], fault),
        call.numbers.map(number => "{number}").join(" > "),
        hardest(call, difficulties),
        call.remedy else why_referred(model, at, look_alike),
      ])
    }
  }

  heading(model, by_fault) + unicode.format_table(rows, [:left, :left, :right, :left])
}

fn heading(model: Model, by_fault: [[Walk]]) -> Text {
  referred = by_fault.count(walks => walks.all(walk => walk.call.remedy is none))
  sometimes = by_fault.count(walks => walks.any(walk => walk.call.remedy is none)) - referred
  more = if sometimes > 0 { ", {sometimes} more sometimes" } else { "" }
  "{model.name}: {by_fault.size.with_noun("fault", "faults")}, {referred} to a specialist{more}\n"
}

// The names of the fault's `sometimes` checks that were asked, in order, each with its answer.
fn answers_on(walk: Walk, fault: Fault) -> List<(Text, Bool)> {
  walk.call.questions.filter_map(question => {
    fault.sometimes.get(question).map(name => (copy name, walk.way.signs.has(question)))
  })
}

// A fault's paths part only at its `sometimes` checks, and the yes sorts first.
fn turns(walk: Walk, fault: Fault) -> List<Bool> {
  answers_on(walk, fault).map(((_, is_yes)) => not is_yes)
}

fn label(walk: Walk, fault: Fault) -> Text {
  answers =
    answers_on(walk, fault).map(((name, is_yes)) => "{name}: {if is_yes { "yes" } else { "no" }}")
  if answers.is_empty() { fault.name } else { "{fault.name} ({answers.join(", ")})" }
}

fn hardest(call: Call, difficulties: Map<Text, Int>) -> Text {
  asked = call.questions.map(question => difficulties.get(question) else panic("calls are checked"))
  if asked.max() is some(difficulty) { "{difficulty}" } else { "-" }
}

// A row with no look-alike is referred because the fault's own remedy says so.
fn why_referred(model: Model, at: Size, look_alike: Size?) -> Text {
  other = look_alike else return model.faults[at].remedy
  "Specialist: can't be told from \"{model.faults[other].name}\""
}

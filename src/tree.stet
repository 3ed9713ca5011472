// Arranges one model's questions in a tree, with the easy ones first.
import ./choice
import ./models { Case, Check, Ending, Model }

pub type Tree = end(Ending) | ask(check: Check, yes: Tree, no: Tree)

pub fn for_model(model: Model) -> Tree { grow(model.checks, model.cases()) }

// Returns the tree for callers who are known to have one of these cases.
fn grow(checks: [Check], cases: [Case]) -> Tree {
  first = cases.first() else return :end(:specialist)
  if cases.all(case => case.ending == first.ending) { return :end(first.ending) }

  // A check that's been asked no longer splits the cases that are left, so it isn't asked again.
  useful = checks.filter(check => splits(check, cases))
  easiest = useful.min_by(check => check.difficulty) else panic("look-alikes have the same ending")
  check = useful[choice.best_check(useful, easiest.difficulty, cases)]
  yes = grow(useful, cases.filter(case => case.signs.has(check.question)))
  no = grow(useful, cases.filter(case => not case.signs.has(check.question)))

  // There's no point in asking if the same thing happens after either answer.
  if yes == no { yes } else { :ask(check, yes, no) }
}

fn splits(check: Check, cases: [Case]) -> Bool {
  cases.any(case => case.signs.has(check.question))
    and cases.any(case => not case.signs.has(check.question))
}

// Arranges one model's questions in a tree, with the easy ones first.
import ./choice
import ./models { Case, Check, Ending, Model, Signs, are_cases_of, is_case_of }
import ./rules {
  alike_below, answer_alike, are_available, can_show, due_ending, is_easiest_first,
  needs_difficulty, never_repeats,
}

pub type Tree = end(Ending) | ask(check: Check, yes: Tree, no: Tree)

// The checks that a caller with these signs is asked for, in order.
pub spec fn Tree.asked(self, signs: Signs) -> [Check] {
  match self {
    :end(_) => []
    :ask(check, yes, no) => [check]
      + if signs.has(check.question) { yes.asked(signs) } else { no.asked(signs) }
  }
}

// The checks on all of its paths.
pub spec fn Tree.checks(self) -> [Check] {
  match self {
    :end(_) => []
    :ask(check, yes, no) => [check] + yes.checks() + no.checks()
  }
}

pub spec fn Tree.ending(self, signs: Signs) -> Ending {
  match self {
    :end(ending) => ending
    :ask(check, yes, no) => if signs.has(check.question) {
      yes.ending(signs)
    } else {
      no.ending(signs)
    }
  }
}

// These hold for every caller, whatever they answer, and even if their fault isn't listed.
pub spec fn Tree.asks_fairly(self, model: Model) -> Bool {
  every signs: Signs {
    asked = @asked(signs)
    never_repeats(asked) and are_available(model.checks, asked) and is_easiest_first(asked)
  }
}

// However a listed fault shows, it reaches its ending, by checks that are no harder than it needs.
pub spec fn Tree.settles_faults(self, model: Model) -> Bool {
  every at, fault in model.faults {
    every signs: Signs {
      if can_show(model.checks, fault, signs) { settles(self, model, at, signs) }
    }
  }
}

spec fn settles(tree: Tree, model: Model, at: Int, signs: Signs) -> Bool {
  require 0 <= at < model.faults.size

  tree.ending(signs) == due_ending(model, at, signs)
    and every check in tree.asked(signs) { needs_difficulty(model, at, signs, check.difficulty) }
}

// The two callers are asked the same questions, give the same answers and get the same ending.
spec fn Tree.share_a_path(self, first: Signs, second: Signs) -> Bool {
  match self {
    :end(_) => true
    :ask(check, yes, no) => first.has(check.question) == second.has(check.question)
      and if first.has(check.question) {
        yes.share_a_path(first, second)
      } else {
        no.share_a_path(first, second)
      }
  }
}

// A caller whose fault isn't listed takes the path of one that is, so walking the listed faults'
// ways tries every path. If none is listed, everyone goes straight to a specialist.
pub spec fn Tree.has_only_listed_paths(self, model: Model) -> Bool {
  if model.faults.size == 0 { return self == :end(:specialist) }
  every signs: Signs {
    any fault in model.faults {
      any way: Signs {
        can_show(model.checks, fault, way) and @share_a_path(signs, way)
      }
    }
  }
}

// Every caller gets the specialist, or the remedy of one of the model's faults.
pub spec fn Tree.has_only_due_endings(self, model: Model) -> Bool {
  every signs: Signs {
    if @ending(signs) is :remedy(remedy) {
      any fault in model.faults { fault.remedy == remedy }
    }
  }
}

// No question has the same thing after either answer.
pub spec fn Tree.every_answer_matters(self) -> Bool {
  match self {
    :end(_) => true
    :ask(_, yes, no) => yes != no and yes.every_answer_matters() and no.every_answer_matters()
  }
}

pub fn for_model(model: Model) -> Tree {
  claim result.asks_fairly(model)
  claim result.settles_faults(model)
  claim result.has_only_listed_paths(model)
  claim result.every_answer_matters()
  claim are_available(model.checks, result.checks())

  cases = model.cases()
  tree = grow(model.checks, cases)
  proof cases_stand_for_callers(tree, model, cases)
  tree
}

// Another case needs a different ending, and no check below this difficulty tells the two apart.
spec fn has_rival(checks: [Check], cases: [Case], case: Case, difficulty: Int) -> Bool {
  any rival in cases {
    rival.ending != case.ending and alike_below(difficulty, checks, rival.signs, case.signs)
  }
}

spec fn asks_only_as_needed(tree: Tree, checks: [Check], cases: [Case], case: Case) -> Bool {
  every check in tree.asked(case.signs) { has_rival(checks, cases, case, check.difficulty) }
}

// Returns the tree for callers who are known to have one of these cases.
fn grow(checks: [Check], cases: [Case]) -> Tree {
  claim every signs: Signs {
    every check in result.asked(signs) { checks.has(check) and splits(check, cases) }
  }

  claim every signs: Signs { never_repeats(result.asked(signs)) }
  claim every signs: Signs { is_easiest_first(result.asked(signs)) }
  claim every case in cases { result.ending(case.signs) == case.ending }
  claim every case in cases { asks_only_as_needed(result, checks, cases, case) }
  claim result.every_answer_matters()
  claim are_available(checks, result.checks())
  claim if cases.size == 0 {
    result == :end(:specialist)
  } else {
    every signs: Signs {
      any case in cases { result.share_a_path(signs, case.signs) }
    }
  }

  first = cases.first() else return :end(:specialist)
  if cases.all(case => case.ending == first.ending) { return :end(first.ending) }

  // A check that's been asked no longer splits the cases that are left, so it isn't asked again.
  useful = checks.filter(check => splits(check, cases))
  easiest = useful.min_by(check => check.difficulty) else panic("look-alikes have the same ending")
  check = useful[choice.best_check(useful, easiest.difficulty, cases)]
  yes_cases = cases.filter(case => case.signs.has(check.question))
  no_cases = cases.filter(case => not case.signs.has(check.question))
  yes = grow(useful, yes_cases)
  no = grow(useful, no_cases)

  proof easiest_is_needed(checks, cases, check.difficulty)
  proof rivals_remain(checks, useful, cases, yes_cases, yes)
  proof rivals_remain(checks, useful, cases, no_cases, no)

  // There's no point in asking if the same thing happens after either answer.
  if yes == no { yes } else { :ask(check, yes, no) }
}

fn splits(check: Check, cases: [Case]) -> Bool {
  cases.any(case => case.signs.has(check.question))
    and cases.any(case => not case.signs.has(check.question))
}

// If no easier check splits the cases, any two with different endings are each other's rivals.
proof fn easiest_is_needed(checks: [Check], cases: [Case], difficulty: Int) {
  require any case in cases { case.ending != cases[0].ending }
  require every check in checks { check.difficulty >= difficulty or not splits(check, cases) }
  claim every case in cases { has_rival(checks, cases, case, difficulty) }
}

// A rival within one side is a rival among all the cases, as they agree on the dropped checks.
proof fn rivals_remain(checks: [Check], useful: [Check], cases: [Case], side: [Case], tree: Tree) {
  require every check in checks { useful.has(check) or not splits(check, cases) }
  require every case in side {
    any same in cases { identical(same, case) }
  }

  require every case in side { asks_only_as_needed(tree, useful, side, case) }
  claim every case in side { asks_only_as_needed(tree, checks, cases, case) }
}

// Whoever has a listed fault answers like one of the cases, and so is treated like it.
proof fn cases_stand_for_callers(tree: Tree, model: Model, cases: [Case]) {
  require are_cases_of(model, cases)
  require every signs: Signs { are_available(model.checks, tree.asked(signs)) }
  require every case in cases { tree.ending(case.signs) == case.ending }
  require every case in cases { asks_only_as_needed(tree, model.checks, cases, case) }
  claim tree.settles_faults(model)

  prove every case in cases {
    every signs: Signs {
      if answer_alike(model.checks, case.signs, signs) { settles(tree, model, case.fault, signs) }
    }
  } by {
    case_stands_for_caller(tree, model, cases, case, signs)
  }
}

proof fn case_stands_for_caller(tree: Tree, model: Model, cases: [Case], case: Case, signs: Signs) {
  require every other in cases { is_case_of(model, other) }
  require is_case_of(model, case)
  require are_available(model.checks, tree.asked(case.signs))
  require tree.ending(case.signs) == case.ending
  require asks_only_as_needed(tree, model.checks, cases, case)
  claim if answer_alike(model.checks, case.signs, signs) { settles(tree, model, case.fault, signs) }

  if answer_alike(model.checks, case.signs, signs) {
    alike_callers_get_one_call(tree, model.checks, case.signs, signs)
    prove due_ending(model, case.fault, signs) == case.ending
  }
}

proof fn alike_callers_get_one_call(tree: Tree, checks: [Check], first: Signs, second: Signs) {
  require answer_alike(checks, first, second) and are_available(checks, tree.asked(first))
  claim tree.asked(first) == tree.asked(second) and tree.ending(first) == tree.ending(second)

  if tree is :ask(check, yes, no) {
    alike_callers_get_one_call(
      if first.has(check.question) { yes } else { no },
      checks,
      first,
      second,
    )
  }
}

pub proof fn endings_are_due(tree: Tree, model: Model) {
  require tree.settles_faults(model) and tree.has_only_listed_paths(model)
  claim tree.has_only_due_endings(model)

  prove every signs: Signs {
    every way: Signs {
      if tree.share_a_path(signs, way) { tree.ending(signs) == tree.ending(way) }
    }
  } by {
    one_path_has_one_ending(tree, signs, way)
  }
}

proof fn one_path_has_one_ending(tree: Tree, first: Signs, second: Signs) {
  claim if tree.share_a_path(first, second) { tree.ending(first) == tree.ending(second) }
}

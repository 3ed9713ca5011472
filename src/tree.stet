// Arranges one model's questions in a tree, with the easy ones first.
import ./choice
import ./models { Check, Ending, Model, Signs }
import ./ways { ModelWays, Way, are_ways_of, is_way_of }
import ./rules {
  alike_below, answer_alike, are_available, can_show, due_ending, is_easiest_first,
  needs_difficulty, never_repeats,
}

pub type Tree = end(Ending) | ask(check: Check, yes: Tree, no: Tree)

// The checks that a caller with these signs is asked for, in order.
pub spec fn Tree.asked(self, signs: Signs) -> [Check] {
  match self {
    :end(_) => []
    :ask(check, yes, no) => [check]
      + if signs.has(check.question) { yes.asked(signs) } else { no.asked(signs) }
  }
}

// The checks on all of its paths.
pub spec fn Tree.checks(self) -> [Check] {
  match self {
    :end(_) => []
    :ask(check, yes, no) => [check] + yes.checks() + no.checks()
  }
}

pub spec fn Tree.ending(self, signs: Signs) -> Ending {
  match self {
    :end(ending) => ending
    :ask(check, yes, no) => if signs.has(check.question) {
      yes.ending(signs)
    } else {
      no.ending(signs)
    }
  }
}

// These hold for every caller, whatever they answer, and even if their fault isn't listed.
pub spec fn Tree.asks_fairly(self, model: Model) -> Bool {
  every signs: Signs {
    asked = @asked(signs)
    never_repeats(asked) and are_available(model.checks, asked) and is_easiest_first(asked)
  }
}

// However a listed fault shows, it reaches its ending, by checks that are no harder than it needs.
pub spec fn Tree.settles_faults(self, model: Model) -> Bool {
  every at, fault in model.faults {
    every signs: Signs {
      if can_show(model.checks, fault, signs) { settles(self, model, at, signs) }
    }
  }
}

spec fn settles(tree: Tree, model: Model, at: Int, signs: Signs) -> Bool {
  require 0 <= at < model.faults.size

  tree.ending(signs) == due_ending(model, at, signs)
    and every check in tree.asked(signs) { needs_difficulty(model, at, signs, check.difficulty) }
}

// The two callers are asked the same questions, give the same answers and get the same ending.
spec fn Tree.share_a_path(self, first: Signs, second: Signs) -> Bool {
  match self {
    :end(_) => true
    :ask(check, yes, no) => first.has(check.question) == second.has(check.question)
      and if first.has(check.question) {
        yes.share_a_path(first, second)
      } else {
        no.share_a_path(first, second)
      }
  }
}

// A caller whose fault isn't listed takes the path of one that is, so walking the listed faults'
// ways tries every path. If none is listed, everyone goes straight to a specialist.
pub spec fn Tree.has_only_listed_paths(self, model: Model) -> Bool {
  if model.faults.size == 0 { return self == :end(:specialist) }
  every signs: Signs {
    any fault in model.faults {
      any shown: Signs {
        can_show(model.checks, fault, shown) and @share_a_path(signs, shown)
      }
    }
  }
}

// Every caller gets the specialist, or the remedy of one of the model's faults.
pub spec fn Tree.has_only_due_endings(self, model: Model) -> Bool {
  every signs: Signs {
    if @ending(signs) is :remedy(remedy) {
      any fault in model.faults { fault.remedy == remedy }
    }
  }
}

// No question has the same thing after either answer.
pub spec fn Tree.every_answer_matters(self) -> Bool {
  match self {
    :end(_) => true
    :ask(_, yes, no) => yes != no and yes.every_answer_matters() and no.every_answer_matters()
  }
}

pub fn for_model(listed: ModelWays) -> Tree {
  claim result.asks_fairly(listed.model)
  claim result.settles_faults(listed.model)
  claim result.has_only_listed_paths(listed.model)
  claim result.every_answer_matters()
  claim are_available(listed.model.checks, result.checks())

  tree = grow(listed.model.checks, listed.ways)
  proof ways_stand_for_callers(tree, listed.model, listed.ways)
  tree
}

// Another way needs a different ending, and no check below this difficulty tells the two apart.
spec fn has_rival(checks: [Check], ways: [Way], way: Way, difficulty: Int) -> Bool {
  any rival in ways {
    rival.ending != way.ending and alike_below(difficulty, checks, rival.signs, way.signs)
  }
}

spec fn asks_only_as_needed(tree: Tree, checks: [Check], ways: [Way], way: Way) -> Bool {
  every check in tree.asked(way.signs) { has_rival(checks, ways, way, check.difficulty) }
}

// Returns the tree for callers who are known to have one of these ways.
fn grow(checks: [Check], ways: [Way]) -> Tree {
  claim every signs: Signs {
    every check in result.asked(signs) { checks.has(check) and splits(check, ways) }
  }

  claim every signs: Signs { never_repeats(result.asked(signs)) }
  claim every signs: Signs { is_easiest_first(result.asked(signs)) }
  claim every way in ways { result.ending(way.signs) == way.ending }
  claim every way in ways { asks_only_as_needed(result, checks, ways, way) }
  claim result.every_answer_matters()
  claim are_available(checks, result.checks())
  claim if ways.size == 0 {
    result == :end(:specialist)
  } else {
    every signs: Signs {
      any way in ways { result.share_a_path(signs, way.signs) }
    }
  }

  first = ways.first() else return :end(:specialist)
  if ways.all(way => way.ending == first.ending) { return :end(first.ending) }

  // A check that's been asked no longer splits the ways that are left, so it isn't asked again.
  useful = checks.filter(check => splits(check, ways))
  easiest = useful.min_by(check => check.difficulty) else panic("look-alikes have the same ending")
  check = useful[choice.best_check(useful, easiest.difficulty, ways)]
  yes_ways = ways.filter(way => way.signs.has(check.question))
  no_ways = ways.filter(way => not way.signs.has(check.question))
  yes = grow(useful, yes_ways)
  no = grow(useful, no_ways)

  proof easiest_is_needed(checks, ways, check.difficulty)
  proof rivals_remain(checks, useful, ways, yes_ways, yes)
  proof rivals_remain(checks, useful, ways, no_ways, no)

  // There's no point in asking if the same thing happens after either answer.
  if yes == no { yes } else { :ask(check, yes, no) }
}

fn splits(check: Check, ways: [Way]) -> Bool {
  ways.any(way => way.signs.has(check.question))
    and ways.any(way => not way.signs.has(check.question))
}

// If no easier check splits the ways, any two with different endings are each other's rivals.
proof fn easiest_is_needed(checks: [Check], ways: [Way], difficulty: Int) {
  require any way in ways { way.ending != ways[0].ending }
  require every check in checks { check.difficulty >= difficulty or not splits(check, ways) }
  claim every way in ways { has_rival(checks, ways, way, difficulty) }
}

// A rival within one side is a rival among all the ways, as they agree on the dropped checks.
proof fn rivals_remain(checks: [Check], useful: [Check], ways: [Way], side: [Way], tree: Tree) {
  require every check in checks { useful.has(check) or not splits(check, ways) }
  require every way in side {
    any same in ways { identical(same, way) }
  }

  require every way in side { asks_only_as_needed(tree, useful, side, way) }
  claim every way in side { asks_only_as_needed(tree, checks, ways, way) }
}

// Whoever has a listed fault answers like one of the ways, and so is treated like it.
proof fn ways_stand_for_callers(tree: Tree, model: Model, ways: [Way]) {
  require are_ways_of(model, ways)
  require every signs: Signs { are_available(model.checks, tree.asked(signs)) }
  require every way in ways { tree.ending(way.signs) == way.ending }
  require every way in ways { asks_only_as_needed(tree, model.checks, ways, way) }
  claim tree.settles_faults(model)

  prove every way in ways {
    every signs: Signs {
      if answer_alike(model.checks, way.signs, signs) { settles(tree, model, way.fault, signs) }
    }
  } by {
    way_stands_for_caller(tree, model, ways, way, signs)
  }
}

proof fn way_stands_for_caller(tree: Tree, model: Model, ways: [Way], way: Way, signs: Signs) {
  require every other in ways { is_way_of(model, other) }
  require is_way_of(model, way)
  require are_available(model.checks, tree.asked(way.signs))
  require tree.ending(way.signs) == way.ending
  require asks_only_as_needed(tree, model.checks, ways, way)
  claim if answer_alike(model.checks, way.signs, signs) { settles(tree, model, way.fault, signs) }

  if answer_alike(model.checks, way.signs, signs) {
    alike_callers_get_one_call(tree, model.checks, way.signs, signs)
    prove due_ending(model, way.fault, signs) == way.ending
  }
}

proof fn alike_callers_get_one_call(tree: Tree, checks: [Check], first: Signs, second: Signs) {
  require answer_alike(checks, first, second) and are_available(checks, tree.asked(first))
  claim tree.asked(first) == tree.asked(second) and tree.ending(first) == tree.ending(second)

  if tree is :ask(check, yes, no) {
    alike_callers_get_one_call(
      if first.has(check.question) { yes } else { no },
      checks,
      first,
      second,
    )
  }
}

pub proof fn endings_are_due(tree: Tree, model: Model) {
  require tree.settles_faults(model) and tree.has_only_listed_paths(model)
  claim tree.has_only_due_endings(model)

  prove every signs: Signs {
    every shown: Signs {
      if tree.share_a_path(signs, shown) { tree.ending(signs) == tree.ending(shown) }
    }
  } by {
    one_path_has_one_ending(tree, signs, shown)
  }
}

proof fn one_path_has_one_ending(tree: Tree, first: Signs, second: Signs) {
  claim if tree.share_a_path(first, second) { tree.ending(first) == tree.ending(second) }
}

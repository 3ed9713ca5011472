// Chooses among equally easy checks, to keep the paths short. No rule of the deck depends on which
// one is chosen.
import ./models { Case, Check, Ending }

// The search's time doubles with each case, so above this many the choice is an estimate.
const max_searched_cases = 12

// The estimate: how many pairs of cases need different endings, but answer this check alike.
spec fn left_mixed(cases: [Case], check: Check) -> Int {
  last = cases.last() else return 0
  earlier = cases[..cases.size - 1]
  left_mixed(earlier, check) + earlier.count(
    case => case.ending != last.ending
      and case.signs.has(check.question) == last.signs.has(check.question)
  )
}

// Returns the position of the best check that has this difficulty. On a tie, that's the first.
// Every check has to split the cases, and none may be easier than `difficulty`.
pub fn best_check(checks: [Check], difficulty: Int, cases: [Case]) -> Size {
  claim result < checks.size and checks[result].difficulty == difficulty
  claim if cases.size > 12 {
    every at, check in checks {
      if check.difficulty == difficulty {
        (left_mixed(cases, checks[result]), result) <= (left_mixed(cases, check), at)
      }
    }
  }

  if cases.size > max_searched_cases {
    // Each case's signs are read together, which is much faster than going check by check.
    rows = cases.map(case => checks.map(check => {
      check.difficulty == difficulty and case.signs.has(check.question)
    }))

    return cheapest(costs_of(checks, difficulty, at => estimate(cases, rows.map(row => row[at]))))
  }

  splits = checks.map(check => split_by(check, cases)).sorted_by(split => split.difficulty)
  var search = Search.new(cases)
  everyone = members(cases, _ => true)
  cheapest(
    costs_of(
      checks,
      difficulty,
      at => search.cost_after(splits, everyone, split_by(checks[at], cases)),
    )
  )
}

// A check that's too hard to ask yet has no cost.
inline fn costs_of(checks: [Check], difficulty: Int, cost_of: fn(Size) -> Int) -> List<Int?> {
  List.filled_by(checks.size, at => {
    if checks[at].difficulty == difficulty { some(cost_of(at)) } else { none }
  })
}

// Returns the position of the first of the lowest costs.
fn cheapest(costs: [Int?]) -> Size {
  claim result < costs.size and costs[result] is some(lowest) and every at, other in costs {
    if other is some(cost) { (lowest, result) <= (cost, at) }
  }

  var best: Size? = none, lowest_cost = 0
  for at, known in costs {
    invariant if best is some(chosen) { chosen < at and costs[chosen] == lowest_cost }

    // Only a strictly lower cost replaces the best, so the first one wins a tie.
    invariant every done in 0..at {
      if costs[done] is some(cost) {
        best is some(chosen) and (lowest_cost, chosen) <= (cost, done)
      }
    }

    cost = known else continue
    if best is none or cost < lowest_cost {
      best = at
      lowest_cost = cost
    }
  }

  best else panic("a check has this difficulty")
}

spec fn are_answers(cases: [Case], check: Check, answers: [Bool]) -> Bool {
  answers.size == cases.size
    and every at, case in cases { answers[at] == case.signs.has(check.question) }
}

fn estimate(cases: [Case], answers: [Bool]) -> Int {
  claim every check: Check {
    if are_answers(cases, check, answers) { result == left_mixed(cases, check) }
  }

  mixed_pairs(cases, answers, true) + mixed_pairs(cases, answers, false)
}

// The part of `left_mixed` that comes from the cases that give this answer.
spec fn mixed_on_side(cases: [Case], check: Check, answer: Bool) -> Int {
  last = cases.last() else return 0
  earlier = cases[..cases.size - 1]
  mixed_on_side(earlier, check, answer)
    + if last.signs.has(check.question) != answer {
      0
    } else {
      earlier.count(case => case.signs.has(check.question) == answer and case.ending != last.ending)
    }
}

// Among the cases that give this answer, counts the pairs that need different endings.
fn mixed_pairs(cases: [Case], answers: [Bool], answer: Bool) -> Int {
  claim every check: Check {
    if are_answers(cases, check, answers) { result == mixed_on_side(cases, check, answer) }
  }

  var seen_by_ending = Map<Ending, Int>(), seen = 0, pairs = 0
  for at, case in cases {
    invariant every check: Check {
      if are_answers(cases, check, answers) {
        pairs == mixed_on_side(cases[..at], check, answer) and every ending: Ending {
          seen - (seen_by_ending.get(ending) else 0) == cases[..at].count(
            other => other.signs.has(check.question) == answer and other.ending != ending
          )
        }
      }
    }

    if answers[at] != answer { continue }
    edit same = seen_by_ending.get_or_insert(case.ending, 0)
    pairs += seen - same
    same += 1
    seen += 1
  }

  pairs
}

// Some of the cases, with a bit for each.
type Group = u16

data Split { difficulty: Int, yes: Group }

fn members(cases: [Case], is_member: fn(Case) -> Bool) -> Group {
  var group: Group = 0
  for at, case in cases {
    if is_member(case) { group |= 1 << at }
  }

  group
}

fn split_by(check: Check, cases: [Case]) -> Split {
  Split {
    difficulty: check.difficulty,
    yes: members(cases, case => case.signs.has(check.question)),
  }
}

// Tries every order that keeps the easy questions first. A group's cost is the fewest questions
// that its callers can be asked in all.
type Search { same_ending: List<Group>, known_costs: List<Int?> }

fn Search.new(cases: [Case]) -> Search {
  Search {
    same_ending: cases.map(case => members(cases, other => other.ending == case.ending)),
    known_costs: List.filled(1 << cases.size, none),
  }
}

// `splits` is sorted by difficulty.
fn Search.cost(edit self, splits: [Split], group: Group) -> Int {
  if @known_costs[group] is some(cost) { return cost }
  if (group & ~@same_ending[group.trailing_zeros()]) == 0 { return 0 }

  first = splits.find_where(split => split.divides(group)) else panic("look-alikes end alike")
  var lowest = Int.max_value()
  for split in splits[first..] {
    if split.difficulty > splits[first].difficulty { break }
    if split.divides(group) { lowest = min(lowest, @cost_after(splits, group, split)) }
  }

  @known_costs[group] = lowest
  lowest
}

fn Search.cost_after(edit self, splits: [Split], group: Group, split: Split) -> Int {
  group.count_ones() + @cost(splits, group & split.yes) + @cost(splits, group & ~split.yes)
}

fn Split.divides(self, group: Group) -> Bool { (group & @yes) != 0 and (group & ~@yes) != 0 }

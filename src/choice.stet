// Chooses among equally easy checks, to keep the paths short. No rule of the deck depends on which
// one is chosen.
import ./models { Check, Ending }
import ./ways { Way }

// The search's time doubles with each way, so above this many the choice is an estimate.
const max_searched_ways = 12

// The estimate: how many pairs of ways need different endings, but answer this check alike.
spec fn left_mixed(ways: [Way], check: Check) -> Int {
  last = ways.last() else return 0
  earlier = ways[..ways.size - 1]
  left_mixed(earlier, check) + earlier.count(
    way => way.ending != last.ending
      and way.signs.has(check.question) == last.signs.has(check.question)
  )
}

// Returns the position of the best check that has this difficulty. On a tie, that's the first.
// Every check has to split the ways, and none may be easier than `difficulty`.
pub fn best_check(checks: [Check], difficulty: Int, ways: [Way]) -> Size {
  claim result < checks.size and checks[result].difficulty == difficulty
  claim if ways.size > 12 {
    every at, check in checks {
      if check.difficulty == difficulty {
        (left_mixed(ways, checks[result]), result) <= (left_mixed(ways, check), at)
      }
    }
  }

  if ways.size > max_searched_ways {
    // Each way's signs are read together, which is much faster than going check by check.
    rows = ways.map(way => checks.map(check => {
      check.difficulty == difficulty and way.signs.has(check.question)
    }))

    return cheapest(costs_of(checks, difficulty, at => estimate(ways, rows.map(row => row[at]))))
  }

  splits = checks.map(check => split_by(check, ways)).sorted_by(split => split.difficulty)
  var search = Search.new(ways)
  everyone = members(ways, _ => true)
  cheapest(
    costs_of(
      checks,
      difficulty,
      at => search.cost_after(splits, everyone, split_by(checks[at], ways)),
    )
  )
}

// A check that's too hard to ask yet has no cost.
inline fn costs_of(checks: [Check], difficulty: Int, cost_of: fn(Size) -> Int) -> List<Int?> {
  List.filled_by(checks.size, at => {
    if checks[at].difficulty == difficulty { some(cost_of(at)) } else { none }
  })
}

// Returns the position of the first of the lowest costs.
fn cheapest(costs: [Int?]) -> Size {
  claim result < costs.size and costs[result] is some(lowest) and every at, other in costs {
    if other is some(cost) { (lowest, result) <= (cost, at) }
  }

  var best: Size? = none, lowest_cost = 0
  for at, known in costs {
    invariant if best is some(chosen) { chosen < at and costs[chosen] == lowest_cost }

    // Only a strictly lower cost replaces the best, so the first one wins a tie.
    invariant every done in 0..at {
      if costs[done] is some(cost) {
        best is some(chosen) and (lowest_cost, chosen) <= (cost, done)
      }
    }

    cost = known else continue
    if best is none or cost < lowest_cost {
      best = at
      lowest_cost = cost
    }
  }

  best else panic("a check has this difficulty")
}

spec fn are_answers(ways: [Way], check: Check, answers: [Bool]) -> Bool {
  answers.size == ways.size
    and every at, way in ways { answers[at] == way.signs.has(check.question) }
}

fn estimate(ways: [Way], answers: [Bool]) -> Int {
  claim every check: Check {
    if are_answers(ways, check, answers) { result == left_mixed(ways, check) }
  }

  mixed_pairs(ways, answers, true) + mixed_pairs(ways, answers, false)
}

// The part of `left_mixed` that comes from the ways that give this answer.
spec fn mixed_on_side(ways: [Way], check: Check, answer: Bool) -> Int {
  last = ways.last() else return 0
  earlier = ways[..ways.size - 1]
  mixed_on_side(earlier, check, answer)
    + if last.signs.has(check.question) != answer {
      0
    } else {
      earlier.count(way => way.signs.has(check.question) == answer and way.ending != last.ending)
    }
}

// Among the ways that give this answer, counts the pairs that need different endings.
fn mixed_pairs(ways: [Way], answers: [Bool], answer: Bool) -> Int {
  claim every check: Check {
    if are_answers(ways, check, answers) { result == mixed_on_side(ways, check, answer) }
  }

  var seen_by_ending = Map<Ending, Int>(), seen = 0, pairs = 0
  for at, way in ways {
    invariant every check: Check {
      if are_answers(ways, check, answers) {
        pairs == mixed_on_side(ways[..at], check, answer) and every ending: Ending {
          seen - (seen_by_ending.get(ending) else 0) == ways[..at].count(
            other => other.signs.has(check.question) == answer and other.ending != ending
          )
        }
      }
    }

    if answers[at] != answer { continue }
    edit same = seen_by_ending.get_or_insert(way.ending, 0)
    pairs += seen - same
    same += 1
    seen += 1
  }

  pairs
}

// Some of the ways, with a bit for each.
type Group = u16

data Split { difficulty: Int, yes: Group }

fn members(ways: [Way], is_member: fn(Way) -> Bool) -> Group {
  var group: Group = 0
  for at, way in ways {
    if is_member(way) { group |= 1 << at }
  }

  group
}

fn split_by(check: Check, ways: [Way]) -> Split {
  Split { difficulty: check.difficulty, yes: members(ways, way => way.signs.has(check.question)) }
}

// Tries every order that keeps the easy questions first. A group's cost is the fewest questions
// that its callers can be asked in all.
type Search { same_ending: List<Group>, known_costs: List<Int?> }

fn Search.new(ways: [Way]) -> Search {
  Search {
    same_ending: ways.map(way => members(ways, other => other.ending == way.ending)),
    known_costs: List.filled(1 << ways.size, none),
  }
}

// `splits` is sorted by difficulty.
fn Search.cost(edit self, splits: [Split], group: Group) -> Int {
  if @known_costs[group] is some(cost) { return cost }
  if (group & ~@same_ending[group.trailing_zeros()]) == 0 { return 0 }

  first = splits.find_where(split => split.divides(group)) else panic("look-alikes end alike")
  var lowest = Int.max_value()
  for split in splits[first..] {
    if split.difficulty > splits[first].difficulty { break }
    if split.divides(group) { lowest = min(lowest, @cost_after(splits, group, split)) }
  }

  @known_costs[group] = lowest
  lowest
}

fn Search.cost_after(edit self, splits: [Split], group: Group, split: Split) -> Int {
  group.count_ones() + @cost(splits, group & split.yes) + @cost(splits, group & ~split.yes)
}

fn Split.divides(self, group: Group) -> Bool { (group & @yes) != 0 and (group & ~@yes) != 0 }

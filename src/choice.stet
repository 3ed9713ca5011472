// Chooses among equally easy checks, to keep the paths short.
import ./models { Case, Check, Ending }

// Returns the position of the best check that has this difficulty. On a tie, that's the first.
pub fn best_check(checks: [Check], difficulty: Int, cases: [Case]) -> Size {
  var best: Size? = none, lowest_cost = 0
  for at, check in checks {
    if check.difficulty != difficulty { continue }
    cost = mixed_pairs(cases, check, true) + mixed_pairs(cases, check, false)
    if best is none or cost < lowest_cost {
      best = at
      lowest_cost = cost
    }
  }

  best else panic("a check has this difficulty")
}

// Among the cases that give this answer, counts the pairs that need different endings.
fn mixed_pairs(cases: [Case], check: Check, answer: Bool) -> Int {
  var seen_by_ending = Map<Ending, Int>(), seen = 0, pairs = 0
  for case in cases {
    if case.signs.has(check.question) != answer { continue }
    edit same = seen_by_ending.get_or_insert(case.ending, 0)
    pairs += seen - same
    same += 1
    seen += 1
  }

  pairs
}

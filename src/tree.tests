import random
import ./models { Signs }
import ./samples { Sketch, model, signs_of }

// Writes a question as `a(if yes, if no)`.
fn Tree.outline(self) -> Text {
  match self {
    :end(:remedy(remedy)) => remedy
    :end(:specialist) => "specialist"
    :ask(check, yes, no) => "{check.question}({yes.outline()}, {no.outline()})"
  }
}

fn tree_for(device: Model) -> Tree { for_model(ModelWays(device)) }

fn ways_in(device: Model) -> List<Way> { ModelWays(device).ways }

fn outline(checks: Str, faults: Str) -> Text { tree_for(model(checks, faults)).outline() }

test "two easy questions are preferred to an awkward one" {
  expect outline("h5 a1 b1", "hab:x a:y b:y") == "a(b(x, y), y)"
}

test "only the callers who need an awkward check get it" {
  expect outline("h5 a1", "ah:x a:y h:z") == "a(h(x, y), z)"
}

test "among equally easy questions, the one that tells the most comes first" {
  expect outline("a1 b1 c1", "ab:w b:x c:y -:z") == "b(a(w, x), c(y, z))"
  expect outline("a1 b1", "ab:x b:x a:y -:y") == "b(x, y)"
}

test "only the ways that need an awkward check get it" {
  expect outline("h5 a1 b1", "h?a:x a:y b:z") == "a(h(x, y), b(z, x))"
  expect outline("h5 a1 b1", "a?h:x ah:y b:z") == "a(h(specialist, x), z)"
}

test "a question whose answer changes nothing is left out" {
  expect outline("a1 h5", "ah:x a:y h:x -:y") == "h(x, y)"
  expect outline("a1 b2", "ab:x a:y") == "b(x, y)"
}

test "a model with no faults, one fault or no checks needs no questions" {
  expect outline("a1", "") == "specialist"
  expect outline("a1", "a:x") == "x"
  expect outline("", "a:x b:y") == "specialist"
}

test "difficulties may be at the ends of their range" {
  expect outline("h{Int.max_value()} a{Int.min_value()}", "ah:x a:y h:z") == "a(h(x, y), z)"
}

fn Tree.call(self, signs: Signs) -> (List<Check>, Ending) {
  match self {
    :end(ending) => ([], ending)
    :ask(check, yes, no) => {
      (later, ending) = if signs.has(check.question) { yes.call(signs) } else { no.call(signs) }
      ([check] + later, ending)
    }
  }
}

test "any caller gets the model's own checks, once each and easiest first" (
  sketch: Sketch,
  answers: [Bool; 5],
) {
  device = sketch.model()
  (checks, _) = tree_for(device).call(signs_of(answers))
  expect checks.all(check => device.checks.has(check))
  expect Set.of(checks.map(check => check.question)).size == checks.size
  expect checks.map(check => check.difficulty).is_sorted()
}

test "every way reaches its ending" (sketch: Sketch) {
  tree = tree_for(sketch.model())
  for way in ways_in(sketch.model()) { expect tree.call(way.signs).1 == way.ending }
}

fn total_questions(device: Model) -> Int {
  tree = tree_for(device)
  ways_in(device).sum(way => tree.call(way.signs).0.size)
}

test "the search beats starting with the most even split" {
  // Starting with a, which is the first of the most even splits, takes 17 questions.
  expect total_questions(model("a1 b1 c1 d1 e1", "ab:u ac:v b:w bc:x bcd:y ce:z")) == 16
}

// The slow, plain version of the search.
fn fewest_questions(checks: [Check], ways: [Way]) -> Int {
  if ways.all(way => way.ending == ways[0].ending) { return 0 }

  var options = List<(Int, Int)>()
  for check in checks {
    yes = ways.filter(way => way.signs.has(check.question))
    no = ways.filter(way => not way.signs.has(check.question))
    if yes.is_empty() or no.is_empty() { continue }
    total = ways.size + fewest_questions(checks, yes) + fewest_questions(checks, no)
    options.push((check.difficulty, total))
  }

  (options.min() else panic("some check tells different endings apart")).1
}

test "with up to 12 ways, no easiest-first order asks fewer questions" (sketch: Sketch) {
  var device = each(sketch.steady_model(), sketch.model())
  while ways_in(device).size > 12 { _ = device.faults.pop() }
  expect total_questions(device) <= fewest_questions(device.checks, ways_in(device))
}

// The letters that stand for this number's bits, from the lowest.
fn in_binary(number: Int, letters: Str) -> Text {
  var chosen = ""
  for bit, letter in letters.bytes {
    if ((number >> bit) & 1) == 1 { chosen.push_char(Char(letter)) }
  }

  chosen
}

test "with more faults than are searched, even splits are still found" {
  // Checks b to f spell a fault's number in binary, and check a singles out one fault.
  faults = List.filled_by(32, number => {
    letters = if number == 0 { "a" } else { in_binary(number, "bcdef") }
    "{letters}:{number}"
  })

  expect total_questions(model("a1 b1 c1 d1 e1 f1", faults.join(" "))) == 32 * 5
}

test "with more faults than are searched, those with one remedy needn't be told apart" {
  // Checks a to d each halve the faults, but z alone settles the remedy of all but one of them.
  faults = List.filled_by(16, number => {
    "{in_binary(number, "abcd")}{if number < 5 { "z" } else { "" }}:{if number < 4 { "x" } else { "y" }}"
  })

  expect outline("a1 b1 c1 d1 z1", faults.join(" ")) == "z(c(y, x), y)"
}

// The slow, plain version of the estimate.
fn pairs_left_mixed(ways: [Way], check: Check) -> Int {
  ways.sum(first => ways.count(second => {
    first.ending != second.ending
      and first.signs.has(check.question) == second.signs.has(check.question)
  }))
}

// The slow, plain version of the whole tree, from the words of README.md and NOTES.md.
fn plain_tree(checks: [Check], ways: [Way]) -> Tree {
  if ways.all(way => way.ending == ways[0].ending) { return :end(ways[0].ending) }

  var options = List<(Int, Int, Int)>()
  for at, check in checks {
    (yes, no) = sides(ways, check)
    if yes.is_empty() or no.is_empty() { continue }
    cost = if ways.size > 12 {
      pairs_left_mixed(ways, check)
    } else {
      fewest_questions(checks, yes) + fewest_questions(checks, no)
    }

    options.push((check.difficulty, cost, at))
  }

  best = checks[(options.min() else panic("some check tells different endings apart")).2]
  (yes, no) = sides(ways, best)
  if_yes = plain_tree(checks, yes)
  if_no = plain_tree(checks, no)
  if if_yes == if_no { if_yes } else { :ask(best, if_yes, if_no) }
}

fn sides(ways: [Way], check: Check) -> (List<Way>, List<Way>) {
  (
    ways.filter(way => way.signs.has(check.question)),
    ways.filter(way => not way.signs.has(check.question)),
  )
}

// A Sketch seldom has enough faults that can be told apart to reach the estimate.
test "on both sides of 12 faults, the tree is the plain version's" (seed: u64) {
  var rng = random.new(seed)
  count = each(3, 11, 12, 13, 14, 30)
  checks = "abcdef".char_list().map(letter => "{letter}{1 + rng.below(5) / 4}")
  faults = List.filled_by(count, _ => "{in_binary(rng.below(64), "abcdef")}:{rng.below(5)}")
  device = model(checks.join(" "), faults.join(" "))
  expect tree_for(device).outline() == plain_tree(device.checks, ways_in(device)).outline()
}

test "on both sides of 12 ways, the tree is the plain version's" (seed: u64) {
  var rng = random.new(seed)
  count = each(4, 6, 12)
  checks = "abcdef".char_list().map(letter => "{letter}{1 + rng.below(5) / 4}")
  faults = List.filled_by(count, _ => {
    sometimes = (1 << rng.below(8)) | (1 << rng.below(8))
    shown = rng.below(64) & ~sometimes
    "{in_binary(shown, "abcdef")}?{in_binary(sometimes, "abcdefg")}:{rng.below(5)}"
  })

  device = model(checks.join(" "), faults.join(" "))
  expect tree_for(device).outline() == plain_tree(device.checks, ways_in(device)).outline()
}

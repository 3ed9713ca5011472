import ./samples { Sketch, model }
import ./ways { list_ways }

test "two paths of one model share the cards that they both end with" {
  cards = for_models(list_ways([model("a1 b2 h5", "ab:w ah:x a:y h:x -:y")])).cards
  expect cards.map(card => card.question) == ["h", "b", "a"]
  expect cards[1].no == :card(0) and cards[2].no == :card(0)
}

test "models with the same questions and remedies share all their cards" {
  shared =
    for_models(list_ways([model("a1 b2", "ab:x a:y -:z"), model("a1 b2 c3", "abc:x a:y -:z")]))
  expect shared.cards.size == 2 and shared.starts[0].first == shared.starts[1].first
}

test "models share a card even if its question is harder on one of them" {
  shared = for_models(list_ways([model("a1", "a:x -:y"), model("a5", "a:x -:y")]))
  expect shared.cards.size == 1 and shared.starts[0].first == shared.starts[1].first
}

test "a question that leads to different endings isn't shared" {
  expect for_models(list_ways([model("a1", "a:x -:y"), model("a1", "a:y -:x")])).cards.size == 2
}

test "no card is there twice, and none is unused" (sketches: [Sketch; 3]) {
  made = for_models(list_ways(sketches.map(sketch => sketch.model())))
  expect Set.of(made.cards).size == made.cards.size

  jumps = made.starts.map(start => start.first) + made.cards.flat_map(card => [card.yes, card.no])
  for at in 0..made.cards.size { expect jumps.has(:card(at)) }
}

import ./samples { model }
import ./ways { list_ways }

test "cards come before endings, and a model may start at either" {
  models = [
    model("a1 b2", "ab:Dry. a:Clean. -:Wait. -:Wait.", name: "Breeze"),
    model("b2", "b:Dry. -:Clean.", name: "Pebble"),
    model("", "a:Charge.", name: "Halo"),
  ]

  expect deck_text(deck.for_models(list_ways(models))) == """
    HEARING AID HELP CARDS

    Start at 1 for Breeze
    Start at 2 for Pebble
    Start at 3 for Halo

    Card 1: a
      Yes: go to 2
      No: go to 4

    Card 2: b
      Yes: go to 5
      No: go to 6

    Remedy 3: Charge.

    Specialist 4: Refer the caller to a specialist.

    Remedy 5: Dry.

    Remedy 6: Clean.

    """
}

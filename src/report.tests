import ./deck
import ./printing
import ./rehearsal
import ./samples { model }
import ./ways { list_ways }

fn report_on(device: Model) -> Text {
  models = [device]
  all_ways = list_ways(models)
  text(rehearsal.walk_every_way(printing.deck_text(deck.for_models(all_ways)), all_ways))
}

test "a fault has a row for each path, with the answers in the order asked and the yes first" {
  expect report_on(model("h3 b2 a1", "h?ab:x ab:y a:z")) == """
    M: 3 faults, 0 to a specialist
    Fault                    Path           Hardest  Ending
    h?ab:x (A: yes, B: yes)  1 > 2 > 3 > 5        3  x
    h?ab:x (A: yes, B: no)   1 > 2 > 4 > 5        3  x
    h?ab:x (A: no)           1 > 5                1  x
    ab:y                     1 > 2 > 3 > 6        3  y
    a:z                      1 > 2 > 4 > 7        3  z

    """
}

test "a row names the first fault that can show any of its ways" {
  // Of the first fault's four ways, one has no look-alike, and each of the others has its own.
  var device = model("a1 b1", "?ab:x b:y ab:y a:y")
  device.faults[0].remedy = "Refer the caller to a specialist."
  expect report_on(device).lines()[2].ends_with(`Specialist: can't be told from "b:y"`)
}

test "faults that share only some ways are counted apart from those that always do" {
  expect report_on(model("a1 b1", "?a:x ?b:y")).lines()[0]
    == "M: 2 faults, 0 to a specialist, 2 more sometimes"
}

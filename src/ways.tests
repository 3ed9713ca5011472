import ./samples { Sketch, every_caller, faults_showing, model, signs }

fn endings(checks: Str, faults: Str) -> List<Ending> {
  ways_in(model(checks, faults)).map(way => way.ending)
}

test "a fault gets its remedy only if the model has a check that tells it apart" {
  expect endings("a1 b5", "ab:x a:y -:z") == [:remedy("x"), :remedy("y"), :remedy("z")]
  expect endings("a1", "ab:x a:y -:z") == [:specialist, :specialist, :remedy("z")]
}

test "faults that look alike go to a specialist even if they have the same remedy" {
  expect endings("a1", "a:x a:x") == [:specialist, :specialist]
}

test "a model's only fault needs no checks" { expect endings("", "a:x") == [:remedy("x")] }

test "each fault's look-alike is the first other one" {
  expect ways_in(model("a1", "a:w -:x ab:y a:z")).map(way => way.look_alike) == [2, none, 0, 0]
}

test "a fault has a way for each choice of answers to the checks that its model has" {
  expect ways_in(model("a1 b1 c1", "a?bcd:x")).map(way => way.signs.value)
    == [signs("abc"), signs("ac"), signs("ab"), signs("a")]
}

test "a fault never looks like itself" {
  expect endings("a1", "?ab:x") == [:remedy("x"), :remedy("x")]
}

test "only the way that another fault can show goes to a specialist" {
  expect endings("a1 b1", "a?b:x ab:{each("x", "y")}") == [:specialist, :remedy("x"), :specialist]
}

test "each way of each fault is listed just once, with its first look-alike" (sketch: Sketch) {
  device = sketch.model()
  ways = ways_in(device)
  expect ways.map(way => way.fault).is_sorted()
  for shown in every_caller(device) {
    faults = faults_showing(device, shown)
    answers = answers_to(device.checks, shown)
    found = ways.filter(way => answers_to(device.checks, way.signs) == answers)
    expect found.map(way => way.fault) == faults
    for way in found {
      expect way.look_alike == faults.first_where(at => at != way.fault)
    }
  }
}

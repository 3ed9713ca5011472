import ./samples { model }

fn endings(checks: Str, faults: Str) -> List<Ending> {
  model(checks, faults).cases().map(case => case.ending)
}

test "a fault gets its remedy only if the model has a check that tells it apart" {
  expect endings("a1 b5", "ab:x a:y -:z") == [:remedy("x"), :remedy("y"), :remedy("z")]
  expect endings("a1", "ab:x a:y -:z") == [:specialist, :specialist, :remedy("z")]
}

test "faults that look alike go to a specialist even if they have the same remedy" {
  expect endings("a1", "a:x a:x") == [:specialist, :specialist]
}

test "a model's only fault needs no checks" { expect endings("", "a:x") == [:remedy("x")] }

test "each fault's look-alike is the first other one" {
  expect model("a1", "a:w -:x ab:y a:z").look_alikes() == [2, none, 0, 0]
}

// Refuses a table that isn't valid, with a message for the first mistake that's found.
part of fault_table

const max_sometimes = 6  // Each doubles the number of a fault's ways.

fn Table.validate(self) {
  claim succeeds == @is_valid()

  if @models.is_empty() { fail Mistake { message: "there are no models" } }

  check_names = distinct_names("check", @checks.map(row => row.name))
  model_names = distinct_names("model", @models.map(row => row.name))
  _ = distinct_names("fault", @faults.map(row => row.name))
  if find_alike(@checks.map(row => row.question)) is some((_, again)) {
    fail Mistake { message: "the question \"{again}\" is listed twice" }
  }

  for at, model in @models {
    invariant every done in @models[..at] { are_among(done.checks, @checks.map(row => row.name)) }
    invariant every done in @models[..at] { @has_valid_wording(done) }

    owner = "model \"{model.name}\""
    require_known(owner, "check", model.checks, check_names)
    @require_valid_wording(model, owner, check_names)
  }

  for fault in @faults {
    owner = "fault \"{fault.name}\""
    require_known(owner, "check", fault.signs, check_names)
    require_known(owner, "check", fault.sometimes, check_names)
    fault.require_valid_sometimes(owner)
    if fault.models is some(names) {
      if names.is_empty() {
        fail Mistake { message: "{owner} has an empty list of models" }
      }

      require_known(owner, "model", names, model_names)
    }
  }

  @require_distinct_remedies()
}

fn FaultRow.require_valid_sometimes(self, owner: Str) {
  claim succeeds == @has_valid_sometimes()

  if @sometimes.first_where(name => @signs.has(name)) is some(name) {
    fail Mistake { message: "{owner} shows the check \"{name}\" both always and sometimes" }
  }

  count = Set.of(@sometimes).size
  if count > max_sometimes {
    fail Mistake {
      message: "{owner} shows {count} checks sometimes, but may have at most {max_sometimes}",
    }
  }
}

// Any number of faults may share exactly the same remedy, and the referral is in every table.
fn Table.require_distinct_remedies(self) {
  claim succeeds == @has_distinct_remedies()

  var remedies = Set<Text>()
  _ = remedies.add(referral)
  for fault in @faults { _ = remedies.add(fault.remedy) }
  prove every remedy in remedies.keys() {
    remedy == referral or any fault in @faults { fault.remedy == remedy }
  }

  if find_alike(remedies.keys()) is some((first, second)) {
    prove not same_or_distinct(first, second) and not same_or_distinct(second, first)
    fail Mistake { message: "the remedies \"{first}\" and \"{second}\" sound the same" }
  }

  proof sounds.any_two_are_distinct(remedies.keys())
  prove remedies.keys().has(referral)
  prove every fault in @faults { remedies.keys().has(fault.remedy) }
}

// Fails if two names differ only in case, spacing or invisible characters.
fn distinct_names(kind: Str, names: [Text]) -> Set<Text> {
  claim succeeds == names_are_distinct(names)
  claim if succeeds {
    every name: Text { result.has(name) == names.has(name) }
  }

  var heard = Set<Text>()
  for name in names {
    if not heard.add(as_heard(name)) {
      fail Mistake { message: "the {kind} \"{name}\" is listed twice" }
    }
  }

  Set.of(names)
}

fn require_known(owner: Str, kind: Str, names: [Text], known: Set<Text>) {
  claim succeeds == every name in names { known.has(name) }

  if names.first_where(name => not known.has(name)) is some(unknown) {
    fail Mistake { message: "{owner} names the unknown {kind} \"{unknown}\"" }
  }
}

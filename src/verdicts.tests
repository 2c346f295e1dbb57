// Reports runs such as "a+ b-", in which a passes and then b fails.
fn after(reports: Str) -> Verdict {
  var runs = List<Run>()
  for word in reports.words() {
    outcome: Outcome = if word.ends_with("+") { :passed } else { :failed }
    _ = record(edit runs, Run { volunteer: word.first_bytes(1), outcome })
  }

  judge(runs)
}

test "one run stands until another conflicts with it" {
  expect after("") == :unrun
  expect after("a+") == :passed and after("a- b-") == :failed
  expect after("a+ b-") == :disputed and after("a- b+") == :disputed
  expect after("a+ b+ c+ d-") == :disputed
}

test "a third volunteer decides between two" {
  expect after("a+ b- c+") == :passed and after("a+ b- c-") == :failed
}

test "a tie needs one more volunteer" {
  expect after("a+ b+ c- d-") == :disputed
  expect after("a+ b+ c- d- e-") == :failed and after("a+ b+ c- d+") == :passed
}

test "those who disagreed can't settle it by repeating or by giving way" {
  for again in ["a+", "a-", "b+", "b-", "a- b+"] { expect after("a+ b- {again}") == :disputed }
}

test "a result that's changed during a dispute counts when another volunteer comes" {
  expect after("a+ b- a- c+") == :disputed and after("a+ b- a- c-") == :failed
  expect after("a+ b- a- b+ c+") == :passed and after("a+ b- a- c+ c-") == :disputed
}

test "a volunteer who gets both outcomes needs another too" {
  expect after("a+ a-") == :disputed and after("a+ a- a+") == :disputed
  expect after("a+ a- b+") == :passed
}

test "someone who was outvoted can't reopen the dispute" {
  expect after("a+ b- c+ b-") == :passed and after("a+ b- c+ b+ b-") == :passed
}

test "a correction leaves a verdict that it agrees with, and counts in the next dispute" {
  expect after("a+ b+ c- d- e- a- b-") == :failed and after("a+ b+ c- d- e- a- b- f+") == :disputed
  expect after("a- b+ c- b- d+ e+") == :disputed and after("a- b+ c- b- d+ e+ f+") == :passed
}

test "corrections don't end a dispute, however many there are" {
  expect after("a+ b+ c- a- b-") == :disputed and after("a+ b+ c- d- a- b-") == :disputed
}

type Person = ann | bo | cy | di

test "conflicting runs only stand once two volunteers agree" (reports: List<(Person, Outcome)>) {
  var runs = List<Run>()
  for (person, outcome) in reports {
    _ = record(edit runs, Run { volunteer: person.name, outcome })
    verdict = judge(runs)
    backers = Set.of(runs.filter(run => run.outcome.name == verdict.name).map(run => run.volunteer))
    expect verdict is :disputed or backers.size == runs.size or backers.size >= 2
  }
}

// Runs the built server at its limits, with saved data that gives a claim a lot to look through:
// years of results on retired builds, disputes and holds. A claim has to be answered all the same.
// The features share their tests, so that there are few results to report.
import exec
import random
import web
import ./driver {
  ResultForm, build_name, builds, builds_under_test, engines, features, test_name, tests_each,
}

// What kept retired builds from passing every test.
type Shortfall =
  | nothing
  | a_new_test
  | a_failure_in_each_engine
  | scattered_failures
  | scattered_gaps
  | one_of_anything
  | only_disputes

type Verdict = unrun | passed | failed | disputed

// `odd_test` is a position that's drawn for each build.
fn Shortfall.verdict(self, build: Int, test: Int, odd_test: Int, edit rng: random.Rng) -> Verdict {
  from_end = tests_each - 1 - test
  match self {
    :a_new_test if from_end == 0 => :unrun
    :a_failure_in_each_engine if from_end == build % engines => :failed
    :scattered_failures if rng.below(4) == 0 => :failed
    :scattered_gaps if rng.below(4) == 0 => :unrun
    :one_of_anything if test == odd_test => [Verdict.unrun, :failed, :disputed][rng.below(3)]
    :only_disputes => :disputed
    else => :passed
  }
}

// Has two volunteers report the retired builds' results, and returns how many engines those have
// qualified.
fn Shortfall.report(self, volunteers: [web.Client], revision: Int, edit rng: random.Rng) -> Int {
  var first = List<ResultForm>(), second = List<ResultForm>(), qualified = Set<Int>()
  for build in builds_under_test..builds {
    var passes = 0
    odd_test = rng.below(tests_each)
    for test in 0..tests_each {
      verdict = @verdict(build, test, odd_test, edit rng)
      if verdict is :unrun { continue }
      if verdict is :passed { passes += 1 }
      outcome = if verdict is :failed { "failed" } else { "passed" }
      form = ResultForm { test: test_name(test), revision, build: build_name(build), outcome }
      first.push(form)
      second.push(
        if verdict is :disputed { ResultForm { ..form, outcome: "failed" } } else { form }
      )
    }

    if passes == tests_each { _ = qualified.add(build % engines) }
  }

  driver.post_results(volunteers[0], first)
  driver.post_results(volunteers[1], second)
  qualified.size
}

// Two volunteers dispute about this share of the runs on the builds under test, and then claim all
// of the others. So their claims have to pass over more and more runs that they can't be given.
fn check_crowded(
  server: exec.Child,
  volunteers: [web.Client],
  revision: Int,
  percent: Int,
  edit rng: random.Rng,
) {
  var passes = List<ResultForm>()
  for build in 0..builds_under_test {
    for test in 0..tests_each {
      if rng.below(100) >= percent { continue }
      passes.push(ResultForm {
        test: test_name(test),
        revision,
        build: build_name(build),
        outcome: "passed",
      })
    }
  }

  driver.post_results(volunteers[0], passes)
  driver.post_results(volunteers[1], passes.map(form => ResultForm { ..form, outcome: "failed" }))

  var claims = 0, handed_out = 0
  loop {
    runs = driver.claim_runs(server, volunteers[claims % 2])
    if runs == 0 { break }
    claims += 1
    handed_out += runs
  }

  if handed_out != builds_under_test * tests_each - passes.size {
    panic("the undisputed runs weren't each handed out once")
  }

  if (driver.claim_runs(server, volunteers[2]) == 0) != passes.is_empty() {
    panic("just the disputes should be left for another volunteer")
  }
}

// Changes every test, and returns their new revision.
fn void_results(chair: web.Client, tests: [Text], revision: Int) -> Int {
  driver.upload_tests(chair, tests, "v{revision + 1}")
  revision + 1
}

fn main() {
  server = driver.start()
  chair = driver.log_in_chair()
  volunteers = driver.admit_volunteers(chair, 3)
  tests = driver.test_names(tests_each)
  driver.add_catalog(chair, tests, :shared_by(features))

  var rng = driver.new_rng(), revision = 1
  for shortfall in Shortfall.all {
    Console.print("shortfall: {shortfall.name}")
    revision = void_results(chair, tests, revision)
    is_proven = shortfall.report(volunteers, revision, edit rng) >= 2
    if (driver.claim_runs(server, chair) == 0) != is_proven { panic("the batch is wrong") }
    driver.check_report(chair, if is_proven { "proven" } else { "open" })
  }

  // Every build still counts here, and no two stand in for each other.
  Console.print("an engine for each retired build")
  driver.separate_engines(chair)
  if driver.claim_runs(server, chair) == 0 { panic("the batch is wrong") }
  driver.check_report(chair, "open")

  for percent in [0, 50, 100] {
    Console.print("disputed: {percent}%")
    revision = void_results(chair, tests, revision)
    check_crowded(server, volunteers, revision, percent, edit rng)
  }

  driver.stop(server)
}

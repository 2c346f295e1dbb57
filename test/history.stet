// Runs the built server with years of results, most of them on builds that are now retired. However
// those turned out, a claim has to be answered. The features share their tests, so that there are
// few results to report.
import random
import web
import ./driver {
  ResultForm, build_name, builds, builds_under_test, engines, features, test_name, tests_each,
}

// What kept retired builds from passing every test.
type History = nothing | a_new_test | a_failure_in_each_engine | scattered_failures | scattered_gaps

// Returns a retired build's outcome for a test, or none if it wasn't run.
fn History.outcome(self, build: Int, test: Int, edit rng: random.Rng) -> Text? {
  from_end = tests_each - 1 - test
  match self {
    :a_new_test if from_end == 0 => none
    :a_failure_in_each_engine if from_end == build % engines => "failed"
    :scattered_failures if rng.below(4) == 0 => "failed"
    :scattered_gaps if rng.below(4) == 0 => none
    else => "passed"
  }
}

// Returns the retired builds' results, and how many engines those have qualified.
fn History.draw(self, revision: Int, edit rng: random.Rng) -> (List<ResultForm>, Int) {
  var results = List<ResultForm>(), qualified = Set<Int>()
  for build in builds_under_test..builds {
    var passes = 0
    for test in 0..tests_each {
      outcome = @outcome(build, test, edit rng) else continue
      if outcome == "passed" { passes += 1 }
      results.push(ResultForm {
        test: test_name(test),
        revision,
        build: build_name(build),
        outcome,
      })
    }

    if passes == tests_each { _ = qualified.add(build % engines) }
  }

  (results, qualified.size)
}

// Two volunteers disagree about every run on the builds under test, so each has none left to make.
fn check_own_disputes(chair: web.Client, volunteers: [web.Client], revision: Int) {
  for who, outcome in ["passed", "failed"] {
    var results = List<ResultForm>()
    for build in 0..builds_under_test {
      for test in 0..tests_each {
        results.push(ResultForm {
          test: test_name(test),
          revision,
          build: build_name(build),
          outcome,
        })
      }
    }

    driver.post_results(volunteers[who], results)
  }

  if driver.claim_runs(volunteers[0]) != 0 { panic("a volunteer was handed their own dispute") }
  if driver.claim_runs(chair) != 2 * tests_each { panic("a pair's disputes weren't handed out") }
}

fn main() {
  server = driver.start()
  chair = driver.log_in_chair()
  volunteers = List.filled_by(4, number => driver.admit(chair, "volunteer-{number}"))
  driver.add_builds(chair)
  tests = List.filled_by(tests_each, number => test_name(number))
  driver.upload_tests(chair, tests)
  for number in 0..features { driver.map_feature(chair, number, tests) }

  seed = Random.below(1_000_000)
  var rng = random.new(u64(seed))
  for at, history in History.all {
    Console.print("{history.name}, with seed {seed}")
    driver.upload_tests(chair, tests, history.name)  // This voids the history before it.
    (results, qualified) = history.draw(at + 2, edit rng)
    for volunteer in volunteers { driver.post_results(volunteer, results) }

    is_proven = qualified >= 2
    if (driver.claim_runs(chair) == 0) != is_proven { panic("the batch is wrong") }
    driver.check_report(chair, if is_proven { "proven" } else { "open" })
  }

  driver.upload_tests(chair, tests, "disputed")
  check_own_disputes(chair, volunteers, History.all.size + 2)
  driver.stop(server)
}

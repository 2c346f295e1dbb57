// Runs the built server at its limits: 1,000 features, 20,000 tests, 500 builds of which 30 are
// under test, and the longest names.
import exec
import web
import ./driver {
  ResultForm, build_name, builds_under_test, check_report, features, test_name, tests_each,
}

fn fill_catalog(api: web.Client) {
  driver.add_builds(api)
  names = List.filled_by(features * tests_each, number => test_name(number))
  driver.upload_tests(api, names)
  for number, tests in names.chunks(tests_each).list() { driver.map_feature(api, number, tests) }
}

// Reports this outcome on every build under test, for these positions in each feature's tests.
fn report_all(api: web.Client, positions: [Int], outcome: Str) {
  var results = List<ResultForm>()
  for feature in 0..features {
    for position in positions {
      test = test_name(feature * tests_each + position)
      for build in 0..builds_under_test {
        results.push(ResultForm { test, build: build_name(build), outcome })
      }
    }
  }

  driver.post_results(api, results)
}

fn check_claim(server: exec.Child, api: web.Client) {
  if driver.claim_runs(server, api) != 100 { panic("the batch isn't full") }
}

fn main() {
  var server = driver.start()
  api = driver.log_in_chair()

  fill_catalog(api)
  check_claim(server, api)
  check_report(api, "open")

  report_all(api, List.filled_by(tests_each - 1, position => position), "passed")
  check_claim(server, api)
  check_report(api, "open")

  // The results are really on the disk.
  report_all(api, [tests_each - 1], "failed")
  _ = exec.stop(server, :kill, 0s)
  server = driver.start()
  check_report(api, "at_risk")

  driver.stop(server)
}

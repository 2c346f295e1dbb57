// Runs the built server at its limits: 1,000 features, 20,000 tests, 500 builds of which 30 are
// under test, and the longest names.
import exec
import web
import ./driver { ResultForm, build_name, builds_under_test, features, test_name, tests_each }

// Reports this outcome on every build under test, for these positions in each feature's tests.
fn report_all(api: web.Client, positions: [Int], outcome: Str) {
  var results = List<ResultForm>()
  for feature in 0..features {
    for position in positions {
      test = test_name(feature * tests_each + position)
      for build in 0..builds_under_test {
        results.push(ResultForm { test, build: build_name(build), outcome })
      }
    }
  }

  driver.post_results(api, results)
}

fn main() {
  var server = driver.start()
  api = driver.log_in_chair()

  driver.add_catalog(api, driver.test_names(features * tests_each), :split)
  driver.check_work_left(server, api, api, runs: 100)

  report_all(api, List.filled_by(tests_each - 1, position => position), "passed")
  driver.check_work_left(server, api, api, runs: 100)

  // The results are really on the disk.
  report_all(api, [tests_each - 1], "failed")
  _ = exec.stop(server, :kill, 0s)
  server = driver.start()
  driver.check_report(api, "at_risk")

  driver.stop(server)
}

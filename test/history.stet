// Runs the built server with years of results: every build has run every feature's tests, and most
// of those builds are retired. The features share their tests, so that there are few to report.
import web
import ./driver { ResultForm, build_name, builds, features, test_name, tests_each }

// Each of the volunteers passes every test on every build.
fn report_history(volunteers: [web.Client]) {
  var results = List<ResultForm>()
  for test in 0..tests_each {
    for build in 0..builds {
      results.push(ResultForm {
        test: test_name(test),
        build: build_name(build),
        outcome: "passed",
      })
    }
  }

  for volunteer in volunteers { driver.post_results(volunteer, results) }
}

fn main() {
  server = driver.start()
  chair = driver.log_in_chair()
  volunteers = List.filled_by(8, number => driver.admit(chair, "volunteer-{number}"))
  driver.add_builds(chair)
  tests = List.filled_by(tests_each, number => test_name(number))
  driver.upload_tests(chair, tests)
  for number in 0..features { driver.map_feature(chair, number, tests) }

  report_history(volunteers)
  if driver.claim_runs(chair) != 0 { panic("a proven feature's run was handed out") }
  driver.check_report(chair, "proven")
  driver.stop(server)
}

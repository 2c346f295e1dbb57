// Ten features share 2,000 tests, and each retired build has passed all but a different one of the
// last 470. A claim has to be answered whether that one is unrun, failed or disputed.
import exec
import web
import ./driver { ResultForm, build_name, builds, builds_under_test, test_name }

const test_count = 2_000
const feature_count = 10
const retired = List.filled_by(builds - builds_under_test, at => builds_under_test + at)

fn gap_of(build: Int) -> Int { test_count - builds + build }

fn report_gaps(api: web.Client, outcome: Str) {
  driver.post_results(api, retired.map(build => ResultForm {
    test: test_name(gap_of(build)),
    build: build_name(build),
    outcome,
  }))
}

fn check_answers(server: exec.Child, api: web.Client) {
  if driver.claim_runs(server, api, 20) != 20 { panic("the batch isn't full") }
  driver.check_report(api, "open", feature_count)
}

fn main() {
  server = driver.start()
  chair = driver.log_in_chair()
  driver.add_builds(chair)
  tests = List.filled_by(test_count, number => test_name(number))
  driver.upload_tests(chair, tests)
  for number in 0..feature_count { driver.map_feature(chair, number, tests) }

  // These go test by test, which is the quickest order to report them in.
  for number, test in tests {
    passing = retired.filter(build => gap_of(build) != number)
    driver.post_results(chair, passing.map(build => ResultForm {
      test,
      build: build_name(build),
      outcome: "passed",
    }))
  }

  check_answers(server, chair)
  report_gaps(chair, "failed")
  check_answers(server, chair)
  report_gaps(driver.admit(chair, "volunteer"), "passed")
  check_answers(server, chair)
  driver.stop(server)
}

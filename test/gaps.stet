// Ten features share 2,000 tests, and each retired build has passed all but a different one of the
// last 470. A claim has to be answered whether that one is unrun, failed or disputed.
import web
import ./driver { ResultForm, build_name, builds, builds_under_test, test_name }

const test_count = 2_000
const feature_count = 10
const retired = List.filled_by(builds - builds_under_test, at => builds_under_test + at)

fn gap_of(build: Int) -> Int { test_count - builds + build }

fn report_gaps(api: web.Client, outcome: Str) {
  driver.post_results(api, retired.map(build => ResultForm {
    test: test_name(gap_of(build)),
    build: build_name(build),
    outcome,
  }))
}

fn main() {
  server = driver.start()
  chair = driver.log_in_chair()
  tests = driver.test_names(test_count)
  driver.add_catalog(chair, tests, :shared_by(feature_count))

  // These go test by test, which is the quickest order to report them in.
  for number, test in tests {
    passing = retired.filter(build => gap_of(build) != number)
    driver.post_results(chair, passing.map(build => ResultForm {
      test,
      build: build_name(build),
      outcome: "passed",
    }))
  }

  driver.check_work_left(server, chair, chair, runs: 20, batch_size: 20, feature_count)
  report_gaps(chair, "failed")
  driver.check_work_left(server, chair, chair, runs: 20, batch_size: 20, feature_count)
  report_gaps(driver.admit(chair, "volunteer"), "passed")
  driver.check_work_left(server, chair, chair, runs: 20, batch_size: 20, feature_count)
  driver.stop(server)
}

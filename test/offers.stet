// Runs the built server with 1,000 offers of 30 builds each. The features share their tests, and
// each retired build is nearly covered: only on its last test have all who offer it made a run. So
// a claim has to look through each dispute on each build, and has to be answered all the same.
import web
import ./driver { ResultForm, build_name, builds, builds_under_test, features, tests_each }

const offer_count = 1_000
const retired_count = builds - builds_under_test

fn offered_by(volunteer: Int) -> List<Text> {
  List.filled_by(30, at => build_name(builds_under_test + (volunteer * 30 + at) % retired_count))
}

fn report(api: web.Client, tests: [Text], on_builds: [Text], outcome: Str) {
  driver.post_results(api, tests.flat_map(test => {
    on_builds.map(build => ResultForm { test, build, outcome })
  }))
}

fn main() {
  var server = driver.start()
  chair = driver.log_in_chair()
  tests = driver.test_names(tests_each)
  driver.add_catalog(chair, tests, :shared_by(features))

  for number in 0..offer_count {
    volunteer = driver.admit_to_crowd(edit server, chair, number)
    driver.put_offer(volunteer, offered_by(number))

    // The last twenty offer every retired build between them.
    ran = if number < offer_count - 20 { tests[..] } else { tests.last_items(1) }
    report(volunteer, ran, offered_by(number), "passed")
  }

  // The retired builds have passed one test, so they'd be ahead if they were covered.
  retired = List.filled_by(retired_count, at => build_name(builds_under_test + at))
  report(chair, tests[1..], retired, "failed")
  driver.check_work_left(server, chair, chair, runs: tests_each)

  // Once two of them are covered, every build under test waits.
  driver.put_offer(driver.admit(chair, "newcomer"), retired.last_items(2))
  driver.check_work_left(server, chair, chair, runs: 0)
  driver.stop(server)
}

// Runs the built server with volunteers who each offer every build under test, and skip 200 of the
// longest names. Claims and reports have to be answered, whether those lists agree or not. Signing
// up takes most of the time, so slow/skips.stet is the one with 1,000 volunteers.
import web
import ./driver {
  ResultForm, build_name, builds_under_test, engines, features, test_name, tests_each,
}

const list_size = 200

fn main() { check_full_lists(300) }

pub fn check_full_lists(volunteer_count: Size) {
  var server = driver.start()
  chair = driver.log_in_chair()
  tests = driver.test_names(features * tests_each)
  driver.add_catalog(chair, tests, :split)

  Console.print("each test is skipped by a few volunteers")
  offered = List.filled_by(builds_under_test, number => build_name(number))
  lists = tests.chunks(list_size).list()
  var volunteers = List<web.Client>()
  for number in 0..volunteer_count {
    volunteer = driver.admit_to_crowd(edit server, chair, number)
    driver.put_offer(volunteer, offered)
    driver.put_skips(volunteer, lists[number % lists.size])
    volunteers.push(volunteer)
  }

  driver.check_work_left(server, chair, volunteers[0], runs: 100)

  // No build is covered for those features, which only shows once each offerer has been asked.
  Console.print("everyone skips one test in each of 200 features")
  common = List.filled_by(list_size, number => test_name(number * tests_each))
  for volunteer in volunteers { driver.put_skips(volunteer, common) }
  driver.check_work_left(server, chair, volunteers[1], runs: 100)

  // A failure on a retired build makes a test suspect on each build under test with that engine.
  Console.print(
    "every feature has the same tests, which everyone skips, and all but one are suspect"
  )
  shared = common.first_items(tests_each)
  for number in 0..features { driver.map_feature(chair, number, shared) }
  for build in builds_under_test..builds_under_test + engines {
    driver.post_results(chair, shared[1..].map(test => ResultForm {
      test,
      build: build_name(build),
      outcome: "failed",
    }))
  }

  driver.check_work_left(server, chair, volunteers[2], runs: 0)
  driver.put_skips(volunteers[2], common[1..])
  driver.check_work_left(server, chair, volunteers[2], runs: 2)
  driver.stop(server)
}

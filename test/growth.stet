// Disk use has to grow in step with the results saved, whatever order they come in, and however
// many came before.
import random
import ./driver { ResultForm, build_name, builds, test_name }

const test_count = 100

// The allowance is for the catalog, the accounts and the room that the store keeps in reserve.
const allowance = 10_000_000
const bytes_for_each_result = 200

type Order = by_build | by_test | shuffled

fn Order.draw(self, revision: Int, edit rng: random.Rng) -> List<ResultForm> {
  var results = List<ResultForm>()
  for build in 0..builds {
    for test in 0..test_count {
      outcome = if rng.below(4) == 0 { "failed" } else { "passed" }
      results.push(ResultForm {
        test: test_name(test),
        revision,
        build: build_name(build),
        outcome,
      })
    }
  }

  match self {
    :by_build => {}
    :by_test => results.sort_by(result => result.test[..])
    :shuffled => rng.shuffle(edit results)
  }

  results
}

fn main() {
  server = driver.start()
  chair = driver.log_in_chair()
  volunteers = driver.admit_volunteers(chair, 2)
  driver.add_builds(chair)
  tests = driver.test_names(test_count)

  var rng = driver.new_rng(), saved = 0
  for at, order in Order.all {
    driver.upload_tests(chair, tests, order.name)
    for volunteer in volunteers {
      for chunk in order.draw(at + 1, edit rng).chunks(500) {
        driver.post_results(volunteer, chunk)
        saved += chunk.size
        if driver.data_size() > allowance + bytes_for_each_result * saved {
          panic("the data folder has outgrown its {saved} results")
        }
      }
    }

    Console.print("{order.name}: {driver.data_size()} bytes for {saved} results")
  }

  driver.stop(driver.restart(server))
}

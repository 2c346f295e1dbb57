// Imports results for 1,000 tests on all 500 builds. slow/imports.stet has a larger import.
import json
import ./driver { ResultForm, build_name }

// Reports a pass for each test on the first `build_count` builds, one build after another. The data
// folder has to stay under 2 GB, and the passes have to outlast a kill.
pub fn check_import(test_count: Size, build_count: Size) {
  var server = driver.start()
  chair = driver.log_in_chair()
  tests = driver.test_names(test_count)
  driver.add_catalog(chair, tests, :shared_by(0))
  for number in 0..build_count {
    build = build_name(number)
    driver.post_results(chair, tests.map(test => ResultForm { test, build, outcome: "passed" }))
    if driver.data_size() >= 2_000_000_000 {
      panic("the data folder reached 2 GB at build {number}")
    }
  }

  Console.print("data: {driver.data_size()} bytes")
  server = driver.restart(server)
  for test in tests {
    shown = json.parse(chair.get("/results?test={test}").body)
    if shown.at("builds").items().filter(it => it.at("verdict").text() == "passed").size
        != build_count {
      panic("a pass was lost")
    }
  }

  driver.stop(server)
}

fn main() { check_import(1_000, driver.builds) }

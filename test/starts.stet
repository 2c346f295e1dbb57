// A start has to take time in step with the results saved, however many volunteers ran each test.
import io
import ./driver
import ./workload { Workload }

fn check_start(load: Workload) {
  var server = driver.start()
  if load.send(driver.log_in_chair()) != load.rounds { panic("a round was refused") }
  server = driver.restart(server)

  // That's over twice README.md's figure, so that a slower machine has a margin.
  results = load.features * driver.tests_each * load.builds * load.volunteers * load.rounds
  if driver.cpu_time(server) is some(cpu) and cpu > 300ms + results * 3us {
    panic("a start took {cpu} of CPU time for {results} results")
  }

  driver.stop(server)
  io.remove_tree("data")
}

fn main() {
  check_start(Workload { features: 6, volunteers: 590 })
  check_start(Workload { features: 10, builds: 30, volunteers: 5, rounds: 5 })
}

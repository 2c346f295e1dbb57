// Restarts a server after 75 rounds of 40,000 results. README.md says how to run it.
import ../test/driver { Limits, ResultForm, build_name }
import ../test/memory { check_restarts }
import ../test/workload { Workload }

const rounds = Workload { features: 1_000, rounds: 75 }

fn check_writes_after_restart() {
  limits = Limits { memory: "1G" }
  var server = driver.start(limits)
  chair = driver.log_in_chair()
  if Workload { ..rounds, rounds: 65 }.send(chair) != 65 { panic("a round was refused") }
  driver.upload_tests(chair, ["t0"], "changed")
  server = driver.restart(server, limits)
  if driver.claim_runs(server, chair) != 2 { panic("the batch is wrong") }
  driver.post_results(chair, [
    ResultForm { test: "t0", revision: 66, build: build_name(0), outcome: "passed" },
  ])
  driver.stop(server)
}

fn main() {
  if check_restarts(rounds, "1G") < 70 { panic("it holds too little") }
  _ = check_restarts(rounds, "512M")
  check_writes_after_restart()
}

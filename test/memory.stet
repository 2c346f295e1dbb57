// A server has to start on whatever it accepted under the same limit on memory, and give the same
// answers. slow/memory.stet has larger histories.
import io
import ./driver { Limits }
import ./workload { Workload, answers, check_unchanged }

// Returns how many rounds were accepted.
pub fn check_restarts(load: Workload, memory: Setting) -> Int {
  limits = Limits { memory }
  var server = driver.start(limits)
  chair = driver.log_in_chair()
  rounds = load.send(chair)
  Console.print("{load}: {rounds} rounds in {memory}")

  driver.stop(server)
  server = driver.start(limits)
  shown = answers(chair)
  server = driver.restart(server, limits)
  check_unchanged(chair, shown)

  // A server that has filled its memory may refuse a large report, so these are the right answers.
  server = driver.restart(server)
  check_unchanged(chair, shown)
  driver.stop(server)
  io.remove_tree("data")
  rounds
}

fn main() {
  _ = check_restarts(Workload { features: 1_000, rounds: 40 }, "512M")
}

// A server has to start on whatever it accepted under the same limit on memory, and give the same
// answers. slow/memory.stet has larger histories.
import io
import ./driver { Limits }
import ./past { Past, answers, check_answers }

// Returns how many rounds were accepted.
pub fn check_restarts(history: Past, memory: Setting) -> Int {
  limits = Limits { memory }
  var server = driver.start(limits)
  chair = driver.log_in_chair()
  rounds = history.send(chair)
  Console.print("{history}: {rounds} rounds in {memory}")

  driver.stop(server)
  server = driver.start(limits)
  shown = answers(chair)
  server = driver.restart(server, limits)
  check_answers(chair, shown)

  // A server that has filled its memory may refuse a large report, so these are the right answers.
  server = driver.restart(server)
  check_answers(chair, shown)
  driver.stop(server)
  io.remove_tree("data")
  rounds
}

fn main() {
  _ = check_restarts(Past { features: 1_000, rounds: 40 }, "512M")
}

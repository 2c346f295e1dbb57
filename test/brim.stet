// Fills a server's memory with results that all still count, until it refuses them, and restarts
// it. They may be on many builds, by many volunteers, or something in between.
import random
import ./driver { builds }
import ./memory { check_restarts }
import ./past { Past }

pub fn check_brim(memory: Setting) {
  seed = Random.below(1_000_000)
  var rng = random.new(u64(seed))
  Console.print("seed: {seed}")
  for volunteers in [1, 2 + rng.below(19)] {
    history = Past { features: 800 + rng.below(201), builds, volunteers }
    if check_restarts(history, memory) != 0 { panic("the history didn't fill the memory") }
  }
}

fn main() { check_brim("256M") }

// Fills a server's memory with results that all still count, until it refuses them, and restarts
// it. They may be on many builds, by many volunteers, or something in between.
import ./driver { builds }
import ./memory { check_restarts }
import ./workload { Workload }

pub fn check_brim(memory: Setting) {
  var rng = driver.new_rng()
  for volunteers in [1, 2 + rng.below(19)] {
    load = Workload { features: 800 + rng.below(201), builds, volunteers }
    if check_restarts(load, memory) != 0 { panic("the load didn't fill the memory") }
  }
}

fn main() { check_brim("256M") }

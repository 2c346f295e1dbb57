// Starts on a full disk after 500 volunteers have run the same tests. README.md says how to run it.
import ../test/full_disk
import ../test/workload { Workload }

fn main() {
  full_disk.check_full_disk(Workload { features: 100, volunteers: 500 })
}

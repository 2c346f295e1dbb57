// Starts on a full disk after 500 volunteers have run the same tests. README.md says how to run it.
import ../test/full_disk
import ../test/past { Past }

fn main() {
  full_disk.check_full_disk(Past { features: 100, volunteers: 500 })
}

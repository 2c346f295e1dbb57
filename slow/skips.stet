// Gives 1,000 volunteers an offer and a full list of skips. README.md says how to run it.
import ../test/skips

fn main() { skips.check_full_lists(1_000) }

// Fills 512 MB with results that all still count, and restarts. README.md says how to run it.
import ../test/brim

fn main() { brim.check_brim("512M") }

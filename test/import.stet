// Imports results for 1,000 tests on all 500 builds. slow/import.stet has a larger import.
import ./driver

fn main() { driver.check_import(1_000, driver.builds) }

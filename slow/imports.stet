// Imports results for 20,000 tests on 220 builds. README.md says how to run it.
import ../test/imports

fn main() { imports.check_import(20_000, 220) }

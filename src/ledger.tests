import random
import ./sheets { Sheets }
import ./state { State }
import ./suite

const slot = Slot { test: "a", revision: 1, build: "firefox-1" }
const pass = Run { volunteer: "ann", outcome: :passed }

// Returns whether a ledger with a run of each kind still has them both, after this edit.
fn is_extended_by(make_edit: fn(edit Ledger)) -> Bool {
  var before = Ledger.new()
  before.opening.put(("a", 1), Frozen.of(Map.of_pairs([("firefox-1", [pass])])))
  before.add(slot, Run { ..pass, volunteer: "bo" })
  var after = copy before
  make_edit(edit after)
  after.extends(before)
}

test "a saved run can't be changed or removed" {
  expect is_extended_by(ledger => ledger.add(slot, Run { ..pass, volunteer: "cy" }))
  expect not is_extended_by(ledger => { ledger.size = 0 })
  expect not is_extended_by(ledger => ledger.pages.remove(0))
  expect not is_extended_by(ledger => ledger.pages.put(0, []))
  expect not is_extended_by(ledger => {
    _ = ledger.pages.update(0, page => { page[0].outcome = :failed })
  })

  expect not is_extended_by(ledger => ledger.names.put(0, "b"))
  expect not is_extended_by(ledger => ledger.opening.remove(("a", 1)))
  expect not is_extended_by(ledger => ledger.opening.put(("a", 1), Frozen.of(Map())))
  expect not is_extended_by(ledger => ledger.opening.put(("b", 1), Frozen.of(Map())))
}

// The same few names serve as tests, builds and volunteers, since they share one numbering.
test "a start finds each run in its slot, in order" (seed: u64) {
  names: List<Text> = ["a", "b", "c"]
  var rng = random.new(seed), saved = State {}, expected = Map<Slot, List<Run>>()
  for _ in 0..rng.below(1_100) {
    drawn = Slot {
      test: names[rng.below(3)],
      revision: 1 + rng.below(2),
      build: names[rng.below(3)],
    }

    run = Run { volunteer: names[rng.below(3)], outcome: Outcome.all[rng.below(2)] }
    saved.ledger.add(drawn, run)
    expected.get_or_insert(drawn, []).push(run)
  }

  saved.sheets = Sheets.load(saved.ledger, saved.tests)
  expect expected.all((drawn, runs) => saved.sheets.runs_in(drawn) == runs)
}

test "memory holds no voided runs, before a start or after one" {
  var saved = State {}
  _ = suite.put_test(edit saved, "a", "https://tests.example/a", "v1")
  saved.save_run(slot, pass)
  _ = suite.put_test(edit saved, "a", "https://tests.example/a", "v2")
  saved.save_run(Slot { ..slot, revision: 2 }, pass)
  expect saved.sheets.by_test.all().keys() == [("a", 2)]
  expect Sheets.load(saved.ledger, saved.tests).by_test.all().keys() == [("a", 2)]
}

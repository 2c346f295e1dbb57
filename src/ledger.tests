const slot = Slot { test: "a", revision: 1, build: "firefox-1" }
const pass = Run { volunteer: "ann", outcome: :passed }

// Returns whether a ledger with a run of each kind still has them both, after this edit.
fn is_extended_by(make_edit: fn(edit Ledger)) -> Bool {
  var before = Ledger.new()
  before.opening.put(("a", 1), Frozen.of(Map.of_pairs([("firefox-1", [pass])])))
  before.add(slot, Run { ..pass, volunteer: "bo" })
  var after = copy before
  make_edit(edit after)
  after.extends(before)
}

test "a saved run can't be changed or removed" {
  expect is_extended_by(ledger => ledger.add(slot, Run { ..pass, volunteer: "cy" }))
  expect not is_extended_by(ledger => { ledger.size = 0 })
  expect not is_extended_by(ledger => ledger.pages.remove(0))
  expect not is_extended_by(ledger => ledger.pages.put(0, []))
  expect not is_extended_by(ledger => {
    _ = ledger.pages.update(0, page => { page[0].outcome = :failed })
  })

  expect not is_extended_by(ledger => ledger.names.put(0, "b"))
  expect not is_extended_by(ledger => ledger.opening.remove(("a", 1)))
  expect not is_extended_by(ledger => ledger.opening.put(("a", 1), Frozen.of(Map())))
  expect not is_extended_by(ledger => ledger.opening.put(("b", 1), Frozen.of(Map())))
}

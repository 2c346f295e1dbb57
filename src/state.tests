// These tests break each rule in `State.rules` on purpose. The routes never do, so nothing else
// would notice if a rule were weakened or removed.

fn sample() -> State {
  var state = State {}
  state.sheets = Sheets.load(state.ledger, state.tests)
  state.browsers.put("firefox", Browser { engine: "gecko" })
  state.builds.put("firefox-1", Build { browser: "firefox" })
  state.tests.put("a", test_at("v2", 2))
  state.save_run(slot, pass_by("ann"))
  state.holds.put(slot, hold_for("di"))
  state.offers.put("di", offer_for(1h))
  state.skips.put("fay", SkipList { tests: ["a"] })
  state
}

fn hold_for(volunteer: Str) -> Hold {
  Hold { volunteer, batch: "1", position: 0, expires: Moment.epoch() + 1h }
}

fn offer_for(time: Duration) -> Offer {
  Offer { builds: ["firefox-1"], until: Moment.epoch() + time }
}

const slot = Slot { test: "a", revision: 2, build: "firefox-1" }

fn pass_by(volunteer: Str) -> Run { Run { volunteer, outcome: :passed } }

fn fail_by(volunteer: Str) -> Run { Run { volunteer, outcome: :failed } }

fn test_at(version: ShortText, revision: Int) -> Test {
  Test { url: "https://tests.example/a", version, revision }
}

// Returns whether the rules let this member make this edit to the sample.
fn is_allowed(member: Str, role: Role, make_edit: fn(edit State)) -> Bool {
  is_allowed_from(sample(), member, role, make_edit)
}

fn is_allowed_from(before: State, member: Str, role: Role, make_edit: fn(edit State)) -> Bool {
  var after = copy before, tx = saved_state.fake_tx(member, Moment.epoch(), role.rank)
  make_edit(edit after)
  saved_state.run_rules(before, after, edit tx)
  tx.broken_rule is none
}

fn needs_editor(make_edit: fn(edit State)) -> Bool {
  is_allowed("eve", :editor, make_edit) and not is_allowed("ann", :volunteer, make_edit)
}

test "only editors change the catalog" {
  expect needs_editor(state => state.browsers.put("firefox", Browser { engine: "blink" }))
  expect needs_editor(state => state.builds.put("firefox-2", Build { browser: "firefox" }))
  expect needs_editor(state => state.tests.put("a", test_at("v3", 3)))
  expect needs_editor(state => state.features.put("grid", Feature { title: "Grid", tests: ["a"] }))
}

test "a build's browser exists" {
  expect not is_allowed("eve", :editor, state => state.builds.put("x-1", Build { browser: "x" }))
  expect not is_allowed("eve", :editor, state => state.browsers.remove("firefox"))
}

test "a build is never removed" {
  expect not is_allowed("eve", :editor, state => state.builds.remove("firefox-1"))
}

test "a changed test gets a new revision" {
  expect not is_allowed("eve", :editor, state => state.tests.put("a", test_at("v3", 2)))
  expect not is_allowed("eve", :editor, state => state.tests.put("a", test_at("v1", 1)))
  expect not is_allowed("eve", :editor, state => state.tests.remove("a"))
}

test "a changed test has no results" {
  expect not is_allowed("ann", :editor, state => {
    state.tests.put("a", test_at("v3", 3))
    state.save_run(Slot { ..slot, revision: 3 }, pass_by("ann"))
  })
}

test "a feature's tests exist" {
  feature = Feature { title: "Grid", tests: ["a", "x"] }
  expect not is_allowed("eve", :editor, state => state.features.put("grid", feature))
}

test "a volunteer only adds runs, in their own name" {
  expect is_allowed("bo", :volunteer, state => state.save_run(slot, pass_by("bo")))
  expect not is_allowed("bo", :applicant, state => state.save_run(slot, pass_by("bo")))
  expect not is_allowed("cy", :chair, state => state.save_run(slot, pass_by("bo")))

  // Only the ledger's own module could alter a run, and ledger.tests tries that.
  expect not is_allowed("ann", :chair, state => { state.ledger = Ledger.new() })
}

test "no run is saved until the sheets are loaded" {
  var started = sample()
  started.sheets = Sheets.new()
  expect not is_allowed_from(
    started,
    "bo",
    :volunteer,
    state => state.save_run(slot, pass_by("bo")),
  )
}

test "a run that's saved is also on its sheet" {
  expect not is_allowed("bo", :volunteer, state => state.ledger.add(slot, pass_by("bo")))
}

// Returns whether the rules let a volunteer add these runs of theirs, in one change.
fn may_add(saved: [Run], added: [Run]) -> Bool {
  var before = sample()
  before.tests.put("b", test_at("v2", 2))
  unrun = Slot { ..slot, test: "b" }
  for run in saved { before.save_run(unrun, run) }
  is_allowed_from(before, added[0].volunteer, :volunteer, state => {
    for run in added { state.save_run(unrun, run) }
  })
}

test "nobody counts twice, or ends their own dispute" {
  (ann, bo, cy) = (pass_by("ann"), fail_by("bo"), pass_by("cy"))
  expect may_add([ann], [bo]) and may_add([ann, bo], [cy])
  expect may_add([ann], [fail_by("ann")]) and may_add([], [ann, fail_by("ann")])
  expect may_add([ann, bo], [pass_by("bo")]) and may_add([ann, cy, fail_by("di")], [fail_by("ann")])
  expect may_add([ann, bo, cy], [pass_by("bo")])

  expect not may_add([ann], [ann]) and not may_add([], [ann, ann])
  expect not may_add([ann, bo], [ann]) and not may_add([ann, bo], [pass_by("bo"), pass_by("bo")])
  expect not may_add([ann, bo, cy], [bo])
    and not may_add([ann, bo, cy, pass_by("bo")], [pass_by("bo")])
}

test "a run is of a current test, on a known build" {
  wrong =
    each(Slot { ..slot, revision: 1 }, Slot { ..slot, test: "x" }, Slot { ..slot, build: "x" })
  expect not is_allowed("bo", :volunteer, state => state.save_run(wrong, pass_by("bo")))
}

test "a run stays with its volunteer until the hold ends" {
  expect is_allowed("di", :volunteer, state => state.holds.remove(slot))
  expect not is_allowed("bo", :chair, state => state.holds.remove(slot))
  expect not is_allowed("bo", :chair, state => state.holds.put(slot, hold_for("bo")))
}

test "a volunteer claims runs only for themselves" {
  other = Slot { ..slot, test: "b" }
  expect is_allowed("bo", :volunteer, state => state.holds.put(other, hold_for("bo")))
  expect not is_allowed("bo", :volunteer, state => state.holds.put(other, hold_for("cy")))
}

test "nobody is handed a test that they skip" {
  other = Slot { ..slot, build: "firefox-2" }
  expect is_allowed("bo", :volunteer, state => state.holds.put(other, hold_for("bo")))
  expect not is_allowed("fay", :volunteer, state => state.holds.put(other, hold_for("fay")))
  expect is_allowed("fay", :volunteer, state => {
    state.holds.put(Slot { ..other, test: "b" }, hold_for("fay"))
  })
}

test "a volunteer makes offers only in their own name" {
  expect is_allowed("bo", :volunteer, state => state.offers.put("bo", offer_for(1h)))
  expect not is_allowed("bo", :applicant, state => state.offers.put("bo", offer_for(1h)))
  expect not is_allowed("cy", :chair, state => state.offers.put("bo", offer_for(1h)))
  expect not is_allowed("cy", :chair, state => state.offers.put("di", offer_for(2h)))
}

test "only its volunteer or an editor ends an offer" {
  expect is_allowed("di", :volunteer, state => state.offers.remove("di"))
  expect needs_editor(state => state.offers.remove("di"))
}

test "only its volunteer changes a list of skips" {
  list = SkipList { tests: ["b"] }
  expect is_allowed("bo", :volunteer, state => state.skips.put("bo", list))
  expect is_allowed("fay", :applicant, state => state.skips.remove("fay"))
  expect not is_allowed("bo", :applicant, state => state.skips.put("bo", list))
  expect not is_allowed("cy", :chair, state => state.skips.put("bo", list))
  expect not is_allowed("cy", :chair, state => state.skips.put("fay", list))
  expect not is_allowed("cy", :chair, state => state.skips.remove("fay"))
}

// The stored data, and the rules that every change to it has to pass.
import error
import server/saved_state { Tx }
import server/store
import ./access { Role }
import ./ledger { Ledger, runs_for }
import ./names { Line, Link, Name }
import ./verdicts { Run, adds_fairly }

// Browsers that have the same engine are one implementation.
pub data Browser { engine: Name }

// One release of a browser. It's *under test* until it's retired, and then it's only handed out
// to settle a dispute.
pub data Build { browser: Text, is_retired: Bool = false }

// `version` is the editors' own label, such as a hash of the test's files. `revision` counts the
// test's changes, from 1. A test is never removed, so a revision's number is never used again.
pub data Test { url: Link, version: Line, revision: Int }

pub data Feature { title: Line, tests: List<Text> }

// The runs of one revision of a test, by build. They're one row so that judging a feature takes a
// lookup for each test, and not for each test on each build.
pub type Sheet = Map<Text, List<Run>>

// One revision of one test, on one build.
pub data Slot { test: Text, revision: Int, build: Text }
pub Slot is Ordered

// A run that has been handed to a volunteer. A batch is the holds that have its id, in the order
// of their positions.
pub data Hold { volunteer: Text, batch: Text, position: Int, expires: Moment }

pub fn Hold.is_live(self, now: Moment) -> Bool { now < @expires }

pub data HoldIndexes { volunteer: store.Index<Text>, expires: store.Index<Moment> }

pub HoldIndexes is store.Indexes<Slot, Hold> {
  fn add_keys(edit self, _slot: Slot, hold: Hold) {
    @volunteer.add(hold.volunteer)
    @expires.add(hold.expires)
  }
}

// The catalog's tables are keyed by name.
pub type State {
  pub browsers: store.Table<Text, Browser> = store.Table(),
  pub builds: store.Table<Text, Build> = store.Table(),
  pub tests: store.Table<Text, Test> = store.Table(),
  pub features: store.Table<Text, Feature> = store.Table(),
  pub ledger: Ledger = Ledger.new(),
  // The ledger's runs, by test and revision. Only a test's current revision is looked up, so a
  // change voids the rest. Saving these would rewrite a whole sheet for each run.
  pub sheets: store.Table<(Text, Int), Frozen<Sheet>, store.Unsaved> = store.Table(),
  // This has a row once `sheets` has been filled in, since a start empties both.
  pub loaded: store.Table<Int, Bool, store.Unsaved> = store.Table(),
  pub holds: store.Table<Slot, Hold, store.InMemory, HoldIndexes> = store.Table(),
}

pub State is store.Tables { ledger as store.flat }

pub const database = saved_state.Database<State>.new()

pub fn runs_on(sheet: Frozen<Sheet>?, build: Str) -> [Run] {
  if sheet is some(by_build) and by_build.get(build) is some(runs) { runs } else { [] }
}

pub spec fn State.saved_runs(self, slot: Slot) -> [Run] {
  runs_on(@sheets.row((slot.test, slot.revision)), slot.build)
}

pub fn State.runs_in(self, slot: Slot) -> List<Run> {
  claim result == @saved_runs(slot)

  sheet = @sheets.get((slot.test, slot.revision)) else return []
  sheet.get(slot.build) else []
}

pub fn State.save_run(edit self, slot: Slot, run: Run) {
  @ledger.add(slot, run)
  var sheet = @sheets.get((slot.test, slot.revision)) else Frozen.of(Sheet())
  sheet.edit_value(by_build => by_build.get_or_insert(slot.build, []).push(run))
  @sheets.put((slot.test, slot.revision), sheet)
}

pub fn State.has_sheets(self) -> Bool { @loaded.has(0) }

// A change that reads or adds results calls this first.
pub fn State.check_sheets(self) {
  if not @has_sheets() { fail error.unavailable("The results aren't loaded yet.") }
}

// A read of the results goes through this. Until the sheets are loaded, it works out its own.
pub fn State.with_sheets(self) -> State {
  var state = copy self
  if not state.has_sheets() { state.load_sheets() }
  state
}

// Works out the sheets from the ledger.
pub fn State.load_sheets(edit self) {
  var sheets = Map<(Text, Int), Sheet>()
  for row in @ledger.opening.all() { sheets[row.key()] = row.value().value }
  for from in 0..@ledger.size by 1_024 {
    for entry in @ledger.entries_in(from, min(from + 1_024, @ledger.size)) {
      edit sheet = sheets.get_or_insert((entry.slot.test, entry.slot.revision), Sheet())
      sheet.get_or_insert(entry.slot.build, []).push(entry.run)
    }
  }

  for (key, sheet) in sheets.into_list() { @sheets.put(key, Frozen.of(sheet)) }
  @loaded.put(0, true)
}

pub fn State.is_current(self, slot: Slot) -> Bool {
  @tests.get(slot.test)?.revision == some(slot.revision)
}

pub State is saved_state.Stored {
  keeps_members = true

  fn rules(before: State, after: State, edit tx: Tx) {
    // A new table won't compile until it's listed here.
    State { browsers, builds, tests, features, ledger, sheets, loaded: _, holds } = after

    is_editor = tx.role >= Role.editor.rank
    only_editors = browsers.all_changes(before.browsers, (_, _, _) => is_editor)
      and builds.all_changes(before.builds, (_, _, _) => is_editor)
      and tests.all_changes(before.tests, (_, _, _) => is_editor)
      and features.all_changes(before.features, (_, _, _) => is_editor)
    kept_only_editors = tx.keeps_rule("only editors change the catalog", only_editors)
    proved require kept_only_editors

    browser_exists = builds.all_new_values(
      before.builds,
      it => it.browser,
      name => browsers.has(name),
    ) and browsers.all_changes(before.browsers, (_, _, browser) => browser is not none)
    kept_browser_exists = tx.keeps_rule("a build's browser exists", browser_exists)
    proved require kept_browser_exists

    builds_stay = builds.all_changes(before.builds, (_, _, build) => build is not none)
    kept_builds_stay = tx.keeps_rule("a build is never removed", builds_stay)
    proved require kept_builds_stay

    is_revised = tests.all_changes(before.tests, (_, earlier, later) => match (earlier, later) {
      (none, _) => true
      (some(_), none) => false
      (some(was), some(now)) => now == was or now.revision > was.revision
    })

    kept_revisions = tx.keeps_rule("a changed test gets a new revision", is_revised)
    proved require kept_revisions

    starts_unrun = tests.all_changes(before.tests, (name, _, later) => {
      later is not some(test) or not sheets.has((name, test.revision))
    })

    tx.guard_rule("a changed test has no results", starts_unrun)

    tests_exist = features.all_new_values(
      before.features,
      it => it.tests,
      listed => listed.all(name => tests.has(name)),
    )
    kept_tests_exist = tx.keeps_rule("a feature's tests exist", tests_exist)
    proved require kept_tests_exist

    added = ledger.entries_in(before.ledger.size, ledger.size)
    only_adds_own = ledger.extends(before.ledger) and added.all(entry => {
      tx.role >= Role.volunteer.rank and entry.run.volunteer == tx.user_id
    })

    kept_only_adds_own =
      tx.keeps_rule("a volunteer only adds runs, in their own name", only_adds_own)
    proved require kept_only_adds_own

    are_on_sheets = added.all(entry => {
      after.runs_in(entry.slot) == before.runs_in(entry.slot) + runs_for(added, entry.slot)
    })

    tx.guard_rule("a run that's saved is also on its sheet", are_on_sheets)

    is_fair = added.all(entry => adds_fairly(before.runs_in(entry.slot), after.runs_in(entry.slot)))
    kept_fair = tx.keeps_rule("nobody counts twice, or ends their own dispute", is_fair)
    proved require kept_fair

    is_current = added.all(entry => after.is_current(entry.slot) and builds.has(entry.slot.build))
    tx.guard_rule("a run is of a current test, on a known build", is_current)

    is_own_or_expired = holds.all_old_rows(
      before.holds,
      hold => hold.volunteer == tx.user_id or not hold.is_live(tx.now),
    )
    kept_holds =
      tx.keeps_rule("a run stays with its volunteer until the hold ends", is_own_or_expired)
    proved require kept_holds

    holds_own = holds.all_new_values(before.holds, hold => hold.volunteer, id => id == tx.user_id)
    kept_holds_own = tx.keeps_rule("a volunteer claims runs only for themselves", holds_own)
    proved require kept_holds_own

    // These two also rest on what earlier changes saved. Only a test skips proofs.
    if not tx.skips_proof {
      proved require if before.is_valid() { after.is_valid() }
      proved require if before.is_valid() { starts_unrun and is_current }
    }
  }
}

// No runs are saved for a revision that's still to come, or for an unknown build.
spec fn State.is_valid(self) -> Bool {
  every key: (Text, Int) {
    if @sheets.row(key) is some(sheet) {
      @tests.row(key.0) is some(test)
        and key.1 <= test.revision
        and every build, _ in sheet { @builds.row(build) is not none }
    }
  }
}

pub proof fn new_state_is_valid() { claim State {}.is_valid() }

// The stored data, and the rules that every change to it has to pass.
import error
import server/saved_state { Tx }
import server/store
import ./access { Role }
import ./ledger { Ledger }
import ./names { ShortText, Link, Name }
import ./sheets { Sheets }
import ./verdicts { Run, adds_fairly }

// Browsers that have the same engine are one implementation.
pub data Browser { engine: Name }

// One release of a browser. It's *under test* until it's retired, and then it's only handed out
// to settle a dispute.
pub data Build { browser: Text, is_retired: Bool = false }

// `version` is the editors' own label, such as a hash of the test's files. `revision` counts the
// test's changes, from 1. A test is never removed, so a revision's number is never used again.
pub data Test { url: Link, version: ShortText, revision: Int }

pub type Tests = store.Table<Text, Test>

pub data Feature { title: ShortText, tests: List<Text> }

// One revision of one test, on one build.
pub data Slot { test: Text, revision: Int, build: Text }
pub Slot is Ordered

// Whether its test has changed since.
pub spec fn is_void(tests: Tests, slot: Slot) -> Bool {
  tests.row(slot.test) is some(test) and slot.revision < test.revision
}

// A run that has been handed to a volunteer. A batch is the holds that have its id, in the order
// of their positions.
pub data Hold { volunteer: Text, batch: Text, position: Int, expires: Moment }

pub fn Hold.is_live(self, now: Moment) -> Bool { now < @expires }

pub data HoldIndexes { volunteer: store.Index<Text>, expires: store.Index<Moment> }

pub HoldIndexes is store.Indexes<Slot, Hold> {
  fn add_keys(edit self, _slot: Slot, hold: Hold) {
    @volunteer.add(hold.volunteer)
    @expires.add(hold.expires)
  }
}

// The builds that a volunteer says they'll run. They're sorted, and each is named once.
pub data Offer { builds: List<Text>, until: Moment }

pub fn Offer.is_live(self, now: Moment) -> Bool { now < @until }

// The tests that a volunteer can't run. They're sorted, and each is named once.
pub data SkipList { tests: List<Text> }

// The catalog's tables are keyed by name, and offers and skips by their volunteer's id.
pub type State {
  pub browsers: store.Table<Text, Browser> = store.Table(),
  pub builds: store.Table<Text, Build> = store.Table(),
  pub tests: store.Table<Text, Test> = store.Table(),
  pub features: store.Table<Text, Feature> = store.Table(),
  pub ledger: Ledger = Ledger.new(),
  pub sheets: Sheets = Sheets.new(),
  pub holds: store.Table<Slot, Hold, store.InMemory, HoldIndexes> = store.Table(),
  pub offers: store.Table<Text, Offer> = store.Table(),
  pub skips: store.Table<Text, SkipList> = store.Table(),
}

pub State is store.Tables { ledger as store.flat }

pub const database = saved_state.Database<State>.new()

pub fn State.save_run(edit self, slot: Slot, run: Run) {
  @ledger.add(slot, run)
  @sheets.add(slot, run)
}

// A change that reads or adds results calls this first.
pub fn State.check_sheets(self) {
  if not @sheets.are_loaded() {
    fail error.new(507, "The store has had no room for the results.")
  }
}

// Returns the position of the first name that one of the catalog's tables doesn't have.
pub fn find_unknown<Row: Copy + Owned>(catalog: store.Table<Text, Row>, names: [Text]) -> Size? {
  claim if result is none {
    every name in names { catalog.row(name) is not none }
  }

  names.find_where(name => not catalog.has(name))
}

pub fn State.is_current(self, slot: Slot) -> Bool {
  @tests.get(slot.test)?.revision == some(slot.revision)
}

pub fn State.skipped_by(self, volunteer: Str) -> List<Text> {
  if @skips.get(volunteer) is some(list) { list.tests } else { [] }
}

pub State is saved_state.Stored {
  keeps_members = true

  fn rules(before: State, after: State, edit tx: Tx) {
    // A new table won't compile until it's listed here.
    State { browsers, builds, tests, features, ledger, sheets, holds, offers, skips } = after

    is_editor = tx.role >= Role.editor.rank
    only_editors = browsers.all_changes(before.browsers, (_, _, _) => is_editor)
      and builds.all_changes(before.builds, (_, _, _) => is_editor)
      and tests.all_changes(before.tests, (_, _, _) => is_editor)
      and features.all_changes(before.features, (_, _, _) => is_editor)
    kept_only_editors = tx.keeps_rule("only editors change the catalog", only_editors)
    proved require kept_only_editors

    browser_exists = builds.all_new_values(
      before.builds,
      it => it.browser,
      name => browsers.has(name),
    ) and browsers.all_changes(before.browsers, (_, _, browser) => browser is not none)
    kept_browser_exists = tx.keeps_rule("a build's browser exists", browser_exists)
    proved require kept_browser_exists

    builds_stay = builds.all_changes(before.builds, (_, _, build) => build is not none)
    kept_builds_stay = tx.keeps_rule("a build is never removed", builds_stay)
    proved require kept_builds_stay

    is_revised = tests.all_changes(before.tests, (_, earlier, later) => match (earlier, later) {
      (none, _) => true
      (some(_), none) => false
      (some(was), some(now)) => now == was or now.revision > was.revision
    })

    kept_revisions = tx.keeps_rule("a changed test gets a new revision", is_revised)
    proved require kept_revisions

    starts_unrun = tests.all_changes(before.tests, (name, _, later) => {
      later is not some(test) or not sheets.has_runs(name, test.revision)
    })

    tx.guard_rule("a changed test has no results", starts_unrun)

    tests_exist = features.all_new_values(
      before.features,
      it => it.tests,
      listed => listed.all(name => tests.has(name)),
    )
    kept_tests_exist = tx.keeps_rule("a feature's tests exist", tests_exist)
    proved require kept_tests_exist

    added = ledger.entries_in(before.ledger.size, ledger.size)
    only_adds_own = ledger.extends(before.ledger) and added.all(entry => {
      tx.role >= Role.volunteer.rank and entry.run.volunteer == tx.user_id
    })

    kept_only_adds_own =
      tx.keeps_rule("a volunteer only adds runs, in their own name", only_adds_own)
    proved require kept_only_adds_own

    (was_loaded, is_loaded) = (before.sheets.are_loaded(), sheets.are_loaded())
    waits_for_sheets = was_loaded or ledger.size == before.ledger.size
    kept_waiting = tx.keeps_rule("no run is saved until the sheets are loaded", waits_for_sheets)
    proved require kept_waiting

    are_on_sheets = added.group_by(entry => entry.slot).all((slot, entries) => {
      sheets.runs_in(slot) == before.sheets.runs_in(slot) + entries.map(entry => entry.run)
    })

    tx.guard_rule("a run that's saved is also on its sheet", are_on_sheets)

    is_fair =
      added.all(entry => adds_fairly(before.sheets.runs_in(entry.slot), sheets.runs_in(entry.slot)))
    tx.guard_rule("nobody counts twice, or ends their own dispute", is_fair)

    is_current = added.all(entry => after.is_current(entry.slot) and builds.has(entry.slot.build))
    kept_current = tx.keeps_rule("a run is of a current test, on a known build", is_current)
    proved require kept_current

    is_own_or_expired = holds.all_old_rows(
      before.holds,
      hold => hold.volunteer == tx.user_id or not hold.is_live(tx.now),
    )
    kept_holds =
      tx.keeps_rule("a run stays with its volunteer until the hold ends", is_own_or_expired)
    proved require kept_holds

    holds_own = holds.all_new_values(before.holds, hold => hold.volunteer, id => id == tx.user_id)
    kept_holds_own = tx.keeps_rule("a volunteer claims runs only for themselves", holds_own)
    proved require kept_holds_own

    is_unskipped = holds.all_changes(before.holds, (slot, _, later) => {
      later is not some(hold) or not after.skipped_by(hold.volunteer).has(slot.test)
    })

    kept_unskipped = tx.keeps_rule("nobody is handed a test that they skip", is_unskipped)
    proved require kept_unskipped

    offers_own = offers.all_changes(before.offers, (id, _, offer) => {
      offer is none or (id == tx.user_id and tx.role >= Role.volunteer.rank)
    })

    kept_offers_own = tx.keeps_rule("a volunteer makes offers only in their own name", offers_own)
    proved require kept_offers_own

    may_end = offers.all_changes(before.offers, (id, _, _) => id == tx.user_id or is_editor)
    kept_may_end = tx.keeps_rule("only its volunteer or an editor ends an offer", may_end)
    proved require kept_may_end

    skips_own = skips.all_changes(before.skips, (id, _, list) => {
      id == tx.user_id and (list is none or tx.role >= Role.volunteer.rank)
    })

    kept_skips_own = tx.keeps_rule("only its volunteer changes a list of skips", skips_own)
    proved require kept_skips_own

    // These also rest on what earlier changes did. Only a test skips proofs.
    if not tx.skips_proof {
      // The change that takes the sheets rests on what the start found, so it has its own claim.
      proved require if before.is_in_step() {
        (after.is_in_step() or (is_loaded and not was_loaded)) and is_fair
      }

      proved require if before.is_in_step() and before.is_valid() {
        after.is_valid() and starts_unrun
      }
    }
  }
}

// Each start begins in step, whatever has been saved (`sheets.start_in_agreement`).
pub spec fn State.is_in_step(self) -> Bool { @sheets.agree_with(@ledger, @tests) }

// No runs are saved for a revision that's still to come, or for an unknown build.
pub spec fn State.is_valid(self) -> Bool {
  every slot: Slot {
    if @ledger.runs(slot).size > 0 {
      @tests.row(slot.test) is some(test)
        and slot.revision <= test.revision
        and @builds.row(slot.build) is not none
    }
  }
}

pub proof fn new_state_is_valid() { claim State {}.is_valid() }

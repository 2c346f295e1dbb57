// The stored data. rules.stet has the rules that every change to it has to pass.
part rules

import error
import server/saved_state
import server/store
import ./ledger { Ledger }
import ./names { ShortText, Link, Name }
import ./sheets { Sheets }
import ./verdicts { Run }

// Browsers that have the same engine are one implementation.
pub data Browser { engine: Name }

// One release of a browser. It's *under test* until it's retired, and then it's only handed out
// to settle a dispute.
pub data Build { browser: Text, is_retired: Bool = false }

// `version` is the editors' own label, such as a hash of the test's files. `revision` counts the
// test's changes, from 1. A test is never removed, so a revision's number is never used again.
pub data Test { url: Link, version: ShortText, revision: Int }

pub type Tests = store.Table<Text, Test>

pub data Feature { title: ShortText, tests: List<Text> }

// One revision of one test, on one build.
pub data Slot { test: Text, revision: Int, build: Text }
pub Slot is Ordered

// Whether its test has changed since.
pub spec fn is_void(tests: Tests, slot: Slot) -> Bool {
  tests.row(slot.test) is some(test) and slot.revision < test.revision
}

// A run that has been handed to a volunteer. A batch is the holds that have its id, in the order
// of their positions.
pub data Hold { volunteer: Text, batch: Text, position: Int, expires: Moment }

pub fn Hold.is_live(self, now: Moment) -> Bool { now < @expires }

pub data HoldIndexes { volunteer: store.Index<Text>, expires: store.Index<Moment> }

pub HoldIndexes is store.Indexes<Slot, Hold> {
  fn add_keys(edit self, _slot: Slot, hold: Hold) {
    @volunteer.add(hold.volunteer)
    @expires.add(hold.expires)
  }
}

// The builds that a volunteer says they'll run. They're sorted, and each is named once.
pub data Offer { builds: List<Text>, until: Moment }

pub fn Offer.is_live(self, now: Moment) -> Bool { now < @until }

// The tests that a volunteer can't run. They're sorted, and each is named once.
pub data SkipList { tests: List<Text> }

// The catalog's tables are keyed by name, and offers and skips by their volunteer's id.
pub type State {
  pub browsers: store.Table<Text, Browser> = store.Table(),
  pub builds: store.Table<Text, Build> = store.Table(),
  pub tests: store.Table<Text, Test> = store.Table(),
  pub features: store.Table<Text, Feature> = store.Table(),
  pub ledger: Ledger = Ledger.new(),
  pub sheets: Sheets = Sheets.new(),
  pub holds: store.Table<Slot, Hold, store.InMemory, HoldIndexes> = store.Table(),
  pub offers: store.Table<Text, Offer> = store.Table(),
  pub skips: store.Table<Text, SkipList> = store.Table(),
}

pub State is store.Tables { ledger as store.flat }

pub const database = saved_state.Database<State>.new()

pub fn State.save_run(edit self, slot: Slot, run: Run) {
  @ledger.add(slot, run)
  @sheets.add(slot, run)
}

// A change that reads or adds results calls this first.
pub fn State.check_sheets(self) {
  if not @sheets.are_loaded() {
    fail error.new(507, "The store has had no room for the results.")
  }
}

// Returns the position of the first name that one of the catalog's tables doesn't have.
pub fn find_unknown<Row: Copy + Owned>(catalog: store.Table<Text, Row>, names: [Text]) -> Size? {
  claim if result is none {
    every name in names { catalog.row(name) is not none }
  }

  names.find_where(name => not catalog.has(name))
}

pub fn State.is_current(self, slot: Slot) -> Bool {
  @tests.get(slot.test)?.revision == some(slot.revision)
}

pub fn State.skipped_by(self, volunteer: Str) -> List<Text> {
  if @skips.get(volunteer) is some(list) { list.tests } else { [] }
}

// Each start begins in step, whatever has been saved (`sheets.start_in_agreement`).
pub spec fn State.is_in_step(self) -> Bool { @sheets.agree_with(@ledger, @tests) }

// No runs are saved for a revision that's still to come, or for an unknown build.
pub spec fn State.is_valid(self) -> Bool {
  every slot: Slot {
    if @ledger.runs(slot).size > 0 {
      @tests.row(slot.test) is some(test)
        and slot.revision <= test.revision
        and @builds.row(slot.build) is not none
    }
  }
}

pub proof fn new_state_is_valid() { claim State {}.is_valid() }

// The rules that every change to the tables has to pass. Each is checked on every write, and a
// `proved require` has it proved for every route too. That line only works in `rules` itself.
part of state

import server/saved_state { Tx }
import ./access { Role }
import ./ledger { Entry }
import ./verdicts { adds_fairly }

pub State is saved_state.Stored {
  keeps_members = true

  fn rules(before: State, after: State, edit tx: Tx) {
    added = after.ledger.entries_in(before.ledger.size, after.ledger.size)
    change = Change { before, after, added, by: tx.user_id, role: tx.role, now: tx.now }

    // The catalog
    editors = tx.keeps_rule("only editors change the catalog", change.leaves_catalog_to_editors())
    proved require editors
    browsers = tx.keeps_rule("a build's browser exists", change.keeps_browsers())
    proved require browsers
    builds = tx.keeps_rule("a build is never removed", change.keeps_builds())
    proved require builds
    revisions = tx.keeps_rule("a changed test gets a new revision", change.revises_tests())
    proved require revisions
    tests = tx.keeps_rule("a feature's tests exist", change.maps_known_tests())
    proved require tests

    // Runs
    own_runs =
      tx.keeps_rule("a volunteer only adds runs, in their own name", change.adds_own_runs())
    proved require own_runs
    loaded = tx.keeps_rule("no run is saved until the sheets are loaded", change.waits_for_sheets())
    proved require loaded
    current = tx.keeps_rule("a run is of a current test, on a known build", change.adds_current())
    proved require current

    // Holds
    held = tx.keeps_rule("a run stays with its volunteer until the hold ends", change.keeps_holds())
    proved require held
    own_holds = tx.keeps_rule("a volunteer claims runs only for themselves", change.holds_own())
    proved require own_holds
    unskipped = tx.keeps_rule("nobody is handed a test that they skip", change.heeds_skips())
    proved require unskipped

    // Offers and skips
    offers = tx.keeps_rule("a volunteer makes offers only in their own name", change.offers_own())
    proved require offers
    ends = tx.keeps_rule("only its volunteer or an editor ends an offer", change.keeps_offers())
    proved require ends
    skips = tx.keeps_rule("only its volunteer changes a list of skips", change.skips_own())
    proved require skips

    // These also rest on what earlier changes did. Only a test skips proofs.
    (starts_unrun, is_fair) = (change.starts_tests_unrun(), change.is_fair())
    tx.guard_rule("a changed test has no results", starts_unrun)
    tx.guard_rule("a run that's saved is also on its sheet", change.puts_on_sheets())
    tx.guard_rule("nobody counts twice, or ends their own dispute", is_fair)
    if not tx.skips_proof {
      proved require if before.is_in_step() {
        (after.is_in_step() or change.is_hand_over()) and is_fair
      }

      proved require if before.is_in_step() and before.is_valid() {
        after.is_valid() and starts_unrun
      }
    }
  }
}

data Change {
  before: read State,
  after: read State,
  added: List<Entry>,  // to the ledger
  by: Text,            // the member's id
  role: Int,
  now: Moment,
}

fn Change.is_by(self, least: Role) -> Bool { @role >= least.rank }

// ## The catalog

fn Change.leaves_catalog_to_editors(self) -> Bool {
  // A new table won't compile until it's listed here.
  State { browsers, builds, tests, features, ledger: _, sheets: _, holds: _, offers: _, skips: _ } =
    @after

  is_editor = @is_by(:editor)
  browsers.all_changes(@before.browsers, (_, _, _) => is_editor)
    and builds.all_changes(@before.builds, (_, _, _) => is_editor)
    and tests.all_changes(@before.tests, (_, _, _) => is_editor)
    and features.all_changes(@before.features, (_, _, _) => is_editor)
}

fn Change.keeps_browsers(self) -> Bool {
  @after.builds.all_new_values(@before.builds, it => it.browser, name => @after.browsers.has(name))
    and @after.browsers.all_changes(@before.browsers, (_, _, browser) => browser is not none)
}

fn Change.keeps_builds(self) -> Bool {
  @after.builds.all_changes(@before.builds, (_, _, build) => build is not none)
}

fn Change.revises_tests(self) -> Bool {
  @after.tests.all_changes(@before.tests, (_, earlier, later) => match (earlier, later) {
    (none, _) => true
    (some(_), none) => false
    (some(was), some(now)) => now == was or now.revision > was.revision
  })
}

fn Change.starts_tests_unrun(self) -> Bool {
  @after.tests.all_changes(@before.tests, (name, _, later) => {
    later is not some(test) or not @after.sheets.has_runs(name, test.revision)
  })
}

fn Change.maps_known_tests(self) -> Bool {
  @after.features.all_new_values(
    @before.features,
    it => it.tests,
    listed => listed.all(name => @after.tests.has(name)),
  )
}

// ## Runs

fn Change.adds_own_runs(self) -> Bool {
  @after.ledger.extends(@before.ledger)
    and @added.all(entry => @is_by(:volunteer) and entry.run.volunteer == @by)
}

fn Change.waits_for_sheets(self) -> Bool {
  @before.sheets.are_loaded() or @after.ledger.size == @before.ledger.size
}

fn Change.adds_current(self) -> Bool {
  @added.all(entry => @after.is_current(entry.slot) and @after.builds.has(entry.slot.build))
}

fn Change.puts_on_sheets(self) -> Bool {
  @added.group_by(entry => entry.slot).all((slot, entries) => {
    @after.sheets.runs_in(slot) == @before.sheets.runs_in(slot) + entries.map(entry => entry.run)
  })
}

fn Change.is_fair(self) -> Bool {
  @added.all(
    entry => adds_fairly(@before.sheets.runs_in(entry.slot), @after.sheets.runs_in(entry.slot))
  )
}

// The hand-over rests on what the start found, which a rule can't see. So `Loaded.hand_to` has its
// own claim that it leaves the sheets in step. Any other change that loads them has to prove that.
spec fn Change.is_hand_over(self) -> Bool {
  not @before.sheets.are_loaded()
    and @after.sheets.were_handed_over()
    and identical(@after, State { ..@before, sheets: @after.sheets })
}

// ## Holds

fn Change.keeps_holds(self) -> Bool {
  @after.holds.all_old_rows(@before.holds, hold => hold.volunteer == @by or not hold.is_live(@now))
}

fn Change.holds_own(self) -> Bool {
  @after.holds.all_new_values(@before.holds, hold => hold.volunteer, id => id == @by)
}

fn Change.heeds_skips(self) -> Bool {
  @after.holds.all_changes(@before.holds, (slot, _, later) => {
    later is not some(hold) or not @after.skipped_by(hold.volunteer).has(slot.test)
  })
}

// ## Offers and skips

fn Change.offers_own(self) -> Bool {
  @after.offers.all_changes(@before.offers, (id, _, offer) => {
    offer is none or (id == @by and @is_by(:volunteer))
  })
}

fn Change.keeps_offers(self) -> Bool {
  @after.offers.all_changes(@before.offers, (id, _, _) => id == @by or @is_by(:editor))
}

fn Change.skips_own(self) -> Bool {
  @after.skips.all_changes(@before.skips, (id, _, list) => {
    id == @by and (list is none or @is_by(:volunteer))
  })
}

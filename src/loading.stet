// Each start loads the sheets from the ledger once, and then hands them over to the store. That
// saves nothing, but a store refuses it if its disk or memory is full. Until it's accepted, reads
// use the loaded sheets from here, and no run can be saved.
part of sheets

import error
import tasks
import server/http { Request }
import server/rules
import ./ledger { Entry, runs_for }
import ./state { State, database }

// ## Loading

// A start has to fit in the memory that the server had when it saved these runs. So it only notes
// them at first, in a few bytes each, and then makes one sheet at a time, with no room to spare.
type Drafts {
  by_test: Map<(Text, Int), List<Note>> = Map(),
  cells: Map<Run, Frozen<List<Run>>> = Map(),
}
  claim every run, cell in @cells { cell.value == [run] }

// `cell` has just the one run, and is shared with every other note of it.
data Note { column: Size, cell: Frozen<List<Run>> } where cell.value.size == 1

fn Drafts.add(edit self, key: (Text, Int), column: Size, run: Run) {
  claim every other: (Text, Int) {
    every at: Size {
      @runs_at(other, at)
        == (old self).runs_at(other, at) + if other == key and at == column { [run] } else { [] }
    }
  }

  cell = copy @cells.get_or_insert_by(run, () => Frozen.of([run]))
  @by_test.get_or_insert(key, []).push(Note { column, cell })
}

fn Sheet.of(notes: [Note]) -> Sheet {
  claim result.shows(notes)

  var sheet = Sheet {}
  groups = notes.group_by(note => note.column)
  for column, group in groups {
    invariant every at: Size {
      sheet.runs_at(at) == if _rest.has(at) { [] } else { noted_at(notes, at) }
    }

    invariant sheet.verdicts.size == 0 or noted_at(notes, sheet.verdicts.size - 1).size > 0

    runs = if group.size == 1 {
      group[0].cell
    } else {
      Frozen.of(group.map(note => note.cell.value[0]))
    }

    sheet.set(column, runs)
  }

  sheet.cells.shrink_to_fit()
  sheet
}

// Works out the sheets from the ledger.
pub fn Sheets.load(ledger: Ledger, tests: Tests) -> Sheets {
  claim result.are_loaded() and result.agree_with(ledger, tests)

  var sheets = Sheets {}, drafts = Drafts {}
  for row in ledger.opening.all() {
    invariant sheets.can_hold(drafts) and every slot: Slot {
      is_void(tests, slot)
        or sheets.drafted(drafts, slot)
          == if _rest.rows_left().has((slot.test, slot.revision)) {
            []
          } else {
            ledger.opening_runs(slot)
          }
    }

    sheets.add_to_drafts(edit drafts, ledger.opening_entries(row.key()), tests)
  }

  var done: Size = 0
  while done < ledger.size {
    invariant identical(sheets.by_test, Sheets {}.by_test) and done <= ledger.size
    invariant every at in 0..done { ledger.entry(at) is not none }
    invariant sheets.can_hold(drafts) and every slot: Slot {
      is_void(tests, slot) or sheets.drafted(drafts, slot) == ledger.runs_before(done, slot)
    }

    end = min(done + 1_024, ledger.size)
    sheets.add_to_drafts(edit drafts, ledger.entries_in(done, end), tests)
    done = end
  }

  sheets.put_drafts(drafts)
  sheets.loaded.put(0, :ledger)
  sheets
}

fn Sheets.add_to_drafts(edit self, edit drafts: Drafts, entries: [Entry], tests: Tests) {
  claim identical(@by_test, old @by_test)
  claim if (old self).can_hold(old drafts) {
    @can_hold(drafts) and every slot: Slot {
      is_void(tests, slot)
        or @drafted(drafts, slot) == (old self).drafted(old drafts, slot) + runs_for(entries, slot)
    }
  }

  for done, entry in entries {
    invariant if (old self).can_hold(old drafts) {
      @can_hold(drafts) and every slot: Slot {
        is_void(tests, slot)
          or @drafted(drafts, slot)
            == (old self).drafted(old drafts, slot) + runs_for(entries[..done], slot)
      }
    }

    // It's quicker to look for a draft than for a test.
    if not drafts.by_test.has((entry.slot.test, entry.slot.revision))
        and tests.get(entry.slot.test) is some(test)
        and entry.slot.revision < test.revision {
      continue
    }

    @add_to_draft(edit drafts, entry.slot, entry.run)
  }
}

fn Sheets.add_to_draft(edit self, edit drafts: Drafts, slot: Slot, run: Run) {
  claim identical(@by_test, old @by_test)
  claim if (old self).can_hold(old drafts) {
    @can_hold(drafts) and every other: Slot {
      @drafted(drafts, other)
        == (old self).drafted(old drafts, other) + if other == slot { [run] } else { [] }
    }
  }

  drafts.add((slot.test, slot.revision), @column_for(slot.build), run)
}

fn Sheets.put_drafts(edit self, take drafts: Drafts) {
  claim identical(@columns, old @columns)
  claim every key: (Text, Int) {
    if (old drafts).by_test.get(key) is some(notes) {
      @by_test.row(key) is some(sheet) and sheet.shows(notes)
    } else {
      identical(@by_test.row(key), (old @by_test).row(key))
    }
  }

  claim if (old self).can_hold(old drafts)
      and every key: (Text, Int) { (old @by_test).row(key) is none } {
    @are_tidy() and every slot: Slot { @runs(slot) == (old self).drafted(old drafts, slot) }
  }

  // `take` frees each test's notes as soon as it has a sheet.
  for (key, notes) in take drafts.by_test.into_list() {
    @by_test.put(key, Frozen.of(Sheet.of(notes)))
  }
}

// The sheets that a start loaded, and what it loaded them from.
type Loaded { sheets: Sheets, ledger: Ledger, tests: Tests }
  claim @sheets.are_loaded() and @sheets.agree_with(@ledger, @tests)

fn Loaded.from(saved: State) -> Loaded {
  sheets = Sheets.load(saved.ledger, saved.tests)
  Loaded { sheets, ledger: copy saved.ledger, tests: copy saved.tests }
}

// It's emptied once the store has the sheets, or it would keep each one that's been replaced since.
pub locked port Pending = Shelf { get, clear }

pub type Shelf { loaded: Frozen<Loaded>? }

pub fn Shelf.get(self) -> Frozen<Loaded>? { @loaded }

pub fn Shelf.clear(edit self) { @loaded = none }

pub fn load() -> Shelf {
  Shelf { loaded: Frozen.of(Loaded.from(database.state().value)) }
}

// ## Handing over

// This change is quick however long the history is. A slow one is dropped if others are waiting.
pub fn hand_over() {
  loaded = Pending.get() else return
  database.change(rules.no_caller(), (state, tx) => {
    tx.allow_when_full()
    loaded.hand_to(edit state)
  })

  Pending.clear()
}

// If this failed instead, the server would leave up to a minute between tries.
pub fn keep_handing_over() {
  while Pending.get() is not none and tasks.sleep(1s) is :woke {
    hand_over() catch _ {}
  }
}

fn Loaded.hand_to(self, edit state: State) {
  claim identical(state, State { ..old state, sheets: state.sheets })
  claim if (old state).is_in_step() and @is_current_for(old state) {
    state.is_in_step() and state.sheets.are_loaded()
  }

  if state.sheets.are_loaded() { return }
  if state.ledger.size != @ledger.size { panic("a run was saved before the sheets were loaded") }

  proof ledger.keeps_runs(state.ledger, @ledger, state.ledger.size)
  state.sheets.fill(@sheets)
  state.sheets.loaded.put(0, :hand_over)
}

// Copies the rows of some loaded sheets into these, which are empty. The two share each sheet.
fn Sheets.fill(edit self, from: Sheets) {
  claim if (old self).are_empty() and from.are_tidy() {
    @are_tidy() and every slot: Slot { @runs(slot) == from.runs(slot) }
  }

  for row in from.columns.all() {
    invariant if (old self).are_empty() {
      @columns.size() + _rest.rows_left().size() == from.columns.size() and every build: Text {
        @columns.row(build)
          == if _rest.rows_left().has(build) { none } else { from.columns.row(build) }
      }
    }

    @columns.put(row.key(), row.value())
  }

  for row in from.by_test.all() {
    invariant if (old self).are_empty() {
      every key: (Text, Int) {
        identical(
          @by_test.row(key),
          if _rest.rows_left().has(key) { none } else { from.by_test.row(key) },
        )
      }
    }

    @by_test.put(row.key(), row.value())
  }
}

// ## Reading

// A read of the results goes through this.
pub fn read<T: Copy + Owned>(request: Request, f: pure fn(State) -> T fails error.Error) -> T {
  pending = Pending.get()  // This comes first, so if it's none, the state has its sheets.
  database.read(request, state => {
    if state.sheets.are_loaded() { return f(state) }
    loaded = pending else panic("the store has lost its sheets")
    f(loaded.lend_to(state))
  })
}

// This is only for a read, since a change can't replace a table.
fn Loaded.lend_to(self, state: State) -> State {
  claim if @is_current_for(state) { result.is_in_step() and result.sheets.are_loaded() }

  proof ledger.keeps_runs(state.ledger, @ledger, state.ledger.size)
  var lent = copy state
  lent.sheets = copy @sheets
  lent
}

// ## What the claims say of loading

// Says that since the start no run has been saved, and no test has gone back to an earlier
// revision. `State.rules` keeps that true until the store has the sheets.
spec fn Loaded.is_current_for(self, state: State) -> Bool {
  state.ledger.keeps(@ledger)
    and state.ledger.size == @ledger.size
    and every slot: Slot { is_void(state.tests, slot) or not is_void(@tests, slot) }
}

spec fn Sheets.can_hold(self, drafts: Drafts) -> Bool {
  @has_distinct_columns() and every key: (Text, Int) {
    every column: Size {
      column < @columns.size() or drafts.runs_at(key, column).size == 0
    }
  }
}

spec fn Sheets.drafted(self, drafts: Drafts, slot: Slot) -> [Run] {
  column = @columns.row(slot.build) else return []
  drafts.runs_at((slot.test, slot.revision), column)
}

spec fn Drafts.runs_at(self, key: (Text, Int), column: Size) -> [Run] {
  if @by_test.get(key) is some(notes) { noted_at(notes, column) } else { [] }
}

spec fn noted_at(notes: [Note], column: Int) -> [Run] {
  notes.filter(note => note.column == column).map(note => note.cell.value[0])
}

// Says that the sheet has just these runs, and no column after their last.
spec fn Sheet.shows(self, notes: [Note]) -> Bool {
  opaque
  (every column: Size { @runs_at(column) == noted_at(notes, column) })
    and (@verdicts.size == 0 or noted_at(notes, @verdicts.size - 1).size > 0)
}

// The ledger's runs, laid out in memory for judging features. A claim may have to look at each of
// 20,000 tests on 500 builds within a second, so reading a verdict has to be as cheap as an index.
import server/store
import ./ledger { Ledger }
import ./state { Slot }
import ./verdicts { Run, Verdict, verdict_of }

// The runs of one revision of a test. Each build has a *column*, which is the same on every sheet.
pub type Sheet { cells: List<Frozen<List<Run>>> = [], verdicts: List<Verdict> = [] }
  claim @verdicts.size == @cells.size
    and every column in 0..@cells.size { @verdicts[column] == verdict_of(@cells[column].value) }

// `sheet` is none for a revision that hasn't been run, and `column` for a build that hasn't.
pub fn runs_at(sheet: Frozen<Sheet>?, column: Size?) -> [Run] {
  if sheet is some(it) and column is some(at) and at < it.cells.size {
    it.cells[at].value
  } else {
    []
  }
}

pub fn verdict_at(sheet: Frozen<Sheet>?, column: Size?) -> Verdict {
  claim result == verdict_of(runs_at(sheet, column))

  if sheet is some(it) and column is some(at) and at < it.verdicts.size {
    it.verdicts[at]
  } else {
    :unrun
  }
}

fn Sheet.add(edit self, column: Size, take run: Run) {
  if @cells.size <= column {
    @cells.grow_to(column + 1, Frozen.of([]))
    @verdicts.grow_to(column + 1, :unrun)
  }

  runs = @cells[column].value + [run]
  @verdicts[column] = verdict_of(runs)
  @cells[column] = Frozen.of(runs)
}

// None of this is saved, since adding a run would then rewrite its whole sheet.
pub type Sheets {
  // By test and revision. Only a test's current revision is looked up, so a change voids the rest.
  pub readonly by_test: store.Table<(Text, Int), Frozen<Sheet>, store.Unsaved> = store.Table(),
  pub readonly columns: store.Table<Text, Size, store.Unsaved> = store.Table(),
  // This has a row once the others have been filled in, since a start empties all three.
  loaded: store.Table<Int, Bool, store.Unsaved> = store.Table(),
}

pub Sheets is store.Tables { may edit }

pub fn Sheets.new() -> Sheets { Sheets {} }

pub fn Sheets.are_loaded(self) -> Bool { @loaded.has(0) }

pub spec fn Sheets.runs(self, slot: Slot) -> [Run] {
  runs_at(@by_test.row((slot.test, slot.revision)), @columns.row(slot.build))
}

pub fn Sheets.runs_in(self, slot: Slot) -> List<Run> {
  claim result == @runs(slot)

  runs_at(@by_test.get((slot.test, slot.revision)), @columns.get(slot.build))
}

fn Sheets.column_for(edit self, build: Str) -> Size {
  if @columns.get(build) is some(column) { return column }
  column = @columns.size()
  @columns.insert(build, column)
  column
}

pub fn Sheets.add(edit self, slot: Slot, run: Run) {
  column = @column_for(slot.build)
  var sheet = @by_test.get((slot.test, slot.revision)) else Frozen.of(Sheet {})
  sheet.edit_value(it => it.add(column, run))
  @by_test.put((slot.test, slot.revision), sheet)
}

// Works out the sheets from the ledger, unless that has been done.
pub fn Sheets.load(edit self, ledger: Ledger) {
  if @are_loaded() { return }

  // These are kept apart from the table, where editing a sheet would copy it.
  var drafts = Map<(Text, Int), Sheet>()
  for row in ledger.opening.all() {
    edit sheet = drafts.get_or_insert(row.key(), Sheet {})
    for build, runs in row.value().value {
      for run in runs { sheet.add(@column_for(build), run) }
    }
  }

  for from in 0..ledger.size by 1_024 {
    for entry in ledger.entries_in(from, min(from + 1_024, ledger.size)) {
      edit sheet = drafts.get_or_insert((entry.slot.test, entry.slot.revision), Sheet {})
      sheet.add(@column_for(entry.slot.build), entry.run)
    }
  }

  for (key, sheet) in drafts.into_list() { @by_test.put(key, Frozen.of(sheet)) }
  @loaded.put(0, true)
}

// The ledger's runs, laid out in memory for judging features. A claim may have to look at each of
// 20,000 tests on 500 builds within a second, so reading a verdict has to be as cheap as an index.
// Voided runs are left out.
part loading

import server/store
import ./ledger { Ledger }
import ./marks { Marks }
import ./state { Slot, Tests, is_void }
import ./verdicts { Run, Verdict, judge, verdict_of }

// The runs of one revision of a test. Each build has a *column*, which is the same on every sheet.
// Most tests are run on only a few builds before they change, so `cells` leaves out the others.
// `marks` sums up who ran each column, as far as the last that has been disputed.
pub type Sheet {
  cells: Map<Size, Frozen<List<Run>>> = Map(),
  verdicts: List<Verdict> = [],
  marks: List<Marks> = [],
}
  claim every column, runs in @cells {
    column < @verdicts.size and @verdicts[column] == verdict_of(runs.value)
  }
  claim every column in 0..@verdicts.size { @cells.has(column) or @verdicts[column] is :unrun }
  claim every column, runs in @cells {
    column >= @marks.size or every run in runs.value { @marks[column].may_have(run.volunteer) }
  }

fn Sheet.runs_at(self, column: Size) -> [Run] {
  if @cells.get(column) is some(runs) { runs.value } else { [] }
}

// `sheet` is none for a revision that hasn't been run, and `column` for a build that hasn't.
pub fn runs_at(sheet: Frozen<Sheet>?, column: Size?) -> [Run] {
  if sheet is some(it) and column is some(at) { it.runs_at(at) } else { [] }
}

pub fn verdict_at(sheet: Frozen<Sheet>?, column: Size?) -> Verdict {
  claim result == verdict_of(runs_at(sheet, column))

  if sheet is some(it) and column is some(at) and at < it.verdicts.size {
    it.verdicts[at]
  } else {
    :unrun
  }
}

// If this is false, the volunteer made none of these runs. It's ten times as quick as reading them.
pub fn may_have_run(sheet: Frozen<Sheet>?, column: Size?, volunteer: Str) -> Bool {
  claim result or every run in runs_at(sheet, column) { run.volunteer != volunteer }

  if sheet is some(it) and column is some(at) and at < it.marks.size {
    it.marks[at].may_have(volunteer)
  } else {
    true
  }
}

fn Sheet.set(edit self, column: Size, take runs: Frozen<List<Run>>) {
  claim @verdicts.size == max((old @verdicts).size, column + 1)
  claim every at: Size {
    @runs_at(at) == if at == column { (old runs).value } else { (old self).runs_at(at) }
  }

  if @verdicts.size <= column { @verdicts.grow_to(column + 1, :unrun) }
  @verdicts[column] = judge(runs.value)
  if @verdicts[column] is :disputed and @marks.size <= column {
    @marks.grow_to(column + 1, Marks.anyone())
  }

  if column < @marks.size { @marks[column] = Marks.of(runs.value) }
  @cells[column] = runs
}

// Where loaded sheets came from. Only `Loaded.hand_to` may write `:hand_over`, since `State.rules`
// lets that change off one proof.
type Source = ledger | hand_over

// None of this is saved, since adding a run would then rewrite its whole sheet.
pub type Sheets {
  // By test and revision. Only a test's current revision is looked up.
  pub readonly by_test: store.Table<(Text, Int), Frozen<Sheet>, store.Unsaved> = store.Table(),
  pub readonly columns: store.Table<Text, Size, store.Unsaved> = store.Table(),
  // This has a row once the others have been filled in, since a start empties all three.
  loaded: store.Table<Int, Source, store.Unsaved> = store.Table(),
}

pub Sheets is store.Tables { may edit }

pub fn Sheets.new() -> Sheets { Sheets {} }

pub fn Sheets.are_loaded(self) -> Bool { @loaded.has(0) }

pub spec fn Sheets.were_handed_over(self) -> Bool { @loaded.row(0) is some(:hand_over) }

pub spec fn Sheets.runs(self, slot: Slot) -> [Run] {
  runs_at(@by_test.row((slot.test, slot.revision)), @columns.row(slot.build))
}

pub fn Sheets.runs_in(self, slot: Slot) -> List<Run> {
  claim result == @runs(slot)

  runs_at(@by_test.get((slot.test, slot.revision)), @columns.get(slot.build))
}

// Whether this revision of a test has been run on any build.
pub fn Sheets.has_runs(self, test: Str, revision: Int) -> Bool {
  claim if result {
    any build: Text { @runs(Slot { test, revision, build }).size > 0 }
  }

  claim every build: Text { result or @runs(Slot { test, revision, build }).size == 0 }

  @by_test.has((test, revision))
    and @columns.all().keys().any(build => not @runs_in(Slot { test, revision, build }).is_empty())
}

fn Sheets.column_for(edit self, build: Str) -> Size {
  claim identical(self, Sheets { ..old self, columns: @columns })
  claim @columns.row(build) == some(result) and @columns.differs_only_at(old @columns, build)
  claim if (old @columns).row(build) is some(column) {
    result == column and @columns.size() == (old @columns).size()
  } else {
    result == (old @columns).size() and @columns.size() == result + 1
  }

  claim if (old self).has_distinct_columns() { @has_distinct_columns() }

  if @columns.get(build) is some(column) { return column }
  column = @columns.size()
  @columns.insert(build, column)
  column
}

pub fn Sheets.add(edit self, slot: Slot, run: Run) {
  claim @are_loaded() == (old self).are_loaded()
  claim @by_test.differs_only_at(old @by_test, (slot.test, slot.revision))
  claim if (old self).are_tidy() {
    @are_tidy() and every other: Slot {
      @runs(other) == (old self).runs(other) + if other == slot { [run] } else { [] }
    }
  }

  column = @column_for(slot.build)
  var sheet = @by_test.get((slot.test, slot.revision)) else Frozen.of(Sheet {})
  sheet.edit_value(it => it.set(column, Frozen.of(it.runs_at(column) + [run])))
  @by_test.put((slot.test, slot.revision), sheet)
}

pub fn Sheets.remove(edit self, test: Str, revision: Int) {
  claim identical(self, Sheets { ..old self, by_test: @by_test })
  claim @by_test.differs_only_at(old @by_test, (test, revision))
  claim @by_test.row((test, revision)) is none

  @by_test.remove((test, revision))
}

// ## What the claims say of the sheets

// Says that the sheets have just the ledger's runs wherever those aren't void, or else are still
// waiting to be loaded.
pub spec fn Sheets.agree_with(self, ledger: Ledger, tests: Tests) -> Bool {
  @are_tidy()
    and if @are_loaded() {
      ledger.is_whole()
        and every slot: Slot { is_void(tests, slot) or @runs(slot) == ledger.runs(slot) }
    } else {
      @are_empty()
    }
}

pub spec fn Sheets.are_empty(self) -> Bool {
  @columns.size() == 0 and every key: (Text, Int) { @by_test.row(key) is none }
}

// That's so at each start, whatever has been saved.
pub proof fn start_in_agreement(ledger: Ledger, tests: Tests) {
  claim Sheets.new().agree_with(ledger, tests)
}

// Says that no two builds share a column, and that those still to be given out have no runs.
pub spec fn Sheets.are_tidy(self) -> Bool {
  @has_distinct_columns() and every key: (Text, Int) {
    if @by_test.row(key) is some(sheet) { sheet.verdicts.size <= @columns.size() }
  }
}

spec fn Sheets.has_distinct_columns(self) -> Bool {
  every build: Text {
    if @columns.row(build) is some(column) {
      column < @columns.size()
        and every other: Text { other == build or @columns.row(other) != some(column) }
    }
  }
}

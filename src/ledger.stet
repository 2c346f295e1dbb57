// The saved runs, in the order that they were reported. Runs are only added at the end, and their
// names are saved as numbers, so each costs the disk a few bytes however many came before it.
import server/store
import ./state { Slot }
import ./verdicts { Outcome, Run }

pub data Entry { slot: Slot, run: Run }

// An entry as it's saved. `test`, `build` and `volunteer` are keys of `names`.
data Line { test: Int, revision: Int, build: Int, volunteer: Int, outcome: Outcome }

// A start takes time for each row that it reads, so a row has many lines. But adding one rewrites
// the last row, so it has no more than this.
const page_size = 64

data NameIndexes { text: store.Index<Text> }

NameIndexes is store.Indexes<Int, Text> {
  fn add_keys(edit self, _number: Int, name: Text) { @text.add_unique(name) }
}

pub type Ledger {
  // The runs from before the service had a ledger, by test and revision and then by build. They're
  // left as they were saved, and come before the entries.
  pub readonly opening: store.Table<(Text, Int), Frozen<Map<Text, List<Run>>>> = store.Table(),
  names: store.Table<Int, Text, store.InMemory, NameIndexes> = store.Table(),
  pages: store.Table<Int, List<Line>> = store.Table(),
  pub readonly size: Size = 0,
}

pub Ledger is store.Tables {
  may edit
  opening as "sheets"
  size as "line_count"
}

pub fn Ledger.new() -> Ledger { Ledger {} }

fn Ledger.number_of(edit self, name: Str) -> Int {
  if @names.find(it => it.text, name) is some((number, _)) { return number }
  number = @names.size()
  @names.insert(number, name)
  number
}

pub fn Ledger.add(edit self, slot: Slot, run: Run) {
  line = Line {
    test: @number_of(slot.test),
    revision: slot.revision,
    build: @number_of(slot.build),
    volunteer: @number_of(run.volunteer),
    outcome: run.outcome,
  }

  var page = @pages.get(@size / page_size) else []
  if page.size != @size % page_size { panic("the ledger's last page has the wrong size") }
  page.push(line)
  @pages.put(@size / page_size, page)
  @size += 1
}

fn Ledger.name(self, number: Int) -> Text {
  @names.get(number) else panic("a line has an unknown name")
}

// Returns the entries at these positions.
pub fn Ledger.entries_in(self, from: Size, to: Size) -> List<Entry> {
  var entries = List<Entry>(), page = List<Line>()
  for at in from..to {
    if at == from or at % page_size == 0 {
      page = @pages.get(at / page_size) else panic("the ledger lacks a page")
    }

    line = page[at % page_size]
    entries.push(Entry {
      slot: Slot { test: @name(line.test), revision: line.revision, build: @name(line.build) },
      run: Run { volunteer: @name(line.volunteer), outcome: line.outcome },
    })
  }

  entries
}

// Whether this has all that `before` had, unchanged. That's a copy from earlier in the same change.
pub fn Ledger.extends(self, before: Ledger) -> Bool {
  @size >= before.size
    and @opening.all_changes(before.opening, (_, _, _) => false)
    and @names.all_old_rows(before.names, _ => false)
    and @pages.all_changes(before.pages, (_, earlier, later) => {
      kept = earlier else []
      later is some(page) and page.first_items(kept.size) == kept
    })
}

pub fn runs_for(entries: [Entry], slot: Slot) -> List<Run> {
  entries.filter(entry => entry.slot == slot).map(entry => entry.run)
}

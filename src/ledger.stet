// The saved runs, in the order that they were reported. Runs are only added at the end, and their
// names are saved as numbers, so each costs the disk a few bytes however many came before it.
import server/store
import ./state { Slot }
import ./verdicts { Outcome, Run }

pub data Entry { slot: Slot, run: Run }

// An entry as it's saved. `test`, `build` and `volunteer` are keys of `names`.
data Line { test: Int, revision: Int, build: Int, volunteer: Int, outcome: Outcome }

// A start takes time for each row that it reads, so a row has many lines. But adding one rewrites
// the last row, so it has no more than this.
const page_size = 64

data NameIndexes { text: store.Index<Text> }

NameIndexes is store.Indexes<Int, Text> {
  fn add_keys(edit self, _number: Int, name: Text) { @text.add_unique(name) }
}

pub type Ledger {
  // The runs from before the service had a ledger, by test and revision and then by build. They're
  // left as they were saved, and come before the entries.
  pub readonly opening: store.Table<(Text, Int), Frozen<Map<Text, List<Run>>>> = store.Table(),
  names: store.Table<Int, Text, store.InMemory, NameIndexes> = store.Table(),
  pages: store.Table<Int, List<Line>> = store.Table(),
  pub readonly size: Size = 0,
}

pub Ledger is store.Tables {
  may edit
  opening as "sheets"
  size as "line_count"
}

pub fn Ledger.new() -> Ledger { Ledger {} }

fn Ledger.number_of(edit self, name: Str) -> Int {
  claim @names.row(result) is some(saved) and saved == name
  claim every number: Int {
    (old @names).row(number) is none or @names.row(number) == (old @names).row(number)
  }

  if @names.find(it => it.text, name) is some((number, _)) { return number }
  number = @names.size()
  @names.insert(number, name)
  number
}

pub fn Ledger.add(edit self, slot: Slot, run: Run) {
  claim @size == old @size + 1 and @entry(old @size) == some(Entry { slot, run })
  claim @keeps(old self)
  claim every at in 0..old @size {
    (old self).entry(at) is none or @entry(at) == (old self).entry(at)
  }

  claim if (old self).is_whole() {
    @is_whole() and every other: Slot {
      @runs(other) == (old self).runs(other) + if other == slot { [run] } else { [] }
    }
  }

  spec before = self
  line = Line {
    test: @number_of(slot.test),
    revision: slot.revision,
    build: @number_of(slot.build),
    volunteer: @number_of(run.volunteer),
    outcome: run.outcome,
  }

  var page = @pages.get(@size / page_size) else []
  if page.size != @size % page_size { panic("the ledger's last page has the wrong size") }
  page.push(line)
  @pages.put(@size / page_size, page)
  @size += 1
  prove every other: Slot {
    if before.is_whole() { @runs_before(before.size, other) == before.runs(other) }
  }
}

fn Ledger.name(self, number: Int) -> Text {
  @names.get(number) else panic("a line has an unknown name")
}

// Returns the opening runs of one test and revision.
pub fn Ledger.opening_entries(self, key: (Text, Int)) -> List<Entry> {
  claim every slot: Slot {
    runs_for(result, slot)
      == if (slot.test, slot.revision) == key { @opening_runs(slot) } else { [] }
  }

  var entries = List<Entry>()
  by_build = @opening.get(key) else return entries
  for build, runs in by_build.value {
    invariant every slot: Slot {
      runs_for(entries, slot)
        == if (slot.test, slot.revision) == key and not _rest.has(slot.build) {
          @opening_runs(slot)
        } else {
          []
        }
    }

    entries.append(entries_for(Slot { test: key.0, revision: key.1, build }, runs))
  }

  entries
}

fn entries_for(slot: Slot, runs: [Run]) -> List<Entry> {
  claim every other: Slot {
    runs_for(result, other) == if other == slot { runs } else { [] }
  }

  runs.map(run => Entry { slot, run })
}

// Returns the entries at these positions.
pub fn Ledger.entries_in(self, from: Size, to: Size) -> List<Entry> {
  claim result.size == max(to - from, 0)
  claim every at in 0..result.size { @entry(from + at) == some(result[at]) }
  claim every slot: Slot {
    from > to or @runs_before(to, slot) == @runs_before(from, slot) + runs_for(result, slot)
  }

  var entries = List<Entry>(), page = List<Line>()
  for at in from..to {
    invariant entries.size == at - from
    invariant at == from or @pages.row((at - 1) / page_size) == some(page)
    invariant every slot: Slot {
      @runs_before(at, slot) == @runs_before(from, slot) + runs_for(entries, slot)
    }

    if at == from or at % page_size == 0 {
      page = @pages.get(at / page_size) else panic("the ledger lacks a page")
    }

    line = page[at % page_size]
    entries.push(Entry {
      slot: Slot { test: @name(line.test), revision: line.revision, build: @name(line.build) },
      run: Run { volunteer: @name(line.volunteer), outcome: line.outcome },
    })
  }

  entries
}

// Whether this has all that `before` had, unchanged. That's a copy from earlier in the same change.
pub fn Ledger.extends(self, before: Ledger) -> Bool {
  @size >= before.size
    and @opening.all_changes(before.opening, (_, _, _) => false)
    and @names.all_old_rows(before.names, _ => false)
    and @pages.all_changes(before.pages, (_, earlier, later) => {
      kept = earlier else []
      later is some(page) and page.first_items(kept.size) == kept
    })
}

// ## What the claims say of a ledger

// This is none if its line, or one of that line's names, is missing.
pub spec fn Ledger.entry(self, at: Int) -> Entry? {
  line = try (try @pages.row(at / page_size)).get(at % page_size)
  test = try @names.row(line.test)
  build = try @names.row(line.build)
  volunteer = try @names.row(line.volunteer)
  Entry {
    slot: Slot { test, revision: line.revision, build },
    run: Run { volunteer, outcome: line.outcome },
  }
}

pub spec fn Ledger.is_whole(self) -> Bool {
  every at in 0..@size { @entry(at) is not none }
}

// All of the runs that are saved for a slot, in order.
pub spec fn Ledger.runs(self, slot: Slot) -> [Run] { @runs_before(@size, slot) }

pub spec fn Ledger.runs_before(self, end: Int, slot: Slot) -> [Run] {
  if end <= 0 { return @opening_runs(slot) }
  earlier = @runs_before(end - 1, slot)
  if @entry(end - 1) is some(entry) and entry.slot == slot {
    earlier + [entry.run]
  } else {
    earlier
  }
}

pub spec fn Ledger.opening_runs(self, slot: Slot) -> [Run] {
  by_build = @opening.row((slot.test, slot.revision)) else return []
  by_build.get(slot.build) else []
}

pub spec fn runs_for(entries: [Entry], slot: Slot) -> [Run] {
  entries.filter(entry => entry.slot == slot).map(entry => entry.run)
}

// Says what `extends` tests, of every row.
pub spec fn Ledger.keeps(self, before: Ledger) -> Bool {
  @size >= before.size
    and identical(@opening, before.opening)
    and (every number: Int {
      before.names.row(number) is none or @names.row(number) == before.names.row(number)
    })
    and every number: Int {
      if before.pages.row(number) is some(kept) {
        @pages.row(number) is some(page) and page.first_items(kept.size) == kept
      }
    }
}

// A ledger that keeps all of an earlier one has the same entries and runs, as far as that one went.
pub proof fn keeps_runs(later: Ledger, earlier: Ledger, end: Int) {
  claim if later.keeps(earlier) and earlier.is_whole() and end <= earlier.size {
    (every at in 0..end { later.entry(at) == earlier.entry(at) }) and every slot: Slot {
      later.runs_before(end, slot) == earlier.runs_before(end, slot)
    }
  }

  if end > 0 { keeps_runs(later, earlier, end - 1) }
}

// Each start loads the sheets once, and then hands them over to the store. That saves nothing, but
// a store refuses it if its disk or memory is full. Until it's accepted, reads use the loaded
// sheets from here, and no run can be saved.
import error
import tasks
import server/http { Request }
import server/rules
import ./state { Loaded, State, database }

// It's emptied once the store has the sheets, or it would keep each one that's been replaced since.
pub locked port Pending = Shelf { get, clear }

pub type Shelf { loaded: Frozen<Loaded>? }

pub fn Shelf.get(self) -> Frozen<Loaded>? { @loaded }

pub fn Shelf.clear(edit self) { @loaded = none }

pub fn load() -> Shelf {
  Shelf { loaded: Frozen.of(Loaded.from(database.state().value)) }
}

// This change is quick however long the history is. A slow one is dropped if others are waiting.
pub fn hand_over() {
  loaded = Pending.get() else return
  database.change(rules.no_caller(), (state, tx) => {
    tx.allow_when_full()
    state.take_sheets(loaded.value)
  })

  Pending.clear()
}

// If this failed instead, the server would leave up to a minute between tries.
pub fn keep_handing_over() {
  while Pending.get() is not none and tasks.sleep(1s) is :woke {
    hand_over() catch _ {}
  }
}

// A read of the results goes through this.
pub fn read<T: Copy + Owned>(request: Request, f: pure fn(State) -> T fails error.Error) -> T {
  pending = Pending.get()  // This comes first, so if it's none, the state has its sheets.
  database.read(request, state => {
    if state.sheets.are_loaded() { return f(state) }
    loaded = pending else panic("the store has lost its sheets")
    f(state.with_sheets(loaded.value))
  })
}

// The stored data, and the rules that every change to it has to pass.
import server/saved_state { Tx }
import server/store
import ./access { Role }
import ./names { Name }

// Browsers that have the same engine are one implementation.
pub data Browser { engine: Name }

pub type State { pub browsers: store.Table<Text, Browser> = store.Table() }
pub State is store.Tables

pub const database = saved_state.Database<State>.new()

pub State is saved_state.Stored {
  keeps_members = true

  fn rules(before: State, after: State, edit tx: Tx) {
    // A new table won't compile until it's listed here.
    State { browsers } = after

    is_editor = tx.role >= Role.editor.rank
    only_editors = browsers.all_changes(before.browsers, (_, _, _) => is_editor)
    tx.guard_rule("only editors change the catalog", only_editors)
  }
}

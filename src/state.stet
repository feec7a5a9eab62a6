// The stored data, and the rules that every change to it has to pass.
import server/saved_state { Tx }
import server/store
import ./access
import ./paper { Limits }

pub type State { pub branches: store.Table<Text, Limits> = store.Table() }
pub State is store.Tables

pub const database = saved_state.Database<State>.new()

pub State is saved_state.Stored {
  keeps_members = true

  fn rules(before: State, after: State, edit tx: Tx) {
    State { branches } = after  // A new table won't compile until it's listed here.

    by_librarian = branches.all_changes(before.branches, (_, _, _) => tx.role >= access.librarian)
    tx.guard_rule("only a librarian changes a branch", by_librarian)
  }
}

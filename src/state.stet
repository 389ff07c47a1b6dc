// The stored data, and the rules that every change to it has to pass.
import server/saved_state { Tx }
import server/store
import ./stories { Library }

pub type State { pub library: Library = Library.new() }
pub State is store.Tables

pub const database = saved_state.Database<State>.new()

pub State is saved_state.Stored {
  fn rules(before: State, after: State, edit tx: Tx) {
    State { library } = after

    tx.guard_rule("what was posted is kept", library.keeps_all_of(before.library))
  }
}

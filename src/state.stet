// The stored data, and the rules that every change to it has to pass.
import server/saved_state { Tx }
import server/store
import ./arrangements { Arrangements }
import ./stories { Library }
import ./tags { Tags }

pub type State {
  pub tags: Tags = Tags.new(),
  pub library: Library = Library.new(),
  pub arrangements: Arrangements = Arrangements.new(),
}

pub State is store.Tables

pub const database = saved_state.Database<State>.new()

pub State is saved_state.Stored {
  fn rules(before: State, after: State, edit tx: Tx) {
    State { tags, library, arrangements } = after

    tx.guard_rule("a tag keeps its name", tags.keeps_all_of(before.tags))
    tx.guard_rule("what was posted is kept", library.keeps_all_of(before.library))
    tx.guard_rule(
      "an earlier arrangement never changes",
      arrangements.keeps_all_of(before.arrangements),
    )

    // No tag is its own ancestor, in today's arrangement or any earlier one.
    if not tx.skips_proof {
      proved require if before.arrangements.is_valid() { arrangements.is_valid() }
    }
  }
}

pub proof fn new_state_is_valid() { claim State {}.arrangements.is_valid() }

// The stored data, and the rules that every change to it has to pass.
import server/saved_state { Tx }
import server/store
import ./arrangements { Arrangements }
import ./stories { Library }
import ./tags { Tags }

pub type State {
  pub tags: Tags = Tags.new(),
  pub library: Library = Library.new(),
  pub arrangements: Arrangements = Arrangements.new(),
}

pub State is store.Tables

pub const database = saved_state.Database<State>.new()

pub State is saved_state.Stored {
  fn rules(before: State, after: State, edit tx: Tx) {
    State { tags, library, arrangements } = after

    keeps_names = tx.keeps_rule("a tag keeps its name", tags.keeps_all_of(before.tags))
    proved require keeps_names

    shows_names = tx.keeps_rule("a new tag can be seen", tags.adds_only_visible_to(before.tags))
    proved require shows_names

    keeps_posts = tx.keeps_rule("what was posted is kept", library.keeps_all_of(before.library))
    proved require keeps_posts

    keeps_decisions = arrangements.keeps_all_of(before.arrangements)
    tx.guard_rule("an earlier arrangement never changes", keeps_decisions)

    if not tx.skips_proof {
      // No tag is its own ancestor, in today's arrangement or any earlier one.
      proved require if before.arrangements.is_valid() { arrangements.is_valid() }
      proved require if before.arrangements.is_valid() { keeps_decisions }

      // A story's tags are those of its latest retagging.
      proved require if before.library.is_valid() { library.is_valid() }
    }
  }
}

pub proof fn new_state_is_valid() {
  claim State {}.arrangements.is_valid() and State {}.library.is_valid()
}

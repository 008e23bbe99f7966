// The stored data, and the rules that it follows.
import server/saved_state { Tx }
import server/store

pub type Title = Text where 1 <= it.size <= 500

// The messages that one reporter got from one records request.
pub data Batch { title: Title, reporter: Text, created_at: Moment }

pub type State { pub batches: store.Table<Text, Batch> = store.Table() }
pub State is store.Tables

pub const database = saved_state.Database<State>.new()

pub State is saved_state.Stored {
  keeps_members = true

  fn rules(before: State, after: State, edit tx: Tx) {
    // A new table won't compile until it's listed here.
    State { batches } = after

    true_reporter =
      batches.all_new_values(before.batches, batch => batch.reporter, id => id == tx.user_id)
    tx.guard_rule("a batch belongs to the member who began it", true_reporter)
  }
}

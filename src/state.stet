// The stored data, and the rules that it follows.
import server/saved_state { Tx }
import server/store
import ./plan/threads { Counts, Thread }

pub const max_message_bytes = 8 << 20
pub const max_batch_bytes = 64 << 20
pub const max_batch_messages = 20_000

pub type Title = Text where 1 <= it.size <= 500
pub type FileName = Text where it.size <= 500
pub type MessageBytes = List<u8> where it.size <= max_message_bytes

// The messages that one reporter got from one records request.
pub data Batch {
  title: Title,
  reporter: Text,
  created_at: Moment,
  message_count: Size = 0,
  byte_count: Size = 0,
}

// One message, exactly as it was uploaded.
pub data Upload { batch: Text, name: FileName, bytes: MessageBytes }

pub data UploadIndexes { batch: store.Index<Text> }

pub UploadIndexes is store.Indexes<Text, Upload> {
  fn add_keys(edit self, _id: Text, upload: Upload) { @batch.add(upload.batch) }
}

// What accepting a batch would do. `message_count` is the batch's when this was worked out.
pub data Proposal { id: Text, message_count: Size, counts: Counts }

pub type State {
  pub batches: store.Table<Text, Batch> = store.Table(),
  pub uploads: store.Table<Text, Upload, store.InMemory, UploadIndexes> = store.Table(),

  // Each batch's latest proposal, and that proposal's threads by batch and id.
  pub proposals: store.Table<Text, Proposal> = store.Table(),
  pub threads: store.Table<(Text, Text), Frozen<Thread>> = store.Table(),
}

pub State is store.Tables

// Whether nothing has happened since the proposal was worked out that could change it.
pub fn State.is_current(self, batch_id: Str, proposal: Proposal) -> Bool {
  @batches.get(batch_id) is some(batch) and batch.message_count == proposal.message_count
}

pub const database = saved_state.Database<State>.new()

pub State is saved_state.Stored {
  keeps_members = true

  fn rules(before: State, after: State, edit tx: Tx) {
    // A new table won't compile until it's listed here.
    State { batches, uploads, proposals: _, threads: _ } = after

    uploads_are_fixed = uploads.all_old_rows(before.uploads, _ => false)
    kept_uploads = tx.keeps_rule("no uploaded message is changed or removed", uploads_are_fixed)
    proved require kept_uploads

    batches_stay = batches.all_changes(before.batches, (id, _, _) => batches.has(id))
    kept_batches = tx.keeps_rule("no batch is removed", batches_stay)
    proved require kept_batches

    true_reporter =
      batches.all_new_values(before.batches, batch => batch.reporter, id => id == tx.user_id)
    tx.guard_rule("a batch belongs to the member who began it", true_reporter)

    into_own_batch = uploads.all_new_values(
      before.uploads,
      upload => upload.batch,
      id => {
        batches.get(id) is some(batch) and batch.reporter == tx.user_id
      },
    )
    tx.guard_rule("only its reporter adds to a batch", into_own_batch)
  }
}

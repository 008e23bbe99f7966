// The stored data, and the rules that it follows.
import error
import json { Json }
import server/saved_state { Tx }
import server/store
import ./access { Role }
import ./mail/stamps { Stamps }
import ./plan/threads { Counts, Thread }

pub const max_message_bytes = 8 << 20
pub const max_batch_bytes = 64 << 20
pub const max_batch_messages = 20_000

pub type Title = Text where 1 <= it.size <= 500
pub type FileName = Text where it.size <= 500
pub type MessageBytes = List<u8> where it.size <= max_message_bytes

// The messages that one reporter got from one records request.
pub data Batch {
  title: Title,
  reporter: Text,
  created_at: Moment,
  message_count: Size = 0,
  byte_count: Size = 0,
}

// One message, exactly as it was uploaded.
pub data Upload { batch: Text, name: FileName, bytes: MessageBytes }

pub data UploadIndexes { batch: store.Index<Text> }

pub UploadIndexes is store.Indexes<Text, Upload> {
  fn add_keys(edit self, _id: Text, upload: Upload) { @batch.add(upload.batch) }
}

// What a batch's release has added to its pages, and what its office adds to its mail.
pub data Boilerplate is Json {
  stamps: List<Text> = [],
  owner_line: Bool = false,
  passages: List<Text> = [],
}

// `revision` counts the times that the batch's boilerplate has been set.
pub data Declaration { boilerplate: Boilerplate, revision: Size }

// What accepting a batch would do: take the threads in `replaces` off the reading list, and add the
// proposal's own. `edition` is the list's when this was worked out, and `message_count` and
// `revision` are the batch's.
pub data Proposal {
  id: Text,
  edition: Size,
  message_count: Size,
  revision: Size = 0,
  counts: Counts,
  replaces: List<Text>,
  gaps_filled: List<FilledGap>,
  boilerplate: Applied = Applied {},
}

// The boilerplate that a proposal was worked out with: its batch's, and every accepted passage.
pub data Applied is Json {
  owner_line: Bool = false,
  stamps: List<Tally> = [],
  passages: List<Tally> = [],
}

// A stamp or a passage as it was declared, and how many uploads it was found in.
pub data Tally is Json { text: Text, uploads: Int }

// A reconstructed message on the reading list, and the upload that takes its place.
pub data FilledGap is Json { reconstruction: Text, message: Text }

// `edition` is the one that it made.
pub data Acceptance { editor: Text, accepted_at: Moment, edition: Size, message_count: Size }

// A thread on the reading list, which is kept with the proposal of `batch`.
pub data Listing { batch: Text, upload_count: Size }

pub type State {
  pub batches: store.Table<Text, Batch> = store.Table(),
  pub uploads: store.Table<Text, Upload, store.InMemory, UploadIndexes> = store.Table(),
  pub declarations: store.Table<Text, Declaration> = store.Table(),  // by batch

  // Each batch's latest proposal, and that proposal's threads by batch and id.
  pub proposals: store.Table<Text, Proposal> = store.Table(),
  pub threads: store.Table<(Text, Text), Frozen<Thread>> = store.Table(),
  pub acceptances: store.Table<Text, Acceptance> = store.Table(),  // by batch
  pub reading_list: store.Table<Text, Listing> = store.Table(),    // by thread
}

pub State is store.Tables

// Whether nothing has happened since the proposal was worked out that could change it.
pub fn State.is_current(self, batch_id: Str, proposal: Proposal) -> Bool {
  proposal.edition == @edition()
    and @batches.get(batch_id) is some(batch)
    and batch.message_count == proposal.message_count
    and @revision_of(batch_id) == proposal.revision
}

pub fn State.revision_of(self, batch_id: Str) -> Size {
  @declarations.get(batch_id)?.revision else 0
}

pub fn State.boilerplate_of(self, batch_id: Str) -> Boilerplate {
  @declarations.get(batch_id)?.boilerplate else Boilerplate {}
}

// The stamps that the batch's uploads are shown without. These are its proposal's, which an
// accepted batch's are too, and not any that have been declared since.
pub fn State.proposed_stamps(self, batch_id: Str) -> Stamps {
  @proposals.read(batch_id, proposal => {
    Stamps(proposal.boilerplate.stamps.map(stamp => stamp.text), proposal.boilerplate.owner_line)
  }) else Stamps()
}

// The reading list's edition counts the batches that have been accepted.
pub fn State.edition(self) -> Size { @acceptances.size() }

pub fn State.listed_thread(self, id: Str, listing: Listing) -> Frozen<Thread> {
  @threads.get((listing.batch, id)) else panic("an accepted proposal's threads are never removed")
}

pub fn State.require_open(self, batch_id: Str) {
  if @acceptances.has(batch_id) {
    fail error.conflict("the batch has been accepted", code: "accepted")
  }
}

// Whether the reading list has gained each of the batch's threads since `before`, and has lost just
// those that its proposal replaces.
fn State.carries_out(self, batch_id: Str, before: State) -> Bool {
  proposal = @proposals.get(batch_id) else return false
  replaced = Set.of(proposal.replaces)
  @threads.keys_in(:under(batch_id)).all(((_, id)) => @reading_list.get(id)?.batch == batch_id)
    and proposal.replaces.all(id => not @reading_list.has(id) or @threads.has((batch_id, id)))
    and @reading_list.all_changes(
      before.reading_list,
      (id, was, _) => was is none or replaced.has(id),
    )
}

pub const database = saved_state.Database<State>.new()

pub State is saved_state.Stored {
  keeps_members = true

  fn rules(before: State, after: State, edit tx: Tx) {
    // A new table won't compile until it's listed here.
    State { batches, uploads, declarations, proposals, threads, acceptances, reading_list } = after

    uploads_are_fixed = uploads.all_old_rows(before.uploads, _ => false)
    kept_uploads = tx.keeps_rule("no uploaded message is changed or removed", uploads_are_fixed)
    proved require kept_uploads

    batches_stay = batches.all_changes(before.batches, (id, _, _) => batches.has(id))
    kept_batches = tx.keeps_rule("no batch is removed", batches_stay)
    proved require kept_batches

    true_reporter =
      batches.all_new_values(before.batches, batch => batch.reporter, id => id == tx.user_id)
    tx.guard_rule("a batch belongs to the member who began it", true_reporter)

    into_own_batch = uploads.all_new_values(
      before.uploads,
      upload => upload.batch,
      id => {
        batches.get(id) is some(batch) and batch.reporter == tx.user_id
      },
    )
    tx.guard_rule("only its reporter adds to a batch", into_own_batch)

    by_declarer = declarations.all_changes(before.declarations, (id, _, _) => {
      batches.get(id) is some(batch) and access.may_declare(batch, tx)
    })

    tx.guard_rule("only its reporter or an editor sets a batch's boilerplate", by_declarer)

    is_revised = declarations.all_changes(before.declarations, (_, was, now) => {
      now is some(declaration) and declaration.revision > (was?.revision else 0)
    })

    kept_revised = tx.keeps_rule("changed boilerplate has a new revision", is_revised)
    proved require kept_revised

    acceptances_are_fixed = acceptances.all_old_rows(before.acceptances, _ => false)
    kept_acceptances = tx.keeps_rule("an acceptance is final", acceptances_are_fixed)
    proved require kept_acceptances

    accepted_is_fixed = uploads.all_new_values(
      before.uploads,
      upload => upload.batch,
      id => not acceptances.has(id),
    )
      and declarations.all_changes(before.declarations, (id, _, _) => not acceptances.has(id))
      and proposals.all_changes(before.proposals, (id, _, _) => not acceptances.has(id))
      and threads.all_changes(before.threads, ((id, _), _, _) => not acceptances.has(id))
    kept_accepted =
      tx.keeps_rule("an accepted batch and its proposal never change", accepted_is_fixed)
    proved require kept_accepted

    by_editor = acceptances.all_changes(before.acceptances, (id, _, _) => {
      tx.role >= Role.editor.rank
        and before.proposals.get(id) is some(proposal)
        and before.is_current(id, proposal)
    })

    tx.guard_rule("only an editor accepts, and only a current proposal", by_editor)

    as_proposed = reading_list.all_changes(before.reading_list, (id, _, listed) => match listed {
      some(listing) => acceptances.has(listing.batch)
        and not before.acceptances.has(listing.batch)
        and threads.has((listing.batch, id))
      none => after.edition() > before.edition()
    })

    kept_as_proposed =
      tx.keeps_rule("the reading list changes only by a proposal that's accepted", as_proposed)
    proved require kept_as_proposed

    carried_out =
      acceptances.all_changes(before.acceptances, (id, _, _) => after.carries_out(id, before))
    kept_carried_out =
      tx.keeps_rule("an acceptance does all that its proposal said, and no more", carried_out)
    proved require kept_carried_out

    none_is_dropped = reading_list.total_change(
      before.reading_list,
      listing => listing.upload_count,
    ) == acceptances.total_change(before.acceptances, acceptance => acceptance.message_count)
    tx.guard_rule("the reading list has as many uploads as the accepted batches", none_is_dropped)
  }
}

// The routes that work out and show what accepting a batch would do.
import error
import json { Json }
import semaphore { Semaphore }
import tasks
import server/http { Created, Reply, Request, Response, SignedIn }
import server/store
import server/verbs { Verbs }
import ./access
import ./mail/message { Message }
import ./mail/passages { Passages }
import ./mail/stamps { Stamps }
import ./paging { Page, Wanted }
import ./plan/rebuilding
import ./plan/threads { Counts, Thread }
import ./state { Applied, Boilerplate, database, FilledGap, Proposal, State, Tally }
import ./views { ThreadSummary, ThreadView }

// Working out a proposal takes a lot of memory, so they take turns.
pub locked port Planning = Semaphore

// Each proposal reads all of the reading list's messages, so these keep it within `long_work`.
const max_list_messages = 100_000
const max_list_bytes = 256 << 20

const long_work = http.Options { memory: 4 << 30, cpu: 10s, time_limit: 10m }

pub fn add_routes(edit router: http.Router<Text>) {
  router.with(long_work, group => group.write("POST /batches/:id/proposal", propose))
  router.read("GET /batches/:id/proposal", show)
  router.read("GET /batches/:id/proposal/threads", list_threads)
  router.with(
    views.large_reply,
    group => group.read("GET /batches/:id/proposal/threads/:thread", show_thread),
  )
}

type Threads = Map<Text, Frozen<Thread>>

// A proposal that isn't saved yet, and so has no id.
data Draft { proposal: Proposal, threads: Threads }

// Rebuilds the whole reading list with the batch in it, and keeps the threads that come out
// changed.
fn draft_for(state: State, batch_id: Str) -> Draft {
  state.require_open(batch_id)
  accepted = state.acceptances.all().to_list().sorted_by(((_, acceptance)) => acceptance.edition)
  batch_ids = accepted.map(((id, _)) => id) + [batch_id]
  passages = Passages(batch_ids.flat_map(id => state.boilerplate_of(id).passages))
  (ids, messages) = read_messages(state, batch_ids, passages)
  listed = Map.of(
    state.reading_list.all().to_list(),
    ((id, listing)) => (id, state.listed_thread(id, listing)),
  )
  var gaps = Set<Text>()
  for _, thread in listed {
    for entry in thread.entries {
      if not entry.is_upload() { gaps.add(entry.id) }
    }
  }

  rebuilt = rebuilding.rebuild(ids, messages, gaps)
  (replaces, proposed) = changes(listed, rebuilt.threads)
  var counts = Counts {}
  for _, thread in proposed { counts.add(thread.value) }

  message_count = state.uploads.count_by(it => it.batch, batch_id)
  proposal = Proposal {
    id: "",
    edition: state.edition(),
    message_count,
    revision: state.revision_of(batch_id),
    counts,
    replaces,
    gaps_filled: rebuilt.originals.map((reconstruction, message) => FilledGap {
      reconstruction,
      message,
    }),
    boilerplate: applied(state.boilerplate_of(batch_id), passages, messages, message_count),
  }

  Draft { proposal, threads: proposed }
}

// The last `own_count` of the messages are the batch's.
fn applied(
  declared: Boilerplate,
  passages: Passages,
  messages: [Message],
  own_count: Size,
) -> Applied {
  own = messages.last_items(own_count)
  var found = Map<Text, Int>()
  for message in messages {
    for text in message.passages { found.increment(text) }
  }

  Applied {
    owner_line: declared.owner_line,
    stamps: List.filled_by(declared.stamps.size, at => Tally {
      text: declared.stamps[at],
      uploads: own.count(message => message.stamps.has(at)),
    }),
    passages: passages.all.map(each => Tally {
      text: each.text,
      uploads: found.get(each.text) else 0,
    }),
  }
}

// Returns the ids to take off the list, and the threads to add, so that it's just what was rebuilt.
fn changes(listed: Threads, rebuilt: Map<Text, Thread>) -> (List<Text>, Threads) {
  spec replaces = result.0
  spec proposed = result.1
  claim every id: Text {
    spec remaining = if replaces.has(id) { none } else { listed.get(id) }
    (remaining is none or not proposed.has(id))
      and (proposed.get(id) else remaining)?.value == rebuilt.get(id)
  }

  var added = Threads()
  for id, thread in rebuilt {
    invariant every each: Text {
      spec is_changed = listed.get(each)?.value != rebuilt.get(each)
      added.get(each)?.value
        == if is_changed and not _rest.has(each) { rebuilt.get(each) } else { none }
    }

    if listed.get(id)?.value != thread { added[id] = Frozen.of(thread) }
  }

  (listed.keys().filter(id => added.has(id) or not rebuilt.has(id)), added)
}

fn read_messages(
  state: State,
  batch_ids: [Text],
  passages: Passages,
) -> (List<Text>, List<Message>) {
  batches = batch_ids.map(id => state.batches.get(id) else panic("no batch is ever removed"))
  if batches.sum(batch => batch.message_count) > max_list_messages
      or batches.sum(batch => batch.byte_count) > max_list_bytes {
    fail error.conflict("the reading list may hold 100,000 messages and 256 MiB", code: "list_full")
  }

  var ids = List<Text>(), messages = List<Message>()
  for batch_id in batch_ids {
    declared = state.boilerplate_of(batch_id)
    stamps = Stamps(declared.stamps, declared.owner_line)
    for row in state.uploads.all_with_key(it => it.batch, batch_id) {
      ids.push(row.key())
      messages.push(row.read(upload => Message(upload.bytes, stamps, passages)))
    }
  }

  (ids, messages)
}

fn propose(caller: SignedIn<Text>, request: Request, id: Str) -> Response {
  batch = error.found(database.state().batches.get(id))
  access.require_proposer(batch, caller)
  if batch.message_count == 0 {
    fail error.conflict("the batch has no messages", code: "empty_batch")
  }

  draft = semaphore.with_permit(
    Planning,
    () => database.read(request, state => draft_for(state, id)),
  ) catch tasks.CancelReason(_) {
    fail error.unavailable("other proposals are being worked out")
  }

  database.write(request, caller, (state, tx) => {
    state.require_open(id)
    if not state.is_current(id, draft.proposal) { fail out_of_date() }
    proposal = Proposal { ..draft.proposal, id: tx.new_id() }
    state.proposals.put(id, proposal)
    save_threads(edit state.threads, id, draft.threads)
    Created(proposal_reply(state, id, proposal)).respond()
  })
}

// Nothing is left of the batch's earlier proposal.
fn save_threads(
  edit saved: store.Table<(Text, Text), Frozen<Thread>>,
  batch: Text,
  proposed: Threads,
) {
  claim every id: Text { saved.row((batch, id)) == proposed.get(id) }
  claim every key: (Text, Text) {
    key.0 == batch or identical(saved.row(key), (old saved).row(key))
  }

  for key in saved.keys_in(:under(batch)) { saved.remove(key) }
  for id, thread in proposed { saved.put((batch, id), thread) }
}

pub fn out_of_date() -> error.Error {
  error.conflict("things have changed, so ask for a new proposal", code: "out_of_date")
}

type Status = current | out_of_date | accepted

data ProposalReply is Json {
  id: Text,
  status: Status,
  threads: Int,
  counts: Counts,
  replaces: List<Text>,
  gaps_filled: List<FilledGap>,
  boilerplate: Applied,
}

fn proposal_reply(state: State, batch_id: Str, proposal: Proposal) -> ProposalReply {
  status: Status = if state.acceptances.has(batch_id) {
    :accepted
  } else if state.is_current(batch_id, proposal) {
    :current
  } else {
    :out_of_date
  }

  ProposalReply {
    id: proposal.id,
    status,
    threads: state.threads.count_under(batch_id),
    counts: proposal.counts,
    replaces: proposal.replaces,
    gaps_filled: proposal.gaps_filled,
    boilerplate: proposal.boilerplate,
  }
}

fn show(_: SignedIn<Text>, request: Request, id: Str) -> ProposalReply {
  database.read(request, state => proposal_reply(state, id, error.found(state.proposals.get(id))))
}

fn list_threads(
  _: SignedIn<Text>,
  request: Request,
  id: Str,
  wanted: Wanted,
) -> Page<ThreadSummary> {
  database.read(request, state => {
    _ = error.found(state.proposals.get(id))
    rows = state.threads.all().under(id)
    Page.of(
      rows.page(
        wanted.from,
        wanted.limit,
        ((_, thread_id), thread) => views.summary(thread_id, thread.value),
      )
    )
  })
}

fn show_thread(
  _: SignedIn<Text>,
  request: Request,
  id: Str,
  thread: Str,
  wanted: Wanted,
) -> ThreadView {
  database.read(request, state => {
    views.thread_view(state, thread, error.found(state.threads.get((id, thread))).value, wanted)
  })
}

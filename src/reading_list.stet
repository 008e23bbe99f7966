// The routes that accept a batch into the newsroom's reading list, and that show the list.
import error
import json { Json }
import server/http { Request, Response, SignedIn, Staff }
import server/store
import server/verbs { Verbs }
import ./batches
import ./paging { Page, Wanted }
import ./plan/threads { Thread }
import ./proposals
import ./state { Acceptance, database, Listing }
import ./views { ThreadSummary, ThreadView }

pub fn add_routes(edit router: http.Router<Text>) {
  router.with(http.Options { cpu: 5s }, group => group.write("POST /batches/:id/accept", accept))
  router.read("GET /reading-list", list)
  router.with(views.large_reply, group => group.read("GET /reading-list/:id", show_thread))
}

// The editor names the proposal that they read, so that they can't accept one that replaced it.
data Decision is Json { proposal: Text }

fn accept(caller: Staff<Text>, request: Request, id: Str, decision: Decision) -> Response {
  database.write(request, caller, (state, tx) => {
    _ = error.found(state.batches.get(id))
    state.require_open(id)
    proposal = state.proposals.get(id)
      else fail error.conflict("the batch has no proposal", code: "no_proposal")
    if proposal.id != decision.proposal {
      fail error.conflict("that isn't the batch's latest proposal", code: "wrong_proposal")
    }

    if not state.is_current(id, proposal) { fail proposals.out_of_date() }
    unlist(edit state.reading_list, proposal.replaces)
    list_proposed(edit state.reading_list, state.threads, id)
    state.acceptances.insert(id, Acceptance {
      editor: tx.user_id,
      accepted_at: tx.now,
      edition: state.edition() + 1,
      message_count: proposal.message_count,
    })

    http.json_of(200, batches.batch_reply(state, id))
  })
}

fn unlist(edit listings: store.Table<Text, Listing>, ids: [Text]) {
  claim every id: Text {
    listings.row(id) == if ids.has(id) { none } else { (old listings).row(id) }
  }

  for id in ids { listings.remove(id) }
}

// Lists each thread of the batch's proposal. None of them may be listed already.
fn list_proposed(
  edit listings: store.Table<Text, Listing>,
  proposed: store.Table<(Text, Text), Frozen<Thread>>,
  batch: Text,
) {
  claim every id: Text {
    if proposed.row((batch, id)) is none {
      listings.row(id) == (old listings).row(id)
    } else {
      listings.row(id)?.batch == batch and (old listings).row(id) is none
    }
  }

  keys = proposed.keys_in(:under(batch))
  for at, key in keys {
    invariant every id: Text {
      if keys[..at].has((batch, id)) {
        listings.row(id)?.batch == batch and (old listings).row(id) is none
      } else {
        listings.row(id) == (old listings).row(id)
      }
    }

    thread = proposed.get(key) else panic("the key was just found")
    upload_count = thread.entries.count(entry => entry.is_upload())
    listings.insert(key.1, Listing { batch, upload_count })
  }
}

fn list(_: SignedIn<Text>, request: Request, wanted: Wanted) -> Page<ThreadSummary> {
  database.read(request, state => {
    Page.of(state.reading_list.all().page(wanted.from, wanted.limit, (id, listing) => {
      views.summary(id, state.listed_thread(id, listing).value)
    }))
  })
}

fn show_thread(_: SignedIn<Text>, request: Request, id: Str, wanted: Wanted) -> ThreadView {
  database.read(request, state => {
    listing = error.found(state.reading_list.get(id))
    views.thread_view(state, id, state.listed_thread(id, listing).value, wanted)
  })
}

// The routes for batches.
import error
import json { Json }
import server/http { Created, Reply, Request, Response, SignedIn }
import server/verbs { Verbs }
import ./paging { Page, Wanted }
import ./state { Batch, database, State, Title }

pub fn add_routes(edit router: http.Router<Text>) {
  router.write("POST /batches", create)
  router.read("GET /batches", list)
  router.read("GET /batches/:id", show)
}

pub data BatchReply is Json {
  id: Text,
  title: Text,
  reporter: Text,
  created_at: Moment,
  messages: Int,
  accepted_by: Text?,
  accepted_at: Moment?,
}

pub fn batch_reply(state: State, id: Str) -> BatchReply {
  batch = error.found(state.batches.get(id))
  acceptance = state.acceptances.get(id)
  BatchReply {
    id,
    title: batch.title,
    reporter: batch.reporter,
    created_at: batch.created_at,
    messages: batch.message_count,
    accepted_by: acceptance?.editor,
    accepted_at: acceptance?.accepted_at,
  }
}

data NewBatch is Json { title: Title }

fn create(caller: SignedIn<Text>, request: Request, new: NewBatch) -> Response {
  database.write(request, caller, (state, tx) => {
    id = tx.new_id()
    batch = Batch { title: new.title, reporter: tx.user_id, created_at: tx.now }
    state.batches.insert(id, batch)
    Created(batch_reply(state, id)).respond()
  })
}

fn list(_: SignedIn<Text>, request: Request, wanted: Wanted) -> Page<BatchReply> {
  database.read(request, state => {
    Page.of(state.batches.all().page(wanted.from, wanted.limit, (id, _) => batch_reply(state, id)))
  })
}

fn show(_: SignedIn<Text>, request: Request, id: Str) -> BatchReply {
  database.read(request, state => batch_reply(state, id))
}

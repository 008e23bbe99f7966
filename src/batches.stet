// The routes for batches.
import json { Json }
import server/http { Created, Reply, Request, Response, SignedIn }
import server/verbs { Verbs }
import ./state { Batch, database, Title }

pub fn add_routes(edit router: http.Router<Text>) { router.write("POST /batches", create) }

data BatchReply is Json { id: Text, title: Text, reporter: Text, created_at: Moment }

fn batch_reply(id: Str, batch: Batch) -> BatchReply {
  BatchReply { id, title: batch.title, reporter: batch.reporter, created_at: batch.created_at }
}

data NewBatch is Json { title: Title }

fn create(caller: SignedIn<Text>, request: Request, new: NewBatch) -> Response {
  database.write(request, caller, (state, tx) => {
    id = tx.new_id()
    batch = Batch { title: new.title, reporter: tx.user_id, created_at: tx.now }
    state.batches.insert(id, batch)
    Created(batch_reply(id, batch)).respond()
  })
}

// The routes that add messages to a batch, and that give them back as they were uploaded.
import error
import json { Json }
import server/http { Created, Reply, Request, Response, SignedIn }
import server/verbs { Verbs }
import ./access
import ./mail/mailbox { messages_in }
import ./paging { Page, Wanted }
import ./state { database, FileName, max_batch_bytes, max_batch_messages, MessageBytes, Upload }

const large_upload = http.Options { max_body: 32 << 20, memory: 1 << 30, cpu: 5s, time_limit: 2m }

pub fn add_routes(edit router: http.Router<Text>) {
  router.with(large_upload, group => {
    group.write("POST /batches/:id/messages", add_texts)
    group.write("POST /batches/:id/files", add_file)
  })

  router.read("GET /batches/:id/messages", list)
  router.read("GET /messages/:id", download)
}

data NewMessage { name: FileName = "", text: Text }
data NewMessages is Json { messages: List<NewMessage> }

fn add_texts(caller: SignedIn<Text>, request: Request, id: Str, new: NewMessages) -> Response {
  add(caller, request, id, new.messages.map(message => new_upload(message.name, message.text)))
}

data FileQuery is http.Query { name: FileName = "" }

// The body is an mbox file or a single message. It needn't be UTF-8.
fn add_file(
  caller: SignedIn<Text>,
  request: Request,
  id: Str,
  query: FileQuery,
  file: http.Body,
) -> Response {
  add(caller, request, id, messages_in(file.bytes).map(bytes => new_upload(query.name, bytes)))
}

data NewUpload { name: FileName, bytes: MessageBytes }

fn new_upload(name: FileName, given: [u8]) -> NewUpload {
  bytes = MessageBytes.of(copy given)
    else fail error.new(413, "a message may take 8 MiB", code: "message_too_large")
  NewUpload { name, bytes }
}

data Added is Json { ids: List<Text> }

// Saves all of the uploads or none of them.
fn add(caller: SignedIn<Text>, request: Request, batch_id: Str, uploads: [NewUpload]) -> Response {
  error.check(not uploads.is_empty(), "there are no messages", code: "no_messages")
  database.write(request, caller, (state, tx) => {
    var batch = error.found(state.batches.get(batch_id))
    access.require_reporter_of(batch, tx)
    state.require_open(batch_id)
    batch.message_count += uploads.size
    batch.byte_count += uploads.sum(upload => upload.bytes.size)
    if batch.message_count > max_batch_messages or batch.byte_count > max_batch_bytes {
      fail error.conflict("a batch may hold 20,000 messages and 64 MiB", code: "batch_full")
    }

    state.batches.put(batch_id, batch)
    var ids = List<Text>()
    for upload in uploads {
      id = tx.new_id()
      state.uploads.insert(id, Upload { batch: batch_id, name: upload.name, bytes: upload.bytes })
      ids.push(id)
    }

    Created(Added { ids }).respond()
  })
}

data UploadReply is Json { id: Text, name: Text, bytes: Int }

fn list(_: SignedIn<Text>, request: Request, id: Str, wanted: Wanted) -> Page<UploadReply> {
  database.read(request, state => {
    _ = error.found(state.batches.get(id))
    rows = state.uploads.all_with_key(it => it.batch, id)
    Page.of(rows.page(wanted.from, wanted.limit, (upload_id, upload) => {
      UploadReply { id: upload_id, name: upload.name, bytes: upload.bytes.size }
    }))
  })
}

fn download(_: SignedIn<Text>, request: Request, id: Str) -> Response {
  upload = database.read(request, state => error.found(state.uploads.get(id)))
  http.download("{id}.txt", upload.bytes)
}

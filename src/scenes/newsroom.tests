// What the newsroom's members do, for the tests in this folder.
import json
import server/scenarios { anonymous, as_user, Reply, TestClient }
import ../access { Role }
import ../paging { Page }
import ../state { Boilerplate }
import ../views { EntryView, ThreadSummary, ThreadView }

pub fn log_in(name: Str) -> TestClient {
  as_user(name)
    .with_login(anonymous().post("/login", "name={name}&password={name}+password", :form))
}

pub fn add_member(by: TestClient, name: Str, role: Role) -> Reply {
  body = json.object().put("name", name).put("password", "{name} password").put("role", role.name)
  by.post("/members", body.finish())
}

pub fn hire(name: Str, role: Role) -> TestClient {
  expect add_member(log_in("chief"), name, role).status() == 201
  log_in(name)
}

// Returns the new batch's path.
pub fn begin_batch(reporter: TestClient) -> Text {
  "/batches/{reporter.post("/batches", `{"title":"Harbor"}`).text_at("id")}"
}

pub fn upload(reporter: TestClient, batch: Str, texts: [Text]) -> Reply {
  messages = texts.map(text => json.object().put("text", text).finish()).join(",")
  reporter.post("{batch}/messages", `{"messages":[` + messages + `]}`)
}

pub fn batch_of(reporter: TestClient, texts: [Text]) -> Text {
  batch = begin_batch(reporter)
  expect upload(reporter, batch, texts).status() == 201
  batch
}

pub fn propose(member: TestClient, batch: Str) -> Reply { member.post("{batch}/proposal", "") }

pub fn accept(editor: TestClient, batch: Str, proposal: Reply) -> Reply {
  editor.post("{batch}/accept", json.object().put("proposal", proposal.text_at("id")).finish())
}

pub fn declare(member: TestClient, batch: Str, declared: Boilerplate) -> Reply {
  member.put("{batch}/boilerplate", json.encode(declared))
}

// The threads at that path, as a reader gets them. The pages are small, so that there are several.
pub fn read_threads(reader: TestClient, path: Str) -> Map<Text, ThreadView> {
  var threads = Map<Text, ThreadView>(), next: Text? = ""
  while next is some(from) {
    page = json.decode<Page<ThreadSummary>>(reader.get("{path}?limit=3&from={from}").body)
    for summary in page.items {
      expect not threads.has(summary.id)
      var thread = json.decode<ThreadView>(reader.get("{path}/{summary.id}?limit=5").body)
      while thread.next is some(entry) {
        more = json.decode<ThreadView>(reader.get("{path}/{summary.id}?limit=5&from={entry}").body)
        thread = ThreadView { ..more, items: thread.items + more.items }
      }

      threads[summary.id] = thread
    }

    next = page.next
  }

  threads
}

pub fn read_entries(reader: TestClient, path: Str) -> List<EntryView> {
  read_threads(reader, path).values().flat_map(thread => thread.items)
}

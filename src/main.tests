// These tests run the real server on a simulated network, disk and clock.
import json
import tasks
import server/scenarios { Reply, TestClient, anonymous, as_user, kill, start }
import ./plan/samples { mail, quote, request }

fn with_server(scene: fn()) {
  scenarios.run(main, settings: ["ADMIN_NAME=chief", "ADMIN_PASSWORD=chief password"], scene)
}

fn log_in(name: Str) -> TestClient {
  as_user(name)
    .with_login(anonymous().post("/login", "name={name}&password={name}+password", :form))
}

fn add_member(by: TestClient, name: Str, role: Role) -> Reply {
  body = json.object().put("name", name).put("password", "{name} password").put("role", role.name)
  by.post("/members", body.finish())
}

fn hire(name: Str, role: Role) -> TestClient {
  expect add_member(log_in("chief"), name, role).status() == 201
  log_in(name)
}

test "only an admin adds and disables members" with scenarios {
  with_server(() => {
    (ann, ed) = (hire("ann", :reporter), hire("ed", :editor))
    listed = ann.get("/members")
    expect listed.int_at("members.size") == 3 and listed.text_at("members.2.role") == "editor"
    anns_path = "/members/{listed.text_at("members.1.id")}"
    for member in [ann, ed] {
      expect add_member(member, "bo", :reporter).status() == 403
      expect member.delete(anns_path).status() == 403
    }

    expect log_in("chief").delete(anns_path).status() == 204
    expect ann.get("/members").status() == 401
  })
}

test "a member replaces the password that the admin chose" with scenarios {
  with_server(() => {
    passwords = `{"password":"ann password","new_password":"only I know this"}`
    expect hire("ann", :reporter).post("/password", passwords).status() == 200
    expect anonymous().post("/login", "name=ann&password=ann+password", :form).status() == 401
    expect anonymous().post("/login", "name=ann&password=only+I+know+this", :form).status() == 200
  })
}

test "a batch is begun once for each idempotency key, even across a crash" with scenarios {
  with_server(() => {
    chief = log_in("chief").with_header("idempotency-key", "k")
    id = chief.post("/batches", `{"title":"Harbor"}`).text_at("id")
    kill()
    start([])
    expect chief.post("/batches", `{"title":"Harbor"}`).text_at("id") == id
    expect anonymous().post("/batches", `{"title":"Harbor"}`).status() == 401
  })
}

// Returns the new batch's path.
fn begin_batch(reporter: TestClient) -> Text {
  "/batches/{reporter.post("/batches", `{"title":"Harbor"}`).text_at("id")}"
}

fn upload(reporter: TestClient, batch: Str, texts: [Str]) -> Reply {
  messages = texts.map(text => json.object().put("text", text).finish()).join(",")
  reporter.post("{batch}/messages", `{"messages":[` + messages + `]}`)
}

test "a message comes back exactly as it was uploaded" with scenarios {
  with_server(() => {
    (ann, ed) = (hire("ann", :reporter), hire("ed", :editor))
    batch = begin_batch(ann)
    text = "From: Zoë\r\n\r\n  odd   spacing\t\n>\n"
    id = upload(ann, batch, [text, ""]).text_at("ids.0")
    expect ed.get("/messages/{id}").body == text
    expect ed.get("{batch}/messages").text_at("items.0.id") == id
    expect ed.get("/batches").int_at("items.0.messages") == 2

    expect upload(ed, batch, [text]).status() == 403
    expect upload(ann, batch, []).status() == 400
    expect upload(ann, "/batches/none", [text]).status() == 404
    expect anonymous().get("/messages/{id}").status() == 401
  })
}

// This runs many times, each with a different crash, power loss or disk fault.
test "whatever fails, an acknowledged upload is kept and a retry doesn't save it twice"
    with scenarios {
  with_server(() => {
    ann = hire("ann", :reporter)
    batch = begin_batch(ann)
    senders = List.filled_by(3, i => ann.with_header("idempotency-key", "key-{i}"))
    replies = simulate(() => tasks.map_index(3, i => upload(senders[i], batch, ["note {i}", "b"])))
    for i, reply in replies {
      if reply.end is :status(201) {
        expect ann.get("/messages/{reply.text_at("ids.0")}").body == "note {i}"
      }
    }

    for i, sender in senders {
      expect upload(sender, batch, ["note {i}", "b"]).status() == 201
    }

    expect ann.get(batch).int_at("messages") == 6
    expect ann.get("{batch}/messages").int_at("items.size") == 6
  })
}

const asked = mail("Ann", "09:05", request)
const why = "Why?\n{quote("Ann", "09:05", request)}"
const questioned = mail("Bo", "10:00", why)
const answered = mail("Cy", "10:10", "It's due.\n{quote("Bo", "10:00", why)}")

const misquoted =
  mail("Di", "10:20", "No.\n{quote("Ann", "09:05", request.replace("500", "5000"))}")

fn propose(member: TestClient, batch: Str) -> Reply { member.post("{batch}/proposal", "") }

test "a proposal sets aside, reconstructs and shows differences" with scenarios {
  with_server(() => {
    ann = hire("ann", :reporter)
    batch = begin_batch(ann)
    added = upload(ann, batch, [asked, answered, misquoted])
    expect propose(ann, batch).json_at("counts")
      == `{"kept":2,"set_aside":1,"reconstructed":1,"differences":1}`

    kill()
    start([])
    thread = ann.get(
      "{batch}/proposal/threads/{ann.get("{batch}/proposal/threads").text_at("items.0.id")}"
    )
    expect List.filled_by(4, at => thread.text_at("items.{at}.status"))
      == ["set_aside", "reconstructed", "kept", "kept"]
    expect thread.text_at("items.0.contained_in") == added.text_at("ids.1")
    expect thread.text_at("items.0.differences.0.quoted_in.0") == added.text_at("ids.2")
    expect thread.text_at("items.1.text") == "Why?"
      and thread.text_at("items.1.header.from") == "Bo"
    expect ann.get("/messages/{added.text_at("ids.0")}").body == asked
  })
}

test "a proposal goes out of date when its batch grows, and a new one replaces it" with scenarios {
  with_server(() => {
    (ann, bo, ed) = (hire("ann", :reporter), hire("bo", :reporter), hire("ed", :editor))
    batch = begin_batch(ann)
    expect propose(ann, batch).status() == 409 and ann.get("{batch}/proposal").status() == 404
    _ = upload(ann, batch, [asked, mail("Cy", "10:10", "Well?", "In-Reply-To: <2@city>")])
    expect propose(bo, batch).status() == 403 and propose(ann, batch).int_at("threads") == 2

    _ = upload(ann, batch, [mail("Bo", "10:00", why, "Message-ID: <2@city>")])
    expect bo.get("{batch}/proposal").text_at("status") == "out_of_date"
    expect propose(ed, batch).text_at("status") == "current"
    expect bo.get("{batch}/proposal/threads").int_at("items.size") == 1
  })
}

fn accept(editor: TestClient, batch: Str, proposal: Reply) -> Reply {
  editor.post("{batch}/accept", json.object().put("proposal", proposal.text_at("id")).finish())
}

fn batch_of(reporter: TestClient, texts: [Str]) -> Text {
  batch = begin_batch(reporter)
  expect upload(reporter, batch, texts).status() == 201
  batch
}

test "a later batch fills a gap, once an editor accepts it" with scenarios {
  with_server(() => {
    (ann, ed) = (hire("ann", :reporter), hire("ed", :editor))
    first = batch_of(ann, [questioned, mail("Ed", "12:00", "Noon?", "Subject: Lunch")])
    proposal = propose(ann, first)
    expect accept(ann, first, proposal).status() == 403
    expect ann.get("/reading-list").int_at("items.size") == 0
    expect accept(ed, first, proposal).status() == 200
    id = ann.get("/reading-list").text_at("items.0.id")
    gap = ann.get("/reading-list/{id}")
    expect gap.text_at("items.0.status") == "reconstructed"

    // The proposal has only the thread that changes.
    second = batch_of(ann, [asked, answered])
    filling = propose(ann, second)
    expect filling.int_at("threads") == 1 and filling.json_at("replaces") == json.encode([id])
    expect filling.text_at("gaps_filled.0.reconstruction") == gap.text_at("items.0.id")
    expect ann.get("/reading-list/{id}").body == gap.body

    expect accept(ed, second, filling).status() == 200
    listed = ann.get("/reading-list")
    expect listed.int_at("items.size") == 2
    expect listed.json_at("items.0.counts")
      == `{"kept":1,"set_aside":2,"reconstructed":0,"differences":0}`
    expect ann.get("/reading-list/{id}").body == ann.get("{second}/proposal/threads/{id}").body
  })
}

test "only the latest proposal is accepted, while it's current, and that's final" with scenarios {
  with_server(() => {
    ed = hire("ed", :editor)
    batch = batch_of(ed, [asked])
    early = propose(ed, batch)
    _ = upload(ed, batch, [questioned])
    expect accept(ed, batch, early).text_at("error") == "out_of_date"
    latest = propose(ed, batch)
    expect accept(ed, batch, early).text_at("error") == "wrong_proposal"
    expect accept(ed, batch, latest).status() == 200
    for reply in [accept(ed, batch, latest), propose(ed, batch), upload(ed, batch, [answered])] {
      expect reply.status() == 409 and reply.text_at("error") == "accepted"
    }
  })
}

test "a file is an mbox or one message" with scenarios {
  with_server(() => {
    ann = hire("ann", :reporter)
    batch = begin_batch(ann)
    separator = "From ann@city.example Thu Mar  4 09:05:00 2021"
    mbox = "{separator}\n{asked}\n>From now on.\n\n{separator}\n{questioned}\n"
    added = ann.post("{batch}/files?name=harbor.mbox", mbox, :text)
    expect added.int_at("ids.size") == 2
    expect ann.get("/messages/{added.text_at("ids.0")}").body == "{asked}\nFrom now on.\n"
    expect ann.get("{batch}/messages").text_at("items.1.name") == "harbor.mbox"

    for single in [concat([asked, [u8(0xe9)]]), concat(["From here on, we wait.\n\n"])] {
      id = ann.call_with_bytes("POST", "{batch}/files", single).text_at("ids.0")
      expect ann.get("/messages/{id}").bytes() == single
    }

    expect ann.post("{batch}/files", "", :text).status() == 400
  })
}

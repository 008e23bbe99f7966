// These tests run the real server on a simulated network, disk and clock.
import json
import tasks
import server/scenarios { Reply, TestClient, anonymous, as_user, kill, start }

fn with_server(scene: fn()) {
  scenarios.run(main, settings: ["ADMIN_NAME=chief", "ADMIN_PASSWORD=chief password"], scene)
}

fn log_in(name: Str) -> TestClient {
  as_user(name)
    .with_login(anonymous().post("/login", "name={name}&password={name}+password", :form))
}

fn add_member(by: TestClient, name: Str, role: Role) -> Reply {
  body = json.object().put("name", name).put("password", "{name} password").put("role", role.name)
  by.post("/members", body.finish())
}

fn hire(name: Str, role: Role) -> TestClient {
  expect add_member(log_in("chief"), name, role).status() == 201
  log_in(name)
}

test "only an admin adds and disables members" with scenarios {
  with_server(() => {
    (ann, ed) = (hire("ann", :reporter), hire("ed", :editor))
    listed = ann.get("/members")
    expect listed.int_at("members.size") == 3 and listed.text_at("members.2.role") == "editor"
    anns_path = "/members/{listed.text_at("members.1.id")}"
    for member in [ann, ed] {
      expect add_member(member, "bo", :reporter).status() == 403
      expect member.delete(anns_path).status() == 403
    }

    expect log_in("chief").delete(anns_path).status() == 204
    expect ann.get("/members").status() == 401
  })
}

test "a member replaces the password that the admin chose" with scenarios {
  with_server(() => {
    passwords = `{"password":"ann password","new_password":"only I know this"}`
    expect hire("ann", :reporter).post("/password", passwords).status() == 200
    expect anonymous().post("/login", "name=ann&password=ann+password", :form).status() == 401
    expect anonymous().post("/login", "name=ann&password=only+I+know+this", :form).status() == 200
  })
}

test "a batch is begun once for each idempotency key, even across a crash" with scenarios {
  with_server(() => {
    chief = log_in("chief").with_header("idempotency-key", "k")
    id = chief.post("/batches", `{"title":"Harbor"}`).text_at("id")
    kill()
    start([])
    expect chief.post("/batches", `{"title":"Harbor"}`).text_at("id") == id
    expect anonymous().post("/batches", `{"title":"Harbor"}`).status() == 401
  })
}

// Returns the new batch's path.
fn begin_batch(reporter: TestClient) -> Text {
  "/batches/{reporter.post("/batches", `{"title":"Harbor"}`).text_at("id")}"
}

fn upload(reporter: TestClient, batch: Str, texts: [Str]) -> Reply {
  messages = texts.map(text => json.object().put("text", text).finish()).join(",")
  reporter.post("{batch}/messages", `{"messages":[` + messages + `]}`)
}

test "a message comes back exactly as it was uploaded" with scenarios {
  with_server(() => {
    (ann, ed) = (hire("ann", :reporter), hire("ed", :editor))
    batch = begin_batch(ann)
    text = "From: Zoë\r\n\r\n  odd   spacing\t\n>\n"
    id = upload(ann, batch, [text, ""]).text_at("ids.0")
    expect ed.get("/messages/{id}").body == text
    expect ed.get("{batch}/messages").text_at("items.0.id") == id
    expect ed.get("/batches").int_at("items.0.messages") == 2

    expect upload(ed, batch, [text]).status() == 403
    expect upload(ann, batch, []).status() == 400
    expect upload(ann, "/batches/none", [text]).status() == 404
    expect anonymous().get("/messages/{id}").status() == 401
  })
}

// This runs many times, each with a different crash, power loss or disk fault.
test "whatever fails, an acknowledged upload is kept and a retry doesn't save it twice"
    with scenarios {
  with_server(() => {
    ann = hire("ann", :reporter)
    batch = begin_batch(ann)
    senders = List.filled_by(3, i => ann.with_header("idempotency-key", "key-{i}"))
    replies = simulate(() => tasks.map_index(3, i => upload(senders[i], batch, ["note {i}", "b"])))
    for i, reply in replies {
      if reply.end is :status(201) {
        expect ann.get("/messages/{reply.text_at("ids.0")}").body == "note {i}"
      }
    }

    for i, sender in senders {
      expect upload(sender, batch, ["note {i}", "b"]).status() == 201
    }

    expect ann.get(batch).int_at("messages") == 6
    expect ann.get("{batch}/messages").int_at("items.size") == 6
  })
}

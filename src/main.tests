// These tests run the real server on a simulated network, disk and clock.
import json
import server/scenarios { Reply, TestClient, anonymous, as_user, kill, start }

fn with_server(scene: fn()) {
  scenarios.run(main, settings: ["ADMIN_NAME=chief", "ADMIN_PASSWORD=chief password"], scene)
}

fn log_in(name: Str) -> TestClient {
  as_user(name)
    .with_login(anonymous().post("/login", "name={name}&password={name}+password", :form))
}

fn add_member(by: TestClient, name: Str, role: Role) -> Reply {
  body = json.object().put("name", name).put("password", "{name} password").put("role", role.name)
  by.post("/members", body.finish())
}

fn hire(name: Str, role: Role) -> TestClient {
  expect add_member(log_in("chief"), name, role).status() == 201
  log_in(name)
}

test "only an admin adds and disables members" with scenarios {
  with_server(() => {
    (ann, ed) = (hire("ann", :reporter), hire("ed", :editor))
    listed = ann.get("/members")
    expect listed.int_at("members.size") == 3 and listed.text_at("members.2.role") == "editor"
    anns_path = "/members/{listed.text_at("members.1.id")}"
    for member in [ann, ed] {
      expect add_member(member, "bo", :reporter).status() == 403
      expect member.delete(anns_path).status() == 403
    }

    expect log_in("chief").delete(anns_path).status() == 204
    expect ann.get("/members").status() == 401
  })
}

test "a member replaces the password that the admin chose" with scenarios {
  with_server(() => {
    passwords = `{"password":"ann password","new_password":"only I know this"}`
    expect hire("ann", :reporter).post("/password", passwords).status() == 200
    expect anonymous().post("/login", "name=ann&password=ann+password", :form).status() == 401
    expect anonymous().post("/login", "name=ann&password=only+I+know+this", :form).status() == 200
  })
}

test "a batch is begun once for each idempotency key, even across a crash" with scenarios {
  with_server(() => {
    chief = log_in("chief").with_header("idempotency-key", "k")
    id = chief.post("/batches", `{"title":"Harbor"}`).text_at("id")
    kill()
    start([])
    expect chief.post("/batches", `{"title":"Harbor"}`).text_at("id") == id
    expect anonymous().post("/batches", `{"title":"Harbor"}`).status() == 401
  })
}

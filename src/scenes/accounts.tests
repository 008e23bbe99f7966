// Members, their passwords and their sessions.
import server/scenarios { anonymous }
import ../main { with_server }
import ./newsroom { add_member, hire, log_in }

test "only an admin adds and disables members" with scenarios {
  with_server(() => {
    (ann, ed) = (hire("ann", :reporter), hire("ed", :editor))
    listed = ann.get("/members")
    expect listed.int_at("members.size") == 3 and listed.text_at("members.2.role") == "editor"
    anns_path = "/members/{listed.text_at("members.1.id")}"
    for member in [ann, ed] {
      expect add_member(member, "bo", :reporter).status() == 403
      expect member.delete(anns_path).status() == 403
    }

    expect log_in("chief").delete(anns_path).status() == 204
    expect ann.get("/members").status() == 401
  })
}

test "a member replaces the password that the admin chose" with scenarios {
  with_server(() => {
    passwords = `{"password":"ann password","new_password":"only I know this"}`
    expect hire("ann", :reporter).post("/password", passwords).status() == 200
    expect anonymous().post("/login", "name=ann&password=ann+password", :form).status() == 401
    expect anonymous().post("/login", "name=ann&password=only+I+know+this", :form).status() == 200
  })
}

test "logging out ends just that session" with scenarios {
  with_server(() => {
    (first, second) = (hire("ann", :reporter), log_in("ann"))
    expect second.post("/logout", "").status() == 204
    expect second.get("/batches").status() == 401 and first.get("/batches").status() == 200
  })
}

// Beginning a batch, and adding messages and files to it.
import json
import tasks
import server/scenarios { anonymous, kill, start }
import ../main { with_server }
import ../plan/samples { mail }
import ./letters { ann_lee, anns, asked, questioned }
import ./newsroom { begin_batch, hire, log_in, upload }

test "a batch is begun once for each idempotency key, even across a crash" with scenarios {
  with_server(() => {
    chief = log_in("chief").with_header("idempotency-key", "k")
    id = chief.post("/batches", `{"title":"Harbor"}`).text_at("id")
    kill()
    start([])
    expect chief.post("/batches", `{"title":"Harbor"}`).text_at("id") == id
    expect anonymous().post("/batches", `{"title":"Harbor"}`).status() == 401
  })
}

test "a message comes back exactly as it was uploaded" with scenarios {
  with_server(() => {
    (ann, ed) = (hire("ann", :reporter), hire("ed", :editor))
    batch = begin_batch(ann)
    text = "From: Zoë\r\n\r\n  odd   spacing\t\n>\n"
    id = upload(ann, batch, [text, ""]).text_at("ids.0")
    expect ed.get("/messages/{id}").body == text
    expect ed.get("{batch}/messages").text_at("items.0.id") == id
    expect ed.get("/batches").int_at("items.0.messages") == 2

    expect upload(ed, batch, [text]).status() == 403
    expect upload(ann, batch, []).status() == 400
    expect upload(ann, "/batches/none", [text]).status() == 404
    expect anonymous().get("/messages/{id}").status() == 401
  })
}

// This runs many times, each with a different crash, power loss or disk fault.
test "whatever fails, an acknowledged upload is kept and a retry doesn't save it twice"
    with scenarios {
  with_server(() => {
    ann = hire("ann", :reporter)
    batch = begin_batch(ann)
    senders = List.filled_by(3, i => ann.with_header("idempotency-key", "key-{i}"))
    replies = simulate(() => tasks.map_index(3, i => upload(senders[i], batch, ["note {i}", "b"])))
    for i, reply in replies {
      if reply.end is :status(201) {
        expect ann.get("/messages/{reply.text_at("ids.0")}").body == "note {i}"
      }
    }

    for i, sender in senders {
      expect upload(sender, batch, ["note {i}", "b"]).status() == 201
    }

    expect ann.get(batch).int_at("messages") == 6
    expect ann.get("{batch}/messages").int_at("items.size") == 6
  })
}

test "a file is an mbox or one message" with scenarios {
  with_server(() => {
    ann = hire("ann", :reporter)
    batch = begin_batch(ann)
    separator = "From ann@city.example Thu Mar  4 09:05:00 2021"
    mbox = "{separator}\n{asked}\n>From now on.\n\n{separator}\n{questioned}\n"
    added = ann.post("{batch}/files?name=harbor.mbox", mbox, :text)
    expect added.int_at("ids.size") == 2
    expect ann.get("/messages/{added.text_at("ids.0")}").body == "{asked}\nFrom now on.\n"
    expect ann.get("{batch}/messages").text_at("items.1.name") == "harbor.mbox"

    for single in [concat([asked, [u8(0xe9)]]), concat(["From here on, we wait.\n\n"])] {
      id = ann.call_with_bytes("POST", "{batch}/files", single).text_at("ids.0")
      expect ann.get("/messages/{id}").bytes() == single
    }

    expect ann.post("{batch}/files", "", :text).status() == 400
  })
}

test "an mbox is split even if it begins with a byte order mark" with scenarios {
  with_server(() => {
    ann = hire("ann", :reporter)
    separator = "From ann@city.example Thu Mar  4 09:05:00 2021"
    mbox = "\u{feff}{separator}\n{asked}\n\n{separator}\n{questioned}\n"
    expect ann.post("{begin_batch(ann)}/files", mbox, :text).int_at("ids.size") == 2
  })
}

const confession = "From March 8, 2021 at 9:00 the payments go to my own account."

test "a file that begins with a sentence like a separator is saved whole" with scenarios {
  with_server(() => {
    chief = log_in("chief")
    for file in ["{confession}\n\nAnn\n", "{confession}\n{anns}"] {
      added = chief.post("{begin_batch(chief)}/files", file, :text)
      expect added.int_at("ids.size") == 1
      expect chief.get("/messages/{added.text_at("ids.0")}").body == file
    }
  })
}

test "a sentence like a separator doesn't cut an mbox's message in two" with scenarios {
  body = "Bo,\n\n{confession}\n\nAnn\n"
  length = each("", "\nContent-Length: {body.size}")
  first = mail(ann_lee, "09:05", body, "Message-ID: <1@city>{length}")
  with_server(() => {
    chief = log_in("chief")
    for separator in [
      "From ann@city.example Thu Mar  4 09:05:00 2021",
      "From - Thu Mar 04 09:05:00 2021",
      "From 1693300000000000000@xxx Thu Mar 04 14:05:00 +0000 2021",
      `From "Ann Lee" Thu Mar  4 09:05:00 2021`,
    ] {
      mbox = "{separator}\n{first}\n{separator}\n{questioned}\n"
      added = chief.post("{begin_batch(chief)}/files", mbox, :text)
      ids = json.decode<List<Text>>(added.json_at("ids"))
      expect ids.map(id => chief.get("/messages/{id}").body) == [first, "{questioned}\n"]
    }
  })
}

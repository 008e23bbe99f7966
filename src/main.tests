// These tests run the real server on a simulated network, disk and clock.
import json
import random
import tasks
import server/access_test { Customer }
import server/request_search
import server/scenarios { Reply, TestClient, anonymous, as_user, kill, start }
import ./paging { Page }
import ./plan/office { appears_in_order, Draft, Letter, passage, words_of }
import ./plan/samples {
  attached, banner, disclaimer, html_part, mail, mail_with, plain_and_html, printed, quote, request,
  with_parts,
}
import ./plan/threads { PassageChange }
import ./state { Applied, Boilerplate, Tally }
import ./views { EntryView, ThreadSummary, ThreadView }

fn with_server(scene: fn()) {
  scenarios.run(main, settings: ["ADMIN_NAME=chief", "ADMIN_PASSWORD=chief password"], scene)
}

fn log_in(name: Str) -> TestClient {
  as_user(name)
    .with_login(anonymous().post("/login", "name={name}&password={name}+password", :form))
}

fn add_member(by: TestClient, name: Str, role: Role) -> Reply {
  body = json.object().put("name", name).put("password", "{name} password").put("role", role.name)
  by.post("/members", body.finish())
}

fn hire(name: Str, role: Role) -> TestClient {
  expect add_member(log_in("chief"), name, role).status() == 201
  log_in(name)
}

test "only an admin adds and disables members" with scenarios {
  with_server(() => {
    (ann, ed) = (hire("ann", :reporter), hire("ed", :editor))
    listed = ann.get("/members")
    expect listed.int_at("members.size") == 3 and listed.text_at("members.2.role") == "editor"
    anns_path = "/members/{listed.text_at("members.1.id")}"
    for member in [ann, ed] {
      expect add_member(member, "bo", :reporter).status() == 403
      expect member.delete(anns_path).status() == 403
    }

    expect log_in("chief").delete(anns_path).status() == 204
    expect ann.get("/members").status() == 401
  })
}

test "a member replaces the password that the admin chose" with scenarios {
  with_server(() => {
    passwords = `{"password":"ann password","new_password":"only I know this"}`
    expect hire("ann", :reporter).post("/password", passwords).status() == 200
    expect anonymous().post("/login", "name=ann&password=ann+password", :form).status() == 401
    expect anonymous().post("/login", "name=ann&password=only+I+know+this", :form).status() == 200
  })
}

test "logging out ends just that session" with scenarios {
  with_server(() => {
    (first, second) = (hire("ann", :reporter), log_in("ann"))
    expect second.post("/logout", "").status() == 204
    expect second.get("/batches").status() == 401 and first.get("/batches").status() == 200
  })
}

test "a batch is begun once for each idempotency key, even across a crash" with scenarios {
  with_server(() => {
    chief = log_in("chief").with_header("idempotency-key", "k")
    id = chief.post("/batches", `{"title":"Harbor"}`).text_at("id")
    kill()
    start([])
    expect chief.post("/batches", `{"title":"Harbor"}`).text_at("id") == id
    expect anonymous().post("/batches", `{"title":"Harbor"}`).status() == 401
  })
}

// Returns the new batch's path.
fn begin_batch(reporter: TestClient) -> Text {
  "/batches/{reporter.post("/batches", `{"title":"Harbor"}`).text_at("id")}"
}

fn upload(reporter: TestClient, batch: Str, texts: [Text]) -> Reply {
  messages = texts.map(text => json.object().put("text", text).finish()).join(",")
  reporter.post("{batch}/messages", `{"messages":[` + messages + `]}`)
}

test "a message comes back exactly as it was uploaded" with scenarios {
  with_server(() => {
    (ann, ed) = (hire("ann", :reporter), hire("ed", :editor))
    batch = begin_batch(ann)
    text = "From: Zoë\r\n\r\n  odd   spacing\t\n>\n"
    id = upload(ann, batch, [text, ""]).text_at("ids.0")
    expect ed.get("/messages/{id}").body == text
    expect ed.get("{batch}/messages").text_at("items.0.id") == id
    expect ed.get("/batches").int_at("items.0.messages") == 2

    expect upload(ed, batch, [text]).status() == 403
    expect upload(ann, batch, []).status() == 400
    expect upload(ann, "/batches/none", [text]).status() == 404
    expect anonymous().get("/messages/{id}").status() == 401
  })
}

// This runs many times, each with a different crash, power loss or disk fault.
test "whatever fails, an acknowledged upload is kept and a retry doesn't save it twice"
    with scenarios {
  with_server(() => {
    ann = hire("ann", :reporter)
    batch = begin_batch(ann)
    senders = List.filled_by(3, i => ann.with_header("idempotency-key", "key-{i}"))
    replies = simulate(() => tasks.map_index(3, i => upload(senders[i], batch, ["note {i}", "b"])))
    for i, reply in replies {
      if reply.end is :status(201) {
        expect ann.get("/messages/{reply.text_at("ids.0")}").body == "note {i}"
      }
    }

    for i, sender in senders {
      expect upload(sender, batch, ["note {i}", "b"]).status() == 201
    }

    expect ann.get(batch).int_at("messages") == 6
    expect ann.get("{batch}/messages").int_at("items.size") == 6
  })
}

const asked = mail("Ann", "09:05", request)
const why = "Why?\n{quote("Ann", "09:05", request)}"
const questioned = mail("Bo", "10:00", why)
const answered = mail("Cy", "10:10", "It's due.\n{quote("Bo", "10:00", why)}")

const misquoted =
  mail("Di", "10:20", "No.\n{quote("Ann", "09:05", request.replace("500", "5000"))}")

fn propose(member: TestClient, batch: Str) -> Reply { member.post("{batch}/proposal", "") }

test "a proposal sets aside, reconstructs and shows differences" with scenarios {
  with_server(() => {
    ann = hire("ann", :reporter)
    batch = begin_batch(ann)
    added = upload(ann, batch, [asked, answered, misquoted])
    expect propose(ann, batch).json_at("counts")
      == `{"kept":2,"set_aside":1,"reconstructed":1,"differences":1}`

    kill()
    start([])
    thread = ann.get(
      "{batch}/proposal/threads/{ann.get("{batch}/proposal/threads").text_at("items.0.id")}"
    )
    expect List.filled_by(4, at => thread.text_at("items.{at}.status"))
      == ["set_aside", "reconstructed", "kept", "kept"]
    expect thread.text_at("items.0.contained_in") == added.text_at("ids.1")
    expect thread.text_at("items.0.differences.0.quoted_in.0") == added.text_at("ids.2")
    expect thread.text_at("items.1.text") == "Why?"
      and thread.text_at("items.1.header.from") == "Bo"
    expect ann.get("/messages/{added.text_at("ids.0")}").body == asked
  })
}

test "a proposal goes out of date when its batch grows, and a new one replaces it" with scenarios {
  with_server(() => {
    (ann, bo, ed) = (hire("ann", :reporter), hire("bo", :reporter), hire("ed", :editor))
    batch = begin_batch(ann)
    expect propose(ann, batch).status() == 409 and ann.get("{batch}/proposal").status() == 404
    _ = upload(ann, batch, [asked, mail("Cy", "10:10", "Well?", "In-Reply-To: <2@city>")])
    expect propose(bo, batch).status() == 403 and propose(ann, batch).int_at("threads") == 2

    _ = upload(ann, batch, [mail("Bo", "10:00", why, "Message-ID: <2@city>")])
    expect bo.get("{batch}/proposal").text_at("status") == "out_of_date"
    expect propose(ed, batch).text_at("status") == "current"
    expect bo.get("{batch}/proposal/threads").int_at("items.size") == 1
  })
}

fn accept(editor: TestClient, batch: Str, proposal: Reply) -> Reply {
  editor.post("{batch}/accept", json.object().put("proposal", proposal.text_at("id")).finish())
}

fn batch_of(reporter: TestClient, texts: [Text]) -> Text {
  batch = begin_batch(reporter)
  expect upload(reporter, batch, texts).status() == 201
  batch
}

test "a later batch fills a gap, once an editor accepts it" with scenarios {
  with_server(() => {
    (ann, ed) = (hire("ann", :reporter), hire("ed", :editor))
    first = batch_of(ann, [questioned, mail("Ed", "12:00", "Noon?", "Subject: Lunch")])
    proposal = propose(ann, first)
    expect accept(ann, first, proposal).status() == 403
    expect ann.get("/reading-list").int_at("items.size") == 0
    expect accept(ed, first, proposal).status() == 200
    id = ann.get("/reading-list").text_at("items.0.id")
    gap = ann.get("/reading-list/{id}")
    expect gap.text_at("items.0.status") == "reconstructed"

    // The proposal has only the thread that changes.
    second = batch_of(ann, [asked, answered])
    filling = propose(ann, second)
    expect filling.int_at("threads") == 1 and filling.json_at("replaces") == json.encode([id])
    expect filling.text_at("gaps_filled.0.reconstruction") == gap.text_at("items.0.id")
    expect ann.get("/reading-list/{id}").body == gap.body

    expect accept(ed, second, filling).status() == 200
    listed = ann.get("/reading-list")
    expect listed.int_at("items.size") == 2
    expect listed.json_at("items.0.counts")
      == `{"kept":1,"set_aside":2,"reconstructed":0,"differences":0}`
    expect ann.get("/reading-list/{id}").body == ann.get("{second}/proposal/threads/{id}").body
  })
}

test "only the latest proposal is accepted, while it's current, and that's final" with scenarios {
  with_server(() => {
    ed = hire("ed", :editor)
    batch = batch_of(ed, [asked])
    early = propose(ed, batch)
    _ = upload(ed, batch, [questioned])
    expect accept(ed, batch, early).text_at("error") == "out_of_date"
    latest = propose(ed, batch)
    expect accept(ed, batch, early).text_at("error") == "wrong_proposal"
    expect accept(ed, batch, latest).status() == 200
    for reply in [accept(ed, batch, latest), propose(ed, batch), upload(ed, batch, [answered])] {
      expect reply.status() == 409 and reply.text_at("error") == "accepted"
    }
  })
}

test "a batch says who accepted it and when, and can't be accepted with no proposal"
    with scenarios {
  with_server(() => {
    (ann, ed) = (hire("ann", :reporter), hire("ed", :editor))
    batch = batch_of(ann, [asked])
    refused = ed.post("{batch}/accept", `{"proposal":"none"}`)
    expect refused.status() == 409 and refused.text_at("error") == "no_proposal"
    expect not ed.get(batch).body.contains("accepted_")

    (proposal, before) = (propose(ann, batch), Clock.now())
    expect accept(ed, batch, proposal).status() == 200
    shown = json.decode<batches.BatchReply>(ann.get(batch).body)
    expect shown.accepted_by == ann.get("/members").text_at("members.2.id")
    expect shown.accepted_at is some(time) and before - 1s <= time <= Clock.now()
  })
}

test "a batch that joins two threads replaces both, and the first one's id stays" with scenarios {
  with_server(() => {
    ed = hire("ed", :editor)
    first = offer_of(ed, [
      mail("Ann", "09:05", "Pay it.", "Message-ID: <1@x>"),
      mail("Cy", "11:31", "Noted, thanks.", "Message-ID: <3@x>\nIn-Reply-To: <2@x>"),
    ])
    expect accept(ed, first.batch, first.proposal).status() == 200
    expect read_threads(ed, "/reading-list").keys() == first.ids

    second = offer_of(ed, [mail("Bo", "10:12", "Why?", "Message-ID: <2@x>\nIn-Reply-To: <1@x>")])
    expect second.proposal.json_at("replaces") == json.encode(first.ids)
    expect accept(ed, second.batch, second.proposal).status() == 200
    expect read_threads(ed, "/reading-list").keys() == [first.ids[0]]
    expect read_entries(ed, "/reading-list").map(entry => entry.id)
      == [first.ids[0], second.ids[0], first.ids[1]]
    expect ed.get("/reading-list/{first.ids[1]}").status() == 404
  })
}

test "a page has from 1 to 500 items" with scenarios {
  with_server(() => {
    chief = log_in("chief")
    expect [0, 1, 500, 501].map(limit => chief.get("/reading-list?limit={limit}").status())
      == [400, 200, 200, 400]
  })
}

test "a file is an mbox or one message" with scenarios {
  with_server(() => {
    ann = hire("ann", :reporter)
    batch = begin_batch(ann)
    separator = "From ann@city.example Thu Mar  4 09:05:00 2021"
    mbox = "{separator}\n{asked}\n>From now on.\n\n{separator}\n{questioned}\n"
    added = ann.post("{batch}/files?name=harbor.mbox", mbox, :text)
    expect added.int_at("ids.size") == 2
    expect ann.get("/messages/{added.text_at("ids.0")}").body == "{asked}\nFrom now on.\n"
    expect ann.get("{batch}/messages").text_at("items.1.name") == "harbor.mbox"

    for single in [concat([asked, [u8(0xe9)]]), concat(["From here on, we wait.\n\n"])] {
      id = ann.call_with_bytes("POST", "{batch}/files", single).text_at("ids.0")
      expect ann.get("/messages/{id}").bytes() == single
    }

    expect ann.post("{batch}/files", "", :text).status() == 400
  })
}

test "an mbox is split even if it begins with a byte order mark" with scenarios {
  with_server(() => {
    ann = hire("ann", :reporter)
    separator = "From ann@city.example Thu Mar  4 09:05:00 2021"
    mbox = "\u{feff}{separator}\n{asked}\n\n{separator}\n{questioned}\n"
    expect ann.post("{begin_batch(ann)}/files", mbox, :text).int_at("ids.size") == 2
  })
}

const confession = "From March 8, 2021 at 9:00 the payments go to my own account."

test "a file that begins with a sentence like a separator is saved whole" with scenarios {
  with_server(() => {
    chief = log_in("chief")
    for file in ["{confession}\n\nAnn\n", "{confession}\n{anns}"] {
      added = chief.post("{begin_batch(chief)}/files", file, :text)
      expect added.int_at("ids.size") == 1
      expect chief.get("/messages/{added.text_at("ids.0")}").body == file
    }
  })
}

test "a sentence like a separator doesn't cut an mbox's message in two" with scenarios {
  body = "Bo,\n\n{confession}\n\nAnn\n"
  length = each("", "\nContent-Length: {body.size}")
  first = mail(ann_lee, "09:05", body, "Message-ID: <1@city>{length}")
  with_server(() => {
    chief = log_in("chief")
    for separator in [
      "From ann@city.example Thu Mar  4 09:05:00 2021",
      "From - Thu Mar 04 09:05:00 2021",
      "From 1693300000000000000@xxx Thu Mar 04 14:05:00 +0000 2021",
      `From "Ann Lee" Thu Mar  4 09:05:00 2021`,
    ] {
      mbox = "{separator}\n{first}\n{separator}\n{questioned}\n"
      added = chief.post("{begin_batch(chief)}/files", mbox, :text)
      ids = json.decode<List<Text>>(added.json_at("ids"))
      expect ids.map(id => chief.get("/messages/{id}").body) == [first, "{questioned}\n"]
    }
  })
}

// With `only: []` there are no faults, and just the order of the server's tasks changes.
test "of two batches that are accepted at once, one needs a new proposal" with scenarios {
  with_server(() => {
    ed = hire("ed", :editor)
    paths = [batch_of(ed, [asked]), batch_of(ed, [questioned])]
    offers = paths.map(batch => propose(ed, batch))
    statuses =
      simulate(only: [], () => tasks.map_index(2, i => accept(ed, paths[i], offers[i]).status()))
    expect statuses.sorted() == [200, 409]

    late = paths[if statuses[0] == 409 { 0 } else { 1 }]
    expect accept(ed, late, propose(ed, late)).status() == 200
    expect ed.get("/reading-list").json_at("items.0.counts")
      == `{"kept":1,"set_aside":1,"reconstructed":0,"differences":0}`
  })
}

test "a message that's uploaded during an acceptance is on the list, or else refused"
    with scenarios {
  with_server(() => {
    ed = hire("ed", :editor)
    batch = batch_of(ed, [asked])
    offer = propose(ed, batch)
    replies = simulate(only: [], () => tasks.map_index(3, i => match i {
      0 => accept(ed, batch, offer)
      1 => upload(ed, batch, [misquoted])
      else => propose(ed, batch)
    }))

    is_accepted = replies[0].status() == 200
    expect replies[1].status() == if is_accepted { 409 } else { 201 }
    if not is_accepted { expect accept(ed, batch, propose(ed, batch)).status() == 200 }
    expect ed.get("/reading-list").int_at("items.0.counts.kept") == ed.get(batch).int_at("messages")
  })
}

test "whatever fails, a batch is accepted whole or not at all" with scenarios {
  with_server(() => {
    ed = hire("ed", :editor)
    first = batch_of(ed, [questioned])
    expect accept(ed, first, propose(ed, first)).status() == 200
    second = batch_of(ed, [asked, answered])
    offer = propose(ed, second)
    (before, after) = (ed.get("/reading-list").body, ed.get("{second}/proposal/threads").body)

    reply = simulate(() => accept(ed, second, offer))
    is_accepted = ed.get("{second}/proposal").text_at("status") == "accepted"
    expect is_accepted or reply.end is not :status(200)
    expect ed.get("/reading-list").body == if is_accepted { after } else { before }
  })
}

// The threads at that path, as a reader gets them. The pages are small, so that there are several.
fn read_threads(reader: TestClient, path: Str) -> Map<Text, ThreadView> {
  var threads = Map<Text, ThreadView>(), next: Text? = ""
  while next is some(from) {
    page = json.decode<Page<ThreadSummary>>(reader.get("{path}?limit=3&from={from}").body)
    for summary in page.items {
      expect not threads.has(summary.id)
      var thread = json.decode<ThreadView>(reader.get("{path}/{summary.id}?limit=5").body)
      while thread.next is some(entry) {
        more = json.decode<ThreadView>(reader.get("{path}/{summary.id}?limit=5&from={entry}").body)
        thread = ThreadView { ..more, items: thread.items + more.items }
      }

      threads[summary.id] = thread
    }

    next = page.next
  }

  threads
}

fn read_entries(reader: TestClient, path: Str) -> List<EntryView> {
  read_threads(reader, path).values().flat_map(thread => thread.items)
}

// A batch, its uploads' ids, and its proposal with that one's entries.
data Offer { batch: Text, ids: List<Text>, proposal: Reply, entries: List<EntryView> }

fn offer_of(member: TestClient, texts: [Text], declared: Boilerplate? = none) -> Offer {
  batch = begin_batch(member)
  ids = json.decode<List<Text>>(upload(member, batch, texts).json_at("ids"))
  if declared is some(boilerplate) { expect declare(member, batch, boilerplate).status() == 200 }
  proposal = propose(member, batch)
  expect proposal.status() == 201
  Offer { batch, ids, proposal, entries: read_entries(member, "{batch}/proposal/threads") }
}

// Of two uploads, the first's entry. The second, which quotes it, has to be kept.
fn Offer.original(self) -> EntryView {
  expect @entries.any(entry => entry.id == @ids[1] and entry.status is :kept)
  @entries.first_where(entry => entry.id == @ids[0]) else panic("it has an entry")
}

// The same, where there have to be no other entries.
fn Offer.sole_original(self) -> EntryView {
  expect @entries.map(entry => entry.id) == @ids
  @original()
}

// Its one thread, as that's sent.
fn Offer.sole_thread(self, reader: TestClient) -> Reply {
  expect @proposal.int_at("threads") == 1
  reader.get("{@batch}/proposal/threads/{@ids[0]}")
}

const ann_lee = "Ann Lee <ann@city.example>"
const warning = "Please do not pay the Delta invoice."
const warned = mail(ann_lee, "09:05:00", warning, "Subject: Invoice\nMessage-ID: <1@city>")

fn forward_of(messages: [Str]) -> Text {
  parts = messages.map(message => attached(message))
  with_parts("Bo Ray <bo@city.example>", "10:12:00", "See this.", "Subject: Fwd: Invoice", parts)
}

test "an attached message is shown and reconstructed, until its original comes" with scenarios {
  with_server(() => {
    ed = hire("ed", :editor)
    first = batch_of(ed, [forward_of([warned])])
    expect accept(ed, first, propose(ed, first)).status() == 200
    items = read_threads(ed, "/reading-list").values().flat_map(thread => thread.items)
    expect items.map(item => item.status) == [:reconstructed, :kept]
    (gap, forward) = (items[0], items[1])
    (text, date) = (forward.text else "", "Thu, 4 Mar 2021 09:05:00 -0500")
    expect appears_in_order("See this. {ann_lee} {date} Invoice {warning}", text)
    expect forward.files == [""] and forward.notice is none
    expect gap.notice == views.reconstruction_notice and gap.quoted_in == [forward.id]
    expect (gap.header.from, gap.header.date, gap.header.subject) == (ann_lee, date, "Invoice")
    expect gap.text == warning and items.all(item => item.differences.is_empty())

    second = batch_of(ed, [warned])
    filling = propose(ed, second)
    expect filling.int_at("gaps_filled.size") == 1 and accept(ed, second, filling).status() == 200
    expect read_threads(ed, "/reading-list")[forward.id].items
        .map(item => (item.status, item.contained_in))
      == [(:set_aside, forward.id), (:kept, none)]
  })
}

test "an attached copy that has lost a word is a difference" with scenarios {
  with_server(() => {
    Offer { entries, ids, .. } =
      offer_of(log_in("chief"), [warned, forward_of([warned.replace("not ", "")])])
    expect entries.map(entry => (entry.id, entry.status)) == [(ids[0], :kept), (ids[1], :kept)]
    expect entries[0].differences.map(each => (each.kind, each.quoted_in))
      == [(:shortened, [ids[1]])]
  })
}

test "messages that are attached side by side don't quote one another" with scenarios {
  with_server(() => {
    survey = mail("Cy Fox", "08:00", "The survey is late.", "Subject: Survey")
    entries =
      offer_of(log_in("chief"), [forward_of([warned, survey.replace("Thu, 4", "Tue, 2")])]).entries
    expect entries.map(entry => entry.status) == [:reconstructed, :reconstructed, :kept]
    expect entries[..2].map(entry => (entry.text, entry.replies_to))
      == [("The survey is late.", none), (warning, none)]
  })
}

const meeting = "The board meets on Friday to look at the harbor survey."

// Ann's message, and Bo's forward, which quotes it so.
fn forwarded_as(subject: Str, body: Str) -> List<Text> {
  quoted = printed("Lee, Ann", "9:05 AM", body, "Subject: {subject}")
  [
    printed("Lee, Ann", "9:05 AM", meeting, "Subject: Do not pay Delta"),
    printed(
      "Ray, Bo",
      "10:12 AM",
      "See this.\n\n-----Original Message-----\n{quoted}",
      "Subject: FW: Do not pay Delta",
    ),
  ]
}

test "a quotation that changes its subject is a difference" with scenarios {
  (day, kind) = each(("Friday", "retitled"), ("Monday", "reworded"))
  with_server(() => {
    chief = log_in("chief")
    offer = offer_of(chief, forwarded_as("Do pay Delta", meeting.replace("Friday", day)))
    entry = offer.sole_original()
    expect entry.status is :kept and entry.differences.size == 1
    thread = offer.sole_thread(chief)
    expect thread.text_at("items.0.differences.0.kind") == kind
    expect thread.text_at("items.0.differences.0.subject") == "Do pay Delta"
  })
}

test "a mark in front of a subject doesn't change it" with scenarios {
  subject = "[EXTERNAL] Do not pay Delta"
  with_server(() => {
    chief = log_in("chief")
    exact = offer_of(chief, forwarded_as(subject, meeting))
    expect exact.sole_original().status is :set_aside
    expect exact.sole_thread(chief).int_at("items.0.differences.size") == 0

    shortened = offer_of(chief, forwarded_as(subject, "The board meets"))
    expect shortened.sole_original().differences[0].kind == :shortened
    expect not shortened.sole_thread(chief).json_at("items.0.differences.0").contains(`"subject"`)
  })
}

// Ann's raw mail, and Bo's reply, which quotes those words as hers.
fn raw_exchange(part: Str, quoted: Str) -> List<Text> {
  [
    mail_with(ann_lee, "09:05:00", part, "Subject: Invoice\nMessage-ID: <1@city>"),
    mail("Bo", "10:12", "Why?\n\n{quote(ann_lee, "9:05 AM", quoted)}", "Subject: Re: Invoice"),
  ]
}

test "a message that strikes words through is kept, with a notice" with scenarios {
  (tag, status): (Text, views.Status) = each(("s", :kept), ("b", :set_aside))
  with_server(() => {
    source = "<p>Please do <{tag}>not</{tag}> pay Delta.</p>"
    texts = raw_exchange(html_part(source), "Please do not pay Delta.")
    entry = offer_of(log_in("chief"), texts).sole_original()
    expect entry.status == status and (entry.notice is not none) == (status is :kept)
  })
}

fn is_plainly_set_aside(entry: EntryView) -> Bool {
  entry.status is :set_aside and entry.notice is none and entry.differences.is_empty()
}

test "mail with Exchange's fields is set aside, but not mail with a note" with scenarios {
  fields = each(
    "msip_labels:",
    "msip_labels: MSIP_Label_f42a_Enabled=true;\n MSIP_Label_f42a_Name=For internal use;",
    "spamdiagnosticoutput: 1:99\nspamdiagnosticmetadata: NSPM",
  )
  with_server(() => {
    chief = log_in("chief")
    usual = offer_of(chief, raw_exchange("{fields}\n\n{warning}", warning))
    expect is_plainly_set_aside(usual.sole_original())
    noted = offer_of(chief, raw_exchange("{fields}\nNote: shred the survey\n\n{warning}", warning))
    expect noted.sole_original().status is :kept
  })
}

test "mail to someone whose surname is in lower case is set aside" with scenarios {
  recipient = `To: "de la Cruz, Maria" <m@city.example>`
  with_server(() => {
    offer = offer_of(log_in("chief"), raw_exchange("{recipient}\n\n{warning}", warning))
    expect is_plainly_set_aside(offer.sole_original())
  })
}

test "mail with a logo is set aside if the reply has its caption" with scenarios {
  (logo, is_quoted) = each(("[City logo]", true), ("[image: City logo]", true), ("", false))
  plain = "{warning}\n{logo}"
  source = "<p>{warning}</p><img src='cid:1' alt='City logo'>"
  texts = raw_exchange(plain_and_html(plain, source), plain)
  with_server(() => {
    entry = offer_of(log_in("chief"), texts).sole_original()
    expect if is_quoted { is_plainly_set_aside(entry) } else { entry.status is :kept }
  })
}

const city = `CITY-{n}`

fn declare(member: TestClient, batch: Str, declared: Boilerplate) -> Reply {
  member.put("{batch}/boilerplate", json.encode(declared))
}

fn declared_in(member: TestClient, batch: Str) -> Boilerplate {
  json.decode<Boilerplate>(member.get("{batch}/boilerplate").body)
}

test "its reporter or an editor replaces a batch's boilerplate, until it's accepted"
    with scenarios {
  with_server(() => {
    (ann, bo, ed) = (hire("ann", :reporter), hire("bo", :reporter), hire("ed", :editor))
    batch = batch_of(ann, [asked])
    expect bo.get("{batch}/boilerplate").body == `{"stamps":[],"owner_line":false,"passages":[]}`
    declared = Boilerplate { stamps: [city], owner_line: true, passages: [disclaimer] }
    expect declare(bo, batch, declared).status() == 403
    expect declare(ann, batch, declared).status() == 200 and declared_in(bo, batch) == declared

    early = propose(ann, batch)
    expect ed.put("{batch}/boilerplate", `{"owner_line":true}`).status() == 200
    expect declared_in(bo, batch) == Boilerplate { owner_line: true }
    expect accept(ed, batch, early).text_at("error") == "out_of_date"
    expect accept(ed, batch, propose(ann, batch)).status() == 200
    expect declare(ann, batch, declared).status() == 409
    expect declare(ed, "/batches/none", declared).status() == 404
    expect ed.get("/batches/none/boilerplate").status() == 404
  })
}

test "boilerplate that's refused changes nothing, and the rest outlasts a restart" with scenarios {
  with_server(() => {
    ann = hire("ann", :reporter)
    batch = batch_of(ann, [asked])
    (stamp, long) = ("é".repeat(2_000), "word\u{1} ".repeat(666) + "last")
    full = Boilerplate { stamps: List.filled(20, stamp), passages: List.filled(100, long) }
    expect declare(ann, batch, full).status() == 200 and propose(ann, batch).status() == 201
    for refused in [
      Boilerplate { stamps: [`{n}`] },
      Boilerplate { stamps: [city, `- {n}/{n} -`] },
      Boilerplate { stamps: [""] },
      Boilerplate { stamps: [stamp + "a"] },
      Boilerplate { stamps: List.filled(21, city) },
      Boilerplate { passages: ["do not pay"] },
      Boilerplate { passages: ["do not pay Delta"] },
      Boilerplate { passages: [long + "a"] },
      Boilerplate { passages: List.filled(101, disclaimer) },
    ] {
      expect declare(ann, batch, refused).status() == 400
    }

    kill()
    start([])
    expect declared_in(ann, batch) == full
    expect ann.get("{batch}/proposal").text_at("status") == "current"
    expect declare(ann, batch, Boilerplate { passages: ["do not pay Delta yet"] }).status() == 200
  })
}

fn anns_saying(body: Str) -> Text {
  printed("Lee, Ann", "9:05 AM", body, "To: Ray, Bo\nSubject: Invoice")
}

const anns = anns_saying(warning)

fn bos_ending(last: Str) -> Text {
  printed("Ray, Bo", "10:12 AM", "I will hold it.\n\n{last}", "To: Lee, Ann\nSubject: RE: Invoice")
}

fn bos_quoting(quoted: Str) -> Text { bos_ending("-----Original Message-----\n{quoted}") }

// Ann's upload, and Bo's reply, which quotes that body as hers.
fn with_reply(own: Str, quoted: Str) -> List<Text> { [own, bos_quoting(anns_saying(quoted))] }

const bos = bos_quoting(anns)

fn Offer.statuses(self) -> List<views.Status> { @entries.map(entry => entry.status) }

fn Offer.stamps(self) -> List<List<Text>> { @entries.map(entry => entry.stamps) }

// The kind of each difference, entry by entry.
fn Offer.kinds(self) -> List<List<views.DifferenceKind?>> {
  @entries.map(entry => entry.differences.map(difference => difference.kind))
}

test "stamps are listed, and aren't compared or shown as text" with scenarios {
  with_server(() => {
    chief = log_in("chief")
    broken = bos_quoting(anns.replace("AM\nTo:", "AM\n\nCITY-000103\n\nTo:"))
    texts: List<Text> = ["CITY-000101\n{anns}\nPage 1 of 1", "CITY-000102\n{broken}"]
    offer = offer_of(chief, texts, Boilerplate { stamps: [city, `Page {n} of {n}`] })
    expect offer.statuses() == [:set_aside, :kept] and offer.kinds() == [[], []]
    expect offer.stamps() == [["CITY-000101", "Page 1 of 1"], ["CITY-000102", "CITY-000103"]]
    expect offer.entries[1].text is some(text)
      and text.contains(warning)
      and not text.contains("CITY")
    expect offer.proposal.json_at("boilerplate.stamps")
      == `[{"text":"CITY-{n}","uploads":2},{"text":"Page {n} of {n}","uploads":1}]`
    for at, id in offer.ids { expect chief.get("/messages/{id}").body == texts[at] }

    // A proposal that's out of date still shows what it proposed.
    expect declare(chief, offer.batch, Boilerplate {}).status() == 200
    expect read_entries(chief, "{offer.batch}/proposal/threads") == offer.entries
  })
}

test "a stamp's words within a line are wording" with scenarios {
  with_server(() => {
    citing = anns.replace(warning, "See CITY-000007 for the survey.")
    texts: List<Text> = [citing, bos_quoting(citing.replace("000007", "000008"))]
    offer = offer_of(log_in("chief"), texts, Boilerplate { stamps: [city] })
    expect offer.statuses() == [:kept, :kept] and offer.stamps() == [[], []]
    expect offer.kinds() == [[:reworded], []]
  })
}

test "an owner's line is a stamp only if that's declared" with scenarios {
  with_server(() => {
    texts: List<Text> = ["Ray, Bo\n________________________________\n{anns}", "Lee, Ann\n\n{bos}"]
    offer = offer_of(log_in("chief"), texts, Boilerplate { owner_line: true })
    expect offer.statuses() == [:set_aside, :kept] and offer.stamps() == [["Ray, Bo"], ["Lee, Ann"]]
    expect offer.proposal.json_at("boilerplate.owner_line") == "true"
    expect offer_of(log_in("chief"), texts).proposal.json_at("counts")
      == `{"kept":2,"set_aside":0,"reconstructed":2,"differences":0}`
  })
}

test "a batch's stamps apply to its own uploads, in later proposals too" with scenarios {
  with_server(() => {
    chief = log_in("chief")
    first = offer_of(chief, ["{bos}\nCITY-000102"], Boilerplate { stamps: [city] })
    expect accept(chief, first.batch, first.proposal).status() == 200
    second = offer_of(chief, ["{anns}\nPage 1\nCITY-000101"], Boilerplate { stamps: [`Page {n}`] })
    expect second.stamps() == [["Page 1"], ["CITY-000102"]]
    expect second.statuses() == [:kept, :kept] and second.kinds() == [[:shortened], []]
    expect second.proposal.json_at("boilerplate.stamps") == `[{"text":"Page {n}","uploads":1}]`
  })
}

const with_disclaimer = Boilerplate { passages: [disclaimer] }
const bos_disclaimed = "{bos}\n\nThis message may be\na public record."

fn Offer.passage_changes(self) -> List<List<PassageChange>> {
  @entries.map(entry => entry.passage_changes)
}

test "a disclaimer below a quotation is a passage change, unless it's altered" with scenarios {
  with_server(() => {
    chief = log_in("chief")
    offer = offer_of(chief, [anns, bos_disclaimed], with_disclaimer)
    added = PassageChange { text: disclaimer, change: :added, quoted_in: [offer.ids[1]] }
    expect offer.statuses() == [:set_aside, :kept] and offer.kinds() == [[], []]
    expect offer.passage_changes() == [[added], []]
    expect offer.proposal.int_at("counts.differences") == 0
    expect (offer.entries[1].text else "").ends_with("This message may be\na public record.")
    thread = chief.get("{offer.batch}/proposal/threads/{offer.ids[0]}")
    expect thread.text_at("items.0.passage_changes.0.change") == "added"

    altered =
      offer_of(chief, [anns, bos_disclaimed.replace("may be", "may not be")], with_disclaimer)
    expect altered.statuses() == [:kept, :kept] and altered.kinds() == [[:reworded], []]
    expect altered.passage_changes() == [[], []]
  })
}

test "a message is kept for a disclaimer that no other has" with scenarios {
  with_server(() => {
    (chief, disclaimed) = (log_in("chief"), "{anns}\n\n{disclaimer}")
    offer = offer_of(chief, [disclaimed, bos], with_disclaimer)
    removed = PassageChange { text: disclaimer, change: :removed, quoted_in: [offer.ids[1]] }
    expect offer.statuses() == [:kept, :kept] and offer.kinds() == [[], []]
    expect offer.passage_changes() == [[removed], []]

    copies = offer_of(chief, [anns, disclaimed], with_disclaimer)
    expect copies.entries.map(entry => (entry.id, entry.contained_in))
      == [(copies.ids[0], copies.ids[1]), (copies.ids[1], none)]
  })
}

test "a difference's changes leave out the passages of both versions" with scenarios {
  with_server(() => {
    misquoting = bos_quoting("{anns.replace("not ", "")}\n{banner}")
    declared = Boilerplate { passages: [banner, disclaimer] }
    offer = offer_of(log_in("chief"), ["{anns}\n{disclaimer}", misquoting], declared)
    expect offer.kinds() == [[:shortened], []] and offer.entries[0].passage_changes.size == 2
    expect (offer.entries[0].differences[0].changes else []).map(change => change.text)
      == ["Please do", "not", "pay the Delta invoice."]
  })
}

test "an accepted batch's passages apply to later uploads, and its stamps don't" with scenarios {
  with_server(() => {
    chief = log_in("chief")
    declared = Boilerplate { stamps: [city], passages: [disclaimer] }
    first = offer_of(chief, ["{bos}\n{disclaimer}\nCITY-000102"], declared)
    added = PassageChange { text: disclaimer, change: :added, quoted_in: first.ids }
    expect first.statuses() == [:reconstructed, :kept] and first.entries[0].text == warning
    expect first.passage_changes() == [[added], []]
    expect accept(chief, first.batch, first.proposal).status() == 200

    stamped = offer_of(chief, ["{anns}\nCITY-000101"])
    expect stamped.statuses() == [:kept, :kept] and stamped.kinds() == [[:shortened], []]
    expect stamped.stamps() == [[], ["CITY-000102"]]

    second = offer_of(chief, [anns])
    expect second.proposal.text_at("gaps_filled.0.message") == second.ids[0]
    expect second.statuses() == [:set_aside, :kept] and second.kinds() == [[], []]
    expect second.stamps() == [[], ["CITY-000102"]]
    expect json.decode<Applied>(second.proposal.json_at("boilerplate"))
      == Applied { passages: [Tally { text: disclaimer, uploads: 1 }] }
    expect accept(chief, second.batch, second.proposal).status() == 200
    expect read_entries(chief, "/reading-list") == second.entries
  })
}

test "a batch's passages apply to the reading list, and each is in force once" with scenarios {
  with_server(() => {
    chief = log_in("chief")
    first = offer_of(chief, [anns, bos_disclaimed], Boilerplate { passages: [banner] })
    expect accept(chief, first.batch, first.proposal).status() == 200
    declared = Boilerplate { passages: [disclaimer, banner.replace(" ", "\n")] }
    second = offer_of(chief, ["Lunch?\n{disclaimer}\n{disclaimer}"], declared)
    expect second.statuses() == [:set_aside, :kept, :kept]
    expect json.decode<Applied>(second.proposal.json_at("boilerplate")).passages
      == [Tally { text: banner, uploads: 0 }, Tally { text: disclaimer, uploads: 2 }]
    expect read_entries(chief, "/reading-list") == first.entries
  })
}

test "a passage needs a new proposal, and is no other batch's until it's accepted" with scenarios {
  with_server(() => {
    (ann, ed) = (hire("ann", :reporter), hire("ed", :editor))
    offer = offer_of(ann, [anns, bos_disclaimed])
    expect declare(ann, offer.batch, with_disclaimer).status() == 200
    expect accept(ed, offer.batch, offer.proposal).status() == 409
    expect ed.get("/reading-list").int_at("items.size") == 0

    latest = propose(ann, offer.batch)
    other = offer_of(ann, [anns, bos_disclaimed])
    expect other.statuses() == [:kept, :kept] and other.kinds() == [[:reworded], []]
    expect accept(ed, offer.batch, latest).status() == 200
    expect ed.get("/reading-list").int_at("items.0.counts.set_aside") == 1
  })
}

test "boilerplate that's set during an acceptance is applied, or else refused" with scenarios {
  with_server(() => {
    ed = hire("ed", :editor)
    offer = offer_of(ed, [anns, bos_disclaimed])
    replies = simulate(only: [], () => tasks.map_index(3, i => match i {
      0 => accept(ed, offer.batch, offer.proposal)
      1 => declare(ed, offer.batch, with_disclaimer)
      else => propose(ed, offer.batch)
    }))

    is_declared = replies[0].status() != 200
    expect replies[1].status() == if is_declared { 200 } else { 409 }

    // A proposal that raced with it is accepted only if it has the passage.
    if is_declared and accept(ed, offer.batch, ed.get("{offer.batch}/proposal")).status() != 200 {
      expect accept(ed, offer.batch, propose(ed, offer.batch)).status() == 200
    }

    expect ed.get("/reading-list").int_at("items.0.counts.kept") == if is_declared { 1 } else { 2 }
  })
}

const asking = "Please send the survey to ann@city.example by Friday."
const link = "<mailto:ann@city.example>"

// Ann's message, with this after her address.
fn anns_with(added: Str) -> Text { anns_saying(asking.replace(".example", ".example{added}")) }

fn cys_ending(last: Str) -> Text {
  printed("Fox, Cy", "11:31 AM", "Noted, thanks.\n\n{last}", "To: Lee, Ann\nSubject: RE: Invoice")
}

fn cys_quoting(quoted: Str) -> Text { cys_ending("-----Original Message-----\n{quoted}") }

test "a link that a quotation adds isn't a difference, and is still shown" with scenarios {
  with_server(() => {
    chief = log_in("chief")
    for added in [link[..], " {link}", "\n{link}\n", "<MAILTO:ann@city.example>"] {
      offer = offer_of(chief, [anns_with(""), bos_quoting(anns_with(added))])
      expect offer.entries.map(entry => entry.contained_in) == [offer.ids[1], none]
      expect offer.kinds() == [[], []] and (offer.entries[1].text else "").contains(added)
    }

    linked = "See www.city.example <http://www.city.example>, or call 555-0100<tel:555-0100>."
    plain = anns_saying("See www.city.example, or call 555-0100.")
    offer = offer_of(chief, [plain, bos_quoting(anns_saying(linked))])
    expect offer.statuses() == [:set_aside, :kept] and offer.kinds() == [[], []]
  })
}

test "links that pile up in a chain aren't differences" with scenarios {
  with_server(() => {
    for piled in ["<mailto:ann@city.example{link}>", link + link] {
      last = cys_quoting(bos_quoting(anns_with(piled)))
      offer = offer_of(log_in("chief"), [anns_with(""), bos_quoting(anns_with(link)), last])
      expect offer.statuses() == [:set_aside, :set_aside, :kept] and offer.kinds() == [[], [], []]
    }
  })
}

test "a difference's changes leave out the links that were added" with scenarios {
  with_server(() => {
    misquoting = bos_quoting(anns_with(link).replace("Friday.", "Monday."))
    offer = offer_of(log_in("chief"), [anns_with(""), misquoting])
    expect offer.statuses() == [:kept, :kept] and offer.kinds() == [[:reworded], []]
    expect (offer.entries[0].differences[0].changes else []).map(change => change.text)
      == [asking.trim_suffix(" Friday."), "Friday.", "Monday."]
  })
}

test "what only looks like a link is wording" with scenarios {
  with_server(() => {
    chief = log_in("chief")
    for added in [" <ann@city.example>", " <mailto: not Bo>", link.replace("@", "@\n")] {
      offer = offer_of(chief, [anns_with(""), bos_quoting(anns_with(added))])
      expect offer.statuses() == [:kept, :kept] and offer.kinds() == [[:reworded], []]
    }
  })
}

test "quotations and copies are matched without their links" with scenarios {
  with_server(() => {
    chief = log_in("chief")
    quoted = offer_of(chief, [bos_quoting(anns_with("")), cys_quoting(anns_with(link))])
    expect quoted.statuses() == [:reconstructed, :kept, :kept] and quoted.kinds() == [[], [], []]
    expect quoted.entries[0].quoted_in == quoted.ids and quoted.entries[0].text == asking

    copies = offer_of(chief, [anns_with(link), anns_with("")])
    expect copies.entries.map(entry => (entry.id, entry.contained_in))
      == [(copies.ids[0], none), (copies.ids[1], copies.ids[0])]
  })
}

test "a passage is found when a link has been added to it" with scenarios {
  with_server(() => {
    notice = "If this reached you in error, tell help@city.example at once."
    linked = notice.replace(".example", ".example<mailto:help@city.example>")
    texts: List<Text> = ["{anns_with("")}\n{notice}", bos_quoting("{anns_with("")}\n{linked}")]
    offer = offer_of(log_in("chief"), texts, Boilerplate { passages: [notice] })
    expect offer.statuses() == [:set_aside, :kept] and offer.kinds() == [[], []]
    expect offer.passage_changes() == [[], []]
    expect offer.proposal.int_at("boilerplate.passages.0.uploads") == 2
  })
}

const mayors = printed("Mayor Stone", "9:05 AM", "Approved.", "Subject: RE: Invoice")
const of_bos_approval = cys_ending(quote("bo@city.example", "10:34 AM", "Approved."))

test "the mayor's approval isn't set aside for a quotation of Bo's" with scenarios {
  with_server(() => {
    chief = log_in("chief")
    of_name = cys_quoting(printed("Ray, Bo", "9:21 AM", "Approved.", "Subject: RE: Invoice"))
    cases: List<(Text, Text, Text)> = [
      (mayors, of_bos_approval, "bo@city.example"),
      (
        printed("mayor@city.example", "9:05 AM", "Approved.", "Subject: RE: Invoice"),
        of_name,
        "Ray, Bo",
      ),
    ]

    for (own, quoting, bo) in cases {
      offer = offer_of(chief, [own, quoting])
      expect offer.statuses() == [:kept, :reconstructed, :kept]
      expect offer.entries[1].header.from == bo
    }

    of_mayors = cys_ending(quote("mstone@city.example", "9:05 AM", "Approved."))
    expect offer_of(chief, [mayors, of_mayors]).statuses() == [:set_aside, :kept]
  })
}

test "the mayor's approval doesn't fill the gap that Bo's left" with scenarios {
  with_server(() => {
    chief = log_in("chief")
    first = offer_of(chief, [of_bos_approval])
    expect accept(chief, first.batch, first.proposal).status() == 200
    expect offer_of(chief, [mayors]).proposal.int_at("gaps_filled.size") == 0
  })
}

fn anns_raw(part: Str) -> Text { mail_with(ann_lee, "09:05:00", part, "Subject: Invoice") }

test "a link's label doesn't keep mail that's in both plain and HTML" with scenarios {
  (label, target) =
    each(("www.city.example", "http://www.city.example"), ("budget.xlsx", "https://c.example/s"))
  (plain, source) = ("See {label}<{target}> today.", "See <a href=\"{target}\">{label}</a> today.")
  with_server(() => {
    chief = log_in("chief")
    same = anns_raw(plain_and_html(plain, source))
    expect is_plainly_set_aside(offer_of(chief, with_reply(same, plain)).original())
    other = anns_raw(plain_and_html(plain, source.replace("today", "tomorrow")))
    entry = offer_of(chief, with_reply(other, plain)).original()
    expect entry.status is :kept and entry.notice is not none
  })
}

test "a mailto: target in HTML is a link" with scenarios {
  source = `Please ask <a href="mailto:cy@city.example">Cy</a> for the survey.`
  linked = "Please ask Cy<mailto:cy@city.example> for the survey."
  plain = "Please ask Cy <cy@city.example> for the survey."
  with_server(() => {
    chief = log_in("chief")
    for texts in [
      with_reply(anns_raw(html_part(source)), linked),
      with_reply(anns_raw(plain_and_html(plain, source)), plain),
    ] {
      expect is_plainly_set_aside(offer_of(chief, texts).original())
    }
  })
}

test "a difference's changes keep hyphenated words whole" with scenarios {
  body = "Send the follow-up on CITY-0001 by Friday."
  with_server(() => {
    texts = with_reply(anns_saying(body), body.replace("Friday.", "Monday."))
    entry = offer_of(log_in("chief"), texts).original()
    expect (entry.differences[0].changes else []).map(change => "{change.kind}: {change.text}")
      == ["same: Send the follow-up on CITY-0001 by", "removed: Friday.", "added: Monday."]
  })
}

test "a quotation that swaps two links is a difference" with scenarios {
  (yes, no) = ("<https://v.example/yes>", "<https://v.example/no>")
  body = each(
    "Vote here: Approve#1/Reject#2 by Friday.",
    "Accounts for the deposit and the refund:\n#1\n#2",
  )
  own = anns_saying(body.replace("#1", yes).replace("#2", no))
  swapped = anns_saying(body.replace("#1", no).replace("#2", yes))
  with_server(() => {
    offer = offer_of(log_in("chief"), [own, bos_quoting(swapped)])
    expect offer.statuses() == [:kept, :kept] and offer.kinds() == [[:reworded], []]
  })
}

test "links that one quotation adds aren't compared with a later one's" with scenarios {
  (pay, evil) = ("<https://pay.city.example/17>", "<https://evil.example/17>")
  texts: List<Text> = [
    anns_saying("Approve or Reject by Friday."),
    bos_quoting(anns_saying("Approve{pay} or Reject{evil} by Friday.")),
    cys_quoting(bos_quoting(anns_saying("Approve{evil} or Reject{pay} by Friday."))),
  ]
  with_server(() => {
    offer = offer_of(log_in("chief"), texts)
    expect offer.entries.map(entry => entry.contained_in) == [offer.ids[2], offer.ids[2], none]
    expect offer.kinds() == [[], [], []]
  })
}

test "a passage's last link is its own, even on the next line" with scenarios {
  with_server(() => {
    chief = log_in("chief")
    own = "{anns_saying("Ask ann@city.example{link}")}\n\n{disclaimer}<tel:1>"
    quoted = "{anns_saying("Ask ann@city.example")}\n\n{disclaimer}\n"
    same = offer_of(chief, [own, bos_quoting("{quoted}<tel:1>")], with_disclaimer)
    expect is_plainly_set_aside(same.entries[0]) and same.passage_changes() == [[], []]
    other = offer_of(chief, [own, bos_quoting("{quoted}<tel:2>")], with_disclaimer)
    expect other.statuses() == [:kept, :kept] and other.kinds() == [[], []]
    expect other.passage_changes()[0].map(change => change.text) == ["{disclaimer} <tel:2>"]
  })
}

// An entry's status, and the kinds of its differences.
type Outcome = (views.Status, List<views.DifferenceKind?>)

fn outcome_of(entry: EntryView) -> Outcome {
  (entry.status, entry.differences.map(difference => difference.kind))
}

test "an indented paragraph counts when its message is quoted" with scenarios {
  source = `<div>My terms:</div><blockquote style="margin:0 0 0 40px;border:none">`
    + `<div>We pay $40,000 in cash.</div></blockquote><div>Ann</div>`
  own = anns_raw(html_part(source))
  (quoted, outcome): (Str, Outcome) = each(
    ("My terms:\nAnn", (:kept, [:shortened])),
    ("My terms:\n> Nothing is owed.\nAnn", (:kept, [:reworded])),
    ("My terms:\nWe pay $40,000 in cash.\nAnn", (:set_aside, [])),
    ("My terms:\n>We pay $40,000 in cash.\nAnn", (:set_aside, [])),
    ("My terms:\n> We pay $40,000 in cash.\nAnn", (:set_aside, [])),
  )
  with_server(() => {
    expect outcome_of(offer_of(log_in("chief"), with_reply(own, quoted)).original()) == outcome
  })
}

const bids = "Approve bids that are > 5000 dollars only."
const wrapped_bids = bids.replace(" >", "\n>")

test "a line that begins with > counts when its message is quoted" with scenarios {
  results = "The results for lead:\n>15 ppb at the school\nAnn"
  (own, quoted, outcome): (Text, Text, Outcome) = each(
    (results, "The results for lead:\nAnn", (:kept, [:shortened])),
    (bids, wrapped_bids, (:set_aside, [])),
    (wrapped_bids, bids, (:set_aside, [])),
    (bids, bids.replace("> ", ""), (:kept, [:shortened])),
  )
  with_server(() => {
    offer = offer_of(log_in("chief"), with_reply(anns_saying(own), quoted))
    expect outcome_of(offer.original()) == outcome
  })
}

test "a > that's only wrapped isn't among a difference's changes" with scenarios {
  texts = with_reply(anns_saying(bids), wrapped_bids.replace("Approve", "Reject"))
  with_server(() => {
    entry = offer_of(log_in("chief"), texts).original()
    expect entry.differences.flat_map(each => each.changes else []).map(change => change.text)
      == ["Approve", "Reject", "bids that are > 5000 dollars only."]
  })
}

// Each difference's kind, with the words that it removes and adds.
fn EntryView.edits(self) -> List<(views.DifferenceKind?, List<Text>)> {
  @differences.map(difference => {
    edits = (difference.changes else []).filter(change => change.kind is not :same)
    (difference.kind, edits.map(change => "{change.kind}: {change.text}"))
  })
}

test "marked lines right below an Outlook header are taken for the whole quotation" with scenarios {
  body = ">15 ppb at the school\nPlease retest.\nAnn"
  with_server(() => {
    texts = with_reply(anns_saying(body), body)
    entry = offer_of(log_in("chief"), texts).original()
    expect entry.status is :kept
    expect entry.edits() == [(:shortened, ["removed: Please retest. Ann"])]
  })
}

test "a space or a > within a line counts in a message that has marked lines" with scenarios {
  (own, quoted, kind, edits): (Str, Str, views.DifferenceKind, List<Text>) = each(
    ("Pay nowhere.", "Pay now here.", :reworded, ["removed: nowhere.", "added: now here."]),
    ("Bids > 5000 only.", "Bids 5000 only.", :shortened, ["removed: >"]),
  )
  rest = "\n> Cash only.\nAnn"
  with_server(() => {
    texts = with_reply(anns_saying(own + rest), quoted + rest)
    entry = offer_of(log_in("chief"), texts).original()
    expect entry.status is :kept and entry.edits() == [(kind, edits)]
  })
}

test "a misquotation with no heading is matched by its words" with scenarios {
  body = "Please do not pay the Delta invoice until the board has met."
  reply = bos_ending("> {body.replace("not ", "")}")
  with_server(() => {
    entry = offer_of(log_in("chief"), [anns_saying(body), reply]).entries[0]
    expect entry.status is :kept and entry.edits() == [(:shortened, ["removed: not"])]
    expect entry.differences[0].matched_by is :words
  })
}

test "a reconstruction's changes count its marked lines" with scenarios {
  texts: List<Text> = [
    bos_quoting(anns_saying("Terms:\n> Cash only.\nAnn")),
    cys_quoting(anns_saying("Terms:\nAnn")),
  ]
  with_server(() => {
    entries = offer_of(log_in("chief"), texts).entries
    [shown] = entries.flat_map(entry => entry.differences) else panic("one is shown")
    expect shown.kind == :shortened
    expect (shown.changes else []).map(change => change.text) == ["Terms:", "Cash only.", "Ann"]
  })
}

// Rules 1 to 3. `uploaded` gives the number of the letter that each upload is a copy of.
fn expect_whole_story(threads: [ThreadView], letters: [Letter], uploaded: Map<Text, Int>) {
  entries = threads.flat_map(thread => thread.items)
  released = Set.of(uploaded.values())
  quoted = uploaded.values().flat_map(number => letters[number].chain)
  expect threads.size == Set.of(released.map(at => letters[at].chain.last()?.0 else at)).size

  // Each upload has one entry, and each other letter that left a trace has a labeled one.
  expect entries.map(entry => entry.id).filter(id => uploaded.has(id)).sorted()
    == uploaded.keys().sorted()
  missing = Set.of(quoted.map(((number, _)) => number)).difference(released)
  expect entries.size == uploaded.size + missing.size
  for entry in entries {
    expect (entry.status is :reconstructed) == not uploaded.has(entry.id)
    expect (entry.notice == views.reconstruction_notice) == not uploaded.has(entry.id)
  }

  for thread in threads {
    for entry in thread.items {
      number = uploaded.get(entry.id) else continue
      stand_in = thread.items.first_where(each => each.id == (entry.contained_in else entry.id))
      expect stand_in?.status == :kept
        and appears_in_order(letters[number].body, stand_in?.text else "")
    }
  }

  // Nothing is kept that needn't be.
  kept = entries.filter(entry => entry.status is :kept).map(entry => uploaded[entry.id])
  expect kept.sorted() == released.keys().filter(number => not quoted.has((number, 500))).sorted()

  // Each version that wasn't itself uploaded is shown once, with its letter and its quoters.
  var shown = List<(Text, List<Text>)>()
  for entry in entries {
    own_text = uploaded.get(entry.id).map(number => passage(number, 500)) else entry.text else ""
    if entry.status is :reconstructed { shown.push((words_of(own_text).join(" "), [])) }
    for difference in entry.differences {
      expect words_of(difference.text)[0] == words_of(own_text)[0]
      shown.push((words_of(difference.text).join(" "), difference.quoted_in.sorted()))
    }
  }

  versions = Set.of(quoted.filter(((number, amount)) => amount != 500 or missing.has(number)))
  expect shown.map(((text, _)) => text).sorted()
    == versions.map(((number, amount)) => passage(number, amount)).sorted()
  for (number, amount) in versions {
    quoters = uploaded.keys().filter(id => letters[uploaded[id]].chain.has((number, amount)))
    text = passage(number, amount)
    expect shown.has((text, quoters.sorted()))
      or entries.any(
        entry => words_of(entry.text else "").join(" ") == text
          and quoters.all(id => (entry.quoted_in else []).has(id))
      )
  }
}

// Releases up to three copies of each letter, shuffled among four batches.
fn release_in_batches(drafts: [Draft], seed: u64) {
  letters = office.write_letters(drafts)
  var rng = random.new(seed), dumps = List.filled(4, List<Int>())
  for number, draft in drafts {
    if not draft.is_released { continue }
    for _ in 0..rng.between(1, 3) { dumps[rng.below(4)].push(number) }
  }

  for edit dump in dumps { rng.shuffle(edit dump) }
  ed = hire("ed", :editor)
  var uploaded = Map<Text, Int>(), listed = Map<Text, ThreadView>()
  for dump in dumps.filter(each => not each.is_empty()) {
    batch = begin_batch(ed)
    added = upload(ed, batch, dump.map(number => letters[number].text))
    for at, number in dump { uploaded[added.text_at("ids.{at}")] = number }
    proposal = propose(ed, batch)
    expect read_threads(ed, "/reading-list") == listed

    // Rule 5: just the threads in `replaces` go, and just the proposal's come.
    for id in json.decode<List<Text>>(proposal.json_at("replaces")) {
      expect listed.swap_remove(id) is not none
    }

    for id, thread in read_threads(ed, "{batch}/proposal/threads") {
      expect not listed.has(id)
      listed[id] = thread
    }

    expect accept(ed, batch, proposal).status() == 200
    expect read_threads(ed, "/reading-list") == listed
    expect_whole_story(listed.values(), letters, uploaded)
  }
}

test "after each batch, the reading list tells the whole story" (drafts: List<Draft>, seed: u64)
    with scenarios {
  set_time_limit(5m)
  with_server(() => release_in_batches(drafts.first_items(office.most_letters), seed))
}

test "a full office's reading list tells the whole story" (seed: u64) with scenarios {
  set_time_limit(5m)
  with_server(() => release_in_batches(office.full_office(seed), seed))
}

// The next two tests find each route by themselves. This gives every route something to work on.
fn set_up_desk(name: Str) -> Customer {
  (editor, reporter) = (hire(name, :editor), hire("{name}-reporter", :reporter))
  text = mail(name, "10:00", "From the desk of {name}.\n{quote("Ann", "09:05", request)}")
  done = batch_of(editor, [text])
  _ = accept(editor, done, propose(editor, done))
  pending = batch_of(editor, [text, misquoted])
  _ = editor.post("{pending}/files", asked, :text)
  _ = declare(editor, pending, Boilerplate { stamps: [city], passages: [disclaimer] })
  _ = propose(editor, pending)
  Customer {
    people: [editor, reporter],
    staff: [log_in("chief")],
    staff_only: ["POST /members", "DELETE /members/:id"],
    refused: [(reporter, "POST /batches/:id/accept"), (reporter, "PUT /batches/:id/boilerplate")],
  }
}

test "nobody outside the newsroom reads or adds anything" with scenarios {
  set_time_limit(5m)
  access_test.run(with_server, set_up_desk, [:shared("/*")])
}

// This sends thousands of generated requests, and fails if one breaks a rule in state.stet, causes
// a panic or gets a 500.
test "no sequence of requests breaks a rule" (seed: request_search.Seed) with scenarios {
  request_search.run(with_server, seed, set_up_desk)
}

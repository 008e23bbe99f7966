// Proposing a batch, and accepting it into the reading list.
import json
import tasks
import server/scenarios { kill, Reply, start }
import ../batches
import ../main { with_server }
import ../plan/samples { mail }
import ./letters { answered, asked, misquoted, questioned, why }
import ./newsroom {
  accept, batch_of, begin_batch, hire, log_in, propose, read_entries, read_threads, upload,
}
import ./offers { offer_of }

test "a proposal sets aside, reconstructs and shows differences" with scenarios {
  with_server(() => {
    ann = hire("ann", :reporter)
    batch = begin_batch(ann)
    added = upload(ann, batch, [asked, answered, misquoted])
    expect propose(ann, batch).json_at("counts")
      == `{"kept":2,"set_aside":1,"reconstructed":1,"differences":1}`

    kill()
    start([])
    thread = ann.get(
      "{batch}/proposal/threads/{ann.get("{batch}/proposal/threads").text_at("items.0.id")}"
    )
    expect List.filled_by(4, at => thread.text_at("items.{at}.status"))
      == ["set_aside", "reconstructed", "kept", "kept"]
    expect thread.text_at("items.0.contained_in") == added.text_at("ids.1")
    expect thread.text_at("items.0.differences.0.quoted_in.0") == added.text_at("ids.2")
    expect thread.text_at("items.1.text") == "Why?"
      and thread.text_at("items.1.header.from") == "Bo"
    expect ann.get("/messages/{added.text_at("ids.0")}").body == asked
  })
}

test "a proposal goes out of date when its batch grows, and a new one replaces it" with scenarios {
  with_server(() => {
    (ann, bo, ed) = (hire("ann", :reporter), hire("bo", :reporter), hire("ed", :editor))
    batch = begin_batch(ann)
    expect propose(ann, batch).status() == 409 and ann.get("{batch}/proposal").status() == 404
    _ = upload(ann, batch, [asked, mail("Cy", "10:10", "Well?", "In-Reply-To: <2@city>")])
    expect propose(bo, batch).status() == 403 and propose(ann, batch).int_at("threads") == 2

    _ = upload(ann, batch, [mail("Bo", "10:00", why, "Message-ID: <2@city>")])
    expect bo.get("{batch}/proposal").text_at("status") == "out_of_date"
    expect propose(ed, batch).text_at("status") == "current"
    expect bo.get("{batch}/proposal/threads").int_at("items.size") == 1
  })
}

test "a later batch fills a gap, once an editor accepts it" with scenarios {
  with_server(() => {
    (ann, ed) = (hire("ann", :reporter), hire("ed", :editor))
    first = batch_of(ann, [questioned, mail("Ed", "12:00", "Noon?", "Subject: Lunch")])
    proposal = propose(ann, first)
    expect accept(ann, first, proposal).status() == 403
    expect ann.get("/reading-list").int_at("items.size") == 0
    expect accept(ed, first, proposal).status() == 200
    id = ann.get("/reading-list").text_at("items.0.id")
    gap = ann.get("/reading-list/{id}")
    expect gap.text_at("items.0.status") == "reconstructed"

    // The proposal has only the thread that changes.
    second = batch_of(ann, [asked, answered])
    filling = propose(ann, second)
    expect filling.int_at("threads") == 1 and filling.json_at("replaces") == json.encode([id])
    expect filling.text_at("gaps_filled.0.reconstruction") == gap.text_at("items.0.id")
    expect ann.get("/reading-list/{id}").body == gap.body

    expect accept(ed, second, filling).status() == 200
    listed = ann.get("/reading-list")
    expect listed.int_at("items.size") == 2
    expect listed.json_at("items.0.counts")
      == `{"kept":1,"set_aside":2,"reconstructed":0,"differences":0}`
    expect ann.get("/reading-list/{id}").body == ann.get("{second}/proposal/threads/{id}").body
  })
}

test "only the latest proposal is accepted, while it's current, and that's final" with scenarios {
  with_server(() => {
    ed = hire("ed", :editor)
    batch = batch_of(ed, [asked])
    early = propose(ed, batch)
    _ = upload(ed, batch, [questioned])
    expect accept(ed, batch, early).text_at("error") == "out_of_date"
    latest = propose(ed, batch)
    expect accept(ed, batch, early).text_at("error") == "wrong_proposal"
    expect accept(ed, batch, latest).status() == 200
    for reply in [accept(ed, batch, latest), propose(ed, batch), upload(ed, batch, [answered])] {
      expect reply.status() == 409 and reply.text_at("error") == "accepted"
    }
  })
}

test "a batch says who accepted it and when, and can't be accepted with no proposal"
    with scenarios {
  with_server(() => {
    (ann, ed) = (hire("ann", :reporter), hire("ed", :editor))
    batch = batch_of(ann, [asked])
    refused = ed.post("{batch}/accept", `{"proposal":"none"}`)
    expect refused.status() == 409 and refused.text_at("error") == "no_proposal"
    expect not ed.get(batch).body.contains("accepted_")

    (proposal, before) = (propose(ann, batch), Clock.now())
    expect accept(ed, batch, proposal).status() == 200
    shown = json.decode<batches.BatchReply>(ann.get(batch).body)
    expect shown.accepted_by == ann.get("/members").text_at("members.2.id")
    expect shown.accepted_at is some(time) and before - 1s <= time <= Clock.now()
  })
}

test "a batch that joins two threads replaces both, and the first one's id stays" with scenarios {
  with_server(() => {
    ed = hire("ed", :editor)
    first = offer_of(ed, [
      mail("Ann", "09:05", "Pay it.", "Message-ID: <1@x>"),
      mail("Cy", "11:31", "Noted, thanks.", "Message-ID: <3@x>\nIn-Reply-To: <2@x>"),
    ])
    expect accept(ed, first.batch, first.proposal).status() == 200
    expect read_threads(ed, "/reading-list").keys() == first.ids

    second = offer_of(ed, [mail("Bo", "10:12", "Why?", "Message-ID: <2@x>\nIn-Reply-To: <1@x>")])
    expect second.proposal.json_at("replaces") == json.encode(first.ids)
    expect accept(ed, second.batch, second.proposal).status() == 200
    expect read_threads(ed, "/reading-list").keys() == [first.ids[0]]
    expect read_entries(ed, "/reading-list").map(entry => entry.id)
      == [first.ids[0], second.ids[0], first.ids[1]]
    expect ed.get("/reading-list/{first.ids[1]}").status() == 404
  })
}

test "a page has from 1 to 500 items" with scenarios {
  with_server(() => {
    chief = log_in("chief")
    expect [0, 1, 500, 501].map(limit => chief.get("/reading-list?limit={limit}").status())
      == [400, 200, 200, 400]
  })
}

// With `only: []` there are no faults, and just the order of the server's tasks changes.
test "of two batches that are accepted at once, one needs a new proposal" with scenarios {
  with_server(() => {
    ed = hire("ed", :editor)
    paths = [batch_of(ed, [asked]), batch_of(ed, [questioned])]
    offers = paths.map(batch => propose(ed, batch))
    statuses =
      simulate(only: [], () => tasks.map_index(2, i => accept(ed, paths[i], offers[i]).status()))
    expect statuses.sorted() == [200, 409]

    late = paths[if statuses[0] == 409 { 0 } else { 1 }]
    expect accept(ed, late, propose(ed, late)).status() == 200
    expect ed.get("/reading-list").json_at("items.0.counts")
      == `{"kept":1,"set_aside":1,"reconstructed":0,"differences":0}`
  })
}

test "a message that's uploaded during an acceptance is on the list, or else refused"
    with scenarios {
  with_server(() => {
    ed = hire("ed", :editor)
    batch = batch_of(ed, [asked])
    offer = propose(ed, batch)
    replies = simulate(only: [], () => tasks.map_index(3, i => match i {
      0 => accept(ed, batch, offer)
      1 => upload(ed, batch, [misquoted])
      else => propose(ed, batch)
    }))

    is_accepted = replies[0].status() == 200
    expect replies[1].status() == if is_accepted { 409 } else { 201 }
    if not is_accepted { expect accept(ed, batch, propose(ed, batch)).status() == 200 }
    expect ed.get("/reading-list").int_at("items.0.counts.kept") == ed.get(batch).int_at("messages")
  })
}

test "whatever fails, a batch is accepted whole or not at all" with scenarios {
  with_server(() => {
    ed = hire("ed", :editor)
    first = batch_of(ed, [questioned])
    expect accept(ed, first, propose(ed, first)).status() == 200
    second = batch_of(ed, [asked, answered])
    offer = propose(ed, second)
    (before, after) = (ed.get("/reading-list").body, ed.get("{second}/proposal/threads").body)

    reply = simulate(() => accept(ed, second, offer))
    is_accepted = ed.get("{second}/proposal").text_at("status") == "accepted"
    expect is_accepted or reply.end is not :status(200)
    expect ed.get("/reading-list").body == if is_accepted { after } else { before }
  })
}

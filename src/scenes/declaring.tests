// Setting a batch's boilerplate.
import json
import tasks
import server/scenarios { kill, start, TestClient }
import ../main { with_server }
import ../plan/samples { disclaimer }
import ../state { Boilerplate }
import ./letters { anns, asked, bos_disclaimed, city, with_disclaimer }
import ./newsroom { accept, batch_of, declare, hire, propose }
import ./offers { offer_of }

fn declared_in(member: TestClient, batch: Str) -> Boilerplate {
  json.decode<Boilerplate>(member.get("{batch}/boilerplate").body)
}

test "its reporter or an editor replaces a batch's boilerplate, until it's accepted"
    with scenarios {
  with_server(() => {
    (ann, bo, ed) = (hire("ann", :reporter), hire("bo", :reporter), hire("ed", :editor))
    batch = batch_of(ann, [asked])
    expect bo.get("{batch}/boilerplate").body == `{"stamps":[],"owner_line":false,"passages":[]}`
    declared = Boilerplate { stamps: [city], owner_line: true, passages: [disclaimer] }
    expect declare(bo, batch, declared).status() == 403
    expect declare(ann, batch, declared).status() == 200 and declared_in(bo, batch) == declared

    early = propose(ann, batch)
    expect ed.put("{batch}/boilerplate", `{"owner_line":true}`).status() == 200
    expect declared_in(bo, batch) == Boilerplate { owner_line: true }
    expect accept(ed, batch, early).text_at("error") == "out_of_date"
    expect accept(ed, batch, propose(ann, batch)).status() == 200
    expect declare(ann, batch, declared).status() == 409
    expect declare(ed, "/batches/none", declared).status() == 404
    expect ed.get("/batches/none/boilerplate").status() == 404
  })
}

test "boilerplate that's refused changes nothing, and the rest outlasts a restart" with scenarios {
  with_server(() => {
    ann = hire("ann", :reporter)
    batch = batch_of(ann, [asked])
    (stamp, long) = ("é".repeat(2_000), "word\u{1} ".repeat(666) + "last")
    full = Boilerplate { stamps: List.filled(20, stamp), passages: List.filled(100, long) }
    expect declare(ann, batch, full).status() == 200 and propose(ann, batch).status() == 201
    for refused in [
      Boilerplate { stamps: [`{n}`] },
      Boilerplate { stamps: [city, `- {n}/{n} -`] },
      Boilerplate { stamps: [""] },
      Boilerplate { stamps: [stamp + "a"] },
      Boilerplate { stamps: List.filled(21, city) },
      Boilerplate { passages: ["do not pay"] },
      Boilerplate { passages: ["do not pay Delta"] },
      Boilerplate { passages: [long + "a"] },
      Boilerplate { passages: List.filled(101, disclaimer) },
    ] {
      expect declare(ann, batch, refused).status() == 400
    }

    kill()
    start([])
    expect declared_in(ann, batch) == full
    expect ann.get("{batch}/proposal").text_at("status") == "current"
    expect declare(ann, batch, Boilerplate { passages: ["do not pay Delta yet"] }).status() == 200
  })
}

test "a passage needs a new proposal, and is no other batch's until it's accepted" with scenarios {
  with_server(() => {
    (ann, ed) = (hire("ann", :reporter), hire("ed", :editor))
    offer = offer_of(ann, [anns, bos_disclaimed])
    expect declare(ann, offer.batch, with_disclaimer).status() == 200
    expect accept(ed, offer.batch, offer.proposal).status() == 409
    expect ed.get("/reading-list").int_at("items.size") == 0

    latest = propose(ann, offer.batch)
    other = offer_of(ann, [anns, bos_disclaimed])
    expect other.statuses() == [:kept, :kept] and other.kinds() == [[:reworded], []]
    expect accept(ed, offer.batch, latest).status() == 200
    expect ed.get("/reading-list").int_at("items.0.counts.set_aside") == 1
  })
}

test "boilerplate that's set during an acceptance is applied, or else refused" with scenarios {
  with_server(() => {
    ed = hire("ed", :editor)
    offer = offer_of(ed, [anns, bos_disclaimed])
    replies = simulate(only: [], () => tasks.map_index(3, i => match i {
      0 => accept(ed, offer.batch, offer.proposal)
      1 => declare(ed, offer.batch, with_disclaimer)
      else => propose(ed, offer.batch)
    }))

    is_declared = replies[0].status() != 200
    expect replies[1].status() == if is_declared { 200 } else { 409 }

    // A proposal that raced with it is accepted only if it has the passage.
    if is_declared and accept(ed, offer.batch, ed.get("{offer.batch}/proposal")).status() != 200 {
      expect accept(ed, offer.batch, propose(ed, offer.batch)).status() == 200
    }

    expect ed.get("/reading-list").int_at("items.0.counts.kept") == if is_declared { 1 } else { 2 }
  })
}

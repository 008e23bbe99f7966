// Messages that are attached to others.
import server/scenarios
import ../main { with_server }
import ../plan/office { appears_in_order }
import ../plan/samples { attached, mail, with_parts }
import ../views
import ./letters { ann_lee, warning }
import ./newsroom { accept, batch_of, hire, log_in, propose, read_threads }
import ./offers { Offer, offer_of }

const warned = mail(ann_lee, "09:05:00", warning, "Subject: Invoice\nMessage-ID: <1@city>")

fn forward_of(messages: [Str]) -> Text {
  parts = messages.map(message => attached(message))
  with_parts("Bo Ray <bo@city.example>", "10:12:00", "See this.", "Subject: Fwd: Invoice", parts)
}

test "an attached message is shown and reconstructed, until its original comes" with scenarios {
  with_server(() => {
    ed = hire("ed", :editor)
    first = batch_of(ed, [forward_of([warned])])
    expect accept(ed, first, propose(ed, first)).status() == 200
    items = read_threads(ed, "/reading-list").values().flat_map(thread => thread.items)
    expect items.map(item => item.status) == [:reconstructed, :kept]
    (gap, forward) = (items[0], items[1])
    (text, date) = (forward.text else "", "Thu, 4 Mar 2021 09:05:00 -0500")
    expect appears_in_order("See this. {ann_lee} {date} Invoice {warning}", text)
    expect forward.files == [""] and forward.notice is none
    expect gap.notice == views.reconstruction_notice and gap.quoted_in == [forward.id]
    expect (gap.header.from, gap.header.date, gap.header.subject) == (ann_lee, date, "Invoice")
    expect gap.text == warning and items.all(item => item.differences.is_empty())

    second = batch_of(ed, [warned])
    filling = propose(ed, second)
    expect filling.int_at("gaps_filled.size") == 1 and accept(ed, second, filling).status() == 200
    expect read_threads(ed, "/reading-list")[forward.id].items
        .map(item => (item.status, item.contained_in))
      == [(:set_aside, forward.id), (:kept, none)]
  })
}

test "an attached copy that has lost a word is a difference" with scenarios {
  with_server(() => {
    Offer { entries, ids, .. } =
      offer_of(log_in("chief"), [warned, forward_of([warned.replace("not ", "")])])
    expect entries.map(entry => (entry.id, entry.status)) == [(ids[0], :kept), (ids[1], :kept)]
    expect entries[0].differences.map(each => (each.kind, each.quoted_in))
      == [(:shortened, [ids[1]])]
  })
}

test "messages that are attached side by side don't quote one another" with scenarios {
  with_server(() => {
    survey = mail("Cy Fox", "08:00", "The survey is late.", "Subject: Survey")
    entries =
      offer_of(log_in("chief"), [forward_of([warned, survey.replace("Thu, 4", "Tue, 2")])]).entries
    expect entries.map(entry => entry.status) == [:reconstructed, :reconstructed, :kept]
    expect entries[..2].map(entry => (entry.text, entry.replies_to))
      == [("The survey is late.", none), (warning, none)]
  })
}

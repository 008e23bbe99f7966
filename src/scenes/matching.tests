// Whose message a quotation is of, and how a change to its subject or its words is shown.
import server/scenarios
import ../main { with_server }
import ../plan/samples { printed, quote }
import ./letters { anns_saying, cys_ending, cys_quoting, with_reply }
import ./newsroom { accept, log_in }
import ./offers { offer_of }

const mayors = printed("Mayor Stone", "9:05 AM", "Approved.", "Subject: RE: Invoice")
const of_bos_approval = cys_ending(quote("bo@city.example", "10:34 AM", "Approved."))

test "the mayor's approval isn't set aside for a quotation of Bo's" with scenarios {
  with_server(() => {
    chief = log_in("chief")
    of_name = cys_quoting(printed("Ray, Bo", "9:21 AM", "Approved.", "Subject: RE: Invoice"))
    cases: List<(Text, Text, Text)> = [
      (mayors, of_bos_approval, "bo@city.example"),
      (
        printed("mayor@city.example", "9:05 AM", "Approved.", "Subject: RE: Invoice"),
        of_name,
        "Ray, Bo",
      ),
    ]

    for (own, quoting, bo) in cases {
      offer = offer_of(chief, [own, quoting])
      expect offer.statuses() == [:kept, :reconstructed, :kept]
      expect offer.entries[1].header.from == bo
    }

    of_mayors = cys_ending(quote("mstone@city.example", "9:05 AM", "Approved."))
    expect offer_of(chief, [mayors, of_mayors]).statuses() == [:set_aside, :kept]
  })
}

test "the mayor's approval doesn't fill the gap that Bo's left" with scenarios {
  with_server(() => {
    chief = log_in("chief")
    first = offer_of(chief, [of_bos_approval])
    expect accept(chief, first.batch, first.proposal).status() == 200
    expect offer_of(chief, [mayors]).proposal.int_at("gaps_filled.size") == 0
  })
}

const meeting = "The board meets on Friday to look at the harbor survey."

// Ann's message, and Bo's forward, which quotes it so.
fn forwarded_as(subject: Str, body: Str) -> List<Text> {
  quoted = printed("Lee, Ann", "9:05 AM", body, "Subject: {subject}")
  [
    printed("Lee, Ann", "9:05 AM", meeting, "Subject: Do not pay Delta"),
    printed(
      "Ray, Bo",
      "10:12 AM",
      "See this.\n\n-----Original Message-----\n{quoted}",
      "Subject: FW: Do not pay Delta",
    ),
  ]
}

test "a quotation that changes its subject is a difference" with scenarios {
  (day, kind) = each(("Friday", "retitled"), ("Monday", "reworded"))
  with_server(() => {
    chief = log_in("chief")
    offer = offer_of(chief, forwarded_as("Do pay Delta", meeting.replace("Friday", day)))
    entry = offer.sole_original()
    expect entry.status is :kept and entry.differences.size == 1
    thread = offer.sole_thread(chief)
    expect thread.text_at("items.0.differences.0.kind") == kind
    expect thread.text_at("items.0.differences.0.subject") == "Do pay Delta"
  })
}

test "a mark in front of a subject doesn't change it" with scenarios {
  subject = "[EXTERNAL] Do not pay Delta"
  with_server(() => {
    chief = log_in("chief")
    exact = offer_of(chief, forwarded_as(subject, meeting))
    expect exact.sole_original().status is :set_aside
    expect exact.sole_thread(chief).int_at("items.0.differences.size") == 0

    shortened = offer_of(chief, forwarded_as(subject, "The board meets"))
    expect shortened.sole_original().differences[0].kind == :shortened
    expect not shortened.sole_thread(chief).json_at("items.0.differences.0").contains(`"subject"`)
  })
}

test "a difference's changes keep hyphenated words whole" with scenarios {
  body = "Send the follow-up on CITY-0001 by Friday."
  with_server(() => {
    texts = with_reply(anns_saying(body), body.replace("Friday.", "Monday."))
    entry = offer_of(log_in("chief"), texts).original()
    expect (entry.differences[0].changes else []).map(change => "{change.kind}: {change.text}")
      == ["same: Send the follow-up on CITY-0001 by", "removed: Friday.", "added: Monday."]
  })
}

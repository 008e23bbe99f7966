// Mail with links.
import server/scenarios
import ../main { with_server }
import ../plan/samples { disclaimer, html_part, plain_and_html }
import ../state { Boilerplate }
import ./letters { anns_raw, anns_saying, bos_quoting, cys_quoting, with_disclaimer, with_reply }
import ./newsroom { log_in }
import ./offers { is_plainly_set_aside, offer_of }

const asking = "Please send the survey to ann@city.example by Friday."
const link = "<mailto:ann@city.example>"

// Ann's message, with this after her address.
fn anns_with(added: Str) -> Text { anns_saying(asking.replace(".example", ".example{added}")) }

test "a link that a quotation adds isn't a difference, and is still shown" with scenarios {
  with_server(() => {
    chief = log_in("chief")
    for added in [link[..], " {link}", "\n{link}\n", "<MAILTO:ann@city.example>"] {
      offer = offer_of(chief, [anns_with(""), bos_quoting(anns_with(added))])
      expect offer.entries.map(entry => entry.contained_in) == [offer.ids[1], none]
      expect offer.kinds() == [[], []] and (offer.entries[1].text else "").contains(added)
    }

    linked = "See www.city.example <http://www.city.example>, or call 555-0100<tel:555-0100>."
    plain = anns_saying("See www.city.example, or call 555-0100.")
    offer = offer_of(chief, [plain, bos_quoting(anns_saying(linked))])
    expect offer.statuses() == [:set_aside, :kept] and offer.kinds() == [[], []]
  })
}

test "links that pile up in a chain aren't differences" with scenarios {
  with_server(() => {
    for piled in ["<mailto:ann@city.example{link}>", link + link] {
      last = cys_quoting(bos_quoting(anns_with(piled)))
      offer = offer_of(log_in("chief"), [anns_with(""), bos_quoting(anns_with(link)), last])
      expect offer.statuses() == [:set_aside, :set_aside, :kept] and offer.kinds() == [[], [], []]
    }
  })
}

test "a difference's changes leave out the links that were added" with scenarios {
  with_server(() => {
    misquoting = bos_quoting(anns_with(link).replace("Friday.", "Monday."))
    offer = offer_of(log_in("chief"), [anns_with(""), misquoting])
    expect offer.statuses() == [:kept, :kept] and offer.kinds() == [[:reworded], []]
    expect (offer.entries[0].differences[0].changes else []).map(change => change.text)
      == [asking.trim_suffix(" Friday."), "Friday.", "Monday."]
  })
}

test "what only looks like a link is wording" with scenarios {
  with_server(() => {
    chief = log_in("chief")
    for added in [" <ann@city.example>", " <mailto: not Bo>", link.replace("@", "@\n")] {
      offer = offer_of(chief, [anns_with(""), bos_quoting(anns_with(added))])
      expect offer.statuses() == [:kept, :kept] and offer.kinds() == [[:reworded], []]
    }
  })
}

test "quotations and copies are matched without their links" with scenarios {
  with_server(() => {
    chief = log_in("chief")
    quoted = offer_of(chief, [bos_quoting(anns_with("")), cys_quoting(anns_with(link))])
    expect quoted.statuses() == [:reconstructed, :kept, :kept] and quoted.kinds() == [[], [], []]
    expect quoted.entries[0].quoted_in == quoted.ids and quoted.entries[0].text == asking

    copies = offer_of(chief, [anns_with(link), anns_with("")])
    expect copies.entries.map(entry => (entry.id, entry.contained_in))
      == [(copies.ids[0], none), (copies.ids[1], copies.ids[0])]
  })
}

test "a quotation that swaps two links is a difference" with scenarios {
  (yes, no) = ("<https://v.example/yes>", "<https://v.example/no>")
  body = each(
    "Vote here: Approve#1/Reject#2 by Friday.",
    "Accounts for the deposit and the refund:\n#1\n#2",
  )
  own = anns_saying(body.replace("#1", yes).replace("#2", no))
  swapped = anns_saying(body.replace("#1", no).replace("#2", yes))
  with_server(() => {
    offer = offer_of(log_in("chief"), [own, bos_quoting(swapped)])
    expect offer.statuses() == [:kept, :kept] and offer.kinds() == [[:reworded], []]
  })
}

test "links that one quotation adds aren't compared with a later one's" with scenarios {
  (pay, evil) = ("<https://pay.city.example/17>", "<https://evil.example/17>")
  texts: List<Text> = [
    anns_saying("Approve or Reject by Friday."),
    bos_quoting(anns_saying("Approve{pay} or Reject{evil} by Friday.")),
    cys_quoting(bos_quoting(anns_saying("Approve{evil} or Reject{pay} by Friday."))),
  ]
  with_server(() => {
    offer = offer_of(log_in("chief"), texts)
    expect offer.entries.map(entry => entry.contained_in) == [offer.ids[2], offer.ids[2], none]
    expect offer.kinds() == [[], [], []]
  })
}

test "a passage is found when a link has been added to it" with scenarios {
  with_server(() => {
    notice = "If this reached you in error, tell help@city.example at once."
    linked = notice.replace(".example", ".example<mailto:help@city.example>")
    texts: List<Text> = ["{anns_with("")}\n{notice}", bos_quoting("{anns_with("")}\n{linked}")]
    offer = offer_of(log_in("chief"), texts, Boilerplate { passages: [notice] })
    expect offer.statuses() == [:set_aside, :kept] and offer.kinds() == [[], []]
    expect offer.passage_changes() == [[], []]
    expect offer.proposal.int_at("boilerplate.passages.0.uploads") == 2
  })
}

test "a passage's last link is its own, even on the next line" with scenarios {
  with_server(() => {
    chief = log_in("chief")
    own = "{anns_saying("Ask ann@city.example{link}")}\n\n{disclaimer}<tel:1>"
    quoted = "{anns_saying("Ask ann@city.example")}\n\n{disclaimer}\n"
    same = offer_of(chief, [own, bos_quoting("{quoted}<tel:1>")], with_disclaimer)
    expect is_plainly_set_aside(same.entries[0]) and same.passage_changes() == [[], []]
    other = offer_of(chief, [own, bos_quoting("{quoted}<tel:2>")], with_disclaimer)
    expect other.statuses() == [:kept, :kept] and other.kinds() == [[], []]
    expect other.passage_changes()[0].map(change => change.text) == ["{disclaimer} <tel:2>"]
  })
}

test "a link's label doesn't keep mail that's in both plain and HTML" with scenarios {
  (label, target) =
    each(("www.city.example", "http://www.city.example"), ("budget.xlsx", "https://c.example/s"))
  (plain, source) = ("See {label}<{target}> today.", "See <a href=\"{target}\">{label}</a> today.")
  with_server(() => {
    chief = log_in("chief")
    same = anns_raw(plain_and_html(plain, source))
    expect is_plainly_set_aside(offer_of(chief, with_reply(same, plain)).original())
    other = anns_raw(plain_and_html(plain, source.replace("today", "tomorrow")))
    entry = offer_of(chief, with_reply(other, plain)).original()
    expect entry.status is :kept and entry.notice is not none
  })
}

test "a mailto: target in HTML is a link" with scenarios {
  source = `Please ask <a href="mailto:cy@city.example">Cy</a> for the survey.`
  linked = "Please ask Cy<mailto:cy@city.example> for the survey."
  plain = "Please ask Cy <cy@city.example> for the survey."
  with_server(() => {
    chief = log_in("chief")
    for texts in [
      with_reply(anns_raw(html_part(source)), linked),
      with_reply(anns_raw(plain_and_html(plain, source)), plain),
    ] {
      expect is_plainly_set_aside(offer_of(chief, texts).original())
    }
  })
}

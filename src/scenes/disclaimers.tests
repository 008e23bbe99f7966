// Mail with declared passages.
import json
import server/scenarios
import ../main { with_server }
import ../plan/samples { banner, disclaimer }
import ../plan/threads { PassageChange }
import ../state { Applied, Boilerplate, Tally }
import ./letters { anns, bos, bos_disclaimed, bos_quoting, city, warning, with_disclaimer }
import ./newsroom { accept, log_in, read_entries }
import ./offers { offer_of }

test "a disclaimer below a quotation is a passage change, unless it's altered" with scenarios {
  with_server(() => {
    chief = log_in("chief")
    offer = offer_of(chief, [anns, bos_disclaimed], with_disclaimer)
    added = PassageChange { text: disclaimer, change: :added, quoted_in: [offer.ids[1]] }
    expect offer.statuses() == [:set_aside, :kept] and offer.kinds() == [[], []]
    expect offer.passage_changes() == [[added], []]
    expect offer.proposal.int_at("counts.differences") == 0
    expect (offer.entries[1].text else "").ends_with("This message may be\na public record.")
    thread = chief.get("{offer.batch}/proposal/threads/{offer.ids[0]}")
    expect thread.text_at("items.0.passage_changes.0.change") == "added"

    altered =
      offer_of(chief, [anns, bos_disclaimed.replace("may be", "may not be")], with_disclaimer)
    expect altered.statuses() == [:kept, :kept] and altered.kinds() == [[:reworded], []]
    expect altered.passage_changes() == [[], []]
  })
}

test "a message is kept for a disclaimer that no other has" with scenarios {
  with_server(() => {
    (chief, disclaimed) = (log_in("chief"), "{anns}\n\n{disclaimer}")
    offer = offer_of(chief, [disclaimed, bos], with_disclaimer)
    removed = PassageChange { text: disclaimer, change: :removed, quoted_in: [offer.ids[1]] }
    expect offer.statuses() == [:kept, :kept] and offer.kinds() == [[], []]
    expect offer.passage_changes() == [[removed], []]

    copies = offer_of(chief, [anns, disclaimed], with_disclaimer)
    expect copies.entries.map(entry => (entry.id, entry.contained_in))
      == [(copies.ids[0], copies.ids[1]), (copies.ids[1], none)]
  })
}

test "a difference's changes leave out the passages of both versions" with scenarios {
  with_server(() => {
    misquoting = bos_quoting("{anns.replace("not ", "")}\n{banner}")
    declared = Boilerplate { passages: [banner, disclaimer] }
    offer = offer_of(log_in("chief"), ["{anns}\n{disclaimer}", misquoting], declared)
    expect offer.kinds() == [[:shortened], []] and offer.entries[0].passage_changes.size == 2
    expect (offer.entries[0].differences[0].changes else []).map(change => change.text)
      == ["Please do", "not", "pay the Delta invoice."]
  })
}

test "an accepted batch's passages apply to later uploads, and its stamps don't" with scenarios {
  with_server(() => {
    chief = log_in("chief")
    declared = Boilerplate { stamps: [city], passages: [disclaimer] }
    first = offer_of(chief, ["{bos}\n{disclaimer}\nCITY-000102"], declared)
    added = PassageChange { text: disclaimer, change: :added, quoted_in: first.ids }
    expect first.statuses() == [:reconstructed, :kept] and first.entries[0].text == warning
    expect first.passage_changes() == [[added], []]
    expect accept(chief, first.batch, first.proposal).status() == 200

    stamped = offer_of(chief, ["{anns}\nCITY-000101"])
    expect stamped.statuses() == [:kept, :kept] and stamped.kinds() == [[:shortened], []]
    expect stamped.stamps() == [[], ["CITY-000102"]]

    second = offer_of(chief, [anns])
    expect second.proposal.text_at("gaps_filled.0.message") == second.ids[0]
    expect second.statuses() == [:set_aside, :kept] and second.kinds() == [[], []]
    expect second.stamps() == [[], ["CITY-000102"]]
    expect json.decode<Applied>(second.proposal.json_at("boilerplate"))
      == Applied { passages: [Tally { text: disclaimer, uploads: 1 }] }
    expect accept(chief, second.batch, second.proposal).status() == 200
    expect read_entries(chief, "/reading-list") == second.entries
  })
}

test "a batch's passages apply to the reading list, and each is in force once" with scenarios {
  with_server(() => {
    chief = log_in("chief")
    first = offer_of(chief, [anns, bos_disclaimed], Boilerplate { passages: [banner] })
    expect accept(chief, first.batch, first.proposal).status() == 200
    declared = Boilerplate { passages: [disclaimer, banner.replace(" ", "\n")] }
    second = offer_of(chief, ["Lunch?\n{disclaimer}\n{disclaimer}"], declared)
    expect second.statuses() == [:set_aside, :kept, :kept]
    expect json.decode<Applied>(second.proposal.json_at("boilerplate")).passages
      == [Tally { text: banner, uploads: 0 }, Tally { text: disclaimer, uploads: 2 }]
    expect read_entries(chief, "/reading-list") == first.entries
  })
}

// Mail with page stamps and owners' lines.
import server/scenarios
import ../main { with_server }
import ../state { Boilerplate }
import ./letters { anns, bos, bos_quoting, city, warning }
import ./newsroom { accept, declare, log_in, read_entries }
import ./offers { offer_of }

test "stamps are listed, and aren't compared or shown as text" with scenarios {
  with_server(() => {
    chief = log_in("chief")
    broken = bos_quoting(anns.replace("AM\nTo:", "AM\n\nCITY-000103\n\nTo:"))
    texts: List<Text> = ["CITY-000101\n{anns}\nPage 1 of 1", "CITY-000102\n{broken}"]
    offer = offer_of(chief, texts, Boilerplate { stamps: [city, `Page {n} of {n}`] })
    expect offer.statuses() == [:set_aside, :kept] and offer.kinds() == [[], []]
    expect offer.stamps() == [["CITY-000101", "Page 1 of 1"], ["CITY-000102", "CITY-000103"]]
    expect offer.entries[1].text is some(text)
      and text.contains(warning)
      and not text.contains("CITY")
    expect offer.proposal.json_at("boilerplate.stamps")
      == `[{"text":"CITY-{n}","uploads":2},{"text":"Page {n} of {n}","uploads":1}]`
    for at, id in offer.ids { expect chief.get("/messages/{id}").body == texts[at] }

    // A proposal that's out of date still shows what it proposed.
    expect declare(chief, offer.batch, Boilerplate {}).status() == 200
    expect read_entries(chief, "{offer.batch}/proposal/threads") == offer.entries
  })
}

test "a stamp's words within a line are wording" with scenarios {
  with_server(() => {
    citing = anns.replace(warning, "See CITY-000007 for the survey.")
    texts: List<Text> = [citing, bos_quoting(citing.replace("000007", "000008"))]
    offer = offer_of(log_in("chief"), texts, Boilerplate { stamps: [city] })
    expect offer.statuses() == [:kept, :kept] and offer.stamps() == [[], []]
    expect offer.kinds() == [[:reworded], []]
  })
}

test "an owner's line is a stamp only if that's declared" with scenarios {
  with_server(() => {
    texts: List<Text> = ["Ray, Bo\n________________________________\n{anns}", "Lee, Ann\n\n{bos}"]
    offer = offer_of(log_in("chief"), texts, Boilerplate { owner_line: true })
    expect offer.statuses() == [:set_aside, :kept] and offer.stamps() == [["Ray, Bo"], ["Lee, Ann"]]
    expect offer.proposal.json_at("boilerplate.owner_line") == "true"
    expect offer_of(log_in("chief"), texts).proposal.json_at("counts")
      == `{"kept":2,"set_aside":0,"reconstructed":2,"differences":0}`
  })
}

test "a batch's stamps apply to its own uploads, in later proposals too" with scenarios {
  with_server(() => {
    chief = log_in("chief")
    first = offer_of(chief, ["{bos}\nCITY-000102"], Boilerplate { stamps: [city] })
    expect accept(chief, first.batch, first.proposal).status() == 200
    second = offer_of(chief, ["{anns}\nPage 1\nCITY-000101"], Boilerplate { stamps: [`Page {n}`] })
    expect second.stamps() == [["Page 1"], ["CITY-000102"]]
    expect second.statuses() == [:kept, :kept] and second.kinds() == [[:shortened], []]
    expect second.proposal.json_at("boilerplate.stamps") == `[{"text":"Page {n}","uploads":1}]`
  })
}

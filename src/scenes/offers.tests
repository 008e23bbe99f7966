// Proposes a batch, and picks from what's proposed.
import json
import server/scenarios { Reply, TestClient }
import ../plan/threads { PassageChange }
import ../state { Boilerplate }
import ../views { EntryView }
import ./newsroom { begin_batch, declare, propose, read_entries, upload }

// A batch, its uploads' ids, and its proposal with that one's entries.
pub data Offer { batch: Text, ids: List<Text>, proposal: Reply, entries: List<EntryView> }

pub fn offer_of(member: TestClient, texts: [Text], declared: Boilerplate? = none) -> Offer {
  batch = begin_batch(member)
  ids = json.decode<List<Text>>(upload(member, batch, texts).json_at("ids"))
  if declared is some(boilerplate) { expect declare(member, batch, boilerplate).status() == 200 }
  proposal = propose(member, batch)
  expect proposal.status() == 201
  Offer { batch, ids, proposal, entries: read_entries(member, "{batch}/proposal/threads") }
}

// Of two uploads, the first's entry. The second, which quotes it, has to be kept.
pub fn Offer.original(self) -> EntryView {
  expect @entries.any(entry => entry.id == @ids[1] and entry.status is :kept)
  @entries.first_where(entry => entry.id == @ids[0]) else panic("it has an entry")
}

// The same, where there have to be no other entries.
pub fn Offer.sole_original(self) -> EntryView {
  expect @entries.map(entry => entry.id) == @ids
  @original()
}

// Its one thread, as that's sent.
pub fn Offer.sole_thread(self, reader: TestClient) -> Reply {
  expect @proposal.int_at("threads") == 1
  reader.get("{@batch}/proposal/threads/{@ids[0]}")
}

pub fn Offer.statuses(self) -> List<views.Status> { @entries.map(entry => entry.status) }

pub fn Offer.stamps(self) -> List<List<Text>> { @entries.map(entry => entry.stamps) }

// The kind of each difference, entry by entry.
pub fn Offer.kinds(self) -> List<List<views.DifferenceKind?>> {
  @entries.map(entry => entry.differences.map(difference => difference.kind))
}

pub fn Offer.passage_changes(self) -> List<List<PassageChange>> {
  @entries.map(entry => entry.passage_changes)
}

pub fn is_plainly_set_aside(entry: EntryView) -> Bool {
  entry.status is :set_aside and entry.notice is none and entry.differences.is_empty()
}

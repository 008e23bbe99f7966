// Builds the threads' entries from what's been worked out about the messages.
part proofs/rebuilding

import ../mail/header { Header }
import ../mail/message { Message }
import ../mail/places { Place }
import ../mail/wording { characters }
import ../rules/differences_shown {
  account_for_all, accounts_for, all_have_sources, names_quoter, show_passage, show_passages,
  show_quotation, show_relinking, tells_of,
}
import ../rules/faithfulness { is_faithful, relinks_a_passage }
import ../rules/nothing_lost { covers, entries_for, is_covered, loses_nothing, stands_for }
import ./conversations { Turn }
import ./differences { Version }
import ./search
import ./sources { Quotation, Source, Sources }
import ./thinning
import ./threads { Difference, Entry, PassageChange, Reconstruction, Standing, Thread }

// A thread has the id of its earliest upload, so it keeps that as it grows. `originals` gives the
// upload that each quotation is of, by the id that a reconstruction from it would have.
pub data Rebuilt { threads: Map<Text, Thread>, originals: Map<Text, Text> }

// All that's been worked out about the messages. The lists from `turns` on are by source.
data Findings {
  ids: [Text],
  messages: [Message],
  sources: Sources,
  keepers: List<Place?>,
  turns: List<Turn>,
  thread_ids: List<Text>,
  quotations: List<List<Quotation>>,
  differences: List<List<Difference>>,
}

// An entry, and what's needed to put it in its thread.
data Placed { thread: Text, order: Size, subject: Text, entry: Entry }

// `gaps` has the ids of earlier reconstructions, and only those are in the result's `originals`.
pub fn rebuild(ids: [Text], messages: [Message], gaps: Set<Text> = Set()) -> Rebuilt {
  require ids.size == messages.size

  // Each upload has one entry, and every other entry is a reconstruction.
  claim every id: Text { entries_for(id, result.threads) == ids.count_of(id) }
  claim every _, thread in result.threads { loses_nothing(thread, ids, messages) }
  spec found = search.find(messages)
  claim all_have_sources(found, messages) and account_for_all(result.threads, found, ids, messages)

  findings = Findings(ids, messages)
  threads = findings.threads()

  var originals = Map<Text, Text>()
  for quotation in findings.sources.quotations {
    (id, source) = (findings.id_at(quotation.place), findings.sources.all[quotation.source])
    if gaps.has(id) and not source.is_reconstructed() {
      originals[id] = findings.id_at(source.place)
    }
  }

  Rebuilt { threads, originals }
}

fn Findings.threads(self) -> Map<Text, Thread> {
  proved require @keeps_well() and @lists_every_quotation()
  claim every id: Text { entries_for(id, result) == @ids.count_of(id) }
  claim every _, thread in result { loses_nothing(thread, @ids, @messages) }
  claim account_for_all(result, @sources, @ids, @messages)

  var placed = @upload_entries()
  spec uploads = placed
  reconstructed = @reconstructed_entries()
  prove every id: Text { placed_for(id, uploads + reconstructed) == @ids.count_of(id) } by {
    counts_match(id, uploads, reconstructed, @ids)
  }

  placed.append(reconstructed)
  prove every quotation in @sources.quotations { @is_placed(quotation, placed) }

  placed.sort_by_int(each => each.order)
  prove are_kept_for(placed, @ids, @messages)
  gather(placed)
}

// A thread has the first subject among its entries.
fn gather(take placed: List<Placed>) -> Map<Text, Thread> {
  claim every id: Text { entries_for(id, result) == placed_for(id, old placed) }
  claim every each in old placed { is_in_thread(each, result) }
  claim come_from(result, old placed)

  var threads = Map<Text, Thread>()
  for at, each in take placed {
    invariant every id: Text {
      entries_for(id, threads) == placed_for(id, (old placed)[..at])
    }

    invariant every done in 0..at { is_in_thread((old placed)[done], threads) }
    invariant come_from(threads, old placed)

    edit thread = threads.get_or_insert(each.thread, Thread { subject: "", entries: [] })
    if thread.subject.is_empty() { thread.subject = each.subject }
    thread.entries.push(each.entry)
  }

  threads
}

fn Findings.new(ids: [Text], messages: [Message]) -> Findings {
  claim result.ids == ids and identical(result.messages, messages)
  claim identical(result.sources, search.find(messages))
  claim if ids.size == messages.size { result.keeps_well() and result.lists_every_quotation() }

  found = search.find(messages)
  quotations = by_source(found)
  differing = differences_by_source(ids, messages, found)
  keepers = thinning.keepers(messages, found)
  turns = conversations.find(messages, found)
  thread_ids = name_threads(ids, found, turns)
  Findings {
    ids,
    messages,
    sources: found,
    keepers,
    turns,
    thread_ids,
    quotations,
    differences: differing,
  }
}

fn by_source(found: Sources) -> List<List<Quotation>> {
  claim result.size == found.all.size
  claim every quotation in found.quotations { is_listed(quotation, result) }

  var listed = List.filled(found.all.size, List<Quotation>())
  for quotation in found.quotations { listed[quotation.source].push(quotation) }

  listed
}

fn differences_by_source(
  ids: [Text],
  messages: [Message],
  found: Sources,
) -> List<List<Difference>> {
  claim every quotation in found.quotations { quotation.place.message < messages.size }
  claim every quotation in found.quotations {
    if found.all.get(quotation.source) is some(source)
        and not is_faithful(quotation, source, messages) {
      is_shown(quotation, result, found, ids, messages)
    }
  }

  var differing = List.filled(found.all.size, List<Difference>())
  groups = differences.find(messages, found)
  for key, group in groups {
    invariant every done, members in groups {
      if not _rest.has(done) {
        every quotation in members { is_shown(quotation, differing, found, ids, messages) }
      }
    }

    differing[key.source].push(difference_of(key, group, ids, messages))
  }

  differing
}

// The quotations are all of that version.
fn difference_of(
  version: Version,
  group: [Quotation],
  ids: [Text],
  messages: [Message],
) -> Difference {
  claim group.size > 0 and characters(result.text) == group[0].place.full_written(messages)
  claim (result.subject is none) == (version.subject is none)
  claim if result.subject is some(text) { text.bytes == group[0].place.printed_subject(messages) }
  claim every quotation in group { names_quoter(result.quoted_in, quotation, ids) }

  is_named = group.any(quotation => quotation.grounds is some(:headers | :headers_and_words))
  place = group[0].place
  Difference {
    text: place.full_text(messages),
    quoted_in: quoters(ids, group),
    matched_by: if is_named { :headers } else { :words },
    exchange: version.answers.map(_ => messages[place.message].body.exchange_of(place.voice)),
    subject: version.subject.map(_ => place.own_voice(messages).header.subject),
  }
}

// The quotations are all of that source.
fn passage_changes_of(
  source: Source,
  quotations: [Quotation],
  ids: [Text],
  messages: [Message],
) -> List<PassageChange> {
  claim every quotation in quotations { show_passages(result, quotation, source, ids, messages) }

  own: List<Text> = if source.is_reconstructed() {
    []
  } else {
    source.place.full_passages(messages).map(text => copy text)
  }

  var texts = Set.of(own), changes = List<PassageChange>()
  for at, quotation in quotations {
    invariant every text in own { texts.has(text) }
    invariant every done in quotations[..at] {
      every text: Text {
        if done.place.has_full_passage(text, messages) { texts.has(text) }
      }
    }

    for text in quotation.place.full_passages(messages) { texts.add(text) }
  }

  prove every text: Text { own.has(text) == source.has_passage(text, messages) }
  for text in texts {
    invariant every done in texts {
      if not _rest.has(done) {
        every quotation in quotations {
          show_passage(changes, done, own.has(done), quotation, ids, messages)
        }
      }
    }

    if passage_change(text, own.has(text), quotations, ids, messages) is some(change) {
      changes.push(change)
    }
  }

  changes.append(relinkings(source, quotations, ids, messages))
  changes
}

// A passage whose link has been changed isn't its source's, so it's shown as added.
fn relinkings(
  source: Source,
  quotations: [Quotation],
  ids: [Text],
  messages: [Message],
) -> List<PassageChange> {
  claim every quotation in quotations { show_relinking(result, quotation, source, ids, messages) }

  var groups = Map<Text, List<Quotation>>()
  for at, quotation in quotations {
    invariant every done in quotations[..at] {
      if relinks_a_passage(done.place, source.place, messages) {
        any _, group in groups { group.has(done) }
      }
    }

    if messages[quotation.place.message].passages.is_empty() { continue }
    for text in source.relinking(quotation.place, messages).passages {
      groups.get_or_insert(text, []).push(quotation)
    }
  }

  groups.map((text, group) => PassageChange {
    text,
    change: :added,
    quoted_in: quoters(ids, group),
  })
}

// `is_own` says whether the quotations' source has the passage.
fn passage_change(
  text: Text,
  is_own: Bool,
  quotations: [Quotation],
  ids: [Text],
  messages: [Message],
) -> PassageChange? {
  claim every quotation in quotations {
    if quotation.place.has_full_passage(text, messages) != is_own {
      result is some(change) and tells_of(change, text, is_own, quotation, ids)
    }
  }

  changing = quotations.filter(each => each.place.full_passages(messages).has(text) != is_own)
  if changing.is_empty() { return none }
  PassageChange {
    text,
    change: if is_own { :removed } else { :added },
    quoted_in: quoters(ids, changing),
  }
}

fn name_threads(ids: [Text], found: Sources, turns: [Turn]) -> List<Text> {
  var earliest = Map<Size, Size>()
  for at, source in reverse found.of_upload { earliest[turns[source].conversation] = at }
  turns.map(turn => {
    ids[
      earliest.get(turn.conversation)
        else panic("a reconstruction is in the thread of an upload that quotes it")
    ]
  })
}

fn quoters(ids: [Text], quotations: [Quotation]) -> List<Text> {
  claim every quotation in quotations { names_quoter(result, quotation, ids) }

  var found = quotations.map(quotation => ids[quotation.place.message])
  found.dedup()
  found
}

fn Findings.id_at(self, place: Place) -> Text {
  if place.voice == 0 { @ids[place.message] } else { "{@ids[place.message]}.{place.voice}" }
}

fn Findings.upload_entries(self) -> List<Placed> {
  claim result.size == @ids.size
  claim every at, each in result {
    @is_upload_entry(at, each) and @has_its_differences(at, each.entry)
  }

  var placed = List<Placed>()
  for at in 0..@ids.size { placed.push(@upload_entry(at)) }

  placed
}

// A source has an entry for each of its copies, and its differences and passage changes go with the
// first.
fn Findings.upload_entry(self, at: Size) -> Placed {
  claim @is_upload_entry(at, result), @has_its_differences(at, result.entry)

  source = @sources.of_upload[at]
  own = Place { message: at, voice: 0 }
  var entry = Entry { id: @ids[at], replies_to: @parent_id(source), standing: @standing_of(at) }
  if @sources.all[source].place == own {
    entry.differences = @differences[source]
    entry.passage_changes = @passage_changes(source)
    entry.compared_text = @compared_text(source)
  }

  @place(source, entry)
}

fn Findings.compared_text(self, source: Size) -> Text? {
  place = @sources.all[source].place
  has_passages = place.voice == 0 and not @messages[place.message].passages.is_empty()
  is_needed = has_passages or place.outline(@messages).has_marked
  if is_needed and not @differences[source].is_empty() { place.full_text(@messages) } else { none }
}

fn Findings.passage_changes(self, source: Size) -> List<PassageChange> {
  claim @shows_passages_of(source, result)

  passage_changes_of(@sources.all[source], @quotations[source], @ids, @messages)
}

// A quotation or a copy always joins its original's thread. If one didn't, keeping both is safe.
fn Findings.standing_of(self, upload: Size) -> Standing {
  if @keepers[upload] is some(place)
      and @thread_ids[@sources.of_upload[place.message]]
        == @thread_ids[@sources.of_upload[upload]] {
    :set_aside(@ids[place.message])
  } else {
    :kept
  }
}

fn Findings.reconstructed_entries(self) -> List<Placed> {
  claim every each in result { each.entry.standing is :reconstructed(_) }
  claim every at, source in @sources.all {
    if source.place.voice != 0 {
      any each in result { @is_reconstruction(at, each.entry) }
    }
  }

  var placed = List<Placed>()
  for at, source in @sources.all {
    if source.is_reconstructed() { placed.push(@reconstructed_entry(at)) }
  }

  placed
}

fn Findings.reconstructed_entry(self, at: Size) -> Placed {
  claim @is_reconstruction(at, result.entry)

  source = @sources.all[at]
  reconstruction = Reconstruction {
    header: Header { ..source.header, subject: source.titled.own_voice(@messages).header.subject },
    text: source.place.own_text(@messages),
    quoted_in: quoters(@ids, @quotations[at]),
  }

  @place(at, Entry {
    id: @id_at(source.place),
    replies_to: @parent_id(at),
    standing: :reconstructed(reconstruction),
    differences: @differences[at],
    passage_changes: @passage_changes(at),
    compared_text: @compared_text(at),
  })
}

fn Findings.parent_id(self, source: Size) -> Text? {
  @turns[source].replies_to.map(parent => @id_at(@sources.all[parent].place))
}

fn Findings.place(self, source: Size, take entry: Entry) -> Placed {
  subject = @sources.all[source].header.subject
  Placed { thread: @thread_ids[source], order: @turns[source].order, subject, entry }
}

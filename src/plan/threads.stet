// The threads that are shown to a reader, and that are stored with a proposal.
import json { Json }
import ../mail/header { Header }
import ../mail/message { Message, Place }
import ./conversations { Turn }
import ./differences
import ./sources { Quotation, Sources }
import ./thinning

pub data Thread { subject: Text, entries: List<Entry> }

// There's one for each upload, which has its id, and one for each reconstructed message.
pub data Entry {
  id: Text,
  replies_to: Text?,
  standing: Standing,
  differences: List<Difference> = [],
}

pub type Standing = kept | set_aside(keeper: Text) | reconstructed(Reconstruction)

pub data Reconstruction { header: Header, text: Text, quoted_in: List<Text> }

// A quotation of an entry that isn't in its words.
pub data Difference { text: Text, quoted_in: List<Text>, matched_by: Basis }

// A match by words alone may be wrong.
pub type Basis = headers | words
pub Basis is Json

pub fn Entry.is_upload(self) -> Bool { @standing is not :reconstructed(_) }

pub data Counts is Json {
  kept: Int = 0,
  set_aside: Int = 0,
  reconstructed: Int = 0,
  differences: Int = 0,
}

pub fn Counts.add(edit self, thread: Thread) {
  for entry in thread.entries {
    @differences += entry.differences.size
    match entry.standing {
      :kept => @kept += 1
      :set_aside(_) => @set_aside += 1
      :reconstructed(_) => @reconstructed += 1
    }
  }
}

// A thread has the id of its earliest upload, so it keeps that as it grows. `originals` gives the
// upload that each quotation is of, by the id that a reconstruction from it would have.
pub data Rebuilt { threads: Map<Text, Thread>, originals: Map<Text, Text> }

// All that's been worked out about the messages. The lists from `uploads` on are by source.
data Findings {
  ids: [Text],
  messages: [Message],
  sources: Sources,
  keepers: List<Place?>,
  uploads: List<List<Size>>,
  quotations: List<List<Quotation>>,
  differences: List<List<Difference>>,
}

// `gaps` has the ids of earlier reconstructions, and only those are in the result's `originals`.
pub fn rebuild(ids: [Text], messages: [Message], gaps: Set<Text> = Set()) -> Rebuilt {
  require ids.size == messages.size

  findings = Findings(ids, messages)
  var threads = Map<Text, Thread>()
  for turns in conversations.find(messages, findings.sources) {
    earliest = turns.flat_map(turn => findings.uploads[turn.source]).min()
      else panic("a reconstructed message is in the thread of an upload that quotes it")
    subjects = turns.map(turn => findings.sources.all[turn.source].header.subject)
    threads[ids[earliest]] = Thread {
      subject: subjects.first_where(subject => not subject.is_empty()) else "",
      entries: turns.flat_map(turn => findings.entries(turn)),
    }
  }

  var originals = Map<Text, Text>()
  for quotation in findings.sources.quotations {
    (id, source) = (findings.id_at(quotation.place), findings.sources.all[quotation.source])
    if gaps.has(id) and not source.is_reconstructed() {
      originals[id] = findings.id_at(source.place)
    }
  }

  Rebuilt { threads, originals }
}

fn Findings.new(ids: [Text], messages: [Message]) -> Findings {
  found = sources.find(messages)
  count = found.all.size
  var uploads = List.filled(count, List<Size>()), quotations = List.filled(count, List<Quotation>())
  for at, source in found.of_upload { uploads[source].push(at) }
  for quotation in found.quotations { quotations[quotation.source].push(quotation) }

  var differing = List.filled(count, List<Difference>())
  for (source, _), group in differences.find(messages, found) {
    place = group[0].place
    is_named = group.any(quotation => quotation.grounds is some(:headers | :headers_and_words))
    differing[source].push(Difference {
      text: messages[place.message].body.text_of(place.voice),
      quoted_in: quoters(ids, group),
      matched_by: if is_named { :headers } else { :words },
    })
  }

  keepers = thinning.keepers(messages, found)
  Findings { ids, messages, sources: found, keepers, uploads, quotations, differences: differing }
}

fn quoters(ids: [Text], quotations: [Quotation]) -> List<Text> {
  var found = quotations.map(quotation => ids[quotation.place.message])
  found.dedup()
  found
}

fn Findings.id_at(self, place: Place) -> Text {
  if place.voice == 0 { @ids[place.message] } else { "{@ids[place.message]}.{place.voice}" }
}

// A source has an entry for each of its copies, and its differences go with the first.
fn Findings.entries(self, turn: Turn) -> List<Entry> {
  source = @sources.all[turn.source]
  replies_to = turn.replies_to.map(parent => @id_at(@sources.all[parent].place))
  var found = if source.is_reconstructed() {
    reconstruction = Reconstruction {
      header: source.header,
      text: @messages[source.place.message].body.text_of(source.place.voice),
      quoted_in: quoters(@ids, @quotations[turn.source]),
    }

    List.filled(1, Entry {
      id: @id_at(source.place),
      replies_to,
      standing: :reconstructed(reconstruction),
    })
  } else {
    @uploads[turn.source].map(at => Entry { id: @ids[at], replies_to, standing: @standing_of(at) })
  }

  found[0].differences = @differences[turn.source]
  found
}

fn Findings.standing_of(self, upload: Size) -> Standing {
  if @keepers[upload] is some(place) { :set_aside(@ids[place.message]) } else { :kept }
}

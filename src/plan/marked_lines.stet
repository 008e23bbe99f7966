// Two versions of a message may mark different lines of it. Those lines then look like a
// misquotation of that message, or of each other, but they need no source, since that message is
// compared in full.
part of search

fn unmatch_marked_lines(edit found: Sources, messages: [Message]) {
  claim found.all == (old found).all and found.of_upload == (old found).of_upload
  claim if all_have_sources(old found, messages) { all_have_sources(found, messages) }
  claim every quotation in (old found).quotations {
    found.quotations.has(quotation)
      or is_marked_lines(quotation.place, messages)
        and found.marked_without_source.has(quotation.place)
  }

  source_at = Map.of(found.quotations, quotation => (quotation.place, quotation.source))
  var kept = List<Quotation>(), sourceless = copy found.marked_without_source
  for quotation in found.quotations {
    if quotation.place.own_voice(messages).is_marked_lines
        and needs_no_source(found, messages, quotation, source_at) {
      sourceless.push(quotation.place)
    } else {
      kept.push(quotation)
    }
  }

  (found.quotations, found.marked_without_source) = (kept, sourceless)
}

spec fn is_marked_lines(place: Place, messages: [Message]) -> Bool {
  messages.get(place.message) is some(message)
    and message.body.voices.get(place.voice) is some(voice)
    and voice.is_marked_lines
}

// A voice that some marked lines are in, and the place of its source.
data Holder { place: Place, original: Place }

fn Holder.is_alike(self, messages: [Message]) -> Bool {
  @place.has_same_words_in_any_order(@original, messages)
}

// From the nearest outward.
fn holders_of(
  found: Sources,
  messages: [Message],
  lines: Place,
  source_at: Map<Place, Size>,
) -> List<Holder> {
  lines.around(messages).filter_map(place => {
    source = if place.voice == 0 {
      found.of_upload[place.message]
    } else {
      try source_at.get(place)
    }

    Holder { place, original: found.all[source].place }
  })
}

fn needs_no_source(
  found: Sources,
  messages: [Message],
  quotation: Quotation,
  source_at: Map<Place, Size>,
) -> Bool {
  (place, original) = (quotation.place, found.all[quotation.source].place)
  holders = holders_of(found, messages, place, source_at)
  compared = holders.filter(holder => holder.place != holder.original)

  // It's been matched to the very message that it's in.
  is_of_holder = compared.any(holder => holder.original == original)

  // That message is quoted with all of its words, and has no such quotation itself.
  is_new = compared.first_where(each => each.is_alike(messages))?.original is some(own)
    and not messages[own.message].body.has_lines_like(own.voice, place.outline(messages))

  // It's been matched to what another version of that message marks.
  originals = Set.of(holders.filter(each => each.is_alike(messages)).map(each => each.original))
  is_of_other_version = place.message != original.message
    and holders_of(found, messages, original, source_at)
      .any(other => other.is_alike(messages) and originals.has(other.original))

  (is_of_holder or is_new or is_of_other_version) and found.differs(messages, quotation)
}

// Whether these are marked lines of another quotation of the message that `quoted` is of. If so,
// they aren't its original, though they may have been reconstructed first.
fn are_marked_in_same(lines: Place, quoted: Place, traits: Traits, messages: [Message]) -> Bool {
  lines.around(messages).any(outer => {
    voice = outer.own_voice(messages)
    is_alike = voice.has_text() and is_marked_otherwise(outer, quoted, messages)
    outer.voice != 0 and (is_alike or not voice.is_marked_lines and names(voice.header, traits))
  })
}

fn names(header: Header, traits: Traits) -> Bool {
  People(header.from).compare(traits.sender) is :agrees
    and Sent.in_field(header.date) is some(printed)
    and traits.sent is some(sent)
    and printed.compare(sent) is :agrees
}

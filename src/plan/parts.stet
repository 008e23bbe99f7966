// Two versions of a message may mark different lines of it. Those lines then look like a
// misquotation of that message, or of each other, but they're only a part of it, and it's compared
// as a whole.
part of search

fn set_parts_apart(edit found: Sources, messages: [Message]) {
  claim found.all == (old found).all and found.of_upload == (old found).of_upload
  claim if all_have_sources((old found), messages) { all_have_sources(found, messages) }
  claim every quotation in (old found).quotations {
    found.quotations.has(quotation)
      or is_bare(quotation.place, messages) and found.parts.has(quotation.place)
  }

  source_at = Map.of(found.quotations, quotation => (quotation.place, quotation.source))
  var kept = List<Quotation>(), parts = copy found.parts
  for quotation in found.quotations {
    if quotation.place.speaker(messages).is_bare
        and is_part(found, messages, quotation, source_at) {
      parts.push(quotation.place)
    } else {
      kept.push(quotation)
    }
  }

  (found.quotations, found.parts) = (kept, parts)
}

spec fn is_bare(place: Place, messages: [Message]) -> Bool {
  messages.get(place.message) is some(message)
    and message.body.voices.get(place.voice) is some(voice)
    and voice.is_bare
}

// A voice that some marked lines count as part of, and the place of its source.
data Holder { place: Place, original: Place }

fn Holder.has_same_words(self, messages: [Message]) -> Bool {
  @place.outline(messages).digest == @original.outline(messages).digest
}

// From the nearest outward.
fn holders_of(
  found: Sources,
  messages: [Message],
  lines: Place,
  source_at: Map<Place, Size>,
) -> List<Holder> {
  lines.around(messages).filter_map(place => {
    source = if place.voice == 0 {
      found.of_upload[place.message]
    } else {
      try source_at.get(place)
    }

    Holder { place, original: found.all[source].place }
  })
}

fn is_part(
  found: Sources,
  messages: [Message],
  quotation: Quotation,
  source_at: Map<Place, Size>,
) -> Bool {
  (place, original) = (quotation.place, found.all[quotation.source].place)
  holders = holders_of(found, messages, place, source_at)
  compared = holders.filter(holder => holder.place != holder.original)

  // It's been matched to the very message that it's in.
  is_of_holder = compared.any(holder => holder.original == original)

  // That message is quoted word for word, and has no such quotation itself.
  is_new = compared.first_where(each => each.has_same_words(messages))?.original is some(own)
    and not messages[own.message].body.has_part(own.voice, place.outline(messages).digest)

  // It's been matched to what another version of that message marks.
  faithful =
    Set.of(holders.filter(each => each.has_same_words(messages)).map(each => each.original))
  is_of_other_part = place.message != original.message
    and holders_of(found, messages, original, source_at)
      .any(other => other.has_same_words(messages) and faithful.has(other.original))

  (is_of_holder or is_new or is_of_other_part) and found.differs(messages, quotation)
}

// Whether these are marked lines of another quotation of the message that `quoted` is of. If so,
// they aren't its original, though they may have been reconstructed first.
fn is_part_of_same(lines: Place, quoted: Place, traits: Traits, messages: [Message]) -> Bool {
  lines.around(messages).any(outer => {
    voice = outer.speaker(messages)
    has_same_words = voice.has_text() and is_marked_otherwise(outer, quoted, messages)
    outer.voice != 0 and (has_same_words or not voice.is_bare and names(voice.header, traits))
  })
}

fn names(header: Header, traits: Traits) -> Bool {
  People(header.from).compare(traits.sender) is :agrees
    and Sent.in_field(header.date) is some(printed)
    and traits.sent is some(sent)
    and printed.compare(sent) is :agrees
}

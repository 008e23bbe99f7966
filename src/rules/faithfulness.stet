// Rule 2: what it means for a quotation not to differ from its original.
import ../mail/message { Message }
import ../mail/places { Place, voice_at }
import ../mail/wording { Wording }
import ../plan/sources { Quotation, Source }
import ./changed_links

// Whether the quotation has its source's words in the same places, and prints no other subject.
pub spec fn is_faithful(quotation: Quotation, source: Source, messages: [Message]) -> Bool {
  is_exactly(quotation.place, source.place, messages)
    and keeps_subject(quotation.place, source.titled, messages)
}

// Whether the two places have the same words, counting their marked lines. If neither has any, they
// also take the same turns with what they quote, and no link has been replaced or moved.
pub spec fn is_exactly(place: Place, original: Place, messages: [Message]) -> Bool {
  if not has_words_of(place, original, messages) { return false }
  if place.has_marked(messages) or original.has_marked(messages) { return true }
  quoted = voice_at(place, messages) else return false
  written = voice_at(original, messages) else return false
  (quoted.answers == written.answers or quoted.quoted_size != written.quoted_size)
    and not changed_links.has_any_outside_passages(written, quoted)
}

pub spec fn has_words_of(place: Place, other: Place, messages: [Message]) -> Bool {
  place.full_said(messages) == other.full_said(messages)
    and (place.has_marked(messages)
      or other.has_marked(messages)
      or place.own_words(messages) == other.own_words(messages))
}

// Whether the place has no subject, or the same as the original apart from its marks.
pub spec fn keeps_subject(place: Place, original: Place, messages: [Message]) -> Bool {
  topic_at(place, messages) is none or topic_at(place, messages) == topic_at(original, messages)
}

spec fn topic_at(place: Place, messages: [Message]) -> Wording? {
  if place.voice == 0 {
    (try messages.get(place.message)).topic
  } else {
    (try voice_at(place, messages)).topic
  }
}

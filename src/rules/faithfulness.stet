// Rule 2: what it means for a quotation not to differ from its original.
import ../mail/message { Message }
import ../mail/places { Place, voice_at }
import ../mail/signs { Signs }
import ../mail/voices { Voice }
import ../mail/wording { Wording }
import ../plan/sources { Quotation, Source }
import ./changed_links

// Whether the quotation has its source's words in the same places, and prints no other subject.
pub spec fn is_faithful(quotation: Quotation, source: Source, messages: [Message]) -> Bool {
  is_exactly(quotation.place, source.place, messages)
    and keeps_subject(quotation.place, source.titled, messages)
}

// Whether the two places have the same words, spaces and signs, take the same turns with what they
// quote, and have no changed link outside passages. Their marked lines count throughout.
pub spec fn is_exactly(place: Place, original: Place, messages: [Message]) -> Bool {
  (quoted, written) = as_compared(place, original, messages) else return false
  place.full_said(messages) == original.full_said(messages)
    and quoted.wording.spaced == written.wording.spaced
    and (quoted.answers == written.answers or quoted.quoted_size != written.quoted_size)
    and not changed_links.has_any_outside_passages(written, quoted)
}

// Whether the place has the original's words, but a changed link that's one of its passages'.
pub spec fn relinks_a_passage(place: Place, original: Place, messages: [Message]) -> Bool {
  message = messages.get(place.message) else return false
  if message.passages.size == 0 or message.targets.size == 0 { return false }
  (quoted, written) = as_compared(place, original, messages) else return false
  quoted.wording == written.wording and changed_links.has_any_in_passages(written, quoted)
}

// The two voices, with their marked lines. If they differ, a > that begins a line is read as a sign
// where either has one between the same two words.
spec fn as_compared(place: Place, original: Place, messages: [Message]) -> (Voice, Voice)? {
  if not place.has_marked(messages) and not original.has_marked(messages) {
    return (try voice_at(place, messages), try voice_at(original, messages))
  }

  (mine, theirs) =
    ((try messages.get(place.message)).body, (try messages.get(original.message)).body)
  (quoted, written) = (mine.full_voice(place.voice), theirs.full_voice(original.voice))
  if quoted.wording == written.wording { return (quoted, written) }
  known = Signs.of(quoted.wording, written.wording)
  if known.is_empty() { return (quoted, written) }
  (mine.full_voice(place.voice, known), theirs.full_voice(original.voice, known))
}

// Whether the place has no subject, or the same as the original apart from its marks.
pub spec fn keeps_subject(place: Place, original: Place, messages: [Message]) -> Bool {
  topic_at(place, messages) is none or topic_at(place, messages) == topic_at(original, messages)
}

spec fn topic_at(place: Place, messages: [Message]) -> Wording? {
  if place.voice == 0 {
    (try messages.get(place.message)).topic
  } else {
    (try voice_at(place, messages)).topic
  }
}

// Collects the quotations whose wording isn't their source's.
import ../mail/message { Message }
import ./sources { Quotation, Sources }

// By source and by the quoted words, so that a misquotation that's handed down a thread is shown
// once, with every message that has it.
pub fn find(messages: [Message], sources: Sources) -> Map<(Size, Text), List<Quotation>> {
  claim every quotation in sources.quotations { is_collected(quotation, result, messages, sources) }
  claim every key, group in result {
    every quotation in group {
      quotation.source == key.0 and quotation.place.words(messages) == key.1
    }
  }

  var groups = Map<(Size, Text), List<Quotation>>()
  for at, quotation in sources.quotations {
    invariant every done in 0..at {
      is_collected(sources.quotations[done], groups, messages, sources)
    }

    if sources.differs(messages, quotation) {
      groups.get_or_insert((quotation.source, quotation.place.wording(messages).spaced), [])
        .push(quotation)
    }
  }

  groups
}

// Whether the quotation is exact, or else is in a group.
pub spec fn is_collected(
  quotation: Quotation,
  groups: Map<(Size, Text), List<Quotation>>,
  messages: [Message],
  sources: Sources,
) -> Bool {
  source = sources.all.get(quotation.source) else return false
  message = messages.get(quotation.place.message) else return false
  voice = message.body.voices.get(quotation.place.voice) else return false
  voice.wording.spaced == source.place.words(messages)
    or groups.get((quotation.source, voice.wording.spaced)) is some(group) and group.has(quotation)
}

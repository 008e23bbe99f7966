// Collects the quotations whose wording isn't their source's.
import ../mail/message { Message }
import ./sources { Quotation, Sources }

// By source and by the quoted words, so that a misquotation that's handed down a thread is shown
// once, with every message that has it.
pub fn find(messages: [Message], sources: Sources) -> Map<(Size, Text), List<Quotation>> {
  claim every quotation in sources.quotations {
    spec quoted = quotation.place.wording(messages)
    if quoted != sources.all[quotation.source].place.wording(messages) {
      result.get((quotation.source, quoted.spaced)) is some(group) and group.has(quotation)
    }
  }

  var groups = Map<(Size, Text), List<Quotation>>()
  for quotation in sources.quotations {
    if sources.differs(messages, quotation) {
      groups.get_or_insert((quotation.source, quotation.place.wording(messages).spaced), [])
        .push(quotation)
    }
  }

  groups
}

// Collects the quotations whose wording or subject isn't their source's.
import ../mail/links { Link }
import ../mail/message { Message }
import ../mail/voices { Answer }
import ../mail/wording { Wording }
import ../rules/differences_shown { is_new_subject }
import ../rules/faithfulness { is_faithful }
import ./sources { Quotation, Sources }

// One way of misquoting a source. It has `answers` if only their places are wrong, and a `subject`
// if it prints another. `links` are those that it changes.
pub data Version {
  source: Size,
  words: Text,
  answers: List<Answer>?,
  subject: Text?,
  links: List<Link>,
}

// A misquotation that's handed down a thread is shown once, with every message that has it.
pub fn find(messages: [Message], sources: Sources) -> Map<Version, List<Quotation>> {
  claim every quotation in sources.quotations { is_collected(quotation, result, messages, sources) }
  claim every key, group in result {
    every quotation in group {
      quotation.source == key.source
        and quotation.place.says(key.words, messages)
        and is_new_subject(sources, key.subject, quotation, messages)
    }
  }

  var groups = Map<Version, List<Quotation>>()
  for at, quotation in sources.quotations {
    invariant every done in 0..at {
      is_collected(sources.quotations[done], groups, messages, sources)
    }

    if sources.differs(messages, quotation) {
      quoted = quotation.place.full_voice(messages)
      answers = if sources.is_rearranged(messages, quotation) { some(quoted.answers) } else { none }
      subject = if sources.is_retitled(messages, quotation) {
        some(Wording(quotation.place.own_voice(messages).header.subject).spaced)
      } else {
        none
      }

      links = sources.all[quotation.source].relinking(quotation.place, messages).on_words
      version = Version {
        source: quotation.source,
        words: quoted.wording.spaced,
        answers,
        subject,
        links,
      }

      groups.get_or_insert(version, []).push(quotation)
    }
  }

  groups
}

// Whether the quotation is exact, or else is in a group.
pub spec fn is_collected(
  quotation: Quotation,
  groups: Map<Version, List<Quotation>>,
  messages: [Message],
  sources: Sources,
) -> Bool {
  source = sources.all.get(quotation.source) else return false
  is_faithful(quotation, source, messages)
    or quotation.place.message < messages.size and any _, group in groups { group.has(quotation) }
}

// Rule 2: a quotation that differs from its original is always shown. faithfulness.stet says when
// one doesn't differ.
import ../mail/message { Message }
import ../mail/places { Place }
import ../mail/voices { Voice }
import ../mail/wording { characters }
import ../plan/sources { Quotation, Source, Sources }
import ../plan/threads { Difference, Entry, PassageChange, Thread }
import ./faithfulness { is_faithful, keeps_subject, relinks_a_passage }

// Whether every quotation that says anything has been given a source, or else is marked lines that
// are listed as needing none.
pub spec fn all_have_sources(found: Sources, messages: [Message]) -> Bool {
  every at, message in messages {
    every voice in 1..message.body.voices.size {
      if says_anything(message.body.voices[voice]) {
        has_source_for(found, at, voice)
          or message.body.voices[voice].is_marked_lines
            and any lines in found.marked_without_source {
              lines.message == at and lines.voice == voice
            }
      }
    }
  }
}

// Whether the voice has any words, links or passages, or prints a subject.
pub spec fn says_anything(voice: Voice) -> Bool {
  voice.wording.spaced != " "
    or voice.links.size > 0
    or voice.passages.size > 0
    or voice.topic is not none
}

pub spec fn has_source_for(found: Sources, message: Int, voice: Int) -> Bool {
  any quotation in found.quotations {
    quotation.place.message == message and quotation.place.voice == voice
  }
}

// Whether each of those quotations is accounted for in some thread.
pub spec fn account_for_all(
  threads: Map<Text, Thread>,
  found: Sources,
  ids: [Text],
  messages: [Message],
) -> Bool {
  every quotation in found.quotations {
    any _, thread in threads {
      any entry in thread.entries { accounts_for(entry, quotation, found, ids, messages) }
    }
  }
}

// Whether this is the entry of the quotation's source, and shows the quotation as a difference
// unless it's faithful. It also has to show each passage that the quotation adds, removes or
// relinks.
pub spec fn accounts_for(
  entry: Entry,
  quotation: Quotation,
  found: Sources,
  ids: [Text],
  messages: [Message],
) -> Bool {
  source = found.all.get(quotation.source) else return false
  quoter = ids.get(quotation.place.message) else return false
  is_of_source = if entry.standing is :reconstructed(rebuilt) {
    source.place.voice != 0
      and characters(rebuilt.text) == source.place.own_written(messages)
      and rebuilt.header.subject.bytes == source.titled.printed_subject(messages)
      and rebuilt.quoted_in.has(quoter)
  } else {
    source.place.voice == 0
      and source.titled == source.place
      and ids.get(source.place.message) == entry.id
  }

  is_of_source
    and (is_faithful(quotation, source, messages)
      or show_quotation(entry.differences, quotation, quoter, found, messages))
    and show_passages(entry.passage_changes, quotation, source, ids, messages)
}

pub spec fn show_passages(
  shown: [PassageChange],
  quotation: Quotation,
  source: Source,
  ids: [Text],
  messages: [Message],
) -> Bool {
  every text: Text {
    show_passage(shown, text, source.has_passage(text, messages), quotation, ids, messages)
  } and show_relinking(shown, quotation, source, ids, messages)
}

// A passage whose link has been changed isn't its source's, so it has to be shown as added.
pub spec fn show_relinking(
  shown: [PassageChange],
  quotation: Quotation,
  source: Source,
  ids: [Text],
  messages: [Message],
) -> Bool {
  if relinks_a_passage(quotation.place, source.place, messages) {
    any change in shown {
      change.change is :added and names_quoter(change.quoted_in, quotation, ids)
    }
  }
}

// `is_own` says whether the quotation's source has the passage.
pub spec fn show_passage(
  shown: [PassageChange],
  text: Text,
  is_own: Bool,
  quotation: Quotation,
  ids: [Text],
  messages: [Message],
) -> Bool {
  quotation.place.has_full_passage(text, messages) == is_own
    or any change in shown { tells_of(change, text, is_own, quotation, ids) }
}

pub spec fn tells_of(
  change: PassageChange,
  text: Text,
  is_own: Bool,
  quotation: Quotation,
  ids: [Text],
) -> Bool {
  change.text == text
    and (change.change is :removed) == is_own
    and names_quoter(change.quoted_in, quotation, ids)
}

pub spec fn show_quotation(
  shown: [Difference],
  quotation: Quotation,
  quoter: Text,
  found: Sources,
  messages: [Message],
) -> Bool {
  any difference in shown {
    is_shown_by(quotation.place, difference.text, messages)
      and is_new_subject(found, difference.subject, quotation, messages)
      and difference.quoted_in.has(quoter)
  }
}

// Whether the text is that of the place, or of one whose words differ only in their links.
spec fn is_shown_by(place: Place, text: Text, messages: [Message]) -> Bool {
  any other: Place {
    place.full_said(messages) == other.full_said(messages)
      and place.full_words(messages) == other.full_words(messages)
      and characters(text) == other.full_written(messages)
  }
}

// Whether `shown` is the subject that the quotation changes its source's to, or none if it doesn't.
pub spec fn is_new_subject(
  found: Sources,
  shown: Text?,
  quotation: Quotation,
  messages: [Message],
) -> Bool {
  source = found.all.get(quotation.source) else return false
  if keeps_subject(quotation.place, source.titled, messages) { return shown is none }
  shown is some(text) and characters(text) == characters(quotation.place.printed_subject(messages))
}

pub spec fn names_quoter(quoted_in: [Text], quotation: Quotation, ids: [Text]) -> Bool {
  ids.get(quotation.place.message) is some(quoter) and quoted_in.has(quoter)
}

// Decides which messages can be set aside.
import ../mail/message { Message }
import ../mail/places { Place }
import ../mail/signs
import ../rules/nothing_lost { covers }
import ./sources { Sources }

// How many kept messages are tried for each one. Giving up only means that it's kept too.
const max_tries = 32

// Returns none for each message that's kept, and for each other, where its text is in a kept one.
//
// It's not enough that the words are there. The kept message has to quote this one exactly, or be a
// copy of it, so that the mayor's "Yes" isn't set aside because someone else wrote "Yes" too.
pub fn keepers(messages: [Message], sources: Sources) -> List<Place?> {
  claim result.size == messages.size
  claim every at, keeper in result {
    if keeper is some(place) {
      place.message < messages.size
        and result[place.message] is none
        and messages[place.message].has_all_text(place.voice, messages[at])
        and covers(messages[place.message], messages[at])
    }
  }

  exact = exact_appearances(messages, sources)
  var found: List<Place?> = List.filled(messages.size, none)
  var is_kept = List.filled(messages.size, false)
  var in_kept = List.filled(sources.all.size, List<Place>())
  for at in fullest_first(messages) {
    invariant every each in 0..found.size {
      if is_kept[each] { found[each] is none }
    }

    invariant every each, keeper in found {
      if keeper is some(place) {
        place.message < messages.size
          and is_kept[place.message]
          and messages[place.message].has_all_text(place.voice, messages[each])
      }
    }

    if is_kept[at] { continue }
    found[at] = in_kept[sources.of_upload[at]].last_items(max_tries).last_where(place => {
      is_kept[place.message] and messages[place.message].has_all_text(place.voice, messages[at])
    })

    if found[at] is none {
      is_kept[at] = true
      for (source, place) in exact[at] { in_kept[source].push(place) }
    }
  }

  found
}

// For each message, the sources whose exact words it has, and where.
fn exact_appearances(messages: [Message], sources: Sources) -> List<List<(Size, Place)>> {
  var appearances = List.filled(messages.size, List<(Size, Place)>())
  for at, source in sources.of_upload {
    appearances[at].push((source, Place { message: at, voice: 0 }))
  }

  for quotation in sources.quotations {
    if not sources.differs(messages, quotation) {
      appearances[quotation.place.message].push((quotation.source, quotation.place))
    }
  }

  appearances
}

// A message comes after any that could stand in for it. Of two that are alike, the earlier is kept.
fn fullest_first(messages: [Message]) -> List<Size> {
  sizes = messages.map(message => signs.size_without(message.wording))
  own_links = messages.map(message => message.targets.count((_, is_own) => is_own))
  List.filled_by(messages.size, at => Size(at)).sorted_by(at => {
    message = messages[at]
    extras = message.header.attachments.size + message.asides.sum(aside => aside.spaced.size)
    links = (-own_links[at], -message.targets.size)
    (-sizes[at], -message.files.size, -extras, -message.passages.size, links)
  })
}

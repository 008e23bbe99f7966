// Groups sources into conversations, and works out which answers which.
import graph { UnionFind }
import ../mail/identity { People }
import ../mail/message { Message }
import ./sources { Sources }

// Where a source belongs. Those of one conversation have the same number for it, and are read by
// rising `order`.
pub data Turn { conversation: Size, order: Size = 0, replies_to: Size? }

// `trees` follows only the links in `parents`, and keeps forged headers from making a cycle.
type Links { parents: List<Size?>, trees: UnionFind, threads: UnionFind }

fn Links.add_reply(edit self, reply: Size, parent: Size) {
  _ = @threads.union(reply, parent)
  if @parents[reply] is none and @trees.union(reply, parent) { @parents[reply] = parent }
}

// Returns each source's turn, which comes after that of the one that it answers.
pub fn find(messages: [Message], sources: Sources) -> List<Turn> {
  var links = Links {
    parents: List.filled(sources.all.size, none),
    trees: UnionFind(),
    threads: UnionFind(),
  }

  // A source keeps the first parent that it's given, so the best evidence goes first.
  links.add_named_parents(messages, sources)
  links.add_quoted_parents(messages, sources)
  links.add_shared_ids(messages, sources)
  by_time = List
    .filled_by(sources.all.size, at => Size(at))
    .sorted_by(at => { sources.all[at].traits.sent?.order() else Int.max_value() })

  links.add_parents_by_subject(messages, sources, by_time)
  links.in_reading_order(by_time)
}

fn Links.add_named_parents(edit self, messages: [Message], sources: Sources) {
  for at, message in messages {
    if message.ancestors.last() is some(id) and sources.by_id.get(id) is some(parent) {
      @add_reply(sources.of_upload[at], parent)
    }
  }
}

fn Links.add_quoted_parents(edit self, messages: [Message], sources: Sources) {
  for quotations in sources.quotations.chunks_by(quotation => quotation.place.message) {
    at = quotations[0].place.message
    quoted = Map.of(quotations, quotation => (quotation.place.voice, quotation.source))

    // A voice that says nothing has no source, so what it quotes goes to the one around it.
    var speakers: List<Size> = [sources.of_upload[at]]
    for number, voice in messages[at].body.voices {
      speaker = speakers[voice.quoted_by else continue]
      speakers.push(quoted.get(number) else speaker)
      @add_reply(speaker, speakers[number])
    }
  }
}

// Messages that mention the same id belong together, even if nothing is left of its message.
fn Links.add_shared_ids(edit self, messages: [Message], sources: Sources) {
  var first_mention = copy sources.by_id
  for at, message in messages {
    source = sources.of_upload[at]
    if message.id is some(id) {
      _ = @threads.union(source, first_mention.get_or_insert(id, source))
    }

    for _, id in reverse message.ancestors {
      if sources.by_id.get(id) is some(ancestor) { @add_reply(source, ancestor) }
      _ = @threads.union(source, first_mention.get_or_insert(id, source))
    }
  }
}

// How many earlier messages with its subject a reply is tried against.
const max_lookback = 32

// A printed reply may have neither ids nor quotations. It's then taken to answer the latest message
// with its subject that was sent to its writer.
fn Links.add_parents_by_subject(edit self, messages: [Message], sources: Sources, by_time: [Size]) {
  var by_topic = Map<Text, List<(Size, People)>>()
  for at in by_time {
    source = sources.all[at]
    if source.traits.topic.is_empty() { continue }
    edit earlier = by_topic.get_or_insert(source.traits.topic.spaced, [])
    message = messages[source.place.message]
    if not source.is_reconstructed()
        and message.is_reply
        and message.ancestors.is_empty()
        and @parents[at] is none {
      recent = earlier.last_items(max_lookback)
      if recent.last_where(((_, recipients)) => recipients.includes(source.traits.sender))
          is some((parent, _)) {
        @add_reply(at, parent)
      }
    }

    earlier.push((at, People("{source.header.to}; {source.header.cc}")))
  }
}

// Each message is followed by its replies, oldest first.
fn Links.in_reading_order(edit self, by_time: [Size]) -> List<Turn> {
  var replies = List.filled(by_time.size, List<Size>()), waiting = List<Size>()
  for _, source in reverse by_time {
    if @parents[source] is some(parent) {
      replies[parent].push(source)
    } else {
      waiting.push(source)
    }
  }

  var turns = List<Turn>(), order: Size = 0
  for source in 0..by_time.size {
    turns.push(Turn { conversation: @threads.find(source), replies_to: @parents[source] })
  }

  while waiting.pop() is some(source) {
    turns[source].order = order
    order += 1
    waiting.extend(replies[source])
  }

  turns
}

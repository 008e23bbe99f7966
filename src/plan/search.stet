// Works out which source each upload and each quotation is of.
part marked_lines

import ../mail/header { Header }
import ../mail/identity { People, Sent }
import ../mail/message { Message }
import ../mail/places { Place }
import ../mail/relinking
import ../mail/wording { Wording }
import ../rules/differences_shown { all_have_sources, has_source_for, says_anything }
import ./catalog { Catalog }
import ./likeness { Evidence, Fit, Grounds, Traits }
import ./sources { Quotation, Source, Sources }

type Finder { found: Sources, catalog: Catalog }

data Unmatched { place: Place, traits: Traits }

pub fn find(messages: [Message]) -> Sources {
  claim result.of_upload.size == messages.size and result.are_uploaded()
  claim all_have_sources(result, messages)

  var finder = Finder { found: Sources {}, catalog: Catalog() }
  for at in 0..messages.size {
    invariant finder.found.of_upload.size == at and finder.found.are_uploaded()

    finder.add_upload(messages, at)
  }

  var unmatched = List<Unmatched>()
  for at in 0..messages.size {
    invariant every quoted in unmatched { quoted.place.voice != 0 }
    invariant every done in 0..at {
      every voice in 1..messages[done].body.voices.size {
        if says_anything(messages[done].body.voices[voice]) {
          is_noted(finder.found, unmatched, done, voice)
        }
      }
    }

    finder.match_quotations(messages, at, edit unmatched)
  }

  sort_longest_first(edit unmatched, messages)
  first_reconstructed = finder.found.all.size
  for at, quoted in unmatched {
    invariant every done in unmatched[..at] {
      has_source_for(finder.found, done.place.message, done.place.voice)
    }

    finder.reconstruct(messages, quoted, first_reconstructed)
  }

  finder.found.quotations.sort_by(quotation => (quotation.place.message, quotation.place.voice))
  unmatch_marked_lines(edit finder.found, messages)
  finder.found
}

// So that a message isn't reconstructed from an excerpt. Of two that are as long, the one whose
// marked lines or else links say more goes first.
fn sort_longest_first(edit unmatched: List<Unmatched>, messages: [Message]) {
  claim every quoted in old unmatched { unmatched.has(quoted) }
  claim every quoted in unmatched { (old unmatched).has(quoted) }

  unmatched.sort_by_int(
    quoted => -quoted.place.own_voice(messages).all_links().count(link => not link.is_echo)
  )
  unmatched.sort_by_int(quoted => -quoted.place.outline(messages).size)
  unmatched.sort_by_int(quoted => -quoted.place.own_wording(messages).spaced.size)
}

// Whether the quotation has a source already, or is waiting for one.
spec fn is_noted(found: Sources, unmatched: [Unmatched], message: Int, voice: Int) -> Bool {
  has_source_for(found, message, voice) or any quoted in unmatched {
    quoted.place.message == message and quoted.place.voice == voice
  }
}

// Matches each of a message's quotations to an upload, or else adds it to `unmatched`.
fn Finder.match_quotations(
  edit self,
  messages: [Message],
  at: Size,
  edit unmatched: List<Unmatched>,
) {
  claim identical(@found, Sources { ..(old self).found, quotations: @found.quotations })
  claim (old self).found.quotations.is_prefix_of(@found.quotations)
  claim (old unmatched).is_prefix_of(unmatched)
  claim every each in (old unmatched).size..unmatched.size { unmatched[each].place.voice != 0 }
  claim at < messages.size and every voice in 1..messages[at].body.voices.size {
    if says_anything(messages[at].body.voices[voice]) { is_noted(@found, unmatched, at, voice) }
  }

  quoted = @quoted_traits(messages[at])
  for (voice, traits) in take quoted {
    place = Place { message: at, voice }
    match @best_match(messages, place, traits, first_source: 0) {
      some(quotation) => @found.quotations.push(quotation)
      none => unmatched.push(Unmatched { place, traits })
    }
  }
}

fn Finder.add_upload(edit self, messages: [Message], at: Size) {
  claim @found.of_upload.size == (old self).found.of_upload.size + 1
  claim if (old self).found.are_uploaded() and (old self).found.of_upload.size == at {
    @found.are_uploaded()
  }

  message = messages[at]
  place = Place { message: at, voice: 0 }
  traits = Traits {
    sender: People(message.header.from),
    sent: Sent.in_field(message.header.date),
    topic: message.topic,
    id: message.id,
  }

  candidates = @catalog.lookup(traits, place.own_wording(messages), place.outline(messages))
  earlier = candidates.first_where(source => is_copy(messages, @found.all[source], place, traits))
  source = earlier
    else @add_source(messages, Source { place, titled: place, header: message.header, traits })
  @found.of_upload.push(source)
  if earlier is not none { @found.all[source].add_copy(place, messages) }
  if message.id is some(id) { @name_source(messages, source, id) }
}

// A dump often has a message from both its sender's mailbox and its recipient's.
fn is_copy(messages: [Message], source: Source, place: Place, traits: Traits) -> Bool {
  (first, message) = (messages[source.place.message], messages[place.message])
  source.place.has_same_words_in_any_order(place, messages)
    and source.traits.topic == traits.topic
    and (first.header.from == message.header.from
      or source.traits.sender.compare(traits.sender) is :agrees)
    and (first.header.date == message.header.date or source.traits.compare_times(traits) is :agrees)
    and (first.wording == message.wording
      or first.repeats_body_of(0, message) and message.repeats_body_of(0, first))
    and place.compare_in_full(
      source.place,
      messages,
      (voice, own) => voice.wording == own.wording and relinking.between(own, voice).is_empty(),
    )
}

fn Finder.add_source(edit self, messages: [Message], take source: Source) -> Size {
  at = @found.all.size
  list_source(edit @catalog, at, source, messages)
  @found.all.push(source)
  at
}

fn list_source(edit catalog: Catalog, at: Size, source: Source, messages: [Message]) {
  catalog.add(at, source.traits, source.place.own_wording(messages), source.place.outline(messages))
}

// Gives the source that id, unless another has it already.
fn Finder.name_source(edit self, messages: [Message], at: Size, id: Str) {
  claim @found.of_upload == (old self).found.of_upload
  claim @found.quotations == (old self).found.quotations
  claim @found.all.size == (old self).found.all.size
  claim every each, source in @found.all {
    source.place == (old self).found.all[each].place
      and source.titled == (old self).found.all[each].titled
  }

  if @found.by_id.has(id) { return }
  @found.by_id[id] = at
  edit source = @found.all[at]
  if source.traits.id is none {
    source.traits.id = id
    list_source(edit @catalog, at, source, messages)
  }
}

// Returns each of the message's quotations that says anything, with what's known of it.
fn Finder.quoted_traits(self, message: Message) -> List<(Size, Traits)> {
  claim every quoted in result { quoted.0 != 0 }
  claim every voice in 1..message.body.voices.size {
    if says_anything(message.body.voices[voice]) {
      any quoted in result { quoted.0 == voice }
    }
  }

  voices = message.body.voices
  var quoted_count = List.filled(voices.size, 0)
  for voice in voices {
    if voice.quoted_by is some(quoter) and voice.attached is none { quoted_count[quoter] += 1 }
  }

  // While each voice quotes just one other, they follow the header's list of ancestors.
  var ancestors: [Text] = message.ancestors, ancestors_left: Int = message.ancestors.size
  var topics: List<Wording> = [message.topic], found = List<(Size, Traits)>()
  for at in 1..voices.size {
    invariant every done in 1..at {
      if says_anything(voices[done]) {
        any quoted in found { quoted.0 == done }
      }
    }

    voice = voices[at]
    quoter = voice.quoted_by else panic("only the first voice is the writer's")
    Header { from, date, .. } = voice.header
    topics.push(voice.topic else topics[quoter])
    ancestors_left = if quoted_count[quoter] == 1 { ancestors_left - 1 } else { -1 }
    var id = ancestors.get(ancestors_left).map(written => @usual_id(written))

    // An attached message has its own id, and its own list for the voices that follow it.
    if voice.attached is some(ids) {
      id = ids.own.map(written => @usual_id(written))
      ancestors = ids.ancestors
      ancestors_left = ancestors.size
    }

    is_a_message = (quoted_count[at] > 0 or voice.attached is not none) and not from.is_empty()
    is_silent = not voice.has_text() and voice.topic is none
    if is_silent and not is_a_message { continue }

    found.push(
      (at, Traits { sender: People(from), sent: Sent.in_field(date), topic: topics[at], id })
    )
  }

  found
}

// Copies of a message may each have their own id.
fn Finder.usual_id(self, id: Str) -> Text {
  if @found.by_id.get(id) is some(source) and @found.all[source].traits.id is some(usual) {
    usual
  } else {
    id
  }
}

// Looks among the sources from `first_source` on.
fn Finder.best_match(
  self,
  messages: [Message],
  place: Place,
  traits: Traits,
  first_source: Size,
) -> Quotation? {
  claim if result is some(quotation) { quotation.place == place }

  (quoted, outline) = (place.own_wording(messages), place.outline(messages))
  var candidates = @catalog.lookup(traits, quoted, outline).filter(source => source >= first_source)

  // Most quotations are exact, so look for that before comparing any others word by word.
  exact = candidates.filter(source => {
    original = @found.all[source].place
    original.own_wording(messages) == quoted or is_marked_otherwise(place, original, messages)
  })

  if @best_of(messages, place, traits, exact) is some(quotation)
      and quotation.grounds == :headers_and_words {
    return quotation
  }

  for source in @catalog.most_similar(quoted) {
    if source >= first_source { candidates.push_unique(source) }
  }

  @best_of(messages, place, traits, candidates)
}

fn Finder.best_of(
  self,
  messages: [Message],
  place: Place,
  traits: Traits,
  candidates: [Size],
) -> Quotation? {
  claim if result is some(quotation) { quotation.place == place }

  matches = candidates.filter_map(at => {
    source = @found.all[at]
    evidence = Evidence(traits, source.traits)
    if evidence.rules_out() or not @could_quote(place.message, at) { return none }
    (judged, fit) = judge(place, source.place, evidence, messages)
    grounds = try judged
    if are_marked_in_same(source.place, place, traits, messages) { return none }
    is_exact = fit is :equal
      and place.has_same_words_in_any_order(source.place, messages)
      and source.relinking(place, messages).is_empty()
    rank = (Int(grounds), Int(fit), is_exact, evidence.time is :agrees, evidence.is_same_topic, -at)
    some((rank, Quotation { place, source: at, grounds }))
  })

  matches.max_by(((rank, _)) => rank).map(((_, quotation)) => quotation)
}

// Whether the two have the same words in any order, once the marked lines that one of them has are
// counted.
fn is_marked_otherwise(one: Place, other: Place, messages: [Message]) -> Bool {
  (mine, theirs) = (one.outline(messages), other.outline(messages))
  (mine.has_marked or theirs.has_marked) and mine.has_same_words_in_any_order(theirs)
}

// Any two replies to a message may have it as their marked lines. So those help a match only if all
// the words are the same, or if the headers point to it too.
fn judge(
  place: Place,
  original: Place,
  evidence: Evidence,
  messages: [Message],
) -> (Grounds?, Fit) {
  quoted = place.own_wording(messages)
  fit = likeness.fit(quoted, original.own_wording(messages))
  has_marked = place.outline(messages).has_marked or original.outline(messages).has_marked
  is_same = is_marked_otherwise(place, original, messages)
  counts_marked =
    evidence.points_to_it() or is_same and not original.own_wording(messages).is_empty()
  if has_marked and counts_marked and fit is not :equal {
    whole = place.full_voice(messages).wording
    whole_fit = if is_same {
      Fit.equal
    } else {
      likeness.fit(whole, original.full_voice(messages).wording)
    }

    if Int(whole_fit) > Int(fit) {
      return (likeness.grounds(evidence, whole_fit, whole), whole_fit)
    }
  }

  (likeness.grounds(evidence, fit, quoted), fit)
}

// A message can't quote itself, or one that came later.
fn Finder.could_quote(self, message: Size, source: Size) -> Bool {
  own = @found.of_upload[message]
  is_later = @found.all[source].traits.sent is some(quoted)
    and @found.all[own].traits.sent is some(sent)
    and quoted.is_surely_after(sent)
  source != own and not is_later
}

fn Finder.reconstruct(
  edit self,
  messages: [Message],
  quoted: Unmatched,
  first_reconstructed: Size,
) {
  claim @found.of_upload == (old self).found.of_upload
  claim if (old self).found.are_uploaded() and quoted.place.voice != 0 { @found.are_uploaded() }
  claim (old self).found.quotations.is_prefix_of(@found.quotations)
  claim has_source_for(@found, quoted.place.message, quoted.place.voice)

  Unmatched { place, traits } = quoted
  header = messages[place.message].body.voices[place.voice].header
  quotation = @best_match(messages, place, traits, first_reconstructed) else {
    source = @add_source(messages, Source {
      place,
      titled: place,
      header,
      traits: Traits { ..traits, id: none },
    })

    Quotation { place, source, grounds: none }
  }

  // One quotation may say who wrote the message, where a longer one didn't.
  edit source = @found.all[quotation.source]
  if source.header.from.is_empty() and not header.from.is_empty() {
    source.header = header
    source.traits = Traits { ..traits, id: source.traits.id }
    list_source(edit @catalog, quotation.source, source, messages)
  }

  if place.has_same_words_in_any_order(source.place, messages)
      and source.relinking(place, messages).is_empty() {
    source.add_copy(place, messages)
  }

  if source.titled.topic(messages) is none { source.titled = place }
  if traits.id is some(id) and source.traits.id is none {
    @name_source(messages, quotation.source, id)
  }

  @found.quotations.push(quotation)
}

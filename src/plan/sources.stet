// Which message each upload and each quotation is of. Such a message is a source: it was sent once,
// but may have been uploaded several times, or only quoted.
import ../mail/header { Header }
import ../mail/message { Message }
import ../mail/places { Place }
import ../mail/relinking { Relinking }
import ../rules/faithfulness { relinks_a_passage }
import ./likeness { Grounds, Traits }

// `place` is where its words are read from: its first upload, or else its longest quotation. Its
// subject is read from `titled`, which is the same unless only a shorter quotation prints one.
pub data Source {
  place: Place,
  titled: Place,
  header: Header,
  traits: Traits,
  linked: List<Place> = [],  // Copies of it that have links which `place` lacks.
}

// The links that a quotation has changed in any of its copies.
pub fn Source.relinking(self, quoted: Place, messages: [Message]) -> Relinking {
  claim if relinks_a_passage(quoted, @place, messages) { result.passages.size > 0 }

  var found = quoted.relinking(@place, messages)
  for other in @linked {
    more = quoted.relinking(other, messages)
    found.on_words.append(more.on_words)
    found.passages.append(more.passages)
  }

  found
}

// Notes another place that has its words, if that has a link which the rest lack.
pub fn Source.add_copy(edit self, place: Place, messages: [Message]) {
  if messages[place.message].targets.is_empty() { return }
  own = targets_at(place, messages)
  if (@linked + [@place]).any(each => targets_at(each, messages).has_all(own)) { return }

  @linked.retain(each => not own.has_all(targets_at(each, messages)))
  @linked.push(place)
}

fn targets_at(place: Place, messages: [Message]) -> Set<Text> {
  Set.of(place.full_voice(messages).all_links().map(link => link.target))
}

pub fn Source.is_reconstructed(self) -> Bool { @place.voice != 0 }

// A reconstruction has no passages.
pub spec fn Source.has_passage(self, text: Text, messages: [Message]) -> Bool {
  @place.voice == 0 and @place.has_full_passage(text, messages)
}

// A quotation and its source. There are no `grounds` if the source was reconstructed from it.
pub data Quotation { place: Place, source: Size, grounds: Grounds? }

pub data Sources {
  all: List<Source> = [],
  of_upload: List<Size> = [],
  quotations: List<Quotation> = [],  // in the order of their places
  by_id: Map<Text, Size> = Map(),

  // Marked lines that are compared only when the voice around them is read in full.
  marked_without_source: List<Place> = [],
}

// Whether the quotation's wording or subject isn't exactly its source's, or it changes a link
// outside any passage. The source's later copies add nothing to compare but their links.
pub fn Sources.differs(self, messages: [Message], quotation: Quotation) -> Bool {
  (place, source) = (quotation.place, @all[quotation.source])
  place.compare_in_full(source.place, messages, (quoted, own) => quoted.misquotes(own))
    or @is_retitled(messages, quotation)
    or source.linked.any(other => not place.relinking(other, messages).on_words.is_empty())
}

// Whether it prints a subject, and that isn't its source's.
pub fn Sources.is_retitled(self, messages: [Message], quotation: Quotation) -> Bool {
  quotation.place.topic(messages) is some(printed)
    and not (@all[quotation.source].titled.topic(messages) is some(own) and own == printed)
}

// Whether it has its source's words, but has moved an answer to another question.
pub fn Sources.is_rearranged(self, messages: [Message], quotation: Quotation) -> Bool {
  (place, original) = (quotation.place, @all[quotation.source].place)

  // The questions may be among its marked lines, and then those words are in another order.
  has_moved = place.own_voice(messages).rearranges(original.own_voice(messages))
    and place.has_same_words_in_any_order(original, messages)
  place.compare_in_full(original, messages, (quoted, own) => {
    quoted.rearranges(own) or has_moved and quoted.wording != own.wording
  })
}

// A source that isn't a reconstruction is read from one of its own uploads.
pub spec fn Sources.are_uploaded(self) -> Bool {
  every at, source in @all {
    if source.place.voice == 0 {
      @of_upload.get(source.place.message) is some(own)
        and own == at
        and source.titled == source.place
    }
  }
}

// Finds the few messages that a quotation might be of, so that it needn't be compared with all.
import xxh
import ../mail/outlines { Outline }
import ../mail/wording { Wording }
import ./likeness { Traits }

// The most messages that are listed under one clue. This keeps a lookup quick when thousands of
// them say "Thanks", and the narrower clues still find the right one.
const max_listed = 16

// How many of each message's pairs of words are listed, and how many candidates they may find.
const sample_size = 32
const max_similar = 4

pub type Catalog { by_clue: Map<u64, List<Size>> = Map(), by_pair: Map<u64, List<Size>> = Map() }

pub fn Catalog.new() -> Catalog { Catalog {} }

// From the narrowest to the widest. A clock in another zone shows another minute, and may show the
// day before or after, so a lookup tries a `margin` of days. The `outline` counts marked lines too.
fn clues(traits: Traits, wording: Wording, outline: Outline, margin: Int) -> List<u64> {
  (words, topic) = (xxh.xxh64(wording.spaced), xxh.xxh64(traits.topic.spaced))
  var found = List<u64>()
  if traits.id is some(id) { found.push(xxh.xxh64("id {id}")) }
  if traits.sent is some(sent) {
    for minute in sent.readings() {
      for rest in [words, topic, 0] { found.push(xxh.xxh64("at {minute}", rest)) }
    }
  }

  days = traits.sent?.days(margin) else []
  for sender in traits.sender.keys() {
    for day in days {
      for rest in [words, topic] { found.push(xxh.xxh64(sender, rest +% u64.wrap(day))) }
    }

    found.push(xxh.xxh64("from {sender}", words))
  }

  found.push(xxh.xxh64("on {topic}", words))
  found.push(words)
  found.push(outline.clue())
  found
}

// Call this again if more is learned about the source.
pub fn Catalog.add(edit self, source: Size, traits: Traits, wording: Wording, outline: Outline) {
  for clue in clues(traits, wording, outline, margin: 0) { list_under(edit @by_clue, clue, source) }

  // Similar texts mostly share their lowest hashes.
  for pair in likeness.word_pairs(wording).keys().sorted().first_items(sample_size) {
    list_under(edit @by_pair, pair, source)
  }
}

fn list_under(edit index: Map<u64, List<Size>>, key: u64, source: Size) {
  edit listed = index.get_or_insert(key, [])
  if listed.size < max_listed { listed.push_unique(source) }
}

// The sources that have the same id, time or words, or the same sender and subject within a day.
pub fn Catalog.lookup(self, traits: Traits, wording: Wording, outline: Outline) -> List<Size> {
  var found = List<Size>()
  for clue in clues(traits, wording, outline, margin: 1) {
    for source in @by_clue.get(clue) else continue { found.push_unique(source) }
  }

  found
}

// The sources that share the most pairs of words, not counting those that are common.
pub fn Catalog.most_similar(self, wording: Wording) -> List<Size> {
  var votes = Map<Size, Int>()
  for pair in likeness.word_pairs(wording) {
    listed = @by_pair.get(pair) else continue
    if listed.size < max_listed {
      for source in listed { votes.increment(source) }
    }
  }

  ranked = votes.entry_list().sorted_by(entry => (-entry.value, entry.key))
  ranked.first_items(max_similar).map(entry => entry.key)
}

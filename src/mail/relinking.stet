// Decides which links a quotation has changed. Adding a link or leaving one out isn't a change, but
// putting one in another's place, swapping two or moving one is.
import diff
import ../rules/changed_links { is_among, is_changed, is_in_passage }
import ./links { Link, Linked }
import ./printings { on_own_words, place_links, Placed, Spot }
import ./voices { Voice }
import ./wording { Wording }

pub data Relinking {
  on_words: List<Link> = [],  // The changed links outside passages, which make a difference.
  passages: List<Text> = [],  // Each passage that has any, followed by them, for a passage change.
}

pub fn Relinking.is_empty(self) -> Bool { @on_words.is_empty() and @passages.is_empty() }

pub fn between(original: Voice, quoted: Voice) -> Relinking {
  claim if quoted.wording == original.wording {
    if changed_links.has_any_in_passages(original, quoted) { result.passages.size > 0 }
  }

  claim if quoted.wording == original.wording {
    if changed_links.has_any_outside_passages(original, quoted) { result.on_words.size > 0 }
  }

  if not original.has_links() or not quoted.has_links() { return Relinking {} }

  // Most quotations have just their original's links, and then there's no need to place them.
  shared = SharedWords(original.wording, quoted.wording)
  has_passages = not original.printings.is_empty() or not quoted.printings.is_empty()
  if shared.ends is none and not has_passages and quoted.links == original.links {
    return Relinking {}
  }

  pairings = printings.pair(original.printings, quoted.printings)
  (before, after) = (place_links(original, pairings.0), place_links(quoted, pairings.1))
  (found, passages) = sort_out(changed(shared.carry(before), after), after)

  // A link at a passage's edge may be on one of the voice's own words, but it isn't in
  // `Voice.links`. `on_new_words` goes by those alone, so it would take such a link for a new one.
  if original.has_link_at_edge() or quoted.has_link_at_edge() {
    return Relinking { on_words: distinct_links(found), passages }
  }

  // The order matters, since quotations share a difference only if their lists are equal.
  listed = found.filter(each => not each.is_from_passage)
    + on_new_words(original.links, quoted.links, shared)
    + found.filter(each => each.is_from_passage)
  Relinking { on_words: distinct_links(listed), passages }
}

// The links that `quoted` has changed on the words that both have, for texts with no passages.
pub fn between_texts(original: Linked, quoted: Linked) -> List<Link> {
  if original.links.is_empty() or quoted.links.is_empty() { return [] }
  before = SharedWords(original.wording, quoted.wording).carry(on_own_words(original.links))
  changed(before, on_own_words(quoted.links)).map(each => copy each.placed.link)
}

// Where each word that both have ends in the quotation, by where it ends in the original. There's
// no need for that if they have just the same words.
type SharedWords { ends: Map<Size, Size>? }

fn SharedWords.new(original: Wording, quoted: Wording) -> SharedWords {
  if original == quoted { return SharedWords { ends: none } }
  (before, after) = (original.words(), quoted.words())
  var ends = Map<Size, Size>(), end: Size = 0, quoted_end: Size = 0
  ends[0] = 0
  for step in diff.items(before, after) {
    if step is :same(at, _) | :removed(at) { end += 1 + before[at].size }
    if step is :same(_, at) | :added(at) { quoted_end += 1 + after[at].size }
    if step is :same(_, _) { ends[end] = quoted_end }
  }

  SharedWords { ends }
}

// Where the original's links would stand in the quotation. Those whose word is gone are left out.
fn SharedWords.carry(self, take links: List<Placed>) -> List<Placed> {
  from links
  claim if @ends is none { result == old links }

  ends = @ends else return links
  links.filter_map(each => if each.spot.is_own_word() {
    some(Placed { ..each, spot: Spot { at: try ends.get(each.spot.at) } })
  } else {
    some(each)
  })
}

// If the quotation drops a word that had a link, any new link on a word that it adds may stand for
// that one.
fn on_new_words(before: [Link], after: [Link], shared: SharedWords) -> List<Changed> {
  from after

  ends = shared.ends else return []
  if before.all(link => ends.has(link.at)) { return [] }
  kept = Set.of(ends.values())
  new = on_own_words(after).filter(each => not each.link.is_echo and not kept.has(each.spot.at))
  if new.is_empty() { return [] }
  known = Set.of(before.map(link => link.target[..]))
  new.filter(each => not known.has(each.link.target)).map(placed => Changed { placed })
}

// It `is_from_passage` if all that's happened is that it has been moved out of one.
data Changed { placed: Placed, is_from_passage: Bool = false }

// The links of `after` that aren't just added: each takes the place of another, or has been moved.
fn changed(before: [Placed], after: [Placed]) -> List<Changed> {
  from after
  claim every new in after {
    if is_changed(new, before, after) {
      any each in result { each.placed == new }
    }
  }

  if before == after { return [] }
  gone = not_among(before, after)
  emptied = Set.of(gone.map(each => (each.spot, each.link.is_echo)))
  loose = targets_of(gone)
  off_words = targets_of(gone.filter(each => each.spot.is_own_word()))
  added: List<Placed> = if gone.is_empty() { [] } else { not_among(after, before) }
  var found = added
    .filter(
      new => stands_in(emptied, new.spot, new.link)
        or stands_in(loose, new.link.target[..], new.link)
    )
    .map(new => Changed {
      placed: new,
      is_from_passage: not stands_in(emptied, new.spot, new.link)
        and not stands_in(off_words, new.link.target[..], new.link),
    })

  // The claim's links are all found by now. Saying so spares the prover a long search.
  prove every new in after {
    if is_changed(new, before, after) {
      any each in found { each.placed == new }
    }
  }

  found.append(out_of_turn(before, after).map(placed => Changed { placed }))
  found.sort_by(
    each => (each.placed.spot.printing, each.placed.spot.at, -Int(each.placed.link.inset))
  )
  found
}

fn targets_of(links: [Placed]) -> Set<(Str, Bool)> {
  Set.of(links.map(each => (each.link.target[..], each.link.is_echo)))
}

// Whether a new link stands in for one that's gone, which had the same spot or target. `gone` says
// of each whether it was an echo, since one echo in place of another is no change.
fn stands_in<K: Key + Copy>(gone: Set<(K, Bool)>, key: K, new: Link) -> Bool {
  gone.has((key, false)) or not new.is_echo and gone.has((key, true))
}

// Two links are the same if they have the same place and the same target.
fn key_of(placed: Placed) -> (Spot, u32, Str) {
  (placed.spot, placed.link.inset, placed.link.target)
}

fn not_among(links: [Placed], others: [Placed]) -> List<Placed> {
  from links
  claim every each in links { is_among(each, others) or result.has(each) }

  seen = Set.of(others.map(each => key_of(each)))
  links.filter(each => not seen.has(key_of(each)))
}

// Where a word has several links, adding some or leaving some out keeps the rest in order. For each
// word where it hasn't, this returns the links that have another's turn.
fn out_of_turn(before: [Placed], after: [Placed]) -> List<Placed> {
  from after

  earlier = in_order(before)
  piles = Map.of(
    earlier.chunks_by(each => each.spot).filter(pile => pile.size > 1),
    pile => (pile[0].spot, pile),
  )
  if piles.is_empty() { return [] }
  var found = List<Placed>()
  for pile in in_order(after).chunks_by(each => each.spot) {
    was = piles.get(pile[0].spot) else continue
    if is_within(pile, was) or is_within(was, pile) { continue }
    for at, each in pile.first_items(was.size) {
      if not are_alike(each.link, was[at].link) { found.push(each) }
    }
  }

  found
}

fn in_order(links: [Placed]) -> List<Placed> {
  links.sorted_by(each => (each.spot.printing, each.spot.at))
}

fn is_within(some_links: [Placed], all: [Placed]) -> Bool {
  var found = 0
  for each in all {
    if some_links.get(found) is some(wanted) and are_alike(wanted.link, each.link) { found += 1 }
  }

  found == some_links.size
}

fn are_alike(one: Link, other: Link) -> Bool {
  one.is_echo and other.is_echo or one.inset == other.inset and one.target == other.target
}

// Returns those that are outside passages, and each passage that has any, followed by them.
fn sort_out(found: [Changed], after: [Placed]) -> (List<Changed>, List<Text>) {
  from found
  claim every each in found {
    if is_in_passage(each.placed.spot, each.placed.link.target, after) {
      result.1.size > 0
    } else {
      result.0.has(each)
    }
  }

  if found.is_empty() { return ([], []) }
  owners = passages_of(after)
  var on_words = List<Changed>(), in_passages = Map<Text, Set<(Spot, u32, Str)>>()
  for at, each in found {
    invariant every done in found[..at] {
      if owners.has((done.placed.spot, done.placed.link.target[..])) {
        in_passages.size > 0
      } else {
        on_words.has(done)
      }
    }

    match owners.get((each.placed.spot, each.placed.link.target[..])) {
      some(text) => in_passages.get_or_insert(text, Set()).add(key_of(each.placed))
      none => on_words.push(each)
    }
  }

  (on_words, in_passages.map((text, keys) => text + keys.map(key => " <{key.2}>").join("")))
}

// The passage of each link that has one. Where a word repeats a link, the last of them decides.
fn passages_of(links: [Placed]) -> Map<(Spot, Str), Str> {
  claim every key: (Spot, Str) { result.has(key) == is_in_passage(key.0, key.1, links) }

  var owners = Map<(Spot, Str), Str>()
  for each in links {
    key = (each.spot, each.link.target[..])
    if each.passage is some(text) { owners[key] = text } else { _ = owners.swap_remove(key) }
  }

  owners
}

fn distinct_links(found: [Changed]) -> List<Link> {
  links.distinct(found.map(each => Link { ..each.placed.link, at: each.placed.spot.at }))
}

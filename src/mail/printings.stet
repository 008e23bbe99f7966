// Compares the links of two voices that have passages, which needn't stand in the same places.
import ./body { Voice }
import ./links { Link }

// One appearance of a passage, `at` an offset in its voice's wording. Its `links` stand in its own
// wording, whose last word ends at `end`. Those `below` it come before the voice's next word.
pub data Printing { text: Text, at: Size, end: Size, links: List<Link>, below: List<Link> = [] }

pub fn Printing.has_links(self) -> Bool { not @links.is_empty() or not @below.is_empty() }

// Each link that `quoted` has changed, with its passage if it's in one. There are none unless some
// passage has a link.
pub fn changed_links(quoted: Voice, original: Voice) -> List<(Link, Str?)> {
  from quoted

  if not has_links(quoted) and not has_links(original) { return [] }

  // Each printing is given offsets past the end of the wording, which it shares with its partner.
  var starts: List<Size> = [quoted.wording.spaced.size]
  for end in original.printings.map(each => each.end) + quoted.printings.map(each => each.end) {
    starts.push(starts[starts.size - 1] + end + 1)
  }

  partners = partners_of(quoted.printings, original.printings)
  taken = Set.of(partners)
  var before = List<Link>(), on_words = copy original.links
  for (link, _, is_on_word) in placed(original, at => (starts[at], taken.has(at))) {
    if is_on_word { on_words.push(link) } else { before.push(link) }
  }

  var after = copy quoted.links, owners = Map<(Size, Text), Size?>()
  for (link, owner, _) in placed(quoted, at => {
    (starts[partners[at] else (original.printings.size + at)], partners[at] is not none)
  }) {
    after.push(link)
    owners[(link.at, link.target)] = owner
  }

  before.append(links.carried(on_words, original.wording, quoted.wording))
  before.sort_by_int(link => link.at)
  after.sort_by_int(link => link.at)
  links.changed(before, after).map(link => {
    owner = owners.get((link.at, link.target)) else none
    (link, owner.map(at => quoted.printings[at].text[..]))
  })
}

fn has_links(voice: Voice) -> Bool { voice.printings.any(printing => printing.has_links()) }

// Which of the original's each one is. That's one in the same place, or else the first that's left.
fn partners_of(quoted: [Printing], original: [Printing]) -> List<Size?> {
  var partners: List<Size?> = List.filled(quoted.size, none)
  for is_by_place in [true, false] {
    taken = Set.of(partners)
    var free = Map<(Text, Size), List<Size>>()
    for at, printing in reverse original {
      if not taken.has(at) { free.get_or_insert(printing.key(is_by_place), []).push(at) }
    }

    for at, printing in quoted {
      if partners[at] is none {
        partners[at] = free.get_or_insert(printing.key(is_by_place), []).pop()
      }
    }
  }

  partners
}

fn Printing.key(self, is_by_place: Bool) -> (Text, Size) {
  (@text, if is_by_place { @at } else { 0 })
}

// The links in and below a voice's passages, each with the printing that it's shown with, and
// whether it's on one of the voice's own words. `slot_of` gives where a printing's offsets start,
// and whether it has a partner.
//
// Wrapping may put a link on the next line, so one that begins a passage or follows it is on the
// word before. That isn't a word of a passage that the other voice lacks.
fn placed(voice: Voice, slot_of: fn(Size) -> (Size, Bool)) -> List<(Link, Size?, Bool)> {
  var found = List<(Link, Size?, Bool)>(), last_word: Size = 0, last_owner: Size? = none
  for at, printing in voice.printings {
    if voice.printings.get(at - 1)?.at != printing.at {
      (last_word, last_owner) = (printing.at, none)
    }

    (start, has_partner) = slot_of(at)
    for link in printing.links {
      word = if link.at == 0 { last_word } else { start + link.at }
      found.push((Link { ..link, at: word }, at, link.at == 0 and last_owner is none))
    }

    if has_partner { (last_word, last_owner) = (start + printing.end, at) }
    for link in printing.below {
      found.push((Link { ..link, at: last_word }, last_owner, last_owner is none))
    }
  }

  found
}

// Works out which word each link of two voices is on, so that they can be compared. That takes some
// care if they have passages, which needn't stand in the same places.
import ../rules/changed_links { passage_links, placed_links, word_above }
import ./links { Link }
import ./voices { Voice }

// One appearance of a passage, `at` an offset in its voice's wording. Its `links` stand in its own
// wording, whose last word ends at `end`. Those `below` it come before the voice's next word.
pub data Printing { text: Text, at: Size, end: Size, links: List<Link>, below: List<Link> = [] }

pub fn Printing.has_links(self) -> Bool { not @links.is_empty() or not @below.is_empty() }

// Where a word ends: in the printing with that number, or in its voice's own wording if that's 0.
pub data Spot { printing: Size = 0, at: Size }

pub fn Spot.is_own_word(self) -> Bool { @printing == 0 }

// A link and its word. If it has a `passage`, a change to it is shown as a change to that.
pub data Placed { link: read Link, spot: Spot, passage: Str? = none }

// A printing has the same number as its partner in the other voice, if it has one.
pub data Pairing { number: Size, has_partner: Bool }

// Returns one for each printing of the original, and one for each of the quotation.
pub fn pair(original: [Printing], quoted: [Printing]) -> (List<Pairing>, List<Pairing>) {
  // Partners make no difference unless there's a link to place.
  partners: List<Size?> = if original.any(each => each.has_links())
      or quoted.any(each => each.has_links()) {
    partners_of(quoted, original)
  } else {
    List.filled(quoted.size, none)
  }

  var originals =
    List.filled_by(original.size, at => Pairing { number: at + 1, has_partner: false })
  var quotations = List<Pairing>()
  for at, partner in partners {
    if partner is some(found) {
      originals[found].has_partner = true
      quotations.push(originals[found])
    } else {
      quotations.push(Pairing { number: original.size + at + 1, has_partner: false })
    }
  }

  (originals, quotations)
}

// Which of the original's each one is. That's one in the same place, or else the first that's left.
fn partners_of(quoted: [Printing], original: [Printing]) -> List<Size?> {
  var partners: List<Size?> = List.filled(quoted.size, none)
  for is_by_place in [true, false] {
    taken = Set.of(partners)
    var free = Map<(Text, Size), List<Size>>()
    for at, printing in reverse original {
      if not taken.has(at) { free.get_or_insert(printing.key(is_by_place), []).push(at) }
    }

    for at, printing in quoted {
      if partners[at] is none {
        partners[at] = free.get_or_insert(printing.key(is_by_place), []).pop()
      }
    }
  }

  partners
}

fn Printing.key(self, is_by_place: Bool) -> (Text, Size) {
  (@text, if is_by_place { @at } else { 0 })
}

// Places links that are outside any passage.
pub fn on_own_words(links: [Link]) -> List<Placed> {
  links.map(link => Placed { link, spot: Spot { at: link.at } })
}

// Places all of the voice's links. Wrapping may put one on the next line, so one that begins a
// passage or follows it is on the word before. That isn't a word of a passage that has no partner.
pub fn place_links(voice: Voice, pairings: [Pairing]) -> List<Placed> {
  from voice
  claim result == placed_links(voice, pairings)

  var placed = on_own_words(voice.links), last_word = Spot { at: 0 }, last_passage: Str? = none
  for at, printing in voice.printings {
    invariant if at > 0 {
      (last_word, last_passage)
        == word_above(voice.printings[at - 1].at, voice.printings[..at], pairings)
    }

    if voice.printings.get(at - 1)?.at != printing.at {
      (last_word, last_passage) = (Spot { at: printing.at }, none)
    }

    Pairing { number, has_partner } = pairings[at]
    placed.append(printing.links.map(link => Placed {
      link,
      spot: if link.at == 0 { last_word } else { Spot { printing: number, at: link.at } },
      passage: printing.text,
    }))

    if has_partner {
      (last_word, last_passage) = (Spot { printing: number, at: printing.end }, printing.text)
    }

    placed.append(printing.below.map(link => Placed {
      link,
      spot: last_word,
      passage: last_passage,
    }))
  }

  placed
}

// Rule 2 on links: what it means for a quotation with its original's words to have changed one.
import ../mail/printings { Pairing, Placed, Printing, Spot }
import ../mail/voices { Voice }

// Whether a link that has been replaced, swapped or moved stands outside the quotation's passages.
pub spec fn has_any_outside_passages(original: Voice, quoted: Voice) -> Bool {
  (before, after) = links_of(original, quoted)
  any new in after {
    is_changed(new, before, after) and not is_in_passage(new.spot, new.link.target, after)
  }
}

// Whether such a link is one of its passages'.
pub spec fn has_any_in_passages(original: Voice, quoted: Voice) -> Bool {
  (before, after) = links_of(original, quoted)
  any new in after {
    is_changed(new, before, after) and is_in_passage(new.spot, new.link.target, after)
  }
}

spec fn links_of(original: Voice, quoted: Voice) -> ([Placed], [Placed]) {
  pairings = printings.pair(original.printings, quoted.printings)
  (placed_links(original, pairings.0), placed_links(quoted, pairings.1))
}

// Whether it's on a word that has lost another link, or has left another place for this one. That
// doesn't count if both only repeat an address.
pub spec fn is_changed(new: Placed, before: [Placed], after: [Placed]) -> Bool {
  not is_among(new, before) and any gone in before {
    not is_among(gone, after)
      and (new.spot == gone.spot or new.link.target == gone.link.target)
      and not (gone.link.is_echo and new.link.is_echo)
  }
}

pub spec fn is_among(one: Placed, links: [Placed]) -> Bool {
  any each in links {
    each.spot == one.spot
      and each.link.inset == one.link.inset
      and each.link.target == one.link.target
  }
}

// Whether the link with that word and target is a passage's. If it's repeated, the last decides.
pub spec fn is_in_passage(spot: Spot, target: Str, links: [Placed]) -> Bool {
  last = links.last() else return false
  if last.spot == spot and last.link.target == target { return last.passage is not none }
  is_in_passage(spot, target, links[..links.size - 1])
}

// Each of the voice's links, with the word that it's on.
pub spec fn placed_links(voice: Voice, pairings: [Pairing]) -> [Placed] {
  voice.links.map(link => Placed { link, spot: Spot { at: link.at } })
    + passage_links(voice.printings, pairings)
}

// A link that begins a passage is the passage's, but is on the word before it. One below a passage
// goes with the last word above it.
pub spec fn passage_links(all: [Printing], pairings: [Pairing]) -> [Placed] {
  claim result.size == 0 or any each in all { each.links.size > 0 or each.below.size > 0 }

  last = all.last() else return []
  earlier = all[..all.size - 1]
  number = pairings.get(earlier.size)?.number else 0
  (word_before, _) = word_above(last.at, earlier, pairings)
  (last_word, last_passage) = word_above(last.at, all, pairings)
  passage_links(earlier, pairings)
    + last.links.map(link => Placed {
      link,
      spot: if link.at == 0 { word_before } else { Spot { printing: number, at: link.at } },
      passage: last.text,
    })
    + last.below.map(link => Placed { link, spot: last_word, passage: last_passage })
}

// The last word by that offset in a voice's wording, and its passage, if it's in one of those
// `above`. A passage doesn't count unless the other voice has it too.
pub spec fn word_above(at: Size, above: [Printing], pairings: [Pairing]) -> (Spot, Str?) {
  last = above.last() else return (Spot { at }, none)
  if last.at != at { return (Spot { at }, none) }
  if pairings.get(above.size - 1) is some(pairing) and pairing.has_partner {
    (Spot { printing: pairing.number, at: last.end }, last.text)
  } else {
    word_above(at, above[..above.size - 1], pairings)
  }
}

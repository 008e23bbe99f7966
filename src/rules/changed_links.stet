// Rule 2 on links: what it means for a quotation with its original's words to have changed one.
import ../mail/printings { Pairing, Placed, Printing, Spot }
import ../mail/voices { Voice }

// Whether some link has been replaced, swapped or moved, in a passage or outside one.
pub spec fn has_any(original: Voice, quoted: Voice) -> Bool {
  spec pairings = printings.pair(original.printings, quoted.printings)
  spec before = placed_links(original, pairings.0)
  spec after = placed_links(quoted, pairings.1)
  any new in after { is_changed(new, before, after) }
}

// Whether such a link now stands outside the quotation's passages.
pub spec fn has_any_outside_passages(original: Voice, quoted: Voice) -> Bool {
  spec pairings = printings.pair(original.printings, quoted.printings)
  spec before = placed_links(original, pairings.0)
  spec after = placed_links(quoted, pairings.1)
  any new in after {
    is_changed(new, before, after) and is_outside_passages(new, after)
  }
}

// Whether it's on a word that has lost another link, or has left another place for this one. That
// doesn't count if both only repeat an address.
pub spec fn is_changed(new: Placed, before: [Placed], after: [Placed]) -> Bool {
  not is_among(new, before) and any gone in before {
    not is_among(gone, after)
      and (new.spot == gone.spot or new.link.target == gone.link.target)
      and not (gone.link.is_echo and new.link.is_echo)
  }
}

pub spec fn is_among(one: Placed, links: [Placed]) -> Bool {
  any each in links {
    each.spot == one.spot
      and each.link.inset == one.link.inset
      and each.link.target == one.link.target
  }
}

// Whether it's no passage's, and no passage repeats it on the same word.
pub spec fn is_outside_passages(one: Placed, links: [Placed]) -> Bool {
  every each in links {
    if each.spot == one.spot and each.link.target == one.link.target { each.passage is none }
  }
}

// Each of the voice's links, with the word that it's on.
pub spec fn placed_links(voice: Voice, pairings: [Pairing]) -> [Placed] {
  voice.links.map(link => Placed { link, spot: Spot { at: link.at } })
    + passage_links(voice.printings, pairings)
}

// A link that begins a passage is the passage's, but is on the word before it. One below a passage
// goes with the last word above it.
pub spec fn passage_links(all: [Printing], pairings: [Pairing]) -> [Placed] {
  claim result.size == 0 or any each in all { each.links.size > 0 or each.below.size > 0 }

  last = all.last() else return []
  earlier = all[..all.size - 1]
  number = pairings.get(earlier.size)?.number else 0
  (word_before, _) = word_above(last.at, earlier, pairings)
  (last_word, last_passage) = word_above(last.at, all, pairings)
  passage_links(earlier, pairings)
    + last.links.map(link => Placed {
      link,
      spot: if link.at == 0 { word_before } else { Spot { printing: number, at: link.at } },
      passage: last.text,
    })
    + last.below.map(link => Placed { link, spot: last_word, passage: last_passage })
}

// The last word by that offset in a voice's wording, and its passage, if it's in one of those
// `above`. A passage doesn't count unless the other voice has it too.
pub spec fn word_above(at: Size, above: [Printing], pairings: [Pairing]) -> (Spot, Str?) {
  last = above.last() else return (Spot { at }, none)
  if last.at != at { return (Spot { at }, none) }
  if pairings.get(above.size - 1) is some(pairing) and pairing.has_partner {
    (Spot { printing: pairing.number, at: last.end }, last.text)
  } else {
    word_above(at, above[..above.size - 1], pairings)
  }
}

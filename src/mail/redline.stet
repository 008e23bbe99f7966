// Prepares a message and a quotation of it for showing what has changed, word by word.
import ./links { Link, Linked }
import ./relinking
import ./wording { Spelling }

// The two texts, with just the links that have been changed between them as words.
pub fn with_changed_links(one: Linked, other: Linked) -> (Spelling, Spelling) {
  (gone, new) = (relinking.between_texts(other, one), relinking.between_texts(one, other))
  (put_back(one, gone), put_back(other, new))
}

// The text, with each of these of its links as words, once.
fn put_back(text: Linked, shown: [Link]) -> Spelling {
  var seen = Set<Link>(), pieces = List<(Size, Text)>()
  for link in shown {
    space = if link.is_spaced { " " } else { "" }
    if seen.add(link.plain()) {
      pieces.push((link.at - link.inset, "{space}<{link.target}>"))
    }
  }

  Spelling(text.text).with_added(pieces)
}

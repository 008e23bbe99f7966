// Prepares a message and a quotation of it for showing what has changed, word by word.
import ./body_lines { without_marks }
import ./links { Link, Linked }
import ./older_builds
import ./relinking
import ./signs { read_both, Signs, Worded }
import ./wording { Spelling, Wording }

// A text without the marks that begin its lines, and its words and links.
type Reading { text: Text, linked: Frozen<Linked> }

Reading is Worded {
  fn as_wording(self) -> read Wording { @linked.wording }
}

fn Reading.new(marked: Str, known: Signs) -> Reading {
  text = without_marks(marked, known)
  Reading { linked: Frozen.of(links.read(text)), text }
}

// A message's text, which is read once for all of its differences, unless they have signs.
pub type Original { text: Str, plain: Reading }

pub fn Original.new(text: Str) -> Original { Original { text, plain: Reading(text, Signs()) } }

// The original and a quotation, as their changes show them. They `must_differ` if there's nothing
// but their texts to make the quotation a difference.
pub fn Original.beside(self, quotation: Str, must_differ: Bool) -> (Spelling, Spelling) {
  // Signs are put back even if the two read the same without them.
  (own, quoted) = read_both(
    known => (
      if known.is_empty() { copy @plain } else { Reading(@text, known) },
      Reading(quotation, known),
    ),
    agree: (_, _) => false,
  )

  (before, after) = with_changed_links(own.linked, quoted.linked)
  if not must_differ or before.wording() != after.wording() { return (before, after) }
  if older_builds.as_compared(own.text, @plain.linked, quotation) is some(older) {
    return with_changed_links(older.0, older.1)
  }

  // The link that's been changed is a passage's or another copy's, so show every link as a word.
  (Spelling(own.text), Spelling(quoted.text))
}

// The two texts, with just the links that have been changed between them as words.
fn with_changed_links(one: Linked, other: Linked) -> (Spelling, Spelling) {
  (gone, new) = (relinking.between_texts(other, one), relinking.between_texts(one, other))
  (put_back(one, gone), put_back(other, new))
}

// The text, with each of these of its links as words, once.
fn put_back(text: Linked, shown: [Link]) -> Spelling {
  var seen = Set<Link>(), pieces = List<(Size, Text)>()
  for link in shown {
    space = if link.is_spaced { " " } else { "" }
    if seen.add(link.plain()) {
      pieces.push((link.at - link.inset, "{space}<{link.target}>"))
    }
  }

  Spelling(text.text).with_added(pieces)
}

// The pieces that a body is kept in, in the order written.
import ./links { Link, Unlinked }
import ./wording { characters, Wording }

// A heading introduces its voice. A passage is text, but isn't compared.
pub type Role = words | heading | passage(declared: Text)

// Lines in a row from one voice, without their quote marks, or else those of one passage. It has
// `unlinked` if it has links. Marked lines keep their `words` too, since each voice around them
// reads them again.
pub data Block {
  voice: Size,
  role: Role,
  text: Text,
  unlinked: Frozen<Unlinked>? = none,
  words: Wording? = none,
}

pub fn Block.compared(self) -> Str {
  if @unlinked is some(found) { found.text } else { @text }
}

pub spec fn Block.has_own_words(self) -> Bool {
  if @words is some(own) { characters(own.spaced) == characters(@text) }
}

// Adds its words, and returns its links as they stand among them.
pub fn Block.add_to(self, edit words: Wording) -> List<Link> {
  proved require @has_own_words()
  claim characters(words.spaced) == characters((old words).spaced) + characters(@compared())

  if @unlinked is some(found) { return found.add_to(edit words) }
  if @words is some(own) { words.add(own) } else { words.add_text(@text) }
  []
}

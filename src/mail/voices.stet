// What one writer says in a body, whether that's its own writer or one whom it quotes.
import ./blocks { Block }
import ./decoding { Ids }
import ./header { Header }
import ./identity
import ./links { Link }
import ./printings { Printing }
import ./relinking
import ./wording { characters, Wording }

// `wording` is what this voice says itself, without its heading, its `links`, its `passages` or
// what it quotes in turn.
pub data Voice {
  quoted_by: Size?,
  is_marked_lines: Bool = false,  // It has marks, but no heading.
  header: Header = Header {},
  topic: Wording? = none,  // The subject that its heading prints, without marks such as "Re:".
  wording: Wording = Wording(""),
  links: List<Link> = [],
  passages: List<Text> = [],
  printings: List<Printing> = [],  // Where its passages stand, with their links.
  attached: Ids? = none,           // It has these if it's an attached message.
  // How much the voices that it quotes directly say, unless they're attached.
  quoted_size: Int = 0,
  answers: List<Answer> = [],
}

pub fn Voice.set_header(edit self, take printed: Header) {
  @topic = if Wording(printed.subject).is_empty() {
    none
  } else {
    identity.topic_of(printed.subject).0
  }

  @header = printed
  @is_marked_lines = false
}

// The voice that counts it among its marked lines, if any does.
pub fn Voice.marked_in(self) -> Size? {
  if @is_marked_lines { @quoted_by } else { none }
}

pub fn Voice.has_text(self) -> Bool {
  not (@wording.is_empty() and @links.is_empty() and @passages.is_empty())
}

// Where a voice goes on below a quotation: how much it has said by then, and how much it has
// quoted. Both count the bytes of wordings, so wrapping doesn't change them.
pub data Answer { said: Int, quoted: Int }

// Whether the two have the same words and quote as much, but take turns with it differently.
pub fn Voice.rearranges(self, original: Voice) -> Bool {
  @answers != original.answers
    and @quoted_size == original.quoted_size
    and @wording == original.wording
}

// Whether it has other words than the original, or has moved an answer or changed a link of theirs.
pub fn Voice.misquotes(self, original: Voice) -> Bool {
  @wording != original.wording
    or @rearranges(original)
    or not relinking.between(original, self).on_words.is_empty()
}

// Those that come right after a passage go with it.
fn Voice.add_links(edit self, take found: List<Link>) {
  if edit @printings.last() is some(last) {
    later = found.split_off(found.partition_point(link => link.at == last.at))
    last.below.append(replace(edit found, later))
  }

  @links.append(found)
}

pub fn Voice.has_links(self) -> Bool {
  not @links.is_empty() or @printings.any(printing => printing.has_links())
}

// Its own, and those of its passages.
pub fn Voice.all_links(self) -> List<Link> {
  @links + @printings.flat_map(printing => printing.links + printing.below)
}

// Whether a link begins a passage or follows one, so that the word that it's on takes working out.
pub fn Voice.has_link_at_edge(self) -> Bool {
  @printings.any(each => each.links.first()?.at == 0 or not each.below.is_empty())
}

pub fn Voice.say(edit self, block: Block) {
  proved require block.has_own_words()
  claim @passages == old @passages
  claim characters(@wording.spaced)
    == characters(old @wording.spaced) + characters(block.compared())

  said = @wording.spaced.size
  @add_links(block.add_to(edit @wording))
  if @quoted_size > (@answers.last()?.quoted else 0) and not block.compared().is_blank() {
    @answers.push(Answer { said, quoted: @quoted_size })
  }
}

// Returns the block's words.
pub fn Voice.add_printing(edit self, declared: Str, block: Block) -> Wording {
  proved require block.has_own_words()
  claim @wording == old @wording and @passages == old @passages
  claim characters(result.spaced) == characters(block.compared())

  var words = Wording("")
  found = block.add_to(edit words)
  (at, end) = (@wording.spaced.size - 1, words.spaced.size - 1)
  @printings.push(Printing { text: declared, at, end, links: found })
  words
}

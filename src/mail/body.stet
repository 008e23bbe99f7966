// A message's body, as voices: its writer's, and one for each message that it quotes or attaches.
part marked, proofs/body

import ./blocks { Block }
import ./body_lines { unmarked_wording }
import ./decoding { Attached, characters_with }
import ./html_links
import ./links { Link }
import ./outlines { Outline }
import ./passages { Passages }
import ./signs { behind_marks, read_both, Signs }
import ./splitter
import ./voices { Voice }
import ./wording { appears_in_order, characters, characters_join, is_written, Wording }

// The first voice is the writer's. Each is followed by the voices that it quotes, at any depth.
pub type Body {
  pub readonly voices: List<Voice>,
  blocks: List<Block> = [],
  scopes: List<Scope> = [],
  html_targets: Set<Text>,
}
  claim every block in @blocks { block.voice < @voices.size and block.has_own_words() }
  claim every block in @blocks {
    appears_in_order(characters(block.compared()), characters(block.text))
  }
  claim every at, voice in @voices { characters(voice.wording.spaced) == said_by(at, @blocks) }
  claim every block in @blocks {
    if block.role is :passage(declared) {
      @voices[block.voice].passages.has(declared)
        and characters(block.compared()) == characters(unmarked_wording(declared).spaced)
    }
  }

pub fn Body.new(
  text: Str,
  attached: [Attached] = [],
  declared: Passages = Passages(),
  html_targets: Set<Text> = Set(),
) -> Body {
  claim result.characters() == characters_with(text, attached)

  (voices, blocks) = splitter.split(text, attached, declared)
  var body = Body { voices, html_targets }
  for block in take blocks { body.add_block(block) }
  body.scopes = scopes_of(body.voices, body.blocks)
  body
}

fn Body.add_block(edit self, take block: Block) {
  require block.voice < @voices.size
  claim @characters() == (old self).characters() + characters((old block).text)

  proof wording.grows_in_order([], [], characters(block.text))
  block.unlinked = html_links.found_in(block.text, @html_targets).map(found => Frozen.of(found))
  block.words = if @voices[block.voice].is_marked_lines { Wording(block.text) } else { none }
  if block.role is :passage(declared) {
    edit speaker = @voices[block.voice]
    speaker.passages.push_unique(declared)

    // The body's claim rests on this check, and not on the search.
    if speaker.add_printing(declared, block) != unmarked_wording(declared) {
      panic("a match has its pattern's words")
    }
  }

  if block.role is :words { add_words(edit @voices, block) }
  @blocks.push(block)
}

// Gives the block's voice its words, and notes where they stand among the other voices.
fn add_words(edit voices: List<Voice>, block: Block) {
  proved require block.has_own_words()
  claim voices.size == (old voices).size
  claim every at, voice in voices {
    spec was = (old voices)[at]
    voice.passages == was.passages
      and characters(voice.wording.spaced)
        == characters(was.wording.spaced)
          + if at == block.voice { characters(block.compared()) } else { [] }
  }

  edit speaker = voices[block.voice]
  said = speaker.wording.spaced.size
  speaker.say(block)
  added = speaker.wording.spaced.size - said
  if speaker.quoted_by is some(quoter) and speaker.attached is none {
    voices[quoter].quoted_size += added
  }
}

spec fn said_by(voice: Int, blocks: [Block]) -> [Int] {
  blocks.flat_map(block => if block.voice == voice and block.role is :words {
    characters(block.compared())
  } else {
    []
  })
}

// The characters of a voice's wording, with those of its links among them.
pub spec fn Body.own_written(self, voice: Int) -> [Int] { written_in(voice, @blocks) }

spec fn written_in(voice: Int, blocks: [Block]) -> [Int] {
  blocks.flat_map(block => if block.voice == voice and block.role is :words {
    characters(block.text)
  } else {
    []
  })
}

pub spec fn Body.characters(self) -> [Int] { @blocks.flat_map(block => characters(block.text)) }

// The same, apart from its passages and links.
pub spec fn Body.compared_characters(self) -> [Int] { compared_in(@blocks) }

spec fn compared_in(blocks: [Block]) -> [Int] {
  blocks.flat_map(block => if block.role is :passage(_) {
    []
  } else {
    characters(block.compared())
  })
}

pub spec fn Body.has_passage(self, text: Text) -> Bool {
  any block in @blocks { block.role is :passage(declared) and declared == text }
}

// The passages of all its voices.
pub fn Body.passages(self) -> Set<Text> {
  claim every text: Text { result.has(text) == @has_passage(text) }

  var found = Set<Text>()
  for block in @blocks {
    if block.role is :passage(declared) { found.add(declared) }
  }

  found
}

pub spec fn Body.has_link(self, target: Text) -> Bool {
  any block in @blocks {
    any link in links_of(block) { link.target == target }
  }
}

pub spec fn Body.has_own_link(self, target: Text) -> Bool {
  any block in @blocks { says_more(target, links_of(block)) }
}

spec fn says_more(target: Text, found: [Link]) -> Bool {
  any link in found { link.target == target and not link.is_echo }
}

spec fn links_of(block: Block) -> [Link] {
  if block.unlinked is some(found) { found.links } else { [] }
}

// The target of each of its links, in any voice, heading or passage, and whether one that has it
// says more than the words before it.
pub fn Body.targets(self) -> Map<Text, Bool> {
  claim every target: Text { result.has(target) == @has_link(target) }
  claim every target: Text { (result.get(target) == true) == @has_own_link(target) }

  var targets = Map<Text, Bool>()
  for at, block in @blocks {
    invariant every target: Text {
      (targets.get(target) == true)
        == any done in @blocks[..at] { says_more(target, links_of(done)) }
    }

    if block.unlinked is some(found) { add_targets(edit targets, found.links) }
  }

  targets
}

fn add_targets(edit targets: Map<Text, Bool>, found: [Link]) {
  claim every target: Text {
    targets.has(target)
      == ((old targets).has(target) or any link in found { link.target == target })
  }

  claim every target: Text {
    (targets.get(target) == true) == ((old targets).get(target) == true or says_more(target, found))
  }

  for link in found {
    targets[link.target] = not link.is_echo or targets.get(link.target) == true
  }
}

// The text of one voice, with its links, and with a blank line wherever another interrupts it.
pub fn Body.own_text(self, voice: Size) -> Text {
  require voice < @voices.size
  claim characters(result) == @own_written(voice)

  var text = ""
  for block in @blocks {
    if block.voice != voice or block.role is not :words { continue }
    piece = block.text.trim()
    proof piece_is_added(text, block.text)
    if not text.is_empty() and not piece.is_empty() { text.add("\n\n") }
    text.add(piece)
  }

  text
}

// The text of one voice, with what it quotes directly in its place, behind > marks.
pub fn Body.exchange_of(self, voice: Size) -> Text {
  var text = ""
  for block in @blocks {
    if block.voice == voice and block.role is :words {
      text.add(block.text)
    } else if @voices[block.voice].quoted_by == voice and block.role is not :passage(_) {
      for line in block.text.lines() { text.add("> {line}\n") }
    }
  }

  text.trim()
}

// The whole body, with all that it quotes, but without its passages and links.
pub fn Body.wording(self, signs: Signs = Signs()) -> Wording {
  claim characters(result.spaced) == @compared_characters()

  var all = Wording("")
  for at, block in @blocks {
    invariant characters(all.spaced) == compared_in(@blocks[..at])

    if block.role is not :passage(_) { @add_signed(edit all, block, 0, signs) }
  }

  all
}

// Adds the block's words as that voice has them, with any of its marks that are signs.
fn Body.add_signed(self, edit all: Wording, block: Block, voice: Size, signs: Signs) {
  claim characters(all.spaced) == characters((old all).spaced) + characters(block.compared())

  if signs.is_empty() {
    all.add_text(block.compared())
  } else {
    all.add_text(signs.restore(block.compared(), @spare_marks(block, voice), all))
  }
}

// The headings that have links, with those as words.
pub fn Body.linked_headings(self) -> Wording {
  var all = Wording("")
  for block in @blocks {
    if block.role is :heading and block.unlinked is not none { all.add_text(block.text) }
  }

  all
}

// The body of the message that a voice wrote: its words and all that it quotes, with their
// headings but no passages or links, in the order written. This may stop early once it has `enough`
// bytes.
pub fn Body.wording_from(
  self,
  voice: Size,
  enough: Int = Int.max_value(),
  signs: Signs = Signs(),
) -> Wording {
  claim appears_in_order(characters(result.spaced), @characters())

  var end = voice + 1, all = Wording("")
  while @voices.get(end)?.quoted_by is some(quoter) and quoter >= voice { end += 1 }
  for at, block in @blocks {
    spec passed = @blocks[..at].flat_map(done => characters(done.text))
    proof wording.grows_in_order(characters(all.spaced), passed, characters(block.text))
    proof wording.both_grow_in_order(
      characters(all.spaced),
      passed,
      characters(block.compared()),
      characters(block.text),
    )
    if all.spaced.size >= enough { break }

    is_left_out = block.role is :passage(_) or block.voice == voice and block.role is :heading
    if voice <= block.voice < end and not is_left_out { @add_signed(edit all, block, voice, signs) }
  }

  all
}

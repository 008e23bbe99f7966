// Splits a message's body into voices: its writer's, and one for each message that it quotes or
// attaches.
part marked, proofs/body

import xxh
import ./decoding { Attached, characters_with, Ids }
import ./header { ends_sentence, full_line_bytes, Header, starts_in_lower_case }
import ./html_links
import ./identity
import ./links { Link, Unlinked }
import ./passages { Passage, Passages }
import ./printings { Printing }
import ./relinking
import ./signs { behind_marks, Signs }
import ./wording { appears_in_order, characters, characters_join, is_written, Wording }

// `wording` is what this voice says itself, without its heading, its `links`, its `passages` or
// what it quotes in turn.
pub data Voice {
  quoted_by: Size?,
  is_bare: Bool = false,  // It has marks, but no heading.
  header: Header = Header {},
  topic: Wording? = none,  // The subject that its heading prints, without marks such as "Re:".
  wording: Wording = Wording(""),
  links: List<Link> = [],
  passages: List<Text> = [],
  printings: List<Printing> = [],  // Where its passages stand, with their links.
  attached: Ids? = none,           // It has these if it's an attached message.
  // How much the voices that it quotes directly say, unless they're attached.
  quoted_size: Int = 0,
  answers: List<Answer> = [],
}

fn Voice.set_header(edit self, take printed: Header) {
  @topic = if Wording(printed.subject).is_empty() {
    none
  } else {
    identity.topic_of(printed.subject).0
  }

  @header = printed
  @is_bare = false
}

// The voice that it counts as part of, if it's bare.
fn Voice.part_of(self) -> Size? {
  if @is_bare { @quoted_by } else { none }
}

pub fn Voice.has_text(self) -> Bool {
  not (@wording.is_empty() and @links.is_empty() and @passages.is_empty())
}

// Where a voice goes on below a quotation: how much it has said by then, and how much it has
// quoted. Both count the bytes of wordings, so wrapping doesn't change them.
pub data Answer { said: Int, quoted: Int }

// Whether the two have the same words and quote as much, but take turns with it differently.
pub fn Voice.rearranges(self, original: Voice) -> Bool {
  @answers != original.answers
    and @quoted_size == original.quoted_size
    and @wording == original.wording
}

// Whether it has other words than the original, or has moved an answer or changed a link of theirs.
pub fn Voice.misquotes(self, original: Voice) -> Bool {
  @wording != original.wording
    or @rearranges(original)
    or not relinking.between(original, self).on_words.is_empty()
}

// Those that come right after a passage go with it.
fn Voice.add_links(edit self, take found: List<Link>) {
  if edit @printings.last() is some(last) {
    later = found.split_off(found.partition_point(link => link.at == last.at))
    last.below.append(replace(edit found, later))
  }

  @links.append(found)
}

pub fn Voice.has_links(self) -> Bool {
  not @links.is_empty() or @printings.any(printing => printing.has_links())
}

// Its own, and those of its passages.
pub fn Voice.all_links(self) -> List<Link> {
  @links + @printings.flat_map(printing => printing.links + printing.below)
}

// Whether a link begins a passage or follows one, so that the word that it's on takes working out.
pub fn Voice.has_link_at_edge(self) -> Bool {
  @printings.any(each => each.links.first()?.at == 0 or not each.below.is_empty())
}

// A heading introduces its voice. A passage is text, but isn't compared.
type Role = words | heading | passage(declared: Text)

// Lines in a row from one voice, without their quote marks, or else those of one passage. It has
// `unlinked` if it has links. A bare voice's has its `words` too, for each voice around it.
data Block {
  voice: Size,
  role: Role,
  text: Text,
  unlinked: Frozen<Unlinked>? = none,
  words: Wording? = none,
}

fn Block.compared(self) -> Str {
  if @unlinked is some(found) { found.text } else { @text }
}

spec fn Block.has_own_words(self) -> Bool {
  if @words is some(own) { characters(own.spaced) == characters(@text) }
}

// Adds its words, and returns its links as they stand among them.
fn Block.add_to(self, edit words: Wording) -> List<Link> {
  proved require @has_own_words()
  claim characters(words.spaced) == characters((old words).spaced) + characters(@compared())

  if @unlinked is some(found) { return found.add_to(edit words) }
  if @words is some(own) { words.add(own) } else { words.add_text(@text) }
  []
}

// The first voice is the writer's. Each is followed by the voices that it quotes, at any depth.
pub type Body {
  pub readonly voices: List<Voice>,
  blocks: List<Block> = [],
  scopes: List<Scope> = [],
  html_targets: Set<Text>,
}
  claim every block in @blocks { block.voice < @voices.size and block.has_own_words() }
  claim every block in @blocks {
    appears_in_order(characters(block.compared()), characters(block.text))
  }
  claim every at, voice in @voices { characters(voice.wording.spaced) == said_by(at, @blocks) }
  claim every block in @blocks {
    if block.role is :passage(declared) {
      @voices[block.voice].passages.has(declared)
        and characters(block.compared()) == characters(unmarked_wording(declared).spaced)
    }
  }

spec fn said_by(voice: Int, blocks: [Block]) -> [Int] {
  blocks.flat_map(block => if block.voice == voice and block.role is :words {
    characters(block.compared())
  } else {
    []
  })
}

// The characters of a voice's wording, with those of its links among them.
pub spec fn Body.written_by(self, voice: Int) -> [Int] { written_in(voice, @blocks) }

spec fn written_in(voice: Int, blocks: [Block]) -> [Int] {
  blocks.flat_map(block => if block.voice == voice and block.role is :words {
    characters(block.text)
  } else {
    []
  })
}

pub spec fn Body.characters(self) -> [Int] { @blocks.flat_map(block => characters(block.text)) }

// The same, apart from its passages and links.
pub spec fn Body.compared_characters(self) -> [Int] { compared_in(@blocks) }

spec fn compared_in(blocks: [Block]) -> [Int] {
  blocks.flat_map(block => if block.role is :passage(_) {
    []
  } else {
    characters(block.compared())
  })
}

pub spec fn Body.has_passage(self, text: Text) -> Bool {
  any block in @blocks { block.role is :passage(declared) and declared == text }
}

// The passages of all its voices.
pub fn Body.passages(self) -> Set<Text> {
  claim every text: Text { result.has(text) == @has_passage(text) }

  var found = Set<Text>()
  for block in @blocks {
    if block.role is :passage(declared) { found.add(declared) }
  }

  found
}

pub spec fn Body.has_link(self, target: Text) -> Bool {
  any block in @blocks {
    any link in links_of(block) { link.target == target }
  }
}

pub spec fn Body.has_own_link(self, target: Text) -> Bool {
  any block in @blocks { says_more(target, links_of(block)) }
}

spec fn says_more(target: Text, found: [Link]) -> Bool {
  any link in found { link.target == target and not link.is_echo }
}

spec fn links_of(block: Block) -> [Link] {
  if block.unlinked is some(found) { found.links } else { [] }
}

// The target of each of its links, in any voice, heading or passage, and whether one that has it
// says more than the words before it.
pub fn Body.targets(self) -> Map<Text, Bool> {
  claim every target: Text { result.has(target) == @has_link(target) }
  claim every target: Text { (result.get(target) == true) == @has_own_link(target) }

  var targets = Map<Text, Bool>()
  for at, block in @blocks {
    invariant every target: Text {
      (targets.get(target) == true)
        == any done in @blocks[..at] { says_more(target, links_of(done)) }
    }

    if block.unlinked is some(found) { add_targets(edit targets, found.links) }
  }

  targets
}

fn add_targets(edit targets: Map<Text, Bool>, found: [Link]) {
  claim every target: Text {
    targets.has(target)
      == ((old targets).has(target) or any link in found { link.target == target })
  }

  claim every target: Text {
    (targets.get(target) == true) == ((old targets).get(target) == true or says_more(target, found))
  }

  for link in found {
    targets[link.target] = not link.is_echo or targets.get(link.target) == true
  }
}

// The text of one voice, with its links, and with a blank line wherever another interrupts it.
pub fn Body.text_of(self, voice: Size) -> Text {
  require voice < @voices.size
  claim characters(result) == @written_by(voice)

  var text = ""
  for block in @blocks {
    if block.voice != voice or block.role is not :words { continue }
    piece = block.text.trim()
    proof piece_is_added(text, block.text)
    if not text.is_empty() and not piece.is_empty() { text.add("\n\n") }
    text.add(piece)
  }

  text
}

// The text of one voice, with what it quotes directly in its place, behind > marks.
pub fn Body.exchange_of(self, voice: Size) -> Text {
  var text = ""
  for block in @blocks {
    if block.voice == voice and block.role is :words {
      text.add(block.text)
    } else if @voices[block.voice].quoted_by == voice and block.role is not :passage(_) {
      for line in block.text.lines() { text.add("> {line}\n") }
    }
  }

  text.trim()
}

// The whole body, with all that it quotes, but without its passages and links.
pub fn Body.wording(self, signs: Signs = Signs()) -> Wording {
  claim characters(result.spaced) == @compared_characters()

  var all = Wording("")
  for at, block in @blocks {
    invariant characters(all.spaced) == compared_in(@blocks[..at])

    if block.role is not :passage(_) { @add_signed(edit all, block, 0, signs) }
  }

  all
}

// Adds the block's words as that voice has them, with any of its marks that are signs.
fn Body.add_signed(self, edit all: Wording, block: Block, voice: Size, signs: Signs) {
  claim characters(all.spaced) == characters((old all).spaced) + characters(block.compared())

  if signs.is_empty() {
    all.add_text(block.compared())
  } else {
    all.add_text(signs.restore(block.compared(), @spare_marks(block, voice), all))
  }
}

// The headings that have links, with those as words.
pub fn Body.linked_headings(self) -> Wording {
  var all = Wording("")
  for block in @blocks {
    if block.role is :heading and block.unlinked is not none { all.add_text(block.text) }
  }

  all
}

// The body of the message that a voice wrote: its words and all that it quotes, with their
// headings but no passages or links, in the order written. This may stop early once it has `enough`
// bytes.
pub fn Body.wording_from(
  self,
  voice: Size,
  enough: Int = Int.max_value(),
  signs: Signs = Signs(),
) -> Wording {
  claim appears_in_order(characters(result.spaced), @characters())

  var end = voice + 1, all = Wording("")
  while @voices.get(end)?.quoted_by is some(quoter) and quoter >= voice { end += 1 }
  for at, block in @blocks {
    spec passed = @blocks[..at].flat_map(done => characters(done.text))
    proof wording.grows_in_order(characters(all.spaced), passed, characters(block.text))
    proof wording.both_grow_in_order(
      characters(all.spaced),
      passed,
      characters(block.compared()),
      characters(block.text),
    )
    if all.spaced.size >= enough { break }

    is_left_out = block.role is :passage(_) or block.voice == voice and block.role is :heading
    if voice <= block.voice < end and not is_left_out { @add_signed(edit all, block, voice, signs) }
  }

  all
}

// `depth` counts the > marks that were before `text`. A passage's first line `begins` it.
data Line { depth: Size, text: Str, is_passage: Bool = false, begins: read Passage? = none }

spec fn characters_in(lines: [Line]) -> [Int] { lines.flat_map(line => characters(line.text)) }

fn read_line(line: Str) -> Line {
  claim characters(result.text) == characters(line)

  var depth = 0, rest = line
  while rest.trim_start().strip_prefix(">") is some(after) {
    proof mark_is_dropped(rest, after)
    depth += 1
    rest = after.trim_prefix(" ")
  }

  Line { depth, text: rest }
}

// Wrapping a quoted line that's too long leaves its last words on a line with too few marks.
fn is_overflow(above: Line, line: Line, below: Line?) -> Bool {
  if line.depth >= above.depth or line.text.trim().is_empty() { return false }
  (left_above, left) = (links.take_out(above.text), links.take_out(line.text))
  (start, rest) = (left_above.text.trim(), left.text.trim())
  if rest.size > 30 or rest.ends_with(":") { return false }

  // A line is broken early if the link that follows won't fit.
  link_size = if left.links.first() is some(link) and link.at == 0 { link.target.size } else { 0 }
  if 2 * above.depth + above.text.trim().size + link_size < full_line_bytes { return false }
  next = if below is some(quoted) and quoted.depth == above.depth {
    some(quoted.text)
  } else {
    none
  }

  if not ends_sentence(start) { return starts_in_lower_case(rest) or next is not none }
  not ends_sentence(rest) and next is some(text) and starts_in_lower_case(text)
}

fn read_lines(text: Str) -> List<Line> {
  claim characters_in(result) == characters(text)

  var lines = text.split('\n').map(line => read_line(line.trim_suffix("\r")))
  spec parts = text.parts('\n')
  proof lines_have_all(text)
  prove every at, line in lines { characters(line.text) == characters(parts[at]) } by {
    suffix_is_dropped(parts[at])
  }

  for at in 1..lines.size {
    if is_overflow(lines[at - 1], lines[at], lines.get(at + 1)) {
      lines[at].depth = lines[at - 1].depth
    }
  }

  mark_page_breaks(edit lines)
  proof flat_map_same(lines, line => characters(line.text), parts, part => characters(part))
  lines
}

// The blank lines of a page break have no marks. Within a quoted header, this gives them its own.
fn mark_page_breaks(edit lines: List<Line>) {
  claim lines.size == (old lines).size
  claim every at, line in lines { line.text == (old lines)[at].text }

  var above: Size = 0
  for at in 1..lines.size {
    if lines[at].text.is_blank() { continue }
    depth = lines[at].depth
    if at > above + 1 and lines[above].depth == depth and header.is_field(lines[at].text) {
      for blank in above + 1..at { lines[blank].depth = depth }
    }

    above = at
  }
}

// The text's words, without its links or the > marks that begin its lines.
pub fn unmarked_wording(text: Str) -> Wording {
  links.read(read_lines(text).map(line => line.text).join("\n")).wording
}

// All of a passage has as many marks, apart from its blank lines, or it could be made of two
// people's words.
fn mark_passages(take lines: List<Line>, declared: Passages) -> List<Line> {
  claim result.size == (old lines).size
  claim every at, line in result { line.text == (old lines)[at].text }

  if declared.all.is_empty() { return lines }
  var start: Size = 0
  while start < lines.size {
    (rest, depth) = (lines[start..], lines[start].depth)
    count = rest.find_where(line => line.depth != depth and not line.text.is_blank()) else rest.size
    matches = declared.find(rest[..count].map(line => line.text))
    for found in matches {
      first = start + found.start
      lines[first].begins = declared.all[found.pattern]
      for at in first..start + found.end {
        lines[at].depth = lines[first].depth
        lines[at].is_passage = true
      }
    }

    start += count
  }

  lines
}

// A voice that later lines may continue, if they have `depth` marks.
data Open { voice: Size, depth: Size, is_silent: Bool = true, has_heading: Bool = false }

// `path` goes from the writer to the newest voice. It outlasts a return to fewer marks, so a
// quotation that's broken up by answers stays one voice. A link may begin a line, so the voices get
// their words only once their blocks are whole.
type Splitter { voices: List<Voice>, blocks: List<Block> = [], path: List<Open>, max_voices: Int }
  claim every voice in @voices { voice.wording.spaced == " " }

spec fn Splitter.characters(self) -> [Int] { @blocks.flat_map(block => characters(block.text)) }

pub fn Body.new(
  text: Str,
  attached: [Attached] = [],
  declared: Passages = Passages(),
  html_targets: Set<Text> = Set(),
) -> Body {
  claim result.characters() == characters_with(text, attached)

  var splitter = Splitter { voices: [Voice { quoted_by: none }], path: [], max_voices: 100 }

  splitter.add_text(0, text, declared)

  // The voice that a message at each depth is attached to.
  var carriers: List<Size> = [0]
  for message in attached {
    voice = splitter.begin_attached(message, carriers[message.depth])
    carriers.truncate(message.depth + 1)
    carriers.push(voice)
    splitter.add_text(voice, message.text, declared)
  }

  splitter.into_body(html_targets)
}

// Returns the message's voice.
fn Splitter.begin_attached(edit self, message: Attached, carrier: Size) -> Size {
  claim @characters() == (old self).characters() + characters(message.heading)

  voice = @voices.size
  @voices.push(Voice { quoted_by: carrier, attached: message.ids })
  @voices[voice].set_header(message.header)
  @add_line(voice, message.heading, :heading)
  @max_voices += message.heading.size / bytes_per_voice
  voice
}

// No real mail has more voices. Rows of marks could otherwise make one for each byte.
const bytes_per_voice = 32

// Adds the whole body of the message that this voice wrote. No earlier quotation runs on into it.
fn Splitter.add_text(edit self, writer: Size, text: Str, declared: Passages) {
  claim @characters() == (old self).characters() + characters(text)

  @path = [Open { voice: writer, depth: 0, is_silent: false }]
  @max_voices += text.size / bytes_per_voice
  lines = mark_passages(read_lines(text), declared)
  var end = 0
  runs = lines.chunks_by(line => line.depth)
  for at, run in runs {
    invariant @characters()
      == (old self).characters() + runs[..at].flat_map(done => characters_in(done))

    end += run.size
    @add_run(run, run[0].depth, lines[end..])
  }

  proof runs_have_all(lines)
}

// Adds lines that all have the same depth. `later` is the rest of the body.
fn Splitter.add_run(edit self, run: [Line], depth: Size, later: [Line]) {
  claim @characters() == (old self).characters() + characters_in(run)

  // Headings are read as if the passages weren't there.
  texts = run.map(line => if line.is_passage { "" } else { line.text })
  var at = 0
  while at < run.size {
    invariant @characters() == (old self).characters() + characters_in(run[..at])

    if run[at].is_passage {
      place = @open_down_to(depth)
      @add_passage(@path[place].voice, run[at])
      at += 1
    } else if run[at].text.is_blank() {
      @add_line(@path[@place_of(depth)].voice, run[at].text, :words)
      at += 1
    } else if read_heading(texts[at..], depth, later) is some(heading) {
      voice = @begin_quotation(heading, depth)
      for next in at..at + heading.line_count {
        invariant @characters() == (old self).characters() + characters_in(run[..next])

        if run[next].is_passage {
          @add_passage(voice, run[next])
        } else {
          @add_line(voice, run[next].text, :heading)
        }
      }

      at += heading.line_count
    } else {
      place = @open_down_to(depth)
      @path[place].is_silent = false
      @add_line(@path[place].voice, run[at].text, :words)
      at += 1
    }
  }
}

// `is_marked` says that the quotation has more marks than its heading. If it hasn't, as in Outlook,
// it takes all the later lines at that depth.
data Heading { header: Header, line_count: Size, is_marked: Bool }

fn read_heading(run: [Str], depth: Size, later: [Line]) -> Heading? {
  (printed, needs_marks) = if header.is_separator(run[0])
      or header.is_rule(run[0]) and has_fields(run[1..]) {
    (header.Printed { header: Header {}, line_count: 1 }, false)
  } else if read_quoted_fields(run) is some(fields) {
    (fields, false)
  } else {
    // Without a date, "Ann wrote:" could be anyone's sentence.
    attribution = try header.read_attribution(run)
    (attribution, attribution.header.date.is_empty())
  }

  is_marked = run[printed.line_count..].all(line => line.is_blank())
    and later.first_where(line => not line.text.is_blank()) is some(next)
    and next.depth > depth
  if needs_marks and not is_marked { return none }
  Heading { header: printed.header, line_count: printed.line_count, is_marked }
}

// A memo in a body may well have "From:" or "To:", so one field isn't enough.
fn read_quoted_fields(lines: [Str]) -> header.Printed? {
  printed = try header.read_fields(lines, is_quoted: true)
  Header { from, date, subject, .. } = printed.header
  if from.is_empty() or date.is_empty() and subject.is_empty() { none } else { printed }
}

fn has_fields(lines: [Str]) -> Bool {
  lines.find_where(line => not line.is_blank()) is some(at)
    and read_quoted_fields(lines[at..]) is not none
}

// Returns the voice that the heading introduces.
fn Splitter.begin_quotation(edit self, heading: Heading, depth: Size) -> Size {
  var place = @open_down_to(depth)

  // A separator or a > mark may have begun the voice already, and left it to be named.
  open = @path[place]
  is_begun =
    open.is_silent and place == @path.size - 1 and @voices[open.voice].header.from.is_empty()
  is_nested = heading.is_marked and not open.has_heading
  if not is_begun or is_nested {
    @open_under(place, depth)
    place += 1
  }

  @path[place].has_heading = true
  if heading.is_marked { @path[place].depth = depth + 1 }
  voice = @path[place].voice
  @voices[voice].set_header(heading.header)
  voice
}

// The place in `path` of the innermost voice that has at most this many marks.
fn Splitter.place_of(self, depth: Size) -> Size {
  @path.partition_point(open => open.depth <= depth) - 1
}

// The same, once a voice has been begun for each mark that hasn't one.
fn Splitter.open_down_to(edit self, depth: Size) -> Size {
  var place = @place_of(depth)
  while @path[place].depth < depth and @voices.size < @max_voices {
    @open_under(place, @path[place].depth + 1)
    place += 1
  }

  place
}

fn Splitter.open_under(edit self, place: Size, depth: Size) {
  @path.truncate(place + 1)
  @voices.push(Voice { quoted_by: @path[place].voice, is_bare: true })
  @path.push(Open { voice: @voices.size - 1, depth })
}

fn Splitter.add_passage(edit self, voice: Size, line: Line) {
  claim @characters() == (old self).characters() + characters(line.text)

  if line.begins is some(passage) {
    @blocks.push(Block { voice, role: :passage(passage.text), text: "" })
  }

  @extend_block(line.text)
}

fn Splitter.add_line(edit self, voice: Size, line: Str, role: Role) {
  require role is not :passage(_)
  claim @characters() == (old self).characters() + characters(line)

  if not (@blocks.last() is some(last) and last.voice == voice and last.role == role) {
    @blocks.push(Block { voice, role, text: "" })
  }

  @extend_block(line)
}

fn Splitter.extend_block(edit self, line: Str) {
  claim @characters() == (old self).characters() + characters(line)

  spec before = @blocks
  @blocks[@blocks.size - 1].text.add("{line}\n")
  proof line_is_added(before, @blocks, line)
}

fn Splitter.into_body(take self, html_targets: Set<Text>) -> Body {
  claim result.characters() == (old self).characters()

  Splitter { voices, blocks, .. } = take self
  var body = Body { voices, html_targets }
  for block in take blocks { body.add_block(block) }
  body.scopes = scopes_of(body.voices, body.blocks)
  body
}

fn Body.add_block(edit self, take block: Block) {
  require block.voice < @voices.size
  claim @characters() == (old self).characters() + characters((old block).text)

  proof wording.grows_in_order([], [], characters(block.text))
  block.unlinked = html_links.found_in(block.text, @html_targets).map(found => Frozen.of(found))
  block.words = if @voices[block.voice].is_bare { Wording(block.text) } else { none }
  if block.role is :passage(declared) {
    edit speaker = @voices[block.voice]
    speaker.passages.push_unique(declared)

    // The body's claim rests on this check, and not on the search.
    if speaker.add_printing(declared, block) != unmarked_wording(declared) {
      panic("a match has its pattern's words")
    }
  }

  if block.role is :words { add_words(edit @voices, block) }
  @blocks.push(block)
}

// Gives the block's voice its words, and notes where they stand among the other voices.
fn add_words(edit voices: List<Voice>, block: Block) {
  proved require block.has_own_words()
  claim voices.size == (old voices).size
  claim every at, voice in voices {
    spec was = (old voices)[at]
    voice.passages == was.passages
      and characters(voice.wording.spaced)
        == characters(was.wording.spaced)
          + if at == block.voice { characters(block.compared()) } else { [] }
  }

  edit speaker = voices[block.voice]
  said = speaker.wording.spaced.size
  speaker.say(block)
  added = speaker.wording.spaced.size - said
  if speaker.quoted_by is some(quoter) and speaker.attached is none {
    voices[quoter].quoted_size += added
  }
}

fn Voice.say(edit self, block: Block) {
  proved require block.has_own_words()
  claim @passages == old @passages
  claim characters(@wording.spaced)
    == characters(old @wording.spaced) + characters(block.compared())

  said = @wording.spaced.size
  @add_links(block.add_to(edit @wording))
  if @quoted_size > (@answers.last()?.quoted else 0) and not block.compared().is_blank() {
    @answers.push(Answer { said, quoted: @quoted_size })
  }
}

// Returns the block's words.
fn Voice.add_printing(edit self, declared: Str, block: Block) -> Wording {
  proved require block.has_own_words()
  claim @wording == old @wording and @passages == old @passages
  claim characters(result.spaced) == characters(block.compared())

  var words = Wording("")
  found = block.add_to(edit words)
  (at, end) = (@wording.spaced.size - 1, words.spaced.size - 1)
  @printings.push(Printing { text: declared, at, end, links: found })
  words
}

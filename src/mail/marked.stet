// "Marked lines" are those that are marked or indented, but have no heading. They may be a
// quotation, or may be the writer's own. So they're a voice by themselves, and the voice around
// them also counts them when it's read in full. places.stet says when to do that.
part of body

// Where a voice's marked lines are. `host` is the nearest voice, itself or around it, that isn't
// marked lines, and `level` is how many more marks it has than that one.
data Scope {
  host: Size,
  level: Size = 0,
  start: Size,  // The blocks from `start` up to `end` are its own and those of all that it quotes.
  end: Size = 0,
  outline: Outline,
}

fn scopes_of(voices: [Voice], blocks: [Block]) -> List<Scope> {
  var scopes = List<Scope>()
  for at, voice in voices {
    var scope = Scope { host: at, start: blocks.size, outline: Outline(voice.wording) }
    if voice.marked_in() is some(outer) {
      (scope.host, scope.level) = (scopes[outer].host, scopes[outer].level + 1)
    }

    scopes.push(scope)
  }

  for at, block in blocks { scopes[block.voice].widen(at, at + 1) }
  for at, voice in reverse voices {
    inner = copy scopes[at]
    edit outer = scopes[voice.quoted_by else continue]
    outer.widen(inner.start, inner.end)
    if voice.is_marked_lines { outer.outline.add_marked(inner.outline, voice.has_text()) }
  }

  scopes
}

fn Scope.widen(edit self, start: Size, end: Size) {
  (@start, @end) = (min(@start, start), max(@end, end))
}

pub fn Body.outline(self, voice: Size) -> Outline { @scopes[voice].outline }

pub spec fn Body.has_marked(self, voice: Int) -> Bool {
  @scopes.get(voice) is some(scope) and scope.outline.has_marked
}

// The blocks of a voice and of all that it quotes.
fn Body.span(self, voice: Int) -> [Block] {
  scope = @scopes.get(voice) else return []
  @blocks.slice(scope.start, scope.end) else []
}

// Whether a block of that span is the voice's own, or among its marked lines.
fn Body.counts(self, block: Block, voice: Int) -> Bool {
  @scopes.get(block.voice) is some(scope) and scope.host <= voice <= block.voice
}

// How many of a block's marks, as that voice quotes it, could be signs.
fn Body.spare_marks(self, block: Block, voice: Size) -> Int {
  @scopes[block.voice].level - if @counts(block, voice) { @scopes[voice].level } else { 0 }
}

// The characters of a voice's words and of its marked lines', in the order written.
pub spec fn Body.full_said(self, voice: Int) -> [Int] {
  if not @has_marked(voice) { return said_by(voice, @blocks) }
  @said_among(@span(voice), voice)
}

spec fn Body.said_among(self, blocks: [Block], voice: Int) -> [Int] {
  blocks.flat_map(block => if @counts(block, voice) and block.role is :words {
    characters(block.compared())
  } else {
    []
  })
}

// The same, with those of their links among them.
pub spec fn Body.full_written(self, voice: Int) -> [Int] {
  if not @has_marked(voice) { return @own_written(voice) }
  @written_among(@span(voice), voice)
}

spec fn Body.written_among(self, blocks: [Block], voice: Int) -> [Int] {
  blocks.flat_map(block => if @counts(block, voice) and block.role is :words {
    characters(block.text)
  } else {
    []
  })
}

// The voice as it would be if its marked lines had no marks, apart from those that are signs.
pub fn Body.full_voice(self, voice: Size, signs: Signs = Signs()) -> Voice {
  claim characters(result.wording.spaced) == @full_said(voice)
  claim @has_marked(voice) or @voices.get(voice)?.wording == result.wording

  if not @outline(voice).has_marked { return @voices[voice] }
  var full = Voice { quoted_by: none }
  blocks = @span(voice)
  for at, block in blocks {
    invariant characters(full.wording.spaced) == @said_among(blocks[..at], voice)

    if block.role is :heading { continue }
    if not @counts(block, voice) {
      if block.role is :words and @quotes_directly(voice, block.voice) {
        full.quoted_size += Wording(block.compared()).spaced.size - 1
      }
    } else if block.role is :passage(declared) {
      _ = full.add_printing(declared, block)
    } else if signs.is_empty() {
      full.say(block)
    } else {
      full.say(@with_signs(block, signs, @spare_marks(block, voice), full.wording))
    }
  }

  full
}

// Gives `compare` a full voice of each body.
pub inline fn Body.compare_in_full<R: Owned>(
  self,
  voice: Size,
  other: Body,
  other_voice: Size,
  compare: fn(Voice, Voice) -> R,
) -> R {
  if not @outline(voice).has_marked and not other.outline(other_voice).has_marked {
    return compare(@voices[voice], other.voices[other_voice])
  }

  (mine, theirs) = @full_voices(voice, other, other_voice)
  compare(mine, theirs)
}

// A mark in one is a sign if the other has one there.
fn Body.full_voices(self, voice: Size, other: Body, other_voice: Size) -> (Voice, Voice) {
  claim characters(result.0.wording.spaced) == @full_said(voice)
  claim characters(result.1.wording.spaced) == other.full_said(other_voice)

  read_both(
    known => (@full_voice(voice, known), other.full_voice(other_voice, known)),
    agree: (mine, theirs) => mine == theirs,
  )
}

// Whether the voice, or its marked lines, quote the other one under a heading.
fn Body.quotes_directly(self, voice: Size, other: Size) -> Bool {
  @voices[other].attached is none
    and @voices[other].quoted_by is some(quoter)
    and @scopes[quoter].host <= voice <= quoter
}

fn Body.with_signs(self, block: Block, signs: Signs, marks: Int, above: Wording) -> Block {
  claim characters(result.compared()) == characters(block.compared())

  text = signs.restore(block.text, marks, above)
  unlinked = html_links.found_in(text, @html_targets).map(found => Frozen.of(found))
  signed = Block { voice: block.voice, role: block.role, text, unlinked }

  // A > that fell within a link would end it early.
  if signed.compared() == signs.restore(block.compared(), marks, above) { signed } else { block }
}

pub spec fn Body.has_full_passage(self, voice: Int, text: Text) -> Bool {
  (@voices.get(voice) is some(own) and own.passages.has(text))
    or @has_marked(voice) and any block in @span(voice) {
      @counts(block, voice) and block.role is :passage(declared) and declared == text
    }
}

// The passages of a voice and of its marked lines.
pub fn Body.full_passages(self, voice: Size) -> List<Str> {
  claim every text: Text { result.has(text) == @has_full_passage(voice, text) }

  var found = @voices[voice].passages.map(text => text[..])
  if not @outline(voice).has_marked { return found }
  for block in @span(voice) {
    if @counts(block, voice) and block.role is :passage(declared) { found.push(declared) }
  }

  found
}

// The voices that count this one among their marked lines, from the nearest outward.
pub fn Body.voices_around(self, voice: Size) -> List<Size> {
  var found = List<Size>()
  while @voices[found.last() else voice].marked_in() is some(outer) { found.push(outer) }
  found
}

// Whether the voice, or some of its marked lines, have that outline's words in any order.
pub fn Body.has_lines_like(self, voice: Size, lines: Outline) -> Bool {
  @span(voice).any(
    block => @counts(block, voice) and @outline(block.voice).has_same_words_in_any_order(lines)
  )
}

// A line that overflows has no marks of its own, so all of its level's could take far more room.
const max_shown_marks = 8

// Like `own_text`, but with the voice's marked lines in their places.
pub fn Body.full_text(self, voice: Size) -> Text {
  claim characters(result) == @full_written(voice)

  if not @outline(voice).has_marked { return @own_text(voice) }
  var text = ""
  blocks = @span(voice)
  for at, block in blocks {
    invariant characters(text) == @written_among(blocks[..at], voice)

    if not @counts(block, voice) or block.role is not :words { continue }
    piece = behind_marks(block.text, min(@spare_marks(block, voice), max_shown_marks))
    text.add(piece)
  }

  proof piece_is_added("", text)
  text.trim()
}

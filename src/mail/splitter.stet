// Works out whose each line of a body is, from its > marks and the headings above it.
part proofs/splitter

import ./blocks { Block, Role }
import ./body_lines { characters_in, Line, mark_passages, read_lines }
import ./decoding { Attached, characters_with }
import ./header { Header }
import ./passages { Passages }
import ./voices { Voice }
import ./wording { characters, characters_join }

// A voice that later lines may continue, if they have `depth` marks.
data Open { voice: Size, depth: Size, is_silent: Bool = true, has_heading: Bool = false }

// `path` goes from the writer to the newest voice. It outlasts a return to fewer marks, so a
// quotation that's broken up by answers stays one voice. A link may begin a line, so the voices get
// their words only once their blocks are whole.
type Splitter { voices: List<Voice>, blocks: List<Block> = [], path: List<Open>, max_voices: Int }
  claim every voice in @voices { voice.wording.spaced == " " }

spec fn Splitter.characters(self) -> [Int] { @blocks.flat_map(block => characters(block.text)) }

// Returns the voices, which have no words yet, and their blocks.
pub fn split(text: Str, attached: [Attached], declared: Passages) -> (List<Voice>, List<Block>) {
  claim every voice in result.0 { voice.wording.spaced == " " }
  claim result.1.flat_map(block => characters(block.text)) == characters_with(text, attached)

  var splitter = Splitter { voices: [Voice { quoted_by: none }], path: [], max_voices: 100 }

  splitter.add_text(0, text, declared)

  // The voice that a message at each depth is attached to.
  var carriers: List<Size> = [0]
  for message in attached {
    voice = splitter.begin_attached(message, carriers[message.depth])
    carriers.truncate(message.depth + 1)
    carriers.push(voice)
    splitter.add_text(voice, message.text, declared)
  }

  Splitter { voices, blocks, .. } = take splitter
  (voices, blocks)
}

// Returns the message's voice.
fn Splitter.begin_attached(edit self, message: Attached, carrier: Size) -> Size {
  claim @characters() == (old self).characters() + characters(message.heading)

  voice = @voices.size
  @voices.push(Voice { quoted_by: carrier, attached: message.ids })
  @voices[voice].set_header(message.header)
  @add_line(voice, message.heading, :heading)
  @max_voices += message.heading.size / bytes_per_voice
  voice
}

// No real mail has more voices. Rows of marks could otherwise make one for each byte.
const bytes_per_voice = 32

// Adds the whole body of the message that this voice wrote. No earlier quotation runs on into it.
fn Splitter.add_text(edit self, writer: Size, text: Str, declared: Passages) {
  claim @characters() == (old self).characters() + characters(text)

  @path = [Open { voice: writer, depth: 0, is_silent: false }]
  @max_voices += text.size / bytes_per_voice
  lines = mark_passages(read_lines(text), declared)
  var end = 0
  runs = lines.chunks_by(line => line.depth)
  for at, run in runs {
    invariant @characters()
      == (old self).characters() + runs[..at].flat_map(done => characters_in(done))

    end += run.size
    @add_run(run, run[0].depth, lines[end..])
  }

  proof runs_have_all(lines)
}

// Adds lines that all have the same depth. `later` is the rest of the body.
fn Splitter.add_run(edit self, run: [Line], depth: Size, later: [Line]) {
  claim @characters() == (old self).characters() + characters_in(run)

  // Headings are read as if the passages weren't there.
  texts = run.map(line => if line.is_passage { "" } else { line.text })
  var at = 0
  while at < run.size {
    invariant @characters() == (old self).characters() + characters_in(run[..at])

    if run[at].is_passage {
      place = @open_down_to(depth)
      @add_passage(@path[place].voice, run[at])
      at += 1
    } else if run[at].text.is_blank() {
      @add_line(@path[@place_of(depth)].voice, run[at].text, :words)
      at += 1
    } else if read_heading(texts[at..], depth, later) is some(heading) {
      voice = @begin_quotation(heading, depth)
      for next in at..at + heading.line_count {
        invariant @characters() == (old self).characters() + characters_in(run[..next])

        if run[next].is_passage {
          @add_passage(voice, run[next])
        } else {
          @add_line(voice, run[next].text, :heading)
        }
      }

      at += heading.line_count
    } else {
      place = @open_down_to(depth)
      @path[place].is_silent = false
      @add_line(@path[place].voice, run[at].text, :words)
      at += 1
    }
  }
}

// `quotes_deeper` says that the quotation has more marks than its heading. If it hasn't, as in
// Outlook, it takes all the later lines at that depth.
data Heading { header: Header, line_count: Size, quotes_deeper: Bool }

fn read_heading(run: [Str], depth: Size, later: [Line]) -> Heading? {
  (printed, needs_marks) = if header.is_separator(run[0])
      or header.is_rule(run[0]) and has_fields(run[1..]) {
    (header.Printed { header: Header {}, line_count: 1 }, false)
  } else if read_quoted_fields(run) is some(fields) {
    (fields, false)
  } else {
    // Without a date, "Ann wrote:" could be anyone's sentence.
    attribution = try header.read_attribution(run)
    (attribution, attribution.header.date.is_empty())
  }

  quotes_deeper = run[printed.line_count..].all(line => line.is_blank())
    and later.first_where(line => not line.text.is_blank()) is some(next)
    and next.depth > depth
  if needs_marks and not quotes_deeper { return none }
  Heading { header: printed.header, line_count: printed.line_count, quotes_deeper }
}

// A memo in a body may well have "From:" or "To:", so one field isn't enough.
fn read_quoted_fields(lines: [Str]) -> header.Printed? {
  printed = try header.read_fields(lines, is_quoted: true)
  Header { from, date, subject, .. } = printed.header
  if from.is_empty() or date.is_empty() and subject.is_empty() { none } else { printed }
}

fn has_fields(lines: [Str]) -> Bool {
  lines.find_where(line => not line.is_blank()) is some(at)
    and read_quoted_fields(lines[at..]) is not none
}

// Returns the voice that the heading introduces.
fn Splitter.begin_quotation(edit self, heading: Heading, depth: Size) -> Size {
  var place = @open_down_to(depth)

  // A separator or a > mark may have begun the voice already, and left it to be named.
  open = @path[place]
  is_begun =
    open.is_silent and place == @path.size - 1 and @voices[open.voice].header.from.is_empty()
  is_nested = heading.quotes_deeper and not open.has_heading
  if not is_begun or is_nested {
    @open_under(place, depth)
    place += 1
  }

  @path[place].has_heading = true
  if heading.quotes_deeper { @path[place].depth = depth + 1 }
  voice = @path[place].voice
  @voices[voice].set_header(heading.header)
  voice
}

// The place in `path` of the innermost voice that has at most this many marks.
fn Splitter.place_of(self, depth: Size) -> Size {
  @path.partition_point(open => open.depth <= depth) - 1
}

// The same, once a voice has been begun for each mark that hasn't one.
fn Splitter.open_down_to(edit self, depth: Size) -> Size {
  var place = @place_of(depth)
  while @path[place].depth < depth and @voices.size < @max_voices {
    @open_under(place, @path[place].depth + 1)
    place += 1
  }

  place
}

fn Splitter.open_under(edit self, place: Size, depth: Size) {
  @path.truncate(place + 1)
  @voices.push(Voice { quoted_by: @path[place].voice, is_marked_lines: true })
  @path.push(Open { voice: @voices.size - 1, depth })
}

fn Splitter.add_passage(edit self, voice: Size, line: Line) {
  claim @characters() == (old self).characters() + characters(line.text)

  if line.begins is some(passage) {
    @blocks.push(Block { voice, role: :passage(passage.text), text: "" })
  }

  @extend_block(line.text)
}

fn Splitter.add_line(edit self, voice: Size, line: Str, role: Role) {
  require role is not :passage(_)
  claim @characters() == (old self).characters() + characters(line)

  if not (@blocks.last() is some(last) and last.voice == voice and last.role == role) {
    @blocks.push(Block { voice, role, text: "" })
  }

  @extend_block(line)
}

fn Splitter.extend_block(edit self, line: Str) {
  claim @characters() == (old self).characters() + characters(line)

  spec before = @blocks
  @blocks[@blocks.size - 1].text.add("{line}\n")
  proof line_is_added(before, @blocks, line)
}

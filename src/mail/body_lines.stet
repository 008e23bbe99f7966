// Reads a body's lines: how many > marks each has, and which of them are passages.
part proofs/body_lines

import ./header { ends_sentence, full_line_bytes, starts_in_lower_case }
import ./links
import ./passages { Passage, Passages }
import ./signs { Signs }
import ./wording { characters, characters_join, is_written, Wording }

// `depth` counts the > marks that were before `text`. A passage's first line `begins` it.
pub data Line { depth: Size, text: Str, is_passage: Bool = false, begins: read Passage? = none }

pub spec fn characters_in(lines: [Line]) -> [Int] { lines.flat_map(line => characters(line.text)) }

fn read_line(line: Str) -> Line {
  claim characters(result.text) == characters(line)

  var depth = 0, rest = line
  while rest.trim_start().strip_prefix(">") is some(after) {
    proof mark_is_dropped(rest, after)
    depth += 1
    rest = after.trim_prefix(" ")
  }

  Line { depth, text: rest }
}

// Wrapping a quoted line that's too long leaves its last words on a line with too few marks.
fn is_overflow(above: Line, line: Line, below: Line?) -> Bool {
  if line.depth >= above.depth or line.text.trim().is_empty() { return false }
  (left_above, left) = (links.take_out(above.text), links.take_out(line.text))
  (start, rest) = (left_above.text.trim(), left.text.trim())
  if rest.size > 30 or rest.ends_with(":") { return false }

  // A line is broken early if the link that follows won't fit.
  link_size = if left.links.first() is some(link) and link.at == 0 { link.target.size } else { 0 }
  if 2 * above.depth + above.text.trim().size + link_size < full_line_bytes { return false }
  next = if below is some(quoted) and quoted.depth == above.depth {
    some(quoted.text)
  } else {
    none
  }

  if not ends_sentence(start) { return starts_in_lower_case(rest) or next is not none }
  not ends_sentence(rest) and next is some(text) and starts_in_lower_case(text)
}

pub fn read_lines(text: Str) -> List<Line> {
  claim characters_in(result) == characters(text)

  var lines = text.split('\n').map(line => read_line(line.trim_suffix("\r")))
  spec parts = text.parts('\n')
  proof lines_have_all(text)
  prove every at, line in lines { characters(line.text) == characters(parts[at]) } by {
    suffix_is_dropped(parts[at])
  }

  for at in 1..lines.size {
    if is_overflow(lines[at - 1], lines[at], lines.get(at + 1)) {
      lines[at].depth = lines[at - 1].depth
    }
  }

  mark_page_breaks(edit lines)
  proof flat_map_same(lines, line => characters(line.text), parts, part => characters(part))
  lines
}

// The blank lines of a page break have no marks. Within a quoted header, this gives them its own.
fn mark_page_breaks(edit lines: List<Line>) {
  claim lines.size == (old lines).size
  claim every at, line in lines { line.text == (old lines)[at].text }

  var above: Size = 0
  for at in 1..lines.size {
    if lines[at].text.is_blank() { continue }
    depth = lines[at].depth
    if at > above + 1 and lines[above].depth == depth and header.is_field(lines[at].text) {
      for blank in above + 1..at { lines[blank].depth = depth }
    }

    above = at
  }
}

// The text's words, without its links or the > marks that begin its lines.
pub fn unmarked_wording(text: Str) -> Wording {
  links.read(read_lines(text).map(line => line.text).join("\n")).wording
}

// All of a passage has as many marks, apart from its blank lines, or it could be made of two
// people's words.
pub fn mark_passages(take lines: List<Line>, declared: Passages) -> List<Line> {
  claim result.size == (old lines).size
  claim every at, line in result { line.text == (old lines)[at].text }

  if declared.all.is_empty() { return lines }
  var start: Size = 0
  while start < lines.size {
    (rest, depth) = (lines[start..], lines[start].depth)
    count = rest.find_where(line => line.depth != depth and not line.text.is_blank()) else rest.size
    matches = declared.find(rest[..count].map(line => line.text))
    for found in matches {
      first = start + found.start
      lines[first].begins = declared.all[found.pattern]
      for at in first..start + found.end {
        lines[at].depth = lines[first].depth
        lines[at].is_passage = true
      }
    }

    start += count
  }

  lines
}

// The text without the marks that begin its lines, unless they're signs.
pub fn without_marks(text: Str, known: Signs = Signs()) -> Text {
  if not text.starts_with(">") and not text.contains("\n>") { return text }
  lines = text.split('\n').map(line => read_line(line))
  var unmarked = "", above = Wording("")
  for run in lines.chunks_by(line => line.depth) {
    piece = known.restore(run.map(line => line.text).join("\n"), run[0].depth, above)
    above.add_text(links.take_out(piece).text)
    unmarked.add("{piece}\n")
  }

  unmarked
}

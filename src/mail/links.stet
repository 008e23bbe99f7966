// The links that a mail program writes after their labels, as in "Ann<mailto:ann@city.example>".
import diff
import unicode
import ./wording { Wording }

// `at` is where it stood in the text or the wording that's left. `target` has its scheme in lower
// case, and leaves out any link within it. One that `is_echo` only repeats the address before it.
pub data Link { at: Size, target: Text, is_echo: Bool }

// `joins` has the offset in the whole text of each link that carries a word on from a line above.
pub data Unlinked { text: Text = "", links: List<Link> = [], joins: List<Size> = [] }

// A link that's yet to close: where it begins in the text that's left, and in the whole.
data Opening { start: Size, offset: Size, scheme_size: Size }

const schemes: List<Text> = ["mailto:", "tel:", "http://", "https://"]
const brackets = ascii_set("<>")

// Takes out each link, with the white space just before it.
pub fn take_out(text: Str) -> Unlinked {
  var left = Unlinked {}, rest = text, open = List<Opening>()
  while rest.bytes.find_in(brackets) is some(at) {
    left.text.add(rest[..at])
    (bracket, after) = (rest[at..at + 1], rest[at + 1..])
    rest = after
    if bracket == "<" {
      if scheme_size(after) is some(size) {
        open.push(Opening {
          start: left.text.size,
          offset: text.size - after.size - 1,
          scheme_size: size,
        })
      }
    } else if open.pop() is some(opening) {
      if not left.text[opening.start..].chars.any(c => c.is_space()) {
        is_in_word = not open.is_empty()
          or after.bytes.decode_char(0) is some((next, _)) and not next.is_space()
        left.cut_link(opening, is_in_word)
        continue
      }

      open.clear()
    }

    left.text.add(bracket)
  }

  left.text.add(rest)

  // A link within another stands where that one does.
  for at in reverse 1..left.links.size {
    left.links[at - 1].at = min(left.links[at - 1].at, left.links[at].at)
  }

  left
}

// The same, if the text has any.
pub fn found_in(text: Str) -> Unlinked? {
  if not text.has('<') { return none }
  found = take_out(text)
  if found.links.is_empty() { none } else { found }
}

pub fn begins_with_one(line: Str) -> Bool {
  line.trim_start().strip_prefix("<") is some(rest)
    and scheme_size(rest) is not none
    and take_out(line).links.first()?.at == 0
}

fn scheme_size(text: Str) -> Size? {
  schemes.first_where(scheme => text.first_bytes(scheme.size).equals_no_case_ascii(scheme))?.size
}

// The rest of the text is a link, all but its closing bracket.
fn Unlinked.cut_link(edit self, opening: Opening, is_in_word: Bool) {
  Opening { start, offset, scheme_size } = opening
  written = @text[start + 1..]
  target = written[..scheme_size].lower_ascii() + written[scheme_size..]
  var at = start
  while last_char(@text[..at]) is some(last) and last.is_space() { at -= last.utf8_size() }
  if is_in_word and @text[at..start].has('\n') { @joins.push(offset) }
  @text.truncate(at)
  is_echo = ends_in_address(@text, target[scheme_size..])
  @links.push(Link { at, target, is_echo })
}

fn last_char(text: Str) -> Char? {
  var rest = text
  rest.next_back()
}

// All of the address has to be there, so "joann@city.example" doesn't end in "ann@city.example".
fn ends_in_address(text: Str, address: Str) -> Bool {
  whole = if text.ends_with("/") { address } else { address.trim_suffix("/") }
  before = text.strip_suffix(whole) else return false
  last = last_char(before) else return true
  last.is_space() or last is '<' | '(' | '[' | '"' | ':' or before.ends_with("://")
}

// Lines from `start` up to `end` that are one line once their links are out.
pub data Row { text: Text, start: Size, end: Size }

// A line that begins with a link stays apart from the one above, unless it goes on with its word.
pub fn rows_of(lines: [Str]) -> List<Row> {
  joins = Set.of(take_out(lines.join("\n")).joins)
  var rows = List<Row>(), offset = 0, last_written = 0
  for at, line in lines {
    if line.find('<') is some(first) and joins.has(offset + first) {
      rows.truncate(last_written + 1)
      rows[last_written].end = at + 1
    } else {
      rows.push(Row { text: take_out(line).text, start: at, end: at + 1 })
      if not unicode.trim(rows[rows.size - 1].text).is_empty() { last_written = rows.size - 1 }
    }

    offset += line.size + 1
  }

  for edit row in rows {
    if row.end > row.start + 1 {
      row.text = take_out(lines[row.start..row.end].join("\n")).text
    }
  }

  rows
}

// Adds the text, and returns its links as they stand in `words`: each at the end of its word.
pub fn Unlinked.add_to(self, edit words: Wording) -> List<Link> {
  var end = words.spaced.size - 1, done = 0, placed = copy @links
  words.add_text(@text)

  // How many bytes of words there are from `end` up to the link.
  var ahead = 0
  for edit link in placed {
    for c in @text[done..link.at].chars {
      if not c.is_space() { ahead += c.utf8_size() }
    }

    while ahead > 0 {
      size = words.spaced.bytes[end + 1..].find_or_end(' ')
      (end, ahead) = (end + 1 + size, ahead - size)
    }

    (done, link.at) = (link.at, end)
  }

  placed
}

// Where these links of one wording would stand in another. Those whose word is gone are left out.
pub fn carried(links: [Link], source: Wording, other: Wording) -> List<Link> {
  if source == other { return links }
  (before, after) = (source.words(), other.words())
  var ends = Map<Int, Int>(), end = 0, other_end = 0
  ends[0] = 0
  for step in diff.items(before, after) {
    if step is :same(at, _) | :removed(at) { end += 1 + before[at].size }
    if step is :same(_, at) | :added(at) { other_end += 1 + after[at].size }
    if step is :same(_, _) { ends[end] = other_end }
  }

  links.filter_map(link => Link { ..link, at: try ends.get(link.at) })
}

// The links of `after` that aren't just added: each takes the place of one that's gone, or has been
// moved from another word. Both lists are of one wording.
pub fn changed(before: [Link], after: [Link]) -> List<Link> {
  var emptied = Set<(Size, Bool)>(), loose = Set<Text>()
  for link in not_among(before, after) {
    emptied.add((link.at, link.is_echo))
    if not link.is_echo { loose.add(link.target) }
  }

  not_among(after, before).filter(link => {
    emptied.has((link.at, false))
      or not link.is_echo and (emptied.has((link.at, true)) or loose.has(link.target))
  })
}

// Each is given once, however often it's repeated.
fn not_among(links: [Link], others: [Link]) -> List<Link> {
  var seen = Set.of(others.map(link => (link.at, link.target))), found = List<Link>()
  for link in links {
    if seen.add((link.at, link.target)) { found.push(link) }
  }

  found
}

// A text's wording, and the links that stand in it.
pub data Linked { wording: Wording, links: List<Link> }

pub fn read(text: Str) -> Linked {
  var words = Wording("")
  links = take_out(text).add_to(edit words)
  Linked { wording: words, links }
}

// The two wordings, with just the links that have been changed between them as words.
pub fn with_changed(one: Linked, other: Linked) -> (Wording, Wording) {
  if one.links.is_empty() or other.links.is_empty() { return (one.wording, other.wording) }
  gone = changed(carried(other.links, other.wording, one.wording), one.links)
  new = changed(carried(one.links, one.wording, other.wording), other.links)
  (put_back(gone, one.wording), put_back(new, other.wording))
}

// The wording, with these of its links as words.
fn put_back(links: [Link], words: Wording) -> Wording {
  var all = Wording(""), done = 0
  for link in links {
    all.add_text("{words.spaced[done..link.at]} <{link.target}>")
    done = link.at
  }

  all.add_text(words.spaced[done..])
  all
}

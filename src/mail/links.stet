// The links that a mail program writes after their labels, as in "Ann<mailto:ann@city.example>".
part proofs/links

import unicode
import ./wording { appears_in_order, characters, Wording }

// `at` is where it stood in the text that's left, or where its word ends in the wording. `target`
// has its scheme in lower case, and leaves out any link within it.
pub data Link {
  at: Size,
  target: Text,
  inset: u32 = 0,  // The bytes of its word that follow it, unless they're only punctuation.
  is_echo: Bool = false,  // It only repeats the address before it.
  is_spaced: Bool = false,  // It had white space before it.
}

pub type Unlinked { pub text: Text = "", pub links: List<Link> = [], breaks: List<Break> = [] }

// A link that took a line break with it: its number, where it was cut, and its place in the whole.
data Break { link: Size, at: Size, offset: Size }

// A link that's yet to close: where it begins in the text that's left, and in the whole.
data Opening { start: Size, offset: Size, scheme_size: Size }

const schemes: List<Text> = ["mailto:", "tel:", "http://", "https://"]
const brackets = ascii_set("<>")

// Takes out each link, with the white space just before it.
pub fn take_out(text: Str) -> Unlinked {
  claim appears_in_order(characters(result.text), characters(text))

  var left = Unlinked {}, rest = text, open = List<Opening>()
  while rest.bytes.find_in(brackets) is some(at) {
    invariant is_left_of(left.text, rest, text)

    spec before = left.text
    left.text.add(rest[..at])
    proof piece_is_kept(before, rest[..at], rest[at..], text)
    (bracket, after) = (rest[at..at + 1], rest[at + 1..])
    rest = after
    if bracket == "<" {
      if scheme_size(after) is some(size) {
        open.push(Opening {
          start: left.text.size,
          offset: text.size - after.size - 1,
          scheme_size: size,
        })
      }
    } else if open.pop() is some(opening) {
      if not left.text[opening.start..].chars.any(c => c.is_space()) {
        spec uncut = left.text
        left.cut_link(opening)
        proof link_is_cut(uncut, left.text, after, text)
        continue
      }

      open.clear()
    }

    left.text.add(bracket)
  }

  proof piece_is_kept(left.text, rest, "", text)
  left.text.add(rest)

  // A link within another stands where that one does.
  for at in reverse 1..left.links.size {
    left.links[at - 1].at = min(left.links[at - 1].at, left.links[at].at)
  }

  left
}

// The same, if the text has any.
pub fn found_in(text: Str) -> Unlinked? {
  claim if result is some(found) { appears_in_order(characters(found.text), characters(text)) }

  if not text.has('<') { return none }
  found = take_out(text)
  if found.links.is_empty() { none } else { found }
}

pub fn begins_with_one(line: Str) -> Bool {
  line.trim_start().strip_prefix("<") is some(rest)
    and scheme_size(rest) is not none
    and take_out(line).links.first()?.at == 0
}

fn scheme_size(text: Str) -> Size? {
  schemes.first_where(scheme => text.first_bytes(scheme.size).equals_no_case_ascii(scheme))?.size
}

// The rest of the text is a link, all but its closing bracket.
fn Unlinked.cut_link(edit self, opening: Opening) {
  claim @text.bytes.is_prefix_of(old @text)

  Opening { start, offset, scheme_size } = opening
  written = @text[start + 1..]
  target = written[..scheme_size].lower_ascii() + written[scheme_size..]
  var at = start
  while last_char(@text[..at]) is some(last) and last.is_space() { at -= last.utf8_size() }
  if @text[at..start].has('\n') { @breaks.push(Break { link: @links.size, at, offset }) }
  @text.truncate(at)
  is_echo = ends_in_address(@text, target[scheme_size..])
  @links.push(Link { at, target, is_echo, is_spaced: at < start })
}

fn last_char(text: Str) -> Char? {
  var rest = text
  rest.next_back()
}

// All of the address has to be there, so "joann@city.example" doesn't end in "ann@city.example".
fn ends_in_address(text: Str, address: Str) -> Bool {
  whole = if text.ends_with("/") { address } else { address.trim_suffix("/") }
  before = text.strip_suffix(whole) else return false
  last = last_char(before) else return true
  last.is_space() or last is '<' | '(' | '[' | '"' | ':' or before.ends_with("://")
}

// The offset in the whole text of each link that begins a line, and is within a word from above.
pub fn Unlinked.line_joins(self) -> Set<Size> {
  Set.of(@breaks.filter(each => @is_within_word(each)).map(each => each.offset))
}

// A link that no longer stands where it was cut is within another.
fn Unlinked.is_within_word(self, cut: Break) -> Bool {
  @links[cut.link].at != cut.at
    or @text.bytes.decode_char(cut.at) is some((next, _)) and not next.is_space()
}

// Adds the text, and returns its links as they stand in `words`: each at the end of its word.
pub fn Unlinked.add_to(self, edit words: Wording) -> List<Link> {
  claim characters(words.spaced) == characters((old words).spaced) + characters(@text)

  var end = words.spaced.size - 1, done = 0, placed = copy @links
  words.add_text(@text)

  // How many bytes of words there are from `end` up to the link.
  var ahead = 0, punctuation = 0
  for edit link in placed {
    for c in @text[done..link.at].chars {
      if not c.is_space() { ahead += c.utf8_size() }
    }

    while ahead > 0 {
      size = words.spaced.bytes[end + 1..].find_or_end(' ')
      (end, ahead) = (end + 1 + size, ahead - size)
      if ahead < 0 {
        punctuation = closing_punctuation(words.spaced[end - size..end]).size
      }
    }

    if -ahead > punctuation { link.inset = u32(-ahead) }
    (done, link.at) = (link.at, end)
  }

  placed
}

fn closing_punctuation(word: Str) -> Str {
  unicode.split_suffix_where(word, c => c == '>' or unicode.category(c).label.starts_with("P")).1
}

// Just its place and its target, which is all that tells one changed link from another.
pub fn Link.plain(self) -> Link { Link { ..self, is_echo: false, is_spaced: false } }

// Gives each once, however often it's repeated and however it's wrapped.
pub fn distinct(links: [Link]) -> List<Link> {
  claim if links.size > 0 { result.size > 0 }

  Set.of(links.map(link => link.plain())).keys()
}

// A text without its links, its wording, and the links that stand in that.
pub data Linked { text: Text, wording: Wording, links: List<Link> }

pub fn read(text: Str) -> Linked {
  var words = Wording("")
  left = take_out(text)
  links = left.add_to(edit words)
  Linked { text: left.text, wording: words, links }
}

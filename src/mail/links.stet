// The links that a mail program writes after their labels, as in "Ann<mailto:ann@city.example>".

// `at` is where it stood in the text that's left. `target` has its scheme in lower case, and leaves
// out any link within it. One that `is_echo` only repeats the address just before it.
pub data Link { at: Size, target: Text, is_echo: Bool }

pub data Unlinked { text: Text = "", links: List<Link> = [] }

const schemes: List<Text> = ["mailto:", "tel:", "http://", "https://"]
const brackets = ascii_set("<>")

// Takes out each link, with the white space just before it.
pub fn take_out(text: Str) -> Unlinked {
  var left = Unlinked {}, rest = text
  var open = List<(Size, Size)>()  // Where each that's yet to close begins, and its scheme's size.
  while rest.bytes.find_in(brackets) is some(at) {
    left.text.add(rest[..at])
    (bracket, after) = (rest[at..at + 1], rest[at + 1..])
    rest = after
    if bracket == "<" {
      if scheme_size(after) is some(size) { open.push((left.text.size, size)) }
    } else if open.pop() is some((start, size)) {
      if not left.text[start..].chars.any(c => c.is_space()) {
        left.cut_link(start, size)
        continue
      }

      open.clear()
    }

    left.text.add(bracket)
  }

  left.text.add(rest)

  // A link within another stands where that one does.
  for at in reverse 1..left.links.size {
    left.links[at - 1].at = min(left.links[at - 1].at, left.links[at].at)
  }

  left
}

fn scheme_size(text: Str) -> Size? {
  schemes.first_where(scheme => text.first_bytes(scheme.size).equals_no_case_ascii(scheme))?.size
}

// The text from `start` on is a link, all but its closing bracket.
fn Unlinked.cut_link(edit self, start: Size, scheme_size: Size) {
  written = @text[start + 1..]
  target = written[..scheme_size].lower_ascii() + written[scheme_size..]
  var at = start
  while last_char(@text[..at]) is some(last) and last.is_space() { at -= last.utf8_size() }
  @text.truncate(at)
  is_echo = ends_in_address(@text, target) or ends_in_address(@text, target[scheme_size..])
  @links.push(Link { at, target, is_echo })
}

fn last_char(text: Str) -> Char? {
  var rest = text
  rest.next_back()
}

// All of the address has to be there, so "joann@city.example" doesn't end in "ann@city.example".
fn ends_in_address(text: Str, address: Str) -> Bool {
  whole = if text.ends_with("/") { address } else { address.trim_suffix("/") }
  last = last_char(text.strip_suffix(whole) else return false) else return true
  last.is_space() or last is '<' | '(' | '[' | '"' | ':'
}

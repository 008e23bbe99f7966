// Compares the version of a message that's shown with another that was sent along with it.
import unicode
import ./links
import ./wording { Wording }

// A run of letters and digits, or a punctuation mark. `is_layout` says that a mail program may have
// added it in making a plain version.
data Token { text: Str, is_layout: Bool }

// Whether `other` is blank, or has the same words and punctuation as `shown`, in the same order.
// Only layout may be left out of it, since leaving out a "not" changes the meaning.
pub fn adds_nothing(other: Str, shown: Str) -> Bool {
  has_same_tokens(other, shown) or has_same_tokens(with_links_alike(other), with_links_alike(shown))
}

// Sets each link apart from its label, and leaves out those that only repeat it.
fn with_links_alike(text: Str) -> Text {
  left = links.take_out(text)
  var alike = "", done = 0
  for link in left.links {
    alike.add(left.text[done..link.at])
    is_in_label = left.text[..link.at].ends_with(link.target.trim_prefix("mailto:"))
    if not link.is_echo and not is_in_label { alike.add(" <{link.target}>") }
    done = link.at
  }

  alike + left.text[done..]
}

fn has_same_tokens(other: Str, shown: Str) -> Bool {
  plain_other = without_styling(other)
  wanted = tokens(plain_other)
  if wanted.is_empty() { return true }
  plain_shown = without_styling(shown)
  var found = 0
  for token in tokens(plain_shown) {
    if wanted.get(found)?.text == token.text {
      found += 1
    } else if not token.is_layout {
      return false
    }
  }

  found == wanted.size
}

// Whether `shown` has each of these pictures' captions, as [City logo] or [image: City logo].
pub fn has_captions(shown: Str, captions: [Text]) -> Bool {
  var found = Set<Text>()
  for at, piece in shown.split('[') {
    if at > 0 and piece.cut(']') is (inside, some(_)) {
      found.add(unwrapped(inside.trim_prefix("image:")))
    }
  }

  captions.all(caption => found.has(unwrapped(caption)))
}

fn unwrapped(caption: Str) -> Text {
  Wording(caption.lines().map(line => line.trim_chars(ascii_set("> "))).join(" ")).spaced
}

// Writes each caption in one way, and apart from any link that's next to it.
pub fn with_captions_alike(text: Str) -> Text {
  text.replace("[image: ", "[").replace("[image:", "[").replace("[", " [").replace("]", "] ")
}

// Plain text writes *bold* and _underlined_ words so, and may have simpler punctuation or links.
const stylings: List<(Text, Text)> = [
  ("*", " "),
  ("_", " "),
  ("‘", "'"),
  ("’", "'"),
  ("“", `"`),
  ("”", `"`),
  ("–", "-"),
  ("…", "..."),
  ("<mailto:", "<"),
]

fn without_styling(text: Str) -> Text {
  var plain = copy text
  for (styled, simple) in stylings { plain = plain.replace(styled, simple) }
  plain
}

fn tokens(text: Str) -> List<Token> {
  var found = List<Token>()
  for line in text.lines() {
    has_closing_bracket = line.has(']')
    var is_first = true, is_in_image = false
    for word in unicode.words(line) {
      if is_first and word.bytes.all(byte => byte == '>') { continue }
      if word == "[image:" { is_in_image = has_closing_bracket }
      if word.has('@') or word.contains("://") {
        add_address(edit found, word)
      } else {
        add_word(edit found, word, is_layout: is_in_image or is_first and is_bullet(word))
      }

      is_first = false
      if word.has(']') { is_in_image = false }
    }
  }

  found
}

// Whether the word begins an item of a list, or is a rule.
fn is_bullet(word: Str) -> Bool {
  word is "•" | "·"
    or word.bytes.all(byte => byte == '-')
    or word.size <= 3 and word.strip_suffix(".")?.to_u64() is not none
}

fn is_mark(c: Char) -> Bool { not unicode.is_letter(c) and not unicode.is_digit(c) }

fn add_word(edit found: List<Token>, word: Str, is_layout: Bool) {
  from word

  var start = 0
  for (at, c) in unicode.char_indices(word) {
    if not is_mark(c) { continue }
    if start < at { found.push(Token { text: word[start..at], is_layout }) }
    start = at + c.utf8_size()
    found.push(Token { text: word[at..start], is_layout })
  }

  if start < word.size { found.push(Token { text: word[start..], is_layout }) }
}

// A plain version puts a link's address in brackets after its label. Each program punctuates that
// in its own way, so only the letters and digits count.
fn add_address(edit found: List<Token>, word: Str) {
  from word

  for at, piece in word.split_in(ascii_set("<[")) {
    for text in unicode.split_where(piece, is_mark) {
      if not text.is_empty() { found.push(Token { text, is_layout: at > 0 }) }
    }
  }
}

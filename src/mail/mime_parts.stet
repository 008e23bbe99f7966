// Reads the MIME parts of raw mail, and notices whatever in them a reader wouldn't be shown.
import extra/mime
import ./html_text
import ./versions

fn is_html(part: mime.Part) -> Bool { part.headers.content_type() == "text/html" }

// The message and its parts at any depth. An attached message's are left out, since it's read
// apart.
pub fn all_parts(mail: mime.Part) -> List<read mime.Part> {
  var found: List<read mime.Part> = [mail], at = 0
  while at < found.size {
    part = found[at]
    if part.is_multipart {
      for inner in part.parts { found.push(inner) }
    }

    at += 1
  }

  found
}

// Whatever doesn't begin at one of the `used` offsets, such as the first of two plain alternatives.
pub fn passed_over(parts: [read mime.Part], used: Set<Size>) -> List<mime.Part> {
  parts
    .filter(part => not part.is_multipart)
    .flat_map(part => part.body_parts("text/plain") + part.attachments())
    .filter(piece => not used.has(piece.start))
}

// What mail programs write before the first part, in lower case and without its last full stop.
const stock_preambles: List<Text> = [
  "",
  "this is a multi-part message in mime format",
  "this is a multipart message in mime format",
  "this is a mime-encapsulated message",
  "this is an openpgp/mime signed message (rfc 4880 and 3156)",
  "this is a cryptographically signed message in mime format",
  "> this message is in mime format. since your mail reader does not understand this format, some "
    + "or all of this message may not be legible",
]

// Whether someone has written before a multipart's first boundary line, or after its last.
pub fn has_text_around(part: mime.Part) -> Bool {
  if not part.is_multipart { return false }
  first = part.parts.first() else return true
  last = part.parts[part.parts.size - 1]
  before = part.body[..first.start - part.body_start].utf8_lossy()
  after = part.body[last.end - part.body_start..].utf8_lossy()
  preamble = before.first_bytes(before.trim_end().find_last('\n') else 0)
  epilogue = after.trim_start().cut('\n').1 else ""
  not stock_preambles.has(preamble.lower_ascii().words().list().join(" ").trim_suffix("."))
    or not epilogue.is_blank()
}

// The parser doesn't report this of a message that's attached to a complete one.
pub fn is_cut_short(part: mime.Part) -> Bool {
  kind = part.headers.content_type()
  last = part.parts.last() else return kind == "message/partial" or kind.starts_with("multipart/")
  part.is_multipart and part.body[last.end - part.body_start..].trim().is_empty()
}

pub fn starts_of(parts: [mime.Part]) -> List<Size> { parts.map(part => part.start) }

// Whether these parts say just what `shown` does. If that has captions, they may count as said
// where their pictures are.
pub fn add_nothing(parts: [mime.Part], shown: Str, has_captions: Bool) -> Bool {
  (text, is_exact) = joined_text(parts, with_captions: false)
  if not is_exact { return false }
  if versions.adds_nothing(text, shown) { return true }
  has_captions
    and versions.adds_nothing(
      versions.with_captions_alike(joined_text(parts, with_captions: true).0),
      versions.with_captions_alike(shown),
    )
}

// Returns the parts as plain text, and whether that says all that they do.
pub fn joined_text(parts: [mime.Part], with_captions: Bool) -> (Text, Bool) {
  var texts = List<Text>(), are_exact = true
  for part in parts {
    (text, is_exact) = text_of(part)
    texts.push(if is_html(part) { html_text.plain_text(text, with_captions) } else { text })
    are_exact = are_exact and is_exact and not (is_html(part) and html_text.strikes_words(text))
  }

  (texts.join("\n"), are_exact)
}

// Returns the part's text, and whether all of it could be decoded.
fn text_of(part: mime.Part) -> (Text, Bool) {
  // Mail that's pasted into JSON has become UTF-8, whatever charset its header names.
  if part.headers.transfer_encoding() is :identity
      and not part.body.is_ascii()
      and part.body.utf8() is some(text) {
    return (text, true)
  }

  text = part.text_strict() catch _ { return (part.text_lossy(), false) }
  (text, true)
}

pub fn captions_in(parts: [read mime.Part]) -> List<Text> {
  parts
    .filter(part => is_html(part) and part.headers.file_name() is none)
    .flat_map(part => html_text.captions(text_of(part).0))
}

// The targets of the links in those that are HTML.
pub fn targets_in(parts: [mime.Part]) -> List<Text> {
  parts.filter(part => is_html(part)).flat_map(part => html_text.targets(text_of(part).0))
}

// Reads an upload, which is either raw mail, or a message as a mail program prints it.
import codec
import sha256
import extra/mime
import ./header { Header }
import ./html_text
import ./identity { Sent }
import ./stamps { Stamp, Stamps }
import ./versions
import ./wording { characters, characters_join }

// An attached file. Two with the same digest have the same contents.
pub data File { name: Text, digest: Text }

// What an attached message's header says of its place in a thread, as an upload's does.
pub data Ids { own: Text?, ancestors: List<Text> }

// A message that's attached to the upload at `depth` 0, or else to the last one that's less deep.
pub data Attached { depth: Size, header: Header, ids: Ids, heading: Text, text: Text }

// `files` and the fields below it cover the attached messages too.
pub data Decoded {
  header: Header,
  text: Text,
  attached: List<Attached> = [],
  id: Text? = none,
  ancestors: List<Text> = [],  // The ids of the messages that it follows, with its parent's last.
  files: List<File> = [],
  asides: List<Text> = [],  // What its writer may have said outside `text`, as in a header field.
  captions: Text = "",  // Its pictures' captions, if `text` has them all. If not, they're an aside.
  targets: List<Text> = [],  // Of the links in any HTML that `text` was read from.
  is_fully_read: Bool = true,  // If not, the upload may say more than `text` does.
  stamps: List<Stamp> = [],  // What was taken out, in order.
}

// The characters of a message's own text, and of each attached message's heading and text.
pub spec fn characters_with(text: Str, attached: [Attached]) -> [Int] {
  characters(text)
    + attached.flat_map(message => characters(message.heading) + characters(message.text))
}

// Its own text, and then each attached message under its heading.
pub fn Decoded.whole_text(self) -> Text {
  claim characters(result) == characters_with(@text, @attached)

  var text = copy @text
  for at, message in @attached {
    invariant characters(text) == characters_with(@text, @attached[..at])

    proof characters_join(text, message.heading)
    text.add(message.heading)
    text.add(message.text)
  }

  text
}

const raw_mail_fields: List<Text> = [
  "message-id", "in-reply-to", "references", "received", "mime-version", "content-type",
  "content-transfer-encoding",
]

pub fn decode(upload: [u8], declared: Stamps = Stamps()) -> Decoded {
  decode_within(upload, mime.Limits {}, declared)
}

// allow(may-not-terminate): each attached message lowers `max_depth`, and none is read at 0
fn decode_within(upload: [u8], limits: mime.Limits, declared: Stamps = Stamps()) -> Decoded {
  // A byte order mark says that it's in UTF-16.
  if upload.be16(0) is some(0xfffe | 0xfeff) {
    text = mime.decode_web_page_lossy(upload, "text/plain")
    decoded = decode_bytes(text, limits, declared)
    return Decoded { ..decoded, is_fully_read: decoded.is_fully_read and not is_garbled(text) }
  }

  decode_bytes(upload, limits, declared)
}

fn decode_bytes(upload: [u8], limits: mime.Limits, declared: Stamps) -> Decoded {
  bytes = (upload.strip_prefix("\u{feff}") else upload).trim_start()

  // If lines end in a bare carriage return, the whole message would be taken for its first field.
  first_line = bytes.cut('\n').0
  if (first_line.strip_suffix("\r") else first_line).has('\r') {
    mended = bytes.replace("\r\r\n", "\n").replace("\r\n", "\n").replace("\r", "\n")
    decode_stamped(mended, limits, declared)
  } else {
    decode_stamped(bytes, limits, declared)
  }
}

// Reads the upload as if its stamps weren't there.
fn decode_stamped(bytes: [u8], limits: mime.Limits, declared: Stamps) -> Decoded {
  if declared.is_empty() { return decode_lines(bytes, limits) }
  text = bytes.utf8() else guess_lines(bytes)
  lines = text.split('\n').list()
  var sorted = declared.sort_out(lines)
  rest = sorted.rest_of(bytes)
  if not is_raw(mime.parse(rest.trim_start(), limits).0) {
    if declared.owner_line { sorted.take_owner_line() }
    return Decoded {
      ..decode_bytes(sorted.rest_of(bytes), limits, Stamps()),
      stamps: sorted.listed(),
    }
  }

  // In HTML or base64, a line can't be seen until it's decoded.
  var decoded = decode_bytes(rest, limits, Stamps())
  var encoded = declared.take_from(edit decoded.text)
  for edit message in decoded.attached { encoded.append(declared.take_from(edit message.text)) }
  decoded.stamps = sorted.listed(encoded)
  decoded
}

fn decode_lines(bytes: [u8], limits: mime.Limits) -> Decoded {
  (mail, problems) = mime.parse(bytes, limits)
  if not is_raw(mail) { return decode_printed(bytes) }
  decoded = decode_raw(mail, limits)
  Decoded { ..decoded, is_fully_read: decoded.is_fully_read and problems.is_empty() }
}

fn is_raw(mail: mime.Part) -> Bool {
  raw_mail_fields.any(name => mail.headers.get(name) is not none)
}

fn decode_raw(mail: mime.Part, limits: mime.Limits) -> Decoded {
  shown = mail.body_parts("text/plain")
  (text, is_exact) = joined_text(shown, with_captions: false)

  // The plain version of a message may be just a stub, such as "View this in HTML".
  (in_html, attached) = (mail.body_parts("text/html"), mail.attachments())
  (parts, fields) = (all_parts(mail), header_of(mail.headers))
  captions = captions_in(parts)
  has_captions = not captions.is_empty() and versions.has_captions(text, captions)
  others = passed_over(parts, Set.of(starts_of(shown + in_html + attached)))
  is_fully_read = is_exact
    and not is_garbled(fields.subject)
    and not is_garbled(fields.attachments)
    and (starts_of(in_html) == starts_of(shown) or adds_nothing(in_html, text, has_captions))
    and adds_nothing(others, text, has_captions)
    and not parts.any(part => has_text_around(part) or is_cut_short(part))

  var ancestors = ids_in(mail.headers, "references")
  if ids_in(mail.headers, "in-reply-to").first() is some(parent) {
    ancestors.retain(id => id != parent)
    ancestors.push(parent)
  }

  (in_text, unsaid) = if has_captions {
    (captions.join("\n"), "")
  } else {
    ("", captions.join("\n"))
  }

  var decoded = Decoded {
    header: fields,
    text,
    id: ids_in(mail.headers, "message-id").first(),
    ancestors,
    files: attached.map(part => file_of(part)),
    asides: [notes_in_fields(parts), unsaid].filter(aside => not aside.is_blank()),
    captions: in_text,
    targets: shown
      .filter(part => is_html(part))
      .flat_map(part => html_text.targets(text_of(part).0)),
    is_fully_read,
  }

  decoded.read_attached(attached, limits)
  decoded
}

// Adds each of these files that's a message, with all that's attached to it in turn.
fn Decoded.read_attached(edit self, files: [mime.Part], limits: mime.Limits) {
  var asides = List<Text>()
  for part in files {
    if part.headers.content_type() != "message/rfc822" { continue }
    if limits.max_depth <= 0 or @files.size > limits.max_parts {
      @is_fully_read = false
      break
    }

    message = decode_attached(part, limits)
    @attached.push(Attached {
      depth: 0,
      header: message.header,
      ids: Ids { own: message.id, ancestors: message.ancestors },
      heading: "\n\n---------- Attached message ----------\n{message.header.printed()}\n",
      text: message.text,
    })

    for inner in message.attached { @attached.push(Attached { ..inner, depth: inner.depth + 1 }) }
    @files.extend(message.files)
    @targets.extend(message.targets)
    asides.extend(message.asides)
    if not message.captions.is_empty() { @captions.add("\n{message.captions}") }
    @is_fully_read = @is_fully_read and message.is_fully_read
  }

  // There may be too many to search for one by one.
  if not asides.is_empty() { @asides.push(asides.join("\n")) }
}

// A copy is held while all that's within it is read, so it counts as this many levels of nesting.
const levels_per_copy = 10

// Reads the message just as if it had been uploaded.
fn decode_attached(part: mime.Part, limits: mime.Limits) -> Decoded {
  // Parsing it again at each level would take very long if it's deeply nested.
  if part.parts.first() is some(mail) and is_raw(mail) {
    return decode_raw(mail, mime.Limits { ..limits, max_depth: limits.max_depth - 1 })
  }

  deeper = mime.Limits { ..limits, max_depth: limits.max_depth - levels_per_copy }
  contents = part.decoded_body_strict() catch _ {
    return Decoded { ..decode_within(part.decoded_body_lossy(), deeper), is_fully_read: false }
  }

  decode_within(contents, deeper)
}

// Only the fields that we know make a printed header, so a first line such as "Note: call me" stays
// in the text.
fn decode_printed(bytes: [u8]) -> Decoded {
  is_fully_read = bytes.utf8() is not none
  text = bytes.utf8() else guess_lines(bytes)
  lines = text.lines()
  if header.read_own_fields(lines) is some(printed) {
    return Decoded {
      header: printed.header,
      text: lines[printed.line_count..].join("\n"),
      asides: header.asides_in(lines[..printed.line_count]),
      is_fully_read,
    }
  }

  Decoded { header: Header {}, text, is_fully_read }
}

fn guess_lines(bytes: [u8]) -> Text { bytes.split('\n').map(line => guess_text(line)).join("\n") }

// A line that isn't UTF-8 is most likely in Windows-1252. That leaves five bytes undefined, so
// Latin-1 tells those apart.
fn guess_text(line: [u8]) -> Text {
  text = mime.decode_web_page_lossy(line, "text/plain")
  if is_garbled(text) { Text.from_latin1(line) } else { text }
}

fn header_of(fields: mime.Headers) -> Header {
  date = field(fields, "date")
  Header {
    from: field(fields, "from"),
    to: field(fields, "to"),
    cc: field(fields, "cc"),
    bcc: field(fields, "bcc"),
    date: if date.is_empty() { field(fields, "sent") } else { date },
    subject: field(fields, "subject"),
    attachments: field(fields, "attachments"),
  }
}

// Decoding puts this character in place of whatever it can't read.
fn is_garbled(value: Str) -> Bool { value.contains("\u{fffd}") }

// Mail programs write these, and those that have a hyphen in their name.
const program_fields: List<Text> = ["organization", "autocrypt", "face"]

// Whether a field has no more than is usual for its name.
fn is_ordinary(name: Str, value: Str) -> Bool {
  match name {
    "from" | "sender" | "to" | "cc" | "bcc" | "date" | "sent" | "references" =>
      not header.may_be_prose(value)
    "received" => is_stamped(value) or not header.may_be_prose(value)
    "importance" | "priority" | "precedence" | "sensitivity" | "status" | "lines" =>
      value.is_ascii() and value.words().count() <= 1

    // Exchange writes these, with settings or codes.
    "msip_labels" | "spamdiagnosticoutput" | "spamdiagnosticmetadata" | "acceptlanguage"
      | "suggested_attachment_session_id" => value.has('=')
        or value.is_ascii() and value.split(',').all(code => code.words().count() <= 1)
    else => false
  }
}

// A mail server ends its line with a semicolon and the date.
fn is_stamped(value: Str) -> Bool {
  value.cut_last(';').1 is some(date) and Sent.parse(date) is not none
}

// The parser takes any first line that begins with "From " for an mbox's separator, and skips it.
fn skipped_sentence(fields: mime.Headers) -> Text? {
  line = fields.raw.cut('\n').0.utf8_lossy()
  sender = try line.trim_start().trim_prefix(">").strip_prefix("From ")
  if header.may_be_prose(sender.trim()) { line } else { none }
}

// Without a blank line above it, a line such as "Note: call me" is a field. This joins all such
// fields, since there may be too many to search for one by one.
fn notes_in_fields(parts: [read mime.Part]) -> Text {
  var notes = List<Text>()
  for at, part in parts {
    if skipped_sentence(part.headers) is some(line) { notes.push(line) }
    for written in part.headers.fields() {
      name = written.name.lower_ascii()
      is_compared = at == 0 and name is "subject" | "attachments"
      if is_compared or name.has('-') or program_fields.has(name) { continue }
      value = mime.decode_header_text(written.unfolded_value())
      if not is_ordinary(name, value) { notes.push("{written.name}: {value}") }
    }
  }

  notes.join("\n")
}

fn captions_in(parts: [read mime.Part]) -> List<Text> {
  parts
    .filter(part => is_html(part) and part.headers.file_name() is none)
    .flat_map(part => html_text.captions(text_of(part).0))
}

// A field that's given twice keeps both values.
fn field(fields: mime.Headers, name: Str) -> Text {
  fields.get_all(name).map(value => mime.decode_header_text(value)).join(", ")
}

fn ids_in(fields: mime.Headers, name: Str) -> List<Text> {
  value = fields.get(name) else return []
  bracketed = mime.parse_message_ids(value).filter(id => not id.is_empty())
  if not bracketed.is_empty() { return bracketed }
  value.words().filter(word => word.has('@')).map(word => word.utf8_lossy())
}

fn is_html(part: mime.Part) -> Bool { part.headers.content_type() == "text/html" }

// The message and its parts at any depth. An attached message's are left out, since it's read
// apart.
fn all_parts(mail: mime.Part) -> List<read mime.Part> {
  var found: List<read mime.Part> = [mail], at = 0
  while at < found.size {
    part = found[at]
    if part.is_multipart {
      for inner in part.parts { found.push(inner) }
    }

    at += 1
  }

  found
}

// Whatever doesn't begin at one of the `used` offsets, such as the first of two plain alternatives.
fn passed_over(parts: [read mime.Part], used: Set<Size>) -> List<mime.Part> {
  parts
    .filter(part => not part.is_multipart)
    .flat_map(part => part.body_parts("text/plain") + part.attachments())
    .filter(piece => not used.has(piece.start))
}

// What mail programs write before the first part, in lower case and without its last full stop.
const stock_preambles: List<Text> = [
  "",
  "this is a multi-part message in mime format",
  "this is a multipart message in mime format",
  "this is a mime-encapsulated message",
  "this is an openpgp/mime signed message (rfc 4880 and 3156)",
  "this is a cryptographically signed message in mime format",
  "> this message is in mime format. since your mail reader does not understand this format, some "
    + "or all of this message may not be legible",
]

// Whether someone has written before a multipart's first boundary line, or after its last.
fn has_text_around(part: mime.Part) -> Bool {
  if not part.is_multipart { return false }
  first = part.parts.first() else return true
  last = part.parts[part.parts.size - 1]
  before = part.body[..first.start - part.body_start].utf8_lossy()
  after = part.body[last.end - part.body_start..].utf8_lossy()
  preamble = before.first_bytes(before.trim_end().find_last('\n') else 0)
  epilogue = after.trim_start().cut('\n').1 else ""
  not stock_preambles.has(preamble.lower_ascii().words().list().join(" ").trim_suffix("."))
    or not epilogue.is_blank()
}

// The parser doesn't report this of a message that's attached to a complete one.
fn is_cut_short(part: mime.Part) -> Bool {
  kind = part.headers.content_type()
  last = part.parts.last() else return kind == "message/partial" or kind.starts_with("multipart/")
  part.is_multipart and part.body[last.end - part.body_start..].trim().is_empty()
}

fn starts_of(parts: [mime.Part]) -> List<Size> { parts.map(part => part.start) }

// Whether these parts say just what `shown` does. If that has captions, they may count as said
// where their pictures are.
fn adds_nothing(parts: [mime.Part], shown: Str, has_captions: Bool) -> Bool {
  (text, is_exact) = joined_text(parts, with_captions: false)
  if not is_exact { return false }
  if versions.adds_nothing(text, shown) { return true }
  has_captions
    and versions.adds_nothing(
      versions.with_captions_alike(joined_text(parts, with_captions: true).0),
      versions.with_captions_alike(shown),
    )
}

// Returns the parts as plain text, and whether that says all that they do.
fn joined_text(parts: [mime.Part], with_captions: Bool) -> (Text, Bool) {
  var texts = List<Text>(), are_exact = true
  for part in parts {
    (text, is_exact) = text_of(part)
    texts.push(if is_html(part) { html_text.plain_text(text, with_captions) } else { text })
    are_exact = are_exact and is_exact and not (is_html(part) and html_text.strikes_words(text))
  }

  (texts.join("\n"), are_exact)
}

// Returns the part's text, and whether all of it could be decoded.
fn text_of(part: mime.Part) -> (Text, Bool) {
  // Mail that's pasted into JSON has become UTF-8, whatever charset its header names.
  if part.headers.transfer_encoding() is :identity
      and not part.body.is_ascii()
      and part.body.utf8() is some(text) {
    return (text, true)
  }

  text = part.text_strict() catch _ { return (part.text_lossy(), false) }
  (text, true)
}

fn file_of(part: mime.Part) -> File {
  contents = part.decoded_body_strict() catch _ { copy part.body }
  File { name: part.headers.file_name() else "", digest: codec.hex(sha256.sha256(contents)) }
}

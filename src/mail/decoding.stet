// Reads an upload, which is either raw mail, or a message as a mail program prints it.
import codec
import sha256
import extra/mime
import ./header { Header }
import ./html_text
import ./versions

// An attached file. Two with the same digest have the same contents.
pub data File { name: Text, digest: Text }

pub data Decoded {
  header: Header,
  text: Text,
  id: Text? = none,
  ancestors: List<Text> = [],  // The ids of the messages that it follows, with its parent's last.
  files: List<File> = [],
  is_fully_read: Bool = true,  // If not, the upload may say more than `text` does.
}

const raw_mail_fields: List<Text> = [
  "message-id", "in-reply-to", "references", "received", "mime-version", "content-type",
  "content-transfer-encoding",
]

pub fn decode(upload: [u8]) -> Decoded {
  bytes = (upload.strip_prefix("\u{feff}") else upload).trim_start()

  // If lines end in a bare carriage return, the whole message would be taken for its first field.
  first_line = bytes.cut('\n').0
  if (first_line.strip_suffix("\r") else first_line).has('\r') {
    decode_lines(bytes.replace("\r\r\n", "\n").replace("\r\n", "\n").replace("\r", "\n"))
  } else {
    decode_lines(bytes)
  }
}

fn decode_lines(bytes: [u8]) -> Decoded {
  (mail, problems) = mime.parse(bytes, mime.Limits {})
  if raw_mail_fields.all(name => mail.headers.get(name) is none) { return decode_printed(bytes) }

  shown = mail.body_parts("text/plain")
  (text, is_exact) = joined_text(shown)

  // The plain version of a message may be just a stub, such as "View this in HTML".
  in_html = mail.body_parts("text/html")
  is_fully_read = problems.is_empty()
    and is_exact
    and (starts_of(in_html) == starts_of(shown) or adds_nothing(in_html, text))

  var ancestors = ids_in(mail.headers, "references")
  if ids_in(mail.headers, "in-reply-to").first() is some(parent) {
    ancestors.retain(id => id != parent)
    ancestors.push(parent)
  }

  Decoded {
    header: header_of(mail.headers),
    text,
    id: ids_in(mail.headers, "message-id").first(),
    ancestors,
    files: mail.attachments().map(part => file_of(part)),
    is_fully_read,
  }
}

// Only the fields that we know make a printed header, so a first line such as "Note: call me" stays
// in the text.
fn decode_printed(bytes: [u8]) -> Decoded {
  text = bytes.utf8_lossy()
  is_fully_read = bytes.utf8() is not none
  lines = text.lines()
  if header.read_fields(lines) is some(printed)
      and not (printed.header.from.is_empty() and printed.header.subject.is_empty()) {
    return Decoded {
      header: printed.header,
      text: lines[printed.line_count..].join("\n"),
      is_fully_read,
    }
  }

  Decoded { header: Header {}, text, is_fully_read }
}

fn header_of(fields: mime.Headers) -> Header {
  date = field(fields, "date")
  Header {
    from: field(fields, "from"),
    to: field(fields, "to"),
    cc: field(fields, "cc"),
    bcc: field(fields, "bcc"),
    date: if date.is_empty() { field(fields, "sent") } else { date },
    subject: field(fields, "subject"),
    attachments: field(fields, "attachments"),
  }
}

// A field that's given twice keeps both values.
fn field(fields: mime.Headers, name: Str) -> Text {
  fields.get_all(name).map(value => mime.decode_header_text(value)).join(", ")
}

fn ids_in(fields: mime.Headers, name: Str) -> List<Text> {
  value = fields.get(name) else return []
  bracketed = mime.parse_message_ids(value).filter(id => not id.is_empty())
  if not bracketed.is_empty() { return bracketed }
  value.words().filter(word => word.has('@')).map(word => word.utf8_lossy())
}

fn is_html(part: mime.Part) -> Bool { part.headers.content_type() == "text/html" }

fn starts_of(parts: [mime.Part]) -> List<Size> { parts.map(part => part.start) }

// Whether these parts say just what `shown` does.
fn adds_nothing(parts: [mime.Part], shown: Str) -> Bool {
  (text, is_exact) = joined_text(parts)
  is_exact and versions.adds_nothing(text, shown)
}

// Returns the parts as plain text, and whether all of them could be decoded.
fn joined_text(parts: [mime.Part]) -> (Text, Bool) {
  var texts = List<Text>(), are_exact = true
  for part in parts {
    (text, is_exact) = text_of(part)
    texts.push(if is_html(part) { html_text.plain_text(text) } else { text })
    are_exact = are_exact and is_exact
  }

  (texts.join("\n"), are_exact)
}

// Returns the part's text, and whether all of it could be decoded.
fn text_of(part: mime.Part) -> (Text, Bool) {
  // Mail that's pasted into JSON has become UTF-8, whatever charset its header names.
  if part.headers.transfer_encoding() is :identity
      and not part.body.is_ascii()
      and part.body.utf8() is some(text) {
    return (text, true)
  }

  text = part.text_strict() catch _ { return (part.text_lossy(), false) }
  (text, true)
}

fn file_of(part: mime.Part) -> File {
  contents = part.decoded_body_strict() catch _ { copy part.body }
  File { name: part.headers.file_name() else "", digest: codec.hex(sha256.sha256(contents)) }
}

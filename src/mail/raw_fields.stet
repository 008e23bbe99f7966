// Reads the header fields of raw mail, and judges which of them say more than a mail program would.
import extra/mime
import ./header { Header }
import ./identity { Sent }

const raw_mail_fields: List<Text> = [
  "message-id", "in-reply-to", "references", "received", "mime-version", "content-type",
  "content-transfer-encoding",
]

pub fn is_raw(mail: mime.Part) -> Bool {
  raw_mail_fields.any(name => mail.headers.get(name) is not none)
}

pub fn header_of(fields: mime.Headers) -> Header {
  date = field(fields, "date")
  Header {
    from: field(fields, "from"),
    to: field(fields, "to"),
    cc: field(fields, "cc"),
    bcc: field(fields, "bcc"),
    date: if date.is_empty() { field(fields, "sent") } else { date },
    subject: field(fields, "subject"),
    attachments: field(fields, "attachments"),
  }
}

// A field that's given twice keeps both values.
fn field(fields: mime.Headers, name: Str) -> Text {
  fields.get_all(name).map(value => mime.decode_header_text(value)).join(", ")
}

pub fn ids_in(fields: mime.Headers, name: Str) -> List<Text> {
  value = fields.get(name) else return []
  bracketed = mime.parse_message_ids(value).filter(id => not id.is_empty())
  if not bracketed.is_empty() { return bracketed }
  value.words().filter(word => word.has('@')).map(word => word.utf8_lossy())
}

// The ids of the messages that it follows, with its parent's last.
pub fn ancestors_in(fields: mime.Headers) -> List<Text> {
  var ancestors = ids_in(fields, "references")
  if ids_in(fields, "in-reply-to").first() is some(parent) {
    ancestors.retain(id => id != parent)
    ancestors.push(parent)
  }

  ancestors
}

// Without a blank line above it, a line such as "Note: call me" is a field. This joins all such
// fields, since there may be too many to search for one by one.
pub fn notes_in_fields(parts: [read mime.Part]) -> Text {
  var notes = List<Text>()
  for at, part in parts {
    if skipped_sentence(part.headers) is some(line) { notes.push(line) }
    for written in part.headers.fields() {
      name = written.name.lower_ascii()
      is_compared = at == 0 and name is "subject" | "attachments"
      if is_compared or name.has('-') or program_fields.has(name) { continue }
      value = mime.decode_header_text(written.unfolded_value())
      if not is_ordinary(name, value) { notes.push("{written.name}: {value}") }
    }
  }

  notes.join("\n")
}

// Mail programs write these, and those that have a hyphen in their name.
const program_fields: List<Text> = ["organization", "autocrypt", "face"]

// Whether a field has no more than is usual for its name.
fn is_ordinary(name: Str, value: Str) -> Bool {
  match name {
    "from" | "sender" | "to" | "cc" | "bcc" | "date" | "sent" | "references" =>
      not header.may_be_prose(value)
    "received" => ends_in_date(value) or not header.may_be_prose(value)
    "importance" | "priority" | "precedence" | "sensitivity" | "status" | "lines" =>
      value.is_ascii() and value.words().count() <= 1

    // Exchange writes these, with settings or codes.
    "msip_labels" | "spamdiagnosticoutput" | "spamdiagnosticmetadata" | "acceptlanguage"
      | "suggested_attachment_session_id" => value.has('=')
        or value.is_ascii() and value.split(',').all(code => code.words().count() <= 1)
    else => false
  }
}

// A mail server ends its line with a semicolon and the date.
fn ends_in_date(value: Str) -> Bool {
  value.cut_last(';').1 is some(date) and Sent.parse(date) is not none
}

// The parser takes any first line that begins with "From " for an mbox's separator, and skips it.
fn skipped_sentence(fields: mime.Headers) -> Text? {
  line = fields.raw.cut('\n').0.utf8_lossy()
  sender = try line.trim_start().trim_prefix(">").strip_prefix("From ")
  if header.may_be_prose(sender.trim()) { line } else { none }
}

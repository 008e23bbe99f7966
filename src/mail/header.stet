// A message's header, and the forms in which mail programs print one above a quotation.
import json { Json }
import unicode
import ./identity { People, Sent }
import ./links

// The fields are as they were written, and are empty if they're missing.
pub data Header {
  from: Text = "",
  to: Text = "",
  cc: Text = "",
  bcc: Text = "",
  date: Text = "",
  subject: Text = "",
  attachments: Text = "",
}

pub Header is Json

// The fields that it has, a line for each, as a forward prints them.
pub fn Header.printed(self) -> Text {
  fields: List<(Str, Str)> = [
    ("From", @from),
    ("Date", @date),
    ("To", @to),
    ("Cc", @cc),
    ("Bcc", @bcc),
    ("Subject", @subject),
    ("Attachments", @attachments),
  ]

  var text = ""
  for (name, value) in fields {
    if not value.is_empty() { text.add("{name}: {value}\n") }
  }

  text
}

// A header, and how many lines it took.
pub data Printed { header: Header, line_count: Size }

type Field = from | to | cc | bcc | date | subject | attachments | importance | reply_to

table field_named(name: Str) -> Field? {
  "from"           => :from
  "to"             => :to
  "cc"             => :cc
  "bcc"            => :bcc
  "date" or "sent" => :date
  "subject"        => :subject
  "attachments"    => :attachments
  "importance"     => :importance
  "reply-to"       => :reply_to
  else             => none
}

// Reads "From: Ann", or "*From:* Ann" as bold type comes out in plain text.
fn read_field(line: Str) -> (Field, Str)? {
  text = line.trim().trim_prefix("*")
  colon = try text.first_bytes(12).find(':')
  (try field_named(text[..colon].lower_ascii()), text[colon + 1..].trim_prefix("*").trim())
}

pub fn is_field(line: Str) -> Bool { read_field(line) is not none }

// A line this long may have been wrapped by a mail program.
pub const full_line_bytes = 60

// How far to look past a long list of recipients for the next field.
const max_wrapped_lines = 50

// Reads the fields that `lines` begin with, if there are any. A page may break between two of them,
// so blank lines don't end a header before it has had its subject. But a heading isn't compared, so
// this doesn't join what's more likely a writer's own line.
pub fn read_fields(lines: [Str], is_quoted: Bool = false) -> Printed? {
  var (values, end) = read_group(lines, 0)
  if values.is_empty() { return none }
  var printed = Printed { header: header_of(values), line_count: end }
  while not values.has(:subject) and next_written(lines, end) is some(start) and start > end {
    (more, more_end) = read_group(lines, start)
    if more.is_empty() or more.any((field, _) => values.has(field)) { break }

    // The text above a quoted header may end in a line such as "Cc: Mayor".
    if is_quoted and more.has(:from) and not values.has(:date) { break }
    for field, value in more { values[field] = value }
    end = more_end
    if values.has(:subject) or not values.any((_, value) => may_be_prose(value)) {
      printed = Printed { header: header_of(values), line_count: end }
    }
  }

  printed
}

// Reads the header of a printed message, which has a sender or a subject.
pub fn read_own_fields(lines: [Str]) -> Printed? {
  printed = try read_fields(lines)
  if printed.header.from.is_empty() and printed.header.subject.is_empty() { none } else { printed }
}

// Reads fields with no blank line between them, and returns the line after the last.
fn read_group(lines: [Str], start: Size) -> (Map<Field, Text>, Size) {
  var values = Map<Field, Text>(), at = start
  while lines.get(at) is some(line)
      and read_field(line) is some((field, value))
      and not values.has(field) {
    end = end_of_field(lines, at, field, values)
    values[field] = ([value] + lines[at + 1..end].map(more => more.trim())).join(" ")
    at = end
  }

  (values, at)
}

fn header_of(values: Map<Field, Text>) -> Header {
  Header {
    from: values.get(:from) else "",
    to: values.get(:to) else "",
    cc: values.get(:cc) else "",
    bcc: values.get(:bcc) else "",
    date: values.get(:date) else "",
    subject: values.get(:subject) else "",
    attachments: values.get(:attachments) else "",
  }
}

// The first line from `start` on that isn't blank.
fn next_written(lines: [Str], start: Size) -> Size? {
  start + try lines[start..].find_where(line => not line.is_blank())
}

// Returns the line after the field that begins at `start`. Rewrapping leaves the rest of a field
// without an indent, so it's told from the body by the field or the blank line that follows it.
fn end_of_field(lines: [Str], start: Size, field: Field, earlier: Map<Field, Text>) -> Size {
  for at in start + 1..min(start + max_wrapped_lines, lines.size) {
    if read_field(lines[at]) is some((next, _)) {
      if next != field and not earlier.has(next) { return at }
      break
    }

    if lines[at].is_blank() {
      if at == start + 1 { break }
      if is_wrapped_last_field(field, lines[start..at]) { return at }
      is_at_page_break = field is not :subject
        and not earlier.has(:subject)
        and next_written(lines, at) is some(below)
        and read_field(lines[below]) is some((next, _))
        and next is not :from
        and next != field
        and not earlier.has(next)
      if is_at_page_break and is_wrapped(lines[start..at]) { return at }
      break
    }
  }

  start + 1
}

// Whether all of these lines are one field, and not a field with the body right below it.
fn is_wrapped_last_field(field: Field, lines: [Str]) -> Bool {
  (above, last) = (lines[..lines.size - 1], lines[lines.size - 1].trim())
  if field is :subject and is_folded(lines) { return true }
  if not all_go_on(lines) { return false }
  match field {
    :subject => above.all(line => line.size >= full_line_bytes)
      and (above.size == 1 or not ends_sentence(last))
    :to | :cc | :bcc => (is_cut_off(above[above.size - 1]) or last.has(';') or last.has('@'))
      and not may_be_prose(lines.map(line => line.trim()).join(" ").cut(':').1 else "")
    :attachments => last.cut_last('.').1 is some(kind) and 2 <= kind.size <= 4 and not kind.has(' ')
    else => false
  }
}

fn is_wrapped(lines: [Str]) -> Bool { is_folded(lines) or all_go_on(lines) }

// Whether each line but the last may have been wrapped. A long link leaves the one above it short.
fn all_go_on(lines: [Str]) -> Bool {
  for at in 1..lines.size {
    if not may_go_on(lines[at - 1]) and not links.begins_with_one(lines[at]) { return false }
  }

  true
}

fn is_folded(lines: [Str]) -> Bool {
  lines[1..].all(line => indent_of(line) > indent_of(lines[0]))
}

fn indent_of(line: Str) -> Int { line.size - line.trim_start().size }

pub fn ends_sentence(text: Str) -> Bool { text.bytes.last() is some('.' | '?' | '!' | ':') }

// Nothing requires a message's sender, recipients or date to be in the one that's kept for it, so a
// sentence could be lost among them. This returns each such field of a printed header that may hold
// one. `taken` are the lines that `read_fields` took.
pub fn asides_in(taken: [Str]) -> List<Text> {
  lines = taken.filter(line => not line.is_blank())
  var asides = List<Text>(), end: Size = lines.size
  for at, line in reverse lines {
    (field, start) = read_field(line) else continue
    value = ([start] + lines[at + 1..end].map(more => more.trim())).join(" ")

    // No field follows the last, to show that its later lines aren't the start of the body.
    is_wrapped_well = lines[at..end - 1].all(above => may_go_on(above) and end < lines.size)
    has_more = may_be_prose(value) or field is :importance and unicode.words(value).size > 1
    if field is not :subject | :attachments and (has_more or not is_wrapped_well) {
      asides.push(value)
    }

    end = at
  }

  asides.reversed()
}

fn may_go_on(line: Str) -> Bool { line.size >= full_line_bytes or is_cut_off(line) }

fn is_cut_off(line: Str) -> Bool { line.trim_end().bytes.last() is some(',' | ';' | '<') }

// A name or a date has no more words than this, apart from addresses.
const max_name_words = 10

// These may be in lower case, or end in a full stop, within a date or a name.
const small_words: List<Text> = [
  "at", "am", "pm", "a.m.", "p.m.", "al", "bin", "da", "das", "de", "del", "della", "den", "der",
  "des", "di", "dos", "du", "el", "ibn", "la", "las", "le", "los", "ter", "van", "von", "y", "zu",
]

// Whether a field has more in it than names, addresses, a date or a single word.
pub fn may_be_prose(value: Str) -> Bool {
  if value.chars.any(c => c is '\u{a}'..='\u{d}' | '\u{85}' | '\u{2028}' | '\u{2029}') {
    return true
  }

  // Chinese and Japanese write a sentence without spaces.
  all_words = unicode.words(value)
  if all_words.any(word => word.size > 30 and not word.is_ascii()) { return true }
  var quotation_marks = 0
  all_words.size > 1 and value.split_in(ascii_set(",;")).any(piece => {
    var words = unicode.words(piece).filter(word => not word.has('@') and not small_words.has(word))

    // Within quotation marks, a comma doesn't end the name, so its address is yet to come.
    quotation_marks += piece.count(`"`)
    if quotation_marks % 2 == 1 { words.retain(word => not linking_words.has(word)) }

    // A name that's followed by its address may well be in lower case.
    has_address = piece.has('@') and piece.trim_end().bytes.last() is some('>' | ']')
    words.size > max_name_words
      or words.any(word => ends_clause(word) or starts_in_lower_case(word) and not has_address)
  })
}

// A short word with a full stop is an abbreviation, such as "Jr." or "Inc."
fn ends_clause(word: Str) -> Bool {
  word.bytes.last() is some(':' | '?' | '!') or word.ends_with(".") and word.size > 4
}

// Whether the line is one such as "-----Original Message-----" or "Begin forwarded message:".
pub fn is_separator(line: Str) -> Bool {
  text = line.trim()
  if text.size > 200 or not text.starts_with("--") and not text.ends_with(":") { return false }
  words = text.trim_chars(ascii_set("- :")).lower_ascii()
  words is "original message" | "forwarded message" | "begin forwarded message"
    or words.starts_with("forwarded by ") and text.ends_with("--")
}

// Whether the line is just a rule, as Outlook draws above a header.
pub fn is_rule(line: Str) -> Bool {
  text = line.trim()
  text.size >= 10 and text.trim_chars(ascii_set("_-")).is_empty()
}

const max_attribution_bytes = 300

// Reads a line such as "On March 4, 2021, Ann Lee wrote:", which may be wrapped onto three. Links
// don't count toward its length, and nor do the lines that they begin.
pub fn read_attribution(lines: [Str]) -> Printed? {
  var text = "", line_count = 0, link_bytes = 0
  for at, line in lines {
    part = line.trim()
    if at == 0 or not links.begins_with_one(part) { line_count += 1 }
    if links.found_in(part) is some(left) { link_bytes += part.size - left.text.size }
    if part.is_empty()
        or line_count > 3
        or text.size + part.size - link_bytes > max_attribution_bytes {
      return none
    }

    if at > 0 and (not text.starts_with("On ") or part.starts_with("On ")) { return none }
    text.add(if at == 0 { part } else { " {part}" })
    if text.strip_suffix(" wrote:") is some(start) {
      header = try if start.strip_prefix("On ") is some(rest) {
        date_and_sender(rest)
      } else {
        only_sender(start)
      }

      return Printed { header, line_count: at + 1 }
    }
  }

  none
}

// Nothing marks where the date ends, so this takes the most words that read as one.
fn date_and_sender(text: Str) -> Header? {
  words = unicode.words(text)
  for count in reverse 1..min(words.size, 11) {
    if not may_end_date(words[count - 1].trim_suffix(",")) { continue }
    date = words[..count].join(" ")
    if Sent.parse(date.trim_suffix(",")) is not none {
      sender = words[count..].join(" ")
      if is_sentence(sender) { return none }
      return Header { date: date.trim_suffix(","), from: sender_named(sender) }
    }
  }

  // We can't read its date, but it may end with an address, or with a name after a comma.
  if is_sentence(text) { return none }
  last = try words.last()
  if last.has('@') { Header { from: last } } else { only_sender((try text.cut_last(',').1).trim()) }
}

// An office's name may have these in lower case.
const linking_words: List<Text> = ["of", "the", "and", "for", "via"]

// Whether there's more here than a date and a sender. A heading isn't compared, so a sentence that
// was taken for one could be misquoted unnoticed.
fn is_sentence(text: Str) -> Bool {
  in_lower_case = unicode.words(text).count(word => {
    starts_in_lower_case(word)
      and not (word.has('@') or small_words.has(word) or linking_words.has(word))
  })

  in_lower_case > 2 or in_lower_case > 0 and may_be_prose(text)
}

// The date parser would take any last word for a zone, even a name such as Ann.
fn may_end_date(word: Str) -> Bool {
  if word.has('@') { return false }
  word.bytes.any(byte => byte.is_digit())
    or word is "am" | "pm" | "a.m." | "p.m."
    or word.size <= 4 and word.bytes.all(byte => byte is 'A'..='Z')
}

// Tells "Ann Lee wrote:" from a sentence such as "This is what the auditor wrote:".
fn only_sender(text: Str) -> Header? {
  left = links.take_out(text)
  words = unicode.words(left.text)
  is_name = words.all(word => word.has('@') or not starts_in_lower_case(word))
  if words.size <= 5 and is_name { Header { from: sender_named(text) } } else { none }
}

fn sender_named(name: Str) -> Text {
  if name is "you" | "You" | "I" { "" } else { name }
}

pub fn starts_in_lower_case(text: Str) -> Bool {
  text.bytes.decode_char(0) is some((first, _)) and unicode.is_lower(first)
}

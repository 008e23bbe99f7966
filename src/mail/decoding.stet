// Reads an upload, which is either raw mail, or a message as a mail program prints it.
import codec
import sha256
import extra/mime
import ./encodings { from_utf16, guess_lines, is_garbled, with_plain_lines }
import ./header { Header }
import ./mime_parts {
  add_nothing, all_parts, captions_in, has_text_around, is_cut_short, joined_text, passed_over,
  starts_of, targets_in,
}
import ./raw_fields { ancestors_in, header_of, ids_in, is_raw, notes_in_fields }
import ./stamps { Stamp, Stamps }
import ./versions
import ./wording { characters, characters_join }

// An attached file. Two with the same digest have the same contents.
pub data File { name: Text, digest: Text }

// What an attached message's header says of its place in a thread, as an upload's does.
pub data Ids { own: Text?, ancestors: List<Text> }

// A message that's attached to the upload at `depth` 0, or else to the last one that's less deep.
pub data Attached { depth: Size, header: Header, ids: Ids, heading: Text, text: Text }

// `files` and the fields below it cover the attached messages too.
pub data Decoded {
  header: Header,
  text: Text,
  attached: List<Attached> = [],
  id: Text? = none,
  ancestors: List<Text> = [],  // The ids of the messages that it follows, with its parent's last.
  files: List<File> = [],
  asides: List<Text> = [],  // What its writer may have said outside `text`, as in a header field.
  captions: Text = "",  // Its pictures' captions, if `text` has them all. If not, they're an aside.
  targets: List<Text> = [],  // Of the links in any HTML that `text` was read from.
  is_fully_read: Bool = true,  // If not, the upload may say more than `text` does.
  stamps: List<Stamp> = [],  // What was taken out, in order.
}

// The characters of a message's own text, and of each attached message's heading and text.
pub spec fn characters_with(text: Str, attached: [Attached]) -> [Int] {
  characters(text)
    + attached.flat_map(message => characters(message.heading) + characters(message.text))
}

// Its own text, and then each attached message under its heading.
pub fn Decoded.whole_text(self) -> Text {
  claim characters(result) == characters_with(@text, @attached)

  var text = copy @text
  for at, message in @attached {
    invariant characters(text) == characters_with(@text, @attached[..at])

    proof characters_join(text, message.heading)
    text.add(message.heading)
    text.add(message.text)
  }

  text
}

// This makes plain lines of the upload, takes out its stamps, and parses the rest.
pub fn decode(upload: [u8], declared: Stamps = Stamps()) -> Decoded {
  if declared.is_empty() { return decode_unstamped(upload, mime.Limits {}) }
  in_any_encoding(upload, bytes => parse_without_stamps(bytes, declared))
}

// allow(may-not-terminate): each attached message lowers `max_depth`, and none is read at 0
fn decode_unstamped(upload: [u8], limits: mime.Limits) -> Decoded {
  in_any_encoding(upload, bytes => parse(bytes, limits))
}

inline fn in_any_encoding(upload: [u8], parse_lines: fn([u8]) -> Decoded) -> Decoded {
  text = from_utf16(upload) else return with_plain_lines(upload, parse_lines)
  decoded = with_plain_lines(text, parse_lines)
  Decoded { ..decoded, is_fully_read: decoded.is_fully_read and not is_garbled(text) }
}

// A stamp may have been the first line, so what's left has to be made plain again.
fn parse_without_stamps(bytes: [u8], declared: Stamps) -> Decoded {
  limits = mime.Limits {}
  text = bytes.utf8() else guess_lines(bytes)
  lines = text.split('\n').list()
  var sorted = declared.sort_out(lines)
  rest = sorted.rest_of(bytes)
  if not is_raw(mime.parse(rest.trim_start(), limits).0) {
    if declared.owner_line { sorted.take_owner_line() }
    return Decoded {
      ..with_plain_lines(sorted.rest_of(bytes), left => parse(left, limits)),
      stamps: sorted.listed(),
    }
  }

  // In HTML or base64, a line can't be seen until it's decoded.
  var decoded = with_plain_lines(rest, left => parse(left, limits))
  var encoded = declared.take_from(edit decoded.text)
  for edit message in decoded.attached { encoded.append(declared.take_from(edit message.text)) }
  decoded.stamps = sorted.listed(encoded)
  decoded
}

fn parse(bytes: [u8], limits: mime.Limits) -> Decoded {
  (mail, problems) = mime.parse(bytes, limits)
  if not is_raw(mail) { return read_printed(bytes) }
  decoded = read_raw(mail, limits)
  Decoded { ..decoded, is_fully_read: decoded.is_fully_read and problems.is_empty() }
}

fn read_raw(mail: mime.Part, limits: mime.Limits) -> Decoded {
  shown = mail.body_parts("text/plain")
  (text, is_exact) = joined_text(shown, with_captions: false)

  // The plain version of a message may be just a stub, such as "View this in HTML".
  (in_html, attached) = (mail.body_parts("text/html"), mail.attachments())
  (parts, fields) = (all_parts(mail), header_of(mail.headers))
  captions = captions_in(parts)
  has_captions = not captions.is_empty() and versions.has_captions(text, captions)
  others = passed_over(parts, Set.of(starts_of(shown + in_html + attached)))
  is_fully_read = is_exact
    and not is_garbled(fields.subject)
    and not is_garbled(fields.attachments)
    and (starts_of(in_html) == starts_of(shown) or add_nothing(in_html, text, has_captions))
    and add_nothing(others, text, has_captions)
    and not parts.any(part => has_text_around(part) or is_cut_short(part))

  (in_text, unsaid) = if has_captions {
    (captions.join("\n"), "")
  } else {
    ("", captions.join("\n"))
  }

  var decoded = Decoded {
    header: fields,
    text,
    id: ids_in(mail.headers, "message-id").first(),
    ancestors: ancestors_in(mail.headers),
    files: attached.map(part => file_of(part)),
    asides: [notes_in_fields(parts), unsaid].filter(aside => not aside.is_blank()),
    captions: in_text,
    targets: targets_in(shown),
    is_fully_read,
  }

  decoded.add_attached(attached, limits)
  decoded
}

// Adds each of these files that's a message, with all that's attached to it in turn.
fn Decoded.add_attached(edit self, files: [mime.Part], limits: mime.Limits) {
  var asides = List<Text>()
  for part in files {
    if part.headers.content_type() != "message/rfc822" { continue }
    if limits.max_depth <= 0 or @files.size > limits.max_parts {
      @is_fully_read = false
      break
    }

    message = read_attached(part, limits)
    @attached.push(Attached {
      depth: 0,
      header: message.header,
      ids: Ids { own: message.id, ancestors: message.ancestors },
      heading: "\n\n---------- Attached message ----------\n{message.header.printed()}\n",
      text: message.text,
    })

    for inner in message.attached { @attached.push(Attached { ..inner, depth: inner.depth + 1 }) }
    @files.extend(message.files)
    @targets.extend(message.targets)
    asides.extend(message.asides)
    if not message.captions.is_empty() { @captions.add("\n{message.captions}") }
    @is_fully_read = @is_fully_read and message.is_fully_read
  }

  // There may be too many to search for one by one.
  if not asides.is_empty() { @asides.push(asides.join("\n")) }
}

// A copy is held while all that's within it is read, so it counts as this many levels of nesting.
const levels_per_copy = 10

// Reads the message just as if it had been uploaded. This is the only way back to the steps above.
fn read_attached(part: mime.Part, limits: mime.Limits) -> Decoded {
  // Parsing it again at each level would take very long if it's deeply nested.
  if part.parts.first() is some(mail) and is_raw(mail) {
    return read_raw(mail, mime.Limits { ..limits, max_depth: limits.max_depth - 1 })
  }

  deeper = mime.Limits { ..limits, max_depth: limits.max_depth - levels_per_copy }
  contents = part.decoded_body_strict() catch _ {
    return Decoded { ..decode_unstamped(part.decoded_body_lossy(), deeper), is_fully_read: false }
  }

  decode_unstamped(contents, deeper)
}

// Only the fields that we know make a printed header, so a first line such as "Note: call me" stays
// in the text.
fn read_printed(bytes: [u8]) -> Decoded {
  is_fully_read = bytes.utf8() is not none
  text = bytes.utf8() else guess_lines(bytes)
  lines = text.lines()
  if header.read_own_fields(lines) is some(printed) {
    return Decoded {
      header: printed.header,
      text: lines[printed.line_count..].join("\n"),
      asides: header.asides_in(lines[..printed.line_count]),
      is_fully_read,
    }
  }

  Decoded { header: Header {}, text, is_fully_read }
}

fn file_of(part: mime.Part) -> File {
  contents = part.decoded_body_strict() catch _ { copy part.body }
  File { name: part.headers.file_name() else "", digest: codec.hex(sha256.sha256(contents)) }
}

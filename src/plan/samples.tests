// Mail for the tests, on 4 March 2021.
import codec
import ../mail/message { Message }
import ../mail/passages { Passages }

pub fn mail(from: Str, time: Str, body: Str, fields: Str = "Subject: Bill") -> Text {
  mail_with(from, time, "\n{body}", fields)
}

// Mail whose contents are one part. Every part begins with its own fields, and then a blank line.
pub fn mail_with(from: Str, time: Str, part: Str, fields: Str = "Subject: Bill") -> Text {
  "From: {from}\nDate: Thu, 4 Mar 2021 {time} -0500\n{fields}\n{part}"
}

// As Outlook prints a message.
pub fn printed(from: Str, time: Str, body: Str, fields: Str) -> Text {
  "From: {from}\nSent: Thursday, March 4, 2021 {time}\n{fields}\n\n{body}"
}

pub fn marked(body: Str) -> Text { body.lines().map(line => "> {line}").join("\n") }

pub fn quote(from: Str, time: Str, body: Str) -> Text {
  "On Mar 4, 2021, at {time}, {from} wrote:\n{marked(body)}"
}

pub const disclaimer = "This message may be a public record."
pub const banner = "CAUTION: This came from outside the city."

// Those two passages are declared.
pub fn read_all(texts: [Text]) -> List<Message> {
  declared = Passages([disclaimer, banner])
  texts.map(text => Message(text, passages: declared))
}

pub const request = "Please pay the Delta invoice of 500 dollars today."

// With a byte order mark, and lines that end as on Windows. Each character has to fit in one unit.
pub fn in_utf16(text: Str, is_big_endian: Bool) -> List<u8> {
  var bytes = List<u8>()
  for c in "\u{feff}{text.replace("\n", "\r\n")}".chars {
    if is_big_endian { bytes.put_be16(u16(Int(c))) } else { bytes.put_le16(u16(Int(c))) }
  }

  bytes
}

pub fn multipart(kind: Str, parts: [Text], boundary: Str = "b") -> Text {
  body = parts.map(part => "--{boundary}\n{part}\n").join("") + "--{boundary}--\n"
  "Content-Type: multipart/{kind}; boundary={boundary}\n\n{body}"
}

pub fn html_part(source: Str) -> Text { "Content-Type: text/html\n\n{source}" }

pub fn plain_and_html(plain: Str, source: Str) -> Text {
  multipart("alternative", ["\n{plain}", html_part(source)])
}

// Raw mail that has these parts after its body. Its boundary differs from any that's within them.
pub fn with_parts(from: Str, time: Str, body: Str, fields: Str, parts: [Text]) -> Text {
  boundary = "b{parts.sum(part => part.size)}b"
  mail_with(from, time, multipart("mixed", ["\n{body}"] + parts, boundary), fields)
}

pub fn attached(message: Str) -> Text { "Content-Type: message/rfc822\n\n{message}" }

pub fn in_base64(message: Str) -> Text {
  "Content-Type: message/rfc822\nContent-Transfer-Encoding: base64\n\n{codec.base64(message)}"
}

// The parts that links are made of, to be drawn in any order.
pub table LinkPiece | text: Str {
  mail              | "<mailto:"
  phone             | "<TEL:"
  whole             | "<tel:1>"
  site              | "<https://"
  opening           | "<"
  closing           | ">"
  word              | "é-1"
  space             | " "
  new_line          | "\n"
  wide              | "\u{3000}"
}

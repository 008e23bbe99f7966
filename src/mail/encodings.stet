// Makes an upload's bytes into lines of text, however they were saved.
import extra/mime

// Returns none unless a byte order mark says that it's in UTF-16.
pub fn from_utf16(upload: [u8]) -> Text? {
  if upload.be16(0) is some(0xfffe | 0xfeff) {
    mime.decode_web_page_lossy(upload, "text/plain")
  } else {
    none
  }
}

// Gives `parse` the upload from its first written line on, with line ends that it knows.
pub inline fn with_plain_lines<R: Owned>(upload: [u8], parse: fn([u8]) -> R) -> R {
  bytes = (upload.strip_prefix("\u{feff}") else upload).trim_start()

  // If lines end in a bare carriage return, the whole message would be taken for its first field.
  first_line = bytes.cut('\n').0
  if (first_line.strip_suffix("\r") else first_line).has('\r') {
    parse(bytes.replace("\r\r\n", "\n").replace("\r\n", "\n").replace("\r", "\n"))
  } else {
    parse(bytes)
  }
}

pub fn guess_lines(bytes: [u8]) -> Text {
  bytes.split('\n').map(line => guess_text(line)).join("\n")
}

// A line that isn't UTF-8 is most likely in Windows-1252. That leaves five bytes undefined, so
// Latin-1 tells those apart.
fn guess_text(line: [u8]) -> Text {
  text = mime.decode_web_page_lossy(line, "text/plain")
  if is_garbled(text) { Text.from_latin1(line) } else { text }
}

// Decoding puts this character in place of whatever it can't read.
pub fn is_garbled(value: Str) -> Bool { value.contains("\u{fffd}") }

// Splits an mbox into its messages. The reader in extra/mbox takes any line that begins with "From
// " and has a time and a year for a separator, and so would drop a sentence.
import unicode
import ./identity { months, weekdays }

// Any file that doesn't begin with a separator is one message, byte for byte. A Content-Length is
// ignored, since a sender could choose one that takes in the next message.
pub fn messages_in(file: [u8]) -> List<List<u8>> {
  var rest = file.strip_prefix("\u{feff}") else file, messages = List<List<u8>>()
  while not rest.is_empty() {
    line = rest.first_items(rest.find_or_end('\n') + 1)
    below = rest[line.size..]
    if begins_with_separator(rest) {
      messages.push([])
    } else if messages.is_empty() {
      if not line.trim().is_empty() { return [copy file] }
    } else if not (is_empty_line(line) and (below.is_empty() or begins_with_separator(below))) {
      messages[messages.size - 1].extend(unescaped(line))
    }

    rest = below
  }

  messages
}

fn is_empty_line(line: [u8]) -> Bool { line == "\n".bytes or line == "\r\n".bytes }

fn unescaped(line: [u8]) -> [u8] {
  marks = line.skip(0, ">")
  if marks > 0 and line[marks..].starts_with("From ") { line[1..] } else { line }
}

fn begins_with_separator(text: [u8]) -> Bool {
  if not text.starts_with("From ") { return false }
  (line, below) = text.cut('\n')
  below is some(next) and begins_with_field(next) and ends_in_date(line.utf8_lossy())
}

const in_field_name = ascii_set_where(c => c is '!'..='9' | ';'..='~')

// A web address isn't a field, though it has a word and a colon.
fn begins_with_field(text: [u8]) -> Bool {
  after = text[text.skip(0, in_field_name)..]
  text.first()?.is_letter() == true and after.starts_with(":") and not after.starts_with("://")
}

// As in "Thu Mar  4 09:05:00 2021". A zone may stand before the year or after it.
fn ends_in_date(line: Str) -> Bool {
  (before_year, year) = last_word(without_zone(line))
  (before_clock, clock) = last_word(without_zone(before_year))
  (before_day, day) = last_word(before_clock)
  (before_month, month) = last_word(before_day)
  weekdays.has(last_word(before_month).1)
    and months.has(month)
    and is_number(day, 1, 2)
    and clock.count(":") is 1 | 2
    and clock.split(':').all(part => is_number(part, 1, 2))
    and is_number(year, 4, 4)
}

// Returns all that's before it too.
fn last_word(text: Str) -> (Str, Str) {
  unicode.split_suffix_where(text.trim_end(), c => not c.is_space())
}

fn is_number(word: Str, fewest_digits: Int, most_digits: Int) -> Bool {
  fewest_digits <= word.size <= most_digits and word.bytes.all(byte => byte.is_digit())
}

// A zone may take two words, as "MET DST" and "-0500 (EST)" do.
fn without_zone(text: Str) -> Str {
  var rest = text
  for _ in 0..2 {
    (before, word) = last_word(rest)
    if is_zone(word) { rest = before }
  }

  rest
}

const capitals = ascii_set_where(c => c is 'A'..='Z')

// A name, an offset, or both, as in "GMT-05:00".
fn is_zone(word: Str) -> Bool {
  zone = word.trim_prefix("(").trim_suffix(")").bytes
  letters = zone.skip(0, capitals)
  if letters == zone.size { return 1 <= letters <= 5 }
  offset = zone[letters + 1..]
  zone[letters] is '+' | '-'
    and 1 <= offset.size <= 5
    and offset.all(byte => byte.is_digit() or byte == ':')
}

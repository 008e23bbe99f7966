// Tells the lines that a release added to an upload from the message's own.
import unicode
import ./header
import ./patterns { Patterns }
import ./wording { Wording }

// What a batch has declared.
pub type Stamps { patterns: Patterns = Patterns(), pub readonly owner_line: Bool = false }

pub fn Stamps.new(declared: [Text] = [], owner_line: Bool = false) -> Stamps {
  Stamps {
    patterns: Patterns(declared.map(stamp => Wording(stamp)), has_numbers: true),
    owner_line,
  }
}

pub fn Stamps.is_empty(self) -> Bool { @patterns.is_empty() and not @owner_line }

// A stamp as it was printed, and its place among those declared. The owner's line has none.
pub data Stamp { text: Text, declared: Size? }

// `left` has the numbers of the lines that remain, and `stamps` that of each one's first line.
pub type Sorted { lines: [Str], left: List<Size>, stamps: List<(Size, Stamp)> }

pub fn Stamps.sort_out(self, lines: [Str]) -> Sorted {
  from lines

  var sorted = Sorted { lines, left: [], stamps: [] }, done: Size = 0
  for found in @patterns.find(lines) {
    for at in done..found.start { sorted.left.push(at) }
    text = lines[found.start..found.end].map(line => unicode.trim(line)).join("\n")
    sorted.stamps.push((found.start, Stamp { text, declared: found.pattern }))
    done = found.end
  }

  for at in done..lines.size { sorted.left.push(at) }

  sorted
}

// What's left of `original`, which has the same lines, though perhaps not in UTF-8.
pub fn Sorted.rest_of(self, original: [u8]) -> List<u8> {
  lines = original.split('\n').list()
  var rest = List<u8>()
  for at in @left {
    rest.extend(lines[at])
    if at < lines.size - 1 { rest.push('\n') }
  }

  rest
}

// If just one line is left above a printed header, this makes it a stamp.
pub fn Sorted.take_owner_line(edit self) {
  lines = @left.map(at => @lines[at])
  owner = lines.find_where(line => not is_filler(line)) else return
  gap = lines[owner + 1..].find_where(line => not is_filler(line)) else return
  start = owner + 1 + gap
  if header.read_own_fields(lines[owner..]) is not none
      or header.read_own_fields(lines[start..]) is none {
    return
  }

  @stamps.push((@left[owner], Stamp { text: unicode.trim(lines[owner]), declared: none }))
  @stamps.sort_by_int(((at, _)) => at)
  @left.remove_range(0, start)
}

fn is_filler(line: Str) -> Bool {
  line.is_blank() or unicode.trim(line).bytes.all(byte => byte == '_')
}

// The stamps in order. Those that were `encoded` in what's left go above any at its foot.
pub fn Sorted.listed(self, encoded: [Stamp] = []) -> List<Stamp> {
  last = @left.last_where(at => not @lines[at].is_blank()) else 0
  (@stamps + encoded.map(stamp => (last, stamp))).sorted_by(((at, _)) => at).map(each => each.1)
}

// Takes the stamps out of a text that has been decoded, and returns them.
pub fn Stamps.take_from(self, edit text: Text) -> List<Stamp> {
  lines = text.split('\n').list()
  sorted = @sort_out(lines)
  found = sorted.listed()
  if not found.is_empty() {
    text = sorted.rest_of(text).into_text() else panic("whole lines of UTF-8 are UTF-8")
  }

  found
}

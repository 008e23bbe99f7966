// Finds the runs of whole lines that have just the words of a stamp or a passage.
//
// Many long patterns may begin alike, so trying each at every line would take minutes. This reads
// the words once, from the last to the first, through an Aho-Corasick automaton. extra/multi_search
// has one, but it may take a kilobyte for each byte of the patterns.
import ./wording { Wording }

// The lines from `start` up to `end`. The first and the last of them have words.
pub data Match { pattern: Size, start: Size, end: Size }

// A node stands for the last `length` words of a pattern, and node 0 for no words.
data Node {
  length: Size = 0,
  patterns: List<Size> = [],  // Those that have no more words than these.
  fallback: Size = 0,         // The longest other node that its words begin with.
  shorter: Size = 0,          // The same, among those that have patterns.
}

pub type Patterns {
  fussy: List<List<(Size, Text)>> = [],  // For each pattern, its `fussy_words`.
  has_numbers: Bool = false,
  shapes: Set<Text> = Set(),  // Of the words that have {n}. All words of one shape share a symbol.
  symbols: Set<Text> = Set(),
  nodes: List<Node> = [Node {}],
  edges: Map<(Size, Size), Size> = Map(),  // From a node, by the symbol of the word before it.
}

pub const number_mark = "\{n}"

// With `has_numbers`, {n} stands for a run of digits.
pub fn Patterns.new(all: [Wording] = [], has_numbers: Bool = false) -> Patterns {
  var patterns = Patterns { has_numbers }
  words = all.map(pattern => pattern.words())
  for pattern in words {
    for word in pattern {
      if has_numbers and word.contains(number_mark) {
        patterns.shapes.add(shape_of(word.replace(number_mark, "0")))
      }
    }
  }

  // A node's fallback is shorter than it is, so all the patterns grow together.
  var reached = List.filled(all.size, Size(0))
  for length in 1..=(words.map(pattern => pattern.size).max() else 0) {
    for at, pattern in words {
      word = pattern.get(pattern.size - length) else continue
      reached[at] = patterns.extend(reached[at], word)
      if length == pattern.size { patterns.nodes[reached[at]].patterns.push(at) }
    }
  }

  patterns.fussy = words.map(pattern => patterns.fussy_words(pattern))
  patterns
}

pub fn Patterns.is_empty(self) -> Bool { @fussy.is_empty() }

// The words that don't fit all that have their symbol, such as "20{n}", and their places. The
// rarest come first, since they're the likeliest to rule out a text that repeats itself.
fn Patterns.fussy_words(self, words: [Str]) -> List<(Size, Text)> {
  if @shapes.is_empty() { return [] }
  var found = List<(Size, Text)>(), counts = Map<Text, Int>()
  for at, word in words {
    example = word.replace(number_mark, "0")
    shape = shape_of(example)
    if @shapes.has(shape) and word != shape.replace("0", number_mark) {
      found.push((at, word))
      counts.increment(word)
    }
  }

  found.sorted_by(((_, word)) => counts[word])
}

// Returns the node for this word followed by that node's, which it adds if there isn't one.
fn Patterns.extend(edit self, node: Size, word: Str) -> Size {
  example = if @has_numbers { word.replace(number_mark, "0") } else { word }
  symbol = @symbol_of(example) else {
    shape = shape_of(example)
    @symbols.add(if @shapes.has(shape) { shape } else { example })
    Size(@symbols.size - 1)
  }

  if @edges.get((node, symbol)) is some(next) { return next }
  fallback = if node == 0 { 0 } else { @step(@nodes[node].fallback, symbol) }
  @nodes.push(Node { length: @nodes[node].length + 1, fallback, shorter: @longest_at(fallback) })
  @edges[(node, symbol)] = @nodes.size - 1
  @nodes.size - 1
}

fn Patterns.symbol_of(self, word: Str) -> Size? {
  if not @shapes.is_empty() and word.bytes.any(byte => byte.is_digit()) {
    shape = shape_of(word)
    if @shapes.has(shape) { return Size(try @symbols.position(shape)) }
  }

  Size(try @symbols.position(word))
}

// The word with a single 0 for each run of digits.
fn shape_of(word: Str) -> Text {
  var shape = ""
  for c in word.chars {
    if not c.is_digit() { shape.push_char(c) } else if not shape.ends_with("0") { shape.push('0') }
  }

  shape
}

fn Patterns.step(self, from: Size, symbol: Size) -> Size {
  var node = from
  loop {
    if @edges.get((node, symbol)) is some(next) { return next }
    if node == 0 { return 0 }
    node = @nodes[node].fallback
  }
}

fn Patterns.longest_at(self, node: Size) -> Size {
  if @nodes[node].patterns.is_empty() { @nodes[node].shorter } else { node }
}

// Where matches overlap, the earliest wins, then the longest, and then the first pattern.
pub fn Patterns.find(self, lines: [Str]) -> List<Match> {
  if @is_empty() { return [] }
  var text = Wording(""), starts: List<Size> = [0]  // How many words there are above each line.
  for at, line in lines {
    size = text.spaced.size
    text.add_text(line)
    starts.push(starts[at] + text.spaced.bytes[size..].count(byte => byte == ' '))
  }

  words = text.words()
  var longest = List.filled(lines.size, Size(0)), node: Size = 0
  var ends_line = List.filled(words.size + 1, false)
  for at in reverse 0..lines.size {
    if starts[at] == starts[at + 1] { continue }
    for _, word in reverse words[starts[at]..starts[at + 1]] {
      node = if @symbol_of(word) is some(symbol) { @step(node, symbol) } else { 0 }
    }

    longest[at] = @longest_at(node)
    ends_line[starts[at + 1]] = true
  }

  var found = List<Match>()
  for start, candidate in longest {
    if candidate == 0 or start < (found.last()?.end else 0) { continue }
    first = starts[start]
    (pattern, length) = @best_from(candidate, words[first..], ends_line[first..]) else continue
    end = starts.partition_point(above => above < first + length)
    found.push(Match { pattern, start, end })
  }

  found
}

// Returns the longest pattern that `words` begin with and that ends a line, and its length.
fn Patterns.best_from(self, longest: Size, words: [Str], ends_line: [Bool]) -> (Size, Size)? {
  var node = longest
  while node != 0 {
    length = @nodes[node].length
    if ends_line[length]
        and @nodes[node].patterns.first_where(at => @has_digits_of(at, words)) is some(pattern) {
      return (pattern, length)
    }

    node = @nodes[node].shorter
  }

  none
}

// `words` begin with the pattern's symbols, but those don't tell one number from another.
fn Patterns.has_digits_of(self, pattern: Size, words: [Str]) -> Bool {
  @fussy[pattern].all(((at, wanted)) => fits(wanted, words[at]))
}

// Whether the word is `wanted` with one or more digits for each {n}.
fn fits(wanted: [u8], word: [u8]) -> Bool {
  // `retry` is where both stood after the last {n}, which may yet have to take more digits.
  var (done, at) = (0, 0), retry: (Int, Int)? = none
  while at < word.size {
    if wanted[done..].starts_with(number_mark) and word[at].is_digit() {
      (done, at) = (done + number_mark.size, at + 1)
      retry = (done, at)
    } else if not wanted[done..].starts_with(number_mark) and wanted.get(done) == word[at] {
      (done, at) = (done + 1, at + 1)
    } else if retry is some((after, next)) and word[next].is_digit() {
      (done, at) = (after, next + 1)
      retry = (done, at)
    } else {
      return false
    }
  }

  done == wanted.size
}

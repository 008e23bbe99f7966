// The disclaimers and banners that have been declared.
import ./body_lines { unmarked_wording }
import ./patterns { Match, Patterns }
import ./rows { rows_of }
import ./wording { Wording }

pub data Passage { text: Text, wording: Wording }

// No two have the same wording, so a passage is known by its text.
pub type Passages { pub readonly all: List<Passage>, patterns: Patterns }

// Of those that have the same wording, this takes the first.
pub fn Passages.new(declared: [Text] = []) -> Passages {
  var all = List<Passage>(), seen = Set<Text>()
  for text in declared {
    words = unmarked_wording(text)
    if seen.add(words.spaced) { all.push(Passage { text, wording: words }) }
  }

  Passages { patterns: Patterns(all.map(passage => passage.wording)), all }
}

// Each match's `pattern` is a place in `all`. Links are ignored, in the lines as in the passages.
pub fn Passages.find(self, lines: [Str]) -> List<Match> {
  if not lines.any(line => line.has('<')) { return @patterns.find(lines) }
  joined = rows_of(lines)
  @patterns.find(joined.map(row => row.text[..])).map(found => {
    Match { ..found, start: joined[found.start].start, end: joined[found.end - 1].end }
  })
}

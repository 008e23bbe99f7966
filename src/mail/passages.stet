// The disclaimers and banners that have been declared.
import ./body
import ./patterns { Match, Patterns }
import ./wording { characters, Wording }

pub type Passage { pub readonly text: Text, pub readonly wording: Wording }
  claim characters(@wording.spaced) == characters(@text)

// No two have the same wording, so a passage is known by its text.
pub type Passages { pub readonly all: List<Passage>, patterns: Patterns }

// Of those that have the same wording, this takes the first.
pub fn Passages.new(declared: [Text] = []) -> Passages {
  var all = List<Passage>(), seen = Set<Text>()
  for text in declared {
    words = body.unmarked_wording(text)
    if seen.add(words.spaced) { all.push(Passage { text, wording: words }) }
  }

  Passages { patterns: Patterns(all.map(passage => passage.wording)), all }
}

// Each match's `pattern` is a place in `all`.
pub fn Passages.find(self, lines: [Str]) -> List<Match> { @patterns.find(lines) }

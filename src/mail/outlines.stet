// What's known of a voice and its marked lines, without the cost of putting them together.
import xxh
import ./wording { Wording }

// `size` counts the bytes of their wordings, and `digest` stands for their words in any order.
pub type Outline { pub readonly has_marked: Bool = false, pub readonly size: Int, digest: u64 }

pub fn Outline.new(own: Wording) -> Outline {
  Outline { size: own.spaced.size - 1, digest: digest_of(own) }
}

// `has_text` says whether the lines have any of their own, apart from those marked within them.
pub fn Outline.add_marked(edit self, lines: Outline, has_text: Bool) {
  @has_marked = @has_marked or lines.has_marked or has_text
  @size += lines.size
  @digest = @digest +% lines.digest
}

// This ignores signs too. It helps to find an original, but can't say that a quotation is faithful.
pub fn Outline.has_same_words_in_any_order(self, other: Outline) -> Bool { @digest == other.digest }

// Two that have the same words in any order have the same clue.
pub fn Outline.clue(self) -> u64 { @digest }

fn digest_of(words: Wording) -> u64 {
  var digest: u64 = 0
  for word in words.spaced.bytes.split(' ') {
    rest = word[word.skip(0, ">")..]
    if not rest.is_empty() { digest = digest +% xxh.xxh64(rest) }
  }

  digest
}

// The words of a text, without its line wrapping. Case and punctuation are part of a word.
part proofs/wording

import diff
import json { Json }
import unicode

// `spaced` has one space before and after each word, so a search of it matches only whole words.
pub type Wording { pub readonly spaced: Text = " " }

// A text's characters, apart from those that wrapping or quoting it might add. Claims use this to
// say that no text is lost, without relying on how it's split into words.
pub spec fn characters(text: [u8]) -> [Int] {
  opaque
  utf8_chars(text).filter(c => is_written(c))
}

pub spec fn is_written(c: Int) -> Bool {
  c is not '>' | ' ' | 9..=13 | 0x85 | 0xa0 | 0x1680 | 0x2000..=0x200a | 0x2028 | 0x2029 | 0x202f
    | 0x205f | 0x3000
}

// Whether all of `part` is in `whole`, in the same order.
pub spec fn appears_in_order(part: [Int], whole: [Int]) -> Bool {
  decreases whole.size

  if part.size == 0 { return true }
  if whole.size == 0 { return false }
  (last, earlier) = (whole[whole.size - 1], whole[..whole.size - 1])
  appears_in_order(part, earlier)
    or part[part.size - 1] == last and appears_in_order(part[..part.size - 1], earlier)
}

pub fn Wording.new(text: Str) -> Wording {
  claim characters(result.spaced) == characters(text)

  var wording = Wording {}
  wording.add_text(text)
  wording
}

// A word ends wherever a mail program might wrap a line, whether or not one did.
pub fn Wording.add_text(edit self, text: Str) {
  claim characters(@spaced) == characters(old @spaced) + characters(text)

  // A dash that begins a word, such as a minus sign, stays with it.
  var is_in_word = false
  for c in text.chars {
    invariant characters(@spaced) + characters(_rest) == characters(old @spaced) + characters(text)

    if c.is_space() or is_unspaced_script(c) { @end_word() }
    if not c.is_space() { @add_char(c) }
    if is_unspaced_script(c) or (is_dash(c) and is_in_word) { @end_word() }
    if not is_dash(c) { is_in_word = not c.is_space() }
  }

  @end_word()
}

fn Wording.add_char(edit self, c: Char) {
  claim characters(@spaced) == characters(old @spaced) + [Int(c)].filter(each => is_written(each))

  @spaced.push_char(c)
}

fn Wording.end_word(edit self) {
  claim characters(@spaced) == characters(old @spaced)

  proof characters_join(@spaced, " ")
  if not @spaced.ends_with(" ") { @spaced.push(' ') }
}

fn is_dash(c: Char) -> Bool { c is '-' | '\u{2010}' | '–' | '—' }

// Chinese and Japanese have no spaces, and are wrapped between any two characters.
fn is_unspaced_script(c: Char) -> Bool {
  c is '\u{3001}'..='\u{30ff}' | '\u{3400}'..='\u{9fff}' | '\u{ff01}'..='\u{ff60}'
}

// As a reader counts them, so "well-known" is one word, and a > mark is none.
pub fn word_count(text: Str) -> Int {
  unicode.words(text.replace(">", ""))
    .sum(word => max(1, word.char_list().count(c => is_unspaced_script(c))))
}

pub fn Wording.add(edit self, more: Wording) {
  claim characters(@spaced) == characters(old @spaced) + characters(more.spaced)

  rest = more.spaced.trim_prefix(" ")
  proof characters_join(" ", rest)
  @spaced.add(rest)
}

pub fn Wording.is_empty(self) -> Bool { @spaced == " " }

pub fn Wording.words(self) -> List<Str> { @spaced.split(' ').filter(word => not word.is_empty()) }

// Whether all of `part`'s words are here, one after another.
pub fn Wording.contains(self, part: Wording) -> Bool { @spaced.contains(part.spaced) }

// What `contains` means. The spaces at the ends of `part` are matched too.
pub spec fn Wording.has_unbroken(self, part: Wording) -> Bool {
  any at in 0..@spaced.size + 1 { appears_at(@spaced, part.spaced, at) }
}

// Whether leaving out some words would make this `shorter`.
pub fn Wording.shortens_to(self, shorter: Wording) -> Bool {
  wanted = shorter.words()
  var found = 0
  for word in @words() {
    if wanted.get(found) == word { found += 1 }
  }

  found == wanted.size
}

// A text's words, and how it spaces them. `broken` is like its wording's `spaced`, but has a
// `joint` in place of each space where the text has no white space.
pub type Spelling {
  broken: Text,
  changed: List<Size> = [],  // Which of its words are known to have been changed.
}

const joint = "\n"

pub fn Spelling.new(text: Str) -> Spelling {
  var broken = "", rest = text
  wording = Wording(text)
  for word in wording.words() {
    (gap, after) = unicode.split_prefix_where(rest, c => c.is_space())
    broken.add(if gap.is_empty() { joint } else { " " })
    broken.add(word)
    rest = after[word.size..]
  }

  Spelling { broken: broken + " " }
}

pub fn Spelling.wording(self) -> Wording { Wording { spaced: @broken.replace(joint, " ") } }

// Adds each text as a word that's been changed, at an offset in its wording. The offsets have to be
// in order, and a text may begin with a space.
pub fn Spelling.with_added(self, pieces: [(Size, Text)]) -> Spelling {
  var broken = "", changed = List<Size>(), done = 0, counted = 0, count = 0
  for at, (offset, text) in pieces {
    broken.add(@broken[done..offset])
    count += broken[counted..].words().count()
    changed.push(count)
    (done, counted) = (offset, broken.size)
    broken.add(if text.starts_with(" ") { text } else { joint + text })
    if pieces.get(at + 1)?.0 != offset and not @broken.bytes[offset].is_space() {
      broken.add(joint)
    }
  }

  Spelling { broken: broken + @broken[done..], changed }
}

// Whether each word has white space before it.
fn Spelling.gaps(self) -> List<Bool> {
  @broken.bytes.filter(byte => byte.is_space()).map(byte => byte == ' ')
}

pub type ChangeKind = same | removed | added
pub data Change is Json { kind: ChangeKind, text: Text }

// The runs of words that `quoted` shares with `original`, leaves out and adds. If just one of the
// two has a space in a run that they share, that's likely from wrapping, and is left out.
pub fn changes(original: Spelling, quoted: Spelling) -> List<Change> {
  (before, after) = (original.broken.words().list(), quoted.broken.words().list())
  (gaps_before, gaps_after) = (original.gaps(), quoted.gaps())
  var keys = copy before
  for at in original.changed { keys[at] = " " }  // That's no word, so it matches none.
  var runs = List<Change>()
  for step in diff.items(keys, after) {
    (kind, word, is_spaced) = match step {
      :same(at, other) => (ChangeKind.same, before[at], gaps_before[at] and gaps_after[other])
      :removed(at) => (ChangeKind.removed, before[at], gaps_before[at])
      :added(at) => (ChangeKind.added, after[at], gaps_after[at])
    }

    if runs.last()?.kind == kind {
      runs[runs.size - 1].text.add(if is_spaced { " {word}" } else { word })
    } else {
      runs.push(Change { kind, text: word })
    }
  }

  runs
}

const context_words = 12

// Leaves out the middle of a long run of the original's words, which the reader has already.
pub fn Change.abridged(self) -> Change {
  if @kind is :added { return self }
  var starts = List<Size>(), is_between = true
  for (at, c) in unicode.char_indices(@text) {
    if c != ' ' and (is_between or is_unspaced_script(c)) { starts.push(at) }
    is_between = c == ' ' or is_unspaced_script(c)
  }

  if starts.size <= 3 * context_words { return self }
  (start, end) = (@text[..starts[context_words]], @text[starts[starts.size - context_words]..])
  Change { kind: @kind, text: "{start.trim_end()} […] {end}" }
}

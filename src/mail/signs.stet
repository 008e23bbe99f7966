// A > within a line is a sign, as in "bids > 5000", and is wording. Wrapping may bring it to the
// start of a line, where it's read as a mark. It's told from one by another version, which has a
// sign between the same two words.
import ./links { read }
import ./voices { Voice }
import ./wording { characters, characters_join, Wording }

// Each run of signs, with its spaces, by the word before it and the rest of the word after it.
pub type Signs { between: Map<(Text, Text), Text> = Map() }

pub fn Signs.new() -> Signs { Signs {} }

pub fn Signs.of(one: Wording, other: Wording) -> Signs {
  var signs = Signs {}
  for spaced in [one.spaced[..], other.spaced[..]] {
    for (start, end) in runs_in(spaced) {
      signs.between[(last_word(spaced[..start]), first_word(spaced[end..]))] = spaced[start..end]
    }
  }

  signs
}

// A version of a text, in any form that has its wording.
pub trait Worded { as_wording(self) -> read Wording }

pub Wording is Worded {
  fn as_wording(self) -> read Wording { self }
}

pub Voice is Worded {
  fn as_wording(self) -> read Wording { @wording }
}

// Gets two versions ready to compare. `read` gives both, with the marks that it's told are signs
// put back. At first it's told of none. Unless the two then `agree`, it's told of those that either
// has.
pub inline fn read_both<T: Worded + Owned>(
  read: fn(Signs) -> (T, T),
  agree: fn(Wording, Wording) -> Bool,
) -> (T, T) {
  plain = read(Signs())
  if agree(plain.0.as_wording(), plain.1.as_wording()) { return plain }
  found = Signs.of(plain.0.as_wording(), plain.1.as_wording())
  if found.is_empty() { plain } else { read(found) }
}

// A wording's size without its signs, which wrapping can't change.
pub fn size_without(words: Wording) -> Int {
  words.spaced.size - runs_in(words.spaced).sum(((start, end)) => end - start)
}

const in_run = ascii_set("> ")

// Where each run starts and ends.
fn runs_in(spaced: Str) -> List<(Size, Size)> {
  var runs = List<(Size, Size)>(), done = 0
  while spaced[done..].find_bytes(" >") is some(found) {
    start = done + found + 1
    done = spaced.bytes.skip(start, in_run)
    runs.push((start, done))
  }

  runs
}

fn first_word(spaced: Str) -> Str { spaced.trim_start().cut(' ').0 }

fn last_word(spaced: Str) -> Str { spaced.trim_end().cut_last(' ').1 else "" }

pub fn Signs.is_empty(self) -> Bool { @between.is_empty() }

// Each line of the text has lost this many marks. This puts back those that are signs. `above` is
// the wording that comes before the text.
pub fn Signs.restore(self, text: Str, marks: Int, above: Wording) -> Text {
  claim characters(result) == characters(text)

  var previous = copy last_word(above.spaced), runs = List<Text>()
  for line in text.split('\n') {
    words = links.read(line).wording
    run = @between.get((previous, first_word(words.spaced))) else ""
    runs.push(if words.is_empty() or run.count(">") > marks { "" } else { run })
    if not words.is_empty() { previous = last_word(words.spaced) }
  }

  behind(runs, text)
}

// Gives this many marks to each line that isn't blank.
pub fn behind_marks(text: Str, marks: Int) -> Text {
  claim characters(result) == characters(text)

  behind(text.split('\n').map(line => "> ".repeat(if line.is_blank() { 0 } else { marks })), text)
}

// Begins each line with its run.
fn behind(runs: [Text], text: Str) -> Text {
  claim characters(result) == characters(text)

  var marked = "", rest = text, line = 0
  while not rest.is_empty() {
    invariant characters(marked) + characters(rest) == characters(text)

    end = if rest.find('\n') is some(at) { at + 1 } else { rest.size }
    add_run(edit marked, runs[line])
    proof characters_join(rest[..end], rest[end..])
    marked.add(rest[..end])
    (rest, line) = (rest[end..], line + 1)
  }

  marked
}

fn add_run(edit text: Text, run: Str) {
  claim characters(text) == characters(old text)

  for byte in run.bytes {
    proof characters_join(text, ">")
    proof characters_join(text, " ")
    text.add(if byte == '>' { ">" } else { " " })
  }
}

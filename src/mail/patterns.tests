import random

// The text of each match.
fn matched(declared: [Str], text: Str, has_numbers: Bool = true) -> List<Text> {
  lines = text.lines()
  Patterns(declared.map(each => Wording(each)), has_numbers)
    .find(lines)
    .map(found => lines[found.start..found.end].join("\n"))
}

test "a pattern matches whole lines, however they're spaced or wrapped" {
  text = each("Page 1 of 20", "\u{c}  Page\t1 \u{a0}of 20 ", "Page 1\n\nof\n20", "CITY-\n007")
  expect matched([`CITY-{n}`, `Page {n} of {n}`], "Hi\n\n{text}\n\nBye") == [text]
}

test "case, punctuation and the rest of the line count" {
  text = each(
    "city-7",
    "CITY-7.",
    "CITY-",
    "CITY-7a",
    "CITY-7 8",
    "See CITY-7",
    "> CITY-7",
    "CITY-٧",
    `CITY-{n}`,
  )
  expect matched([`CITY-{n}`], text) == []
}

expect matched([`No. {n}`], `No. 7` + "\n" + `No. {n}`, has_numbers: false) == [`No. {n}`]
expect matched([`A20{n}5`], "A2055\nA205\nA2155\nA205550\nA2005155") == ["A2055", "A2005155"]
expect matched(["b c d", "a", "a b"], "a\nb\nc\nd") == ["a\nb"]
expect matched(["a b c", "a"], "a\nb c d") == ["a"]

// The slow way, from README.md's "Stamps and disclaimers".
fn is_instance(pattern: Str, text: Str, has_numbers: Bool) -> Bool {
  if has_numbers and pattern.strip_prefix(`{n}`) is some(rest) {
    return text.size > 0
      and text[0].is_digit()
      and (is_instance(rest, text[1..], true) or is_instance(pattern, text[1..], true))
  }

  if pattern.is_empty() or text.is_empty() { return pattern == text }
  pattern[0] == text[0] and is_instance(pattern[1..], text[1..], has_numbers)
}

fn find_slowly(declared: [Text], lines: [Str], has_numbers: Bool) -> List<Match> {
  var found = List<Match>()
  for start in 0..lines.size {
    if lines[start].is_blank() or found.any(earlier => earlier.end > start) { continue }
    for end in reverse start + 1..lines.size + 1 {
      text = lines[start..end].join(" ").words().list().join(" ")
      if not lines[end - 1].is_blank()
          and declared.find_where(each => is_instance(each, text, has_numbers)) is some(pattern) {
        found.push(Match { pattern, start, end })
        break
      }
    }
  }

  found
}

fn some_words(edit rng: random.Rng, choices: [Str], least: Int, most: Int) -> Text {
  List.filled_by(rng.between(least, most), _ => choices[rng.below(choices.size)]).join(" ")
}

// With so few words, the patterns overlap and nest in every way.
test "the matches are those of a slow search" (seed: u64, has_numbers: Bool) {
  var rng = random.new(seed)
  variety = rng.between(1, 8)
  in_patterns: List<Str> = ["a", "b", `x{n}`, "x1", `x1{n}`, `{n}{n}`, `x{n}1x{n}`, "12"]
  in_text: List<Str> = ["a", "b", "x1", "x12", `x{n}`, "12", "x111x2", "1"]
  declared = List.filled_by(rng.below(7), _ => some_words(edit rng, in_patterns[..variety], 1, 4))
  texts = List.filled_by(rng.below(25), _ => some_words(edit rng, in_text[..variety], 0, 2))
  lines = texts.map(text => text[..])
  expect Patterns(declared.map(each => Wording(each)), has_numbers).find(lines)
    == find_slowly(declared, lines, has_numbers)
}

test "a word fits just if it has digits for each number" (seed: u64) {
  var rng = random.new(seed)
  for _ in 0..200 {
    wanted = some_words(edit rng, [`{n}`, "1", "2", "x"], 1, 5).replace(" ", "")
    word = some_words(edit rng, ["1", "1", "2", "x"], 1, 7).replace(" ", "")
    expect fits(wanted, word) == is_instance(wanted, word, has_numbers: true)
  }
}

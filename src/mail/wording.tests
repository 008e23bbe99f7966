expect Wording("Pay the\r\n  invoice\u{a0}today.\n") == Wording("Pay\nthe invoice today.")
expect Wording("a well-\nknown firm") == Wording("a well-known firm")
expect Wording("請求書を\n支払う") == Wording("請求書を支払う")
expect Wording(" \n\t").is_empty()

test "case, punctuation and the spaces between words are part of the wording" {
  (one, other) = each(
    ("the US", "the us"),
    ("No, pay it", "No pay it"),
    ("now here", "nowhere"),
    ("owes -5", "owes - 5"),
  )
  expect Wording(one) != Wording(other)
}

test "only whole words are contained" {
  whole = Wording("It was illegal to pay 5000")
  expect whole.contains(Wording("illegal\nto")) and whole.contains(Wording(""))
  expect not whole.contains(Wording("legal")) and not whole.contains(Wording("pay 500"))
}

test "nothing but white space is lost" (text: Text) {
  kept = Wording(text).spaced.char_list().filter(c => c != ' ')
  expect kept == text.char_list().filter(c => not c.is_space())
}

test "a line break makes no difference" (first: Text, second: Text) {
  var joined = Wording(first)
  joined.add(Wording(second))
  expect joined == Wording("{first} {second}") and joined == Wording("{first}\r\n{second}")
}

expect changes(Spelling("Do not pay the bill"), Spelling("Do pay\nthe whole bill")) == [
  Change { kind: :same, text: "Do" },
  Change { kind: :removed, text: "not" },
  Change { kind: :same, text: "pay the" },
  Change { kind: :added, text: "whole" },
  Change { kind: :same, text: "bill" },
]

// Whether the runs have just the text's words, in order. Some may have no space between them.
fn spell_out(runs: [Change], text: Str) -> Bool {
  (joined, wanted) = (runs.map(run => run.text).join(" "), Wording(text))
  var rest = joined[..]
  for word in wanted.words() {
    rest = rest.trim_prefix(" ").strip_prefix(word) else return false
  }

  rest.is_empty()
}

test "both wordings can be read from their changes" (one: Text, other: Text) {
  runs = changes(Spelling(one), Spelling(other))
  expect spell_out(runs.filter(run => run.kind != :added), one)
  expect spell_out(runs.filter(run => run.kind != :removed), other)
}

// A run may begin within a row of dashes.
expect changes(Spelling("a-"), Spelling("a--a")).map(run => run.text) == ["a-", "-a"]

test "a break after a word's hyphen or dash makes no difference" (before: Text, after: Text) {
  (last, dash) = (each("a", "0", ")", "%", "é"), each("-", "--", "–", "—"))
  start = "{before}{last}{dash}"
  next = each("b", "5", "(")
  expect Wording("{start}\n{next}{after}") == Wording("{start}{next}{after}")
}

expect word_count("> A well-known\n> firm.") == 3 and word_count("請求書です") == 5

expect changes(Spelling("a follow-\nup"), Spelling("a follow-up"))[0].text == "a follow-up"

expect Change { kind: :same, text: "請".repeat(40) }.abridged().text
  == "{"請".repeat(12)} […] {"請".repeat(12)}"

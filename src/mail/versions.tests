test "a plain version may differ in its layout" {
  (other, shown) = each(
    ("Pay it.\n> Shall I?", "*Pay*\n_it_.\n\n>> Shall\n>> I?"),
    ("It’s “due”…", `It's "due"...`),
    ("Pay\nSign\nFile", "1. Pay\n  - Sign\n-----\n• File"),
    ("See this <http://a.example>.", "See this<http://a.example>."),
    ("Ann <ann@city.example> wrote:", "Ann <ann@city.example<mailto:ann@city.example>> wrote:"),
    ("Ann Lee", "[image: The city's seal] Ann [cid:image001.png@01D] Lee"),
    (" \n", "Pay it."),
  )
  expect adds_nothing(other, shown)
}

test "a version that says something else is noticed, even if it has no new word" {
  (other, shown) = each(
    ("Do pay.", "Do not pay."),
    ("pay", "Do not pay"),
    ("Ann paid Bo.", "Bo paid Ann."),
    ("No. No.", "No."),
    ("We owe -500.", "We owe 500."),
    ("We owe 500.", "We owe -500."),
    ("We owe €500.", "We owe $500."),
    ("It's > 5.", "It's < 5."),
    ("Do pay.", "Do [not] pay."),
    ("Do pay.", "Do [image: not pay."),
    ("See this <http://a.example>", "See this"),
    ("See this <http://a.example/b>", "See this <http://b.example/a>"),
  )
  expect not adds_nothing(other, shown)
}

type Word = pay | never | delta

test "two versions in ordinary words agree only if they're the same" (a: [Word], b: [Word]) {
  (other, shown) = (a.map(word => word.name).join(" "), b.map(word => word.name).join("\n"))
  expect adds_nothing(other, shown) == (a == b or a.is_empty())
}

test "any text agrees with itself" (text: Text) { expect adds_nothing(text, text) }

test "a long line of pictures' names that are never closed is read in good time" {
  expect not adds_nothing("Pay it.", "[image: ".repeat(1_000_000))
}

test "a long line is read in good time, whatever mark it repeats" {
  set_time_limit(2m)
  piece = each("[image: ", "[image: a] ", "a@b<c[d ", "a://b", "> ", "1. ", "*a_ ", "-")
  expect not adds_nothing("Pay it.", piece.repeat((6 << 20) / piece.size))
}

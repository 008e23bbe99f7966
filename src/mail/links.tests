fn targets_in(text: Str) -> List<Text> { take_out(text).links.map(link => link.target) }

test "a link goes, with the white space before it" {
  space = each("", " ", "\n", " \r\n\n\t", "\u{a0}\u{3000}")
  link = each("<mailto:a@b>", "<MailTo:a@b>", "<tel:555-0100>", "<http://é>", "<HTTPS://>")
  expect take_out("Ask 😀{space}{link}, or not.").text == "Ask 😀, or not."
}

test "what isn't a link stays" {
  text = each(
    "a <a@b> c",
    "a <mailto: not Bo> c",
    "a <mailto:a@\nb> c",
    "a <mailto:a\u{a0}b> c",
    "a < mailto:a@b> c",
    "a <mailto:a@b",
    "a [mailto:a@b] http://c>",
    "a <ftp://b> <http:c>",
  )
  expect take_out(text) == Unlinked { text }
}

test "a link may follow another, or stand within one" {
  (one, other) = ("<tel:1>", "<TEL:A>")
  text = each("a{one}{other}.", "a {one}\n{other}.", "a<TEL:A{one}>.", "a <TEL:A {one}>.")
  expect take_out(text).text == "a." and targets_in(text) == ["tel:1", "tel:A"]
  expect take_out(text).links.all(link => link.at == 1)
}

expect take_out("Ann <a@b<mailto:a@b>> wrote").text == "Ann <a@b> wrote"
expect take_out("<mailto: not<tel:1> Bo>").text == "<mailto: not Bo>"

test "a link is an echo only if all of its address is just before it" {
  (text, is_echo) = each(
    ("ann@city.example<mailto:ann@city.example>", true),
    ("Ann <ann@city.example <MAILTO:ann@city.example>>", true),
    ("Fax:555-0100<tel:555-0100>", true),
    ("See www.city.example\n<http://www.city.example/>", true),
    ("See https://city.example/a<https://city.example/a>", true),
    ("the survey<https://city.example/survey>", false),
    ("www.city.example<http://www.city.example/ledger>", false),
    ("joann@city.example<mailto:ann@city.example>", false),
    ("jo.ann@city.example<mailto:ann@city.example>", false),
    ("ann@city.example or<mailto:ann@city.example>", false),
  )
  expect take_out(text).links.map(link => link.is_echo) == [is_echo]
}

// Goes by the ticket's words: takes out the last link, which has no other within it, and repeats.
fn slowly_without_links(text: Str) -> (Text, Int) {
  var chars = text.char_list(), count = 0
  for start in reverse 0..chars.size {
    rest = if start < chars.size { copy chars[start..] } else { continue }
    end = rest.find('>') else continue
    inside = rest[..end].map(c => "{c}").join("").lower_ascii()
    if ["<mailto:", "<tel:", "<http://", "<https://"].any(opening => inside.starts_with(opening))
        and not rest[..end].any(c => c.is_space()) {
      var first = start
      while first > 0 and chars[first - 1].is_space() { first -= 1 }
      chars.remove_range(first, start + end + 1)
      count += 1
    }
  }

  (chars.map(c => "{c}").join(""), count)
}

table Piece | text: Str {
  mail      | "<mailto:"
  phone     | "<TEL:"
  whole     | "<tel:1>"
  site      | "<https://"
  opening   | "<"
  closing   | ">"
  word      | "é-1"
  space     | " "
  new_line  | "\n"
  wide      | "\u{3000}"
}

test "links are found as a slow search finds them" (pieces: [Piece]) {
  text = pieces.first_items(40).map(piece => piece.text).join("")
  found = take_out(text)
  expect (found.text, found.links.size) == slowly_without_links(text)
  expect found.links.map(link => link.at).is_sorted()
  expect found.links.all(link => link.at <= found.text.size)
}

test "a link keeps its place in its word, however the text is wrapped" {
  found = read(
    each(
      "<tel:0> A well-<tel:1>known 請<tel:2>求 fi<tel:3>rm<tel:4>.",
      "<tel:0>A\n  well-\n<tel:1>\nknown\u{a0}請<tel:2>\n求 fi\n<tel:3>rm.\n<tel:4>",
    )
  )
  expect found.put_back(found.links).wording()
    == Wording("<tel:0> A well- <tel:1> known 請 <tel:2> 求 fi <tel:3> rm. <tel:4>")
}

test "any text's links can be put back among its words" (pieces: [Piece], above: Text) {
  var words = Wording(above)
  left = take_out(pieces.map(piece => piece.text).join(""))
  found = left.add_to(edit words)
  linked = Linked { text: "{above}\n{left.text}", wording: words, links: found }
  expect linked.put_back([]).wording() == words
  at_ends = found.map(link => Link { ..link, inset: 0 })
  expect linked.put_back(at_ends).wording().shortens_to(words)

  // One within a word breaks it in two.
  marked = linked.put_back(found.map(link => Link { ..link, target: "tel:" })).wording()
  expect marked.spaced.replace("<tel:>", "").replace(" ", "")
    == words.spaced.replace("<tel:>", "").replace(" ", "")
}

fn changed_targets(original: Str, quoted: Str) -> List<Text> {
  (before, after) = (read(original), read(quoted))
  distinct(changed(carried(before.links, before.wording, after.wording), after.links))
    .map(link => link.target)
}

test "a link that's only added, repeated or left out isn't changed" {
  (one, other) = each(
    ("Call Ann or Bo.", "Call Ann<tel:1> or Bo<tel:2>."),
    ("Call Ann<tel:1> or Bo.", "Call Ann or Bo<tel:2>."),
    ("Call Ann<tel:1>.", "Call Ann <TEL:1<tel:1>><tel:2>."),
    ("Call Ann<tel:1>.", "Please call Ann<tel:1> or Bo<tel:2>."),
    ("Call 1<tel:1> or 1", "Call 1 or 1<tel:1>"),
    ("Call 5-1<tel:5-1>", "Call 5-\n1<tel:5-1>"),
    ("See a.example<http://a.example>", "See a.example<https://a.example/>"),
  )
  expect changed_targets(one, other) == [] and changed_targets(other, one) == []
}

test "a link that's replaced or moved is changed" {
  opening = each("", "Now ")
  (one, other, targets): (Str, Str, List<Text>) = each(
    ("Call Ann<tel:1>.", "Call Ann.<tel:2<tel:2>>", ["tel:2"]),
    ("Call 1<tel:1>.", "Call 1<tel:2>.", ["tel:2"]),
    ("Call 1<tel:2>.", "Call 1<tel:1>.", ["tel:1"]),
    ("See it<http://a/b>", "See it<http://a/B>", ["http://a/B"]),
    ("Call Ann<tel:1> or Bo<tel:2>", "Call Ann<tel:2> or Bo<tel:1>", ["tel:2", "tel:1"]),
    ("Call Ann<tel:1>/Bo", "Call Ann/Bo<tel:1>", ["tel:1"]),
    ("Call 1<tel:1>, not Bo", "Call 1, not Bo<tel:1>", ["tel:1"]),
    ("Call<tel:1><tel:2>", "Call<tel:2><tel:2>", ["tel:2"]),
    ("Call Ann<tel:1>, not Bo", "Call Ann, not Bo<tel:1>", ["tel:1"]),
  )
  expect changed_targets(one, opening + other) == targets
}

test "a line is joined to the one above only if its link is within a word" {
  rows = rows_of(["a", "", "<tel:1>", " <tel:2>, b", "<tel:3> c<tel:4", "<tel:4>> d", "<tel:5>"])
  expect rows.map(row => (row.text, row.start)) == [("a, b", 0), (" c d", 4), ("", 6)]
}

expect rows_of(["a", "<tel:1> <tel:2>, b", "<tel:3><tel:4> c"]).map(row => row.text)
  == ["a, b", " c"]

test "any rows in a row have the words of their lines" (pieces: [Piece], one: u8, other: u8) {
  text = pieces.map(piece => piece.text).join("")
  lines = text.split('\n').list()
  all = rows_of(lines)
  expect all.sum(row => row.end - row.start) == lines.size
  (first, last) = (Int(one) % all.size, Int(other) % all.size)
  if first > last { return }
  expect Wording(all[first..=last].map(row => row.text).join("\n"))
    == read(lines[all[first].start..all[last].end].join("\n")).wording
}

expect take_out("a.example<HTTP://a.example<http://a.example>>").links.all(link => link.is_echo)

test "rows have the words of their text, however its links and breaks are mixed" {
  var text = "a"
  for _ in 0..4 {
    text.add(each("\n<tel:1>", "\n<tel:", " <tel:1>", ">", "b", "\n"))
  }

  expect Wording(rows_of(text.split('\n').list()).map(row => row.text).join("\n"))
    == read(text).wording
}

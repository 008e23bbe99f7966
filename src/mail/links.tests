import ../plan/samples { LinkPiece }

fn targets_in(text: Str) -> List<Text> { take_out(text).links.map(link => link.target) }

test "a link goes, with the white space before it" {
  space = each("", " ", "\n", " \r\n\n\t", "\u{a0}\u{3000}")
  link = each("<mailto:a@b>", "<MailTo:a@b>", "<tel:555-0100>", "<http://é>", "<HTTPS://>")
  expect take_out("Ask 😀{space}{link}, or not.").text == "Ask 😀, or not."
}

test "what isn't a link stays" {
  text = each(
    "a <a@b> c",
    "a <mailto: not Bo> c",
    "a <mailto:a@\nb> c",
    "a <mailto:a\u{a0}b> c",
    "a < mailto:a@b> c",
    "a <mailto:a@b",
    "a [mailto:a@b] http://c>",
    "a <ftp://b> <http:c>",
  )
  expect take_out(text) == Unlinked { text }
}

test "a link may follow another, or stand within one" {
  (one, other) = ("<tel:1>", "<TEL:A>")
  text = each("a{one}{other}.", "a {one}\n{other}.", "a<TEL:A{one}>.", "a <TEL:A {one}>.")
  expect take_out(text).text == "a." and targets_in(text) == ["tel:1", "tel:A"]
  expect take_out(text).links.all(link => link.at == 1)
}

expect take_out("Ann <a@b<mailto:a@b>> wrote").text == "Ann <a@b> wrote"
expect take_out("<mailto: not<tel:1> Bo>").text == "<mailto: not Bo>"

test "a link is an echo only if all of its address is just before it" {
  (text, is_echo) = each(
    ("ann@city.example<mailto:ann@city.example>", true),
    ("Ann <ann@city.example <MAILTO:ann@city.example>>", true),
    ("Fax:555-0100<tel:555-0100>", true),
    ("See www.city.example\n<http://www.city.example/>", true),
    ("See https://city.example/a<https://city.example/a>", true),
    ("the survey<https://city.example/survey>", false),
    ("www.city.example<http://www.city.example/ledger>", false),
    ("joann@city.example<mailto:ann@city.example>", false),
    ("jo.ann@city.example<mailto:ann@city.example>", false),
    ("ann@city.example or<mailto:ann@city.example>", false),
  )
  expect take_out(text).links.map(link => link.is_echo) == [is_echo]
}

expect take_out("a.example<HTTP://a.example<http://a.example>>").links.all(link => link.is_echo)

// A slow model of the search. It takes out the last link, which has no other within it, and
// repeats.
fn slowly_without_links(text: Str) -> (Text, Int) {
  var chars = text.char_list(), count = 0
  for start in reverse 0..chars.size {
    rest = if start < chars.size { copy chars[start..] } else { continue }
    end = rest.find('>') else continue
    inside = rest[..end].map(c => "{c}").join("").lower_ascii()
    if ["<mailto:", "<tel:", "<http://", "<https://"].any(opening => inside.starts_with(opening))
        and not rest[..end].any(c => c.is_space()) {
      var first = start
      while first > 0 and chars[first - 1].is_space() { first -= 1 }
      chars.remove_range(first, start + end + 1)
      count += 1
    }
  }

  (chars.map(c => "{c}").join(""), count)
}

test "links are found as a slow search finds them" (pieces: [LinkPiece]) {
  text = pieces.first_items(40).map(piece => piece.text).join("")
  found = take_out(text)
  expect (found.text, found.links.size) == slowly_without_links(text)
  expect found.links.map(link => link.at).is_sorted()
  expect found.links.all(link => link.at <= found.text.size)
}

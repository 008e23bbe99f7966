fn changed_targets(original: Str, quoted: Str) -> List<Text> {
  links.distinct(between_texts(links.read(original), links.read(quoted))).map(link => link.target)
}

test "a link that's only added, repeated or left out isn't changed" {
  (one, other) = each(
    ("Call Ann or Bo.", "Call Ann<tel:1> or Bo<tel:2>."),
    ("Call Ann<tel:1> or Bo.", "Call Ann or Bo<tel:2>."),
    ("Call Ann<tel:1>.", "Call Ann <TEL:1<tel:1>><tel:2>."),
    ("Call Ann<tel:1>.", "Please call Ann<tel:1> or Bo<tel:2>."),
    ("Call 1<tel:1> or 1", "Call 1 or 1<tel:1>"),
    ("Call 5-1<tel:5-1>", "Call 5-\n1<tel:5-1>"),
    ("See a.example<http://a.example>", "See a.example<https://a.example/>"),
  )
  expect changed_targets(one, other) == [] and changed_targets(other, one) == []
}

test "a link that's replaced or moved is changed" {
  opening = each("", "Now ")
  (one, other, targets): (Str, Str, List<Text>) = each(
    ("Call Ann<tel:1>.", "Call Ann.<tel:2<tel:2>>", ["tel:2"]),
    ("Call 1<tel:1>.", "Call 1<tel:2>.", ["tel:2"]),
    ("Call 1<tel:2>.", "Call 1<tel:1>.", ["tel:1"]),
    ("See it<http://a/b>", "See it<http://a/B>", ["http://a/B"]),
    ("Call Ann<tel:1> or Bo<tel:2>", "Call Ann<tel:2> or Bo<tel:1>", ["tel:2", "tel:1"]),
    ("Call Ann<tel:1>/Bo", "Call Ann/Bo<tel:1>", ["tel:1"]),
    ("Call 1<tel:1>, not Bo", "Call 1, not Bo<tel:1>", ["tel:1"]),
    ("Call<tel:1><tel:2>", "Call<tel:2><tel:2>", ["tel:2"]),
    ("Call Ann<tel:1>, not Bo", "Call Ann, not Bo<tel:1>", ["tel:1"]),
  )
  expect changed_targets(one, opening + other) == targets
}

import ../plan/samples { LinkPiece }
import ./links { read, take_out }

test "a link keeps its place in its word, however the text is wrapped" {
  found = read(
    each(
      "<tel:0> A well-<tel:1>known 請<tel:2>求 fi<tel:3>rm<tel:4>.",
      "<tel:0>A\n  well-\n<tel:1>\nknown\u{a0}請<tel:2>\n求 fi\n<tel:3>rm.\n<tel:4>",
    )
  )
  expect put_back(found, found.links).wording()
    == Wording("<tel:0> A well- <tel:1> known 請 <tel:2> 求 fi <tel:3> rm. <tel:4>")
}

test "any text's links can be put back among its words" (pieces: [LinkPiece], above: Text) {
  var words = Wording(above)
  left = take_out(pieces.map(piece => piece.text).join(""))
  found = left.add_to(edit words)
  linked = Linked { text: "{above}\n{left.text}", wording: words, links: found }
  expect put_back(linked, []).wording() == words
  at_ends = found.map(link => Link { ..link, inset: 0 })
  expect put_back(linked, at_ends).wording().shortens_to(words)

  // One within a word breaks it in two.
  marked = put_back(linked, found.map(link => Link { ..link, target: "tel:" })).wording()
  expect marked.spaced.replace("<tel:>", "").replace(" ", "")
    == words.spaced.replace("<tel:>", "").replace(" ", "")
}

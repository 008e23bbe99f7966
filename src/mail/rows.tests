import ../plan/samples { LinkPiece }
import ./links { read }
import ./wording { Wording }

test "a line is joined to the one above only if its link is within a word" {
  rows = rows_of(["a", "", "<tel:1>", " <tel:2>, b", "<tel:3> c<tel:4", "<tel:4>> d", "<tel:5>"])
  expect rows.map(row => (row.text, row.start)) == [("a, b", 0), (" c d", 4), ("", 6)]
}

expect rows_of(["a", "<tel:1> <tel:2>, b", "<tel:3><tel:4> c"]).map(row => row.text)
  == ["a, b", " c"]

test "any rows in a row have the words of their lines" (pieces: [LinkPiece], one: u8, other: u8) {
  text = pieces.map(piece => piece.text).join("")
  lines = text.split('\n').list()
  all = rows_of(lines)
  expect all.sum(row => row.end - row.start) == lines.size
  (first, last) = (Int(one) % all.size, Int(other) % all.size)
  if first > last { return }
  expect Wording(all[first..=last].map(row => row.text).join("\n"))
    == read(lines[all[first].start..all[last].end].join("\n")).wording
}

test "rows have the words of their text, however its links and breaks are mixed" {
  var text = "a"
  for _ in 0..4 {
    text.add(each("\n<tel:1>", "\n<tel:", " <tel:1>", ">", "b", "\n"))
  }

  expect Wording(rows_of(text.split('\n').list()).map(row => row.text).join("\n"))
    == read(text).wording
}

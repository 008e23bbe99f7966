// Quotations that move an answer to another question.
import ../office { words_of }
import ../rebuilding { entries_of }
import ../samples { mail, quote }

test "a quotation that moves an answer to another question is shown" {
  (written, moved) =
    ("> Was it late?\nYes.\n> Was it a bribe?", "> Was it late?\n> Was it a bribe?\nYes.")
  entries =
    entries_of([mail("Bo", "10:00", written), mail("Cy", "10:10", quote("Bo", "10:00", moved))])
  expect entries[1].id == "m0" and entries[1].differences.map(each => each.quoted_in) == [["m1"]]
  expect entries[1].differences[0].exchange == moved
}

type Question = Int where 0 <= it <= 3

// Three questions, with an answer below each of the given ones, or above them all for 0.
fn questions_and_answers(places: [Question], line_break: Str) -> Text {
  var lines = List<Text>()
  for question in 0..=3 {
    if question > 0 { lines.push("> Was item{question} late?") }
    for at, place in places.sorted() {
      if place == question { lines.push("Answer{line_break}number{at}.") }
    }
  }

  lines.join("\n")
}

test "a quotation differs just if its words come in another order" (moves: [(Question, Question)]) {
  written = questions_and_answers(moves.map(move => move.0), " ")
  quoted = questions_and_answers(moves.map(move => move.1), "\n")
  entries =
    entries_of([mail("Bo", "10:00", written), mail("Cy", "10:10", quote("Bo", "10:00", quoted))])
  expect entries.sum(entry => entry.differences.size)
    == if words_of(written) == words_of(quoted) { 0 } else { 1 }
}

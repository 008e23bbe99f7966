// Quotations that print a subject.
import ../rebuilding { entries_of }
import ../samples { mail, request }
import ./retellings { Retelling, Title }

// With no title, the original isn't uploaded.
test "a quotation differs just if its words or the subject that it prints do" (
  uploaded: Title?,
  drawn: [Retelling],
  has_body: Bool,
) {
  // Without a body, a quotation that prints no subject has nothing to show.
  retellings = drawn.first_items(8).filter(each => has_body or each.subject() != "")
  body = if has_body { copy request } else { "" }
  words = retellings.map(each => if each.is_altered { body.replace("500", "50") } else { body })
  own_subject = "Fwd: {uploaded?.text else "Delta"}"
  var texts =
    List.filled_by(retellings.size, at => retellings[at].forward(at, own_subject, words[at]))
  if uploaded is some(title) {
    texts.push(mail("Ann", "09:05", body, "Subject: {title.text}"))
  }

  if retellings.is_empty() { return }
  entries = entries_of(texts)
  expect entries.size == retellings.size + 1

  // A reconstruction has one of the subjects that are printed, if any is.
  (title, text) = if entries[0].standing is :reconstructed(found) {
    chosen = retellings.first_where(each => each.subject() == found.header.subject)
    expect found.header.subject != "" or retellings.all(each => each.subject() == "")
    (chosen?.title, found.text)
  } else {
    (uploaded, body)
  }

  var has_exact = false
  for at, retelling in retellings {
    is_retitled = retelling.subject() != "" and retelling.title != title
    is_exact = not is_retitled and words[at] == text
    has_exact = has_exact or is_exact
    shown = entries[0].differences.filter(each => each.quoted_in.has("m{at}"))
    expect shown.map(each => each.text) == if is_exact { [] } else { [words[at]] }
    expect shown.first()?.subject == if is_retitled { some(retelling.subject()) } else { none }
  }

  expect (entries[0].standing is :set_aside(_)) == (has_exact and uploaded is not none)
}

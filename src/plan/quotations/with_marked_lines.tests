// Quotations of mail that has marked lines with no heading.
import ../rebuilding { entries_of, original }
import ../samples { disclaimer, mail, quote, request }
import ./retellings { Heading, plain_retelling, Title }

test "leaving out or altering an older quotation is a difference only if that has no heading" {
  (heading, older) = (each("Ann wrote:\n", ""), each("", "> Was it early?\n"))
  texts = [
    mail("Bo", "10:00", "{heading}> Was it late?\nYes."),
    mail(
      "Cy",
      "10:10",
      quote("Bo", "10:00", if older == "" { "Yes." } else { "{heading}{older}Yes." }),
    ),
  ]
  expect entries_of(texts).filter(entry => entry.is_upload()).map(entry => entry.differences.size)
    == [if heading == "" { 1 } else { 0 }, 0]
}

table Margin | text: Str {
  same_line  | " "
  next_line  | "\n"
  marked     | "\n> "
  deeper     | "\n\n>> "
}

table Sign | text: Str {
  unsigned | ""
  spaced   | "> "
  close    | ">"
}

// Some of Ann's words, and how they're set in her message and in a quotation of it.
data Phrase { sign: Sign, own: Margin, quoted: Margin }

type Slip = faithful | drops(u8) | alters(u8)

// The slip is only in the quotation.
fn terms(phrases: [Phrase], slip: Slip?) -> Text {
  var text = "My terms:"
  for at, phrase in phrases {
    if slip is some(:drops(pick)) and Int(pick) % phrases.size == at { continue }
    is_altered = slip is some(:alters(pick)) and Int(pick) % phrases.size == at
    text.add(if slip is none { phrase.own.text } else { phrase.quoted.text })
    text.add("{phrase.sign.text}{at}00 {if is_altered { "in" } else { "for" }} job{at}<tel:{at}>")
  }

  text
}

test "a quotation differs just if it drops or changes words, however either is marked" (
  first: Phrase,
  others: [Phrase],
  slip: Slip,
  heading: Heading,
  is_uploaded: Bool,
) {
  phrases = [first] + others.first_items(5)
  retelling = plain_retelling(heading, :orders)
  (own, subject) = (terms(phrases, none), Title.orders.text)
  entries = entries_of([
    if is_uploaded {
      mail("Ann", "09:05", own, "Subject: {subject}")
    } else {
      retelling.forward(0, subject, own)
    },
    retelling.forward(1, subject, terms(phrases, slip)),
  ])
  [anns] = entries.filter(entry => match entry.standing {
    :reconstructed(found) => found.header.from == "Ann"
    else => is_uploaded and entry.id == "m0"
  }) else panic("her message has one entry")

  if slip is :faithful {
    expect entries.all(entry => entry.differences.is_empty()) and anns.standing is not :kept
  } else {
    expect anns.differences.size == 1 and anns.standing is not :set_aside(_)
  }
}

test "a chain and its copies are thinned however a > is wrapped in each" {
  bids = "Approve bids that are > 5000 dollars only."
  wrapped = bids.replace(" >", "\n>")
  bodies = List.filled_by(4, _ => Text(each(bids, wrapped)))
  entries = entries_of([
    mail("Ann", "09:05", bodies[0]),
    mail("Ann", "09:05", bodies[1]),
    mail("Bo", "10:00", "Why?\n{samples.marked(bodies[2])}"),
    mail("Cy", "10:10", "Because.\n{quote("Bo", "10:00", "Why?\n{samples.marked(bodies[3])}")}"),
  ])
  expect entries.all(entry => entry.differences.is_empty())
  expect entries.filter(entry => entry.standing is :kept).map(entry => entry.id) == ["m3"]
}

test "a passage or a link counts in marked lines too" {
  (own, mark) = (each("", "> "), each("", "> "))
  (lines, counts) = each(
    ("{mark}Call<tel:1> us.\n{mark}{disclaimer}<tel:2>", (0, 0)),
    ("{mark}Call<tel:3> us.\n{mark}{disclaimer}<tel:2>", (1, 0)),
    ("{mark}Call<tel:1> us.\n{mark}{disclaimer}<tel:3>", (0, 1)),
    ("{mark}Call<tel:1> us.", (0, 1)),
  )
  entries = entries_of([
    mail("Ann", "09:05", "{request}\n{own}Call<tel:1> us.\n{own}{disclaimer}<tel:2>"),
    mail("Bo", "10:00", quote("Ann", "09:05", "{request}\n{lines}")),
  ])
  anns = entries.first_where(entry => entry.id == "m0") else panic("it has an entry")
  expect (anns.differences.size, anns.passage_changes.size) == counts
  expect (anns.standing is :set_aside(_)) == (counts == (0, 0))
}

test "a withheld reply isn't taken for another that has the same marked lines" {
  entries = entries_of([
    mail("Bo", "10:00", "Why?\n> {request}"),
    mail("Cy", "10:10", "Good.\n> Done.\n> > {request}"),
  ])
  expect entries.size == 4 and entries.all(entry => entry.differences.is_empty())
}

test "a misquotation with no heading is shown with each message that hands it down" {
  misquoting = "Really?\n> {request.replace("500", "5000")}"
  entries = entries_of([
    original,
    mail("Bo", "10:00", misquoting),
    mail("Cy", "10:10", "Yes.\n{samples.marked(misquoting)}"),
  ])
  expect entries.map(entry => entry.differences.map(each => each.quoted_in))
    == [[["m1", "m2"]], [], []]
}

test "two replies that say the same don't hide that their marked lines differ" {
  other = each("Bo paid Ann in cash on Friday.<tel:1>", "Ann paid Bo in cash on Friday.<tel:2>")
  entries = entries_of([
    mail("Bo", "10:00", "Thanks\n> Ann paid Bo in cash on Friday.<tel:1>"),
    mail("Cy", "10:10", "Thanks\n> {other}"),
  ])
  expect entries[0].differences.map(each => each.text) == [other]
}

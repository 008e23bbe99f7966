import ./header { Header }
import ./voices { Answer }

// Each voice as "who quotes it, its sender: its words".
fn voices(text: Str) -> List<Text> {
  Body(text).voices.map(voice => {
    quoter = if voice.quoted_by is some(at) { "{at}" } else { "-" }
    "{quoter} {voice.header.from}:{voice.wording.spaced.trim_end()}"
  })
}

test "marks nest, and the writer may go on below them" {
  text = """
    Done.

    On Mar 4, 2021, at 10:00 AM, Bo wrote:
    > Pay it.
    >
    > Ann wrote:
    >> It's due.

    Cy
    """
  expect voices(text) == ["- : Done. Cy", "0 Bo: Pay it.", "1 Ann: It's due."]
  expect Body(text).own_text(0) == "Done.\n\nCy"
  expect Body(text).wording_from(1) == Wording("Pay it. Ann wrote: It's due.")
}

test "a quotation that's broken up by answers is one voice" {
  text = "Ann wrote:\n> Who signed?\nI did.\n\n> When?\nToday."
  expect voices(text) == ["- : I did. Today.", "0 Ann: Who signed? When?"]
  expect Body(text).wording_from(1) == Wording("Who signed? When?")
}

test "each of Outlook's headers begins a quotation inside the one above" {
  above = each("-----Original Message-----\n", "________________________________\n\n", "")
  text = "Done.\n\n{above}From: Bo\nSubject: RE: Bill\n\nPay it.\n\n{above}From: Ann\nSent: 3/4/21\n\nIt's due."
  expect voices(text) == ["- : Done.", "0 Bo: Pay it.", "1 Ann: It's due."]
}

test "a heading may be outside the marks, inside them, or have none" {
  quotation = each(
    "> On Mar 4, 2021, at 9:05 AM, Ann wrote:\n>\n> It's due.",
    "On Mar 4, 2021, at 9:05 AM, Ann wrote:\nIt's due.",
    "Begin forwarded message:\n\n> From: Ann\n> Subject: Bill\n>\n> It's due.",
    "-----Original Message-----\nFrom: Ann\nSubject: Bill\n\n> It's due.",
  )
  expect voices("See below.\n\n{quotation}") == ["- : See below.", "0 Ann: It's due."]
}

expect voices("> Ann wrote:\n> > It's due.\n> Pay it.\nDone.")
  == ["- : Done.", "0 : Pay it.", "1 Ann: It's due."]

expect voices("> Yes\nand\nBo wrote:\n> No") == ["- : and", "0 : Yes", "0 Bo: No"]
expect voices("Ann wrote:\nnothing at all.\nFrom: here on, we wait.").size == 1

test "the overflow of a long quoted line stays in the quotation, but a short answer doesn't" {
  long = "The harbor board has agreed to pay the whole of the invoice from the"
  expect voices("> > {long}\n> Delta\n> > company.") == ["- :", "0 :", "1 : {long} Delta company."]
  expect voices("> {long}\ncompany.") == ["- :", "0 : {long} company."]
  expect voices("> {long} firm?\nyes\n> When?") == ["- : yes", "0 : {long} firm? When?"]
}

table Piece   | text: Str {
  blank       | ""
  answer      | "yes it is"
  long        | "The harbor board has agreed to pay the whole of the invoice from the"
  attribution | "On Mar 4, 2021, at 9:05 AM, Ann wrote:"
  short_one   | "Bo wrote:"
  separator   | "-----Original Message-----"
  rule        | "________________________________"
  sender      | "From: Ann"
  subject     | "Subject: Bill"
}

type Marks = Int where 0 <= it <= 3

test "however a body is split, it has all of its words in order" (lines: List<(Marks, Piece)>) {
  body = Body(lines.map(((marks, piece)) => "> ".repeat(marks) + piece.text).join("\n"))
  expect body.wording_from(0) == Wording(lines.map(((_, piece)) => piece.text).join(" "))
  expect body.wording() == body.wording_from(0)
  for at, voice in body.voices {
    expect voice.wording == Wording(body.own_text(at))
    expect if voice.quoted_by is some(quoter) { quoter < at } else { at == 0 }
  }
}

test "only quote marks are dropped from any text" (text: Text) {
  expect Body(text).wording_from(0).spaced.replace(">", "").replace(" ", "")
    == Wording(text).spaced.replace(">", "").replace(" ", "")
}

test "a long row of marks makes few voices, and loses no word" {
  body = Body(">".repeat(6_396) + "deep")
  expect body.voices.size == 300 and body.wording_from(0) == Wording("deep")
}

expect Body("\u{feff}").wording_from(0) == Wording("\u{feff}")

// Headings aren't compared, so words that are taken for one could be misquoted unnoticed.
test "a writer's sentence is never taken for part of a heading" {
  opening = each("", "On reflection ", "On Monday, ", "On March 1, 2021, ", "On 3/1/21 at 9:05 ")
  (joint, mark) = (each(". ", ".\n", ", ", ", as\n"), each("", "> "))
  sender = each("Ann", "Ann Lee <ann@city.example>", "ann@city.example", "the auditor")
  body = Body("{opening}we never paid Delta{joint}{sender} wrote:\n{mark}All is well.")
  expect body.voices[0].wording.contains(Wording("we never paid"))
}

test "a page may break within a quoted header, whatever marks its blank lines have" {
  (mark, blank) = each(("", ""), ("> ", ">"), ("> ", ""))
  text = "Done.\n\n{mark}From: Ann\n{blank}\n{blank}\n{mark}Sent: 3/4/21\n{blank}\n"
    + "{mark}Subject: Bill\n{blank}\n{mark}To: Delta"
  expect voices(text) == ["- : Done.", "0 Ann: To: Delta"]
  expect Body(text).voices[1].header == Header { from: "Ann", date: "3/4/21", subject: "Bill" }
}

test "a writer's last line isn't taken for a field of the quoted header below it" {
  line = each("cc: Mayor", "Date: Friday", "To: Delta", "Attachments: none")
  expect voices("Done.\n{line}\n\nFrom: Ann\nSent: 3/4/21\nSubject: Bill\n\nIt's due.")
    == ["- : Done. {line}", "0 Ann: It's due."]
}

const notice = "This message may be a public record."

fn with_notice(text: Str) -> Body { Body(text, declared: Passages([notice])) }

test "a passage is its voice's, however it's wrapped or marked" {
  (lines, voice) = each(
    ("{notice}", 0),
    ("  This message\nmay be a public\n\nrecord. ", 0),
    ("> This message may\n\n\n>be a public record.", 1),
    ("> > {notice}\n> > {notice}", 2),
  )
  body = with_notice("Done.\n> Pay it.\n> > It's due.\n{lines}")
  expect body.wording() == Wording("Done. Pay it. It's due.")
  expect body.voices.map(each => each.passages)
    == List.filled_by(3, at => if at == voice { [notice] } else { List<Text>() })
}

test "what isn't just a passage's lines is ordinary wording" {
  text = each(
    "Note: {notice}",
    "{notice} Or not.",
    notice.replace("may", "may not"),
    notice.lower_ascii(),
    notice.trim_suffix("."),
    "This message may\n> be a public record.",
    "> This message may\nbe a public record.",
  )
  expect with_notice(text).voices == Body(text).voices
}

test "passages with the same words are one, whatever marks they were declared with" {
  marked = "> This message may\n> be a public record."
  declared = Passages([marked, notice])
  expect declared.all.size == 1 and Body(notice, declared: declared).passages().keys() == [marked]
}

test "a passage splits a body no more than a blank line does" (lines: List<(Marks, Piece?)>) {
  written = lines.map(((marks, piece)) => "> ".repeat(marks) + (piece?.text else notice))
  body = with_notice(written.join("\n"))
  expect body.wording() == Wording(lines.map(((_, piece)) => piece?.text else "").join(" "))
  expect body.passages().has(notice) == lines.any(((_, piece)) => piece is none)

  // Behind marks, it may begin a quotation.
  unmarked = lines.map(((_, piece)) => piece?.text else notice).join("\n")
  expect with_notice(unmarked).voices.map(voice => Voice { ..voice, passages: [], printings: [] })
    == Body(unmarked.replace(notice, "")).voices
}

test "a passage is found wherever a link is added to it, or left out" {
  (link, mark) =
    (each("<tel:1>", " <tel:1<tel:1>>", "\n<tel:1>", "\n\n<tel:1\n<tel:1>>"), each("", "> "))
  at = each(4, 23, notice.size - 1, notice.size)
  linked = notice[..at] + link + notice[at..]
  (declared, written) =
    each((notice[..], linked[..]), (linked[..], notice[..]), (linked[..], linked[..]))
  lines = "{written}\n<tel:2> Call me.".lines().map(line => mark + line)
  body = Body(lines.join("\n"), declared: Passages([declared]))
  expect body.passages().keys() == [declared] and body.wording() == Wording("Call me.")
  expect body.targets().has("tel:1") == (written == linked)
}

test "a link that overflows a quoted line stays in the quotation" {
  start = "The harbor board has agreed to write to"
  link = "<mailto:the.clerk.of.the.harbor@city.example>"
  text = each("> {start} the clerk\n{link} about\n> it.", "> {start} the clerk{link}\nabout\n> it.")
  expect voices(text) == ["- :", "0 : {start} the clerk about it."]
  expect voices("> {start} the clerk.{link}\nyes\n> When?")
    == ["- : yes", "0 : {start} the clerk. When?"]
  expect voices("> Where is it?\n{link} has it.") == ["- : has it.", "0 : Where is it?"]
}

test "a heading is read past the links that pile up in it" {
  (space, count) = (each("", " ", "\n"), each(1, 16))
  address = "<ann@city.example" + "{space}<mailto:ann@city.example>".repeat(count) + ">"
  heading = each(
    "On Mar 4, 2021, at 9:05 AM, Ann {address} wrote:",
    "Ann {address.replace("\n", " ")} wrote:",
    "From: Ann {address}\nSent: 3/4/21\nSubject: Bill",
    "From: Ann {address}\n\nSent: 3/4/21\nSubject: Bill",
    "From: Ann\nSubject: Bill\nTo: Ann {address}",
  )
  body = Body("Done.\n\n{heading}\n\n> It's due.")
  expect body.voices.map(voice => voice.wording) == [Wording("Done."), Wording("It's due.")]
  expect body.voices[1].header.from.starts_with("Ann")
}

test "a line of no-break spaces may overflow, as it did before links were read" {
  long = "The harbor board has agreed to pay the whole of the invoice from the"
  expect Body("> {long}\n\u{a0}\n> firm.").own_text(1) == "{long}\n\u{a0}\nfirm."
}

table Wordy | text: Str {
  joined    | "Pay nowhere."
  signed    | "Bids > 5000 are well-known"
  linked    | "Yes<tel:1>/No <tel:2>."
  passage   | "This message<tel:3> may be a public record."
}

// Rule 2's claims compare full voices, and only prove that those have the right characters.
test "a full voice has the words and links that it would have with no marks" (
  lines: [(Marks, Wordy)],
) {
  marked = lines.map(((marks, piece)) => "> ".repeat(marks) + piece.text).join("\n")
  plain = lines.map(((_, piece)) => piece.text).join("\n")
  (full, own) = (with_notice(marked).full_voice(0), with_notice(plain).voices[0])
  expect (full.wording, full.links, full.printings) == (own.wording, own.links, own.printings)
}

test "a full voice takes its turns with what it quotes under a heading" {
  full = Body("> Hi\nSo:\nAnn wrote:\n> Late?\nYes.\n> Bribe?").full_voice(0)
  expect full.wording == Wording("Hi So: Yes.") and full.quoted_size == 13
  expect full.answers == [Answer { said: 8, quoted: 6 }]
}

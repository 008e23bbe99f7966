test "printed fields are read, even if they've been rewrapped" {
  text = """
    *From:* Lee, Ann
    Sent: Thursday, March 4, 2021 9:05 AM
    To: Ray, Bo; Fox,
    Cy
    Subject: RE: The contract for dredging the harbor at Pier 9 and
    Pier 10

    Agreed.
    """
  header = Header {
    from: "Lee, Ann",
    date: "Thursday, March 4, 2021 9:05 AM",
    to: "Ray, Bo; Fox, Cy",
    subject: "RE: The contract for dredging the harbor at Pier 9 and Pier 10",
  }

  expect read_fields(text.lines()) == Printed { header, line_count: 6 }
}

test "a body isn't taken for part of a field" {
  body = each("Agreed.\n\nAnn", "Agreed.\nFrom: Bo", "From: Bo", "Note: it's late\n")
  expect read_fields("From: Ann\nSubject: Pier 9\n{body}".lines())?.line_count == 2
}

expect read_fields(["Tomorrow: the vote"]) is none

test "an attribution gives a date and a sender" {
  (text, date, from) = each(
    ("On Mar 4, 2021, at 9:05 AM, Ann Lee wrote:", "Mar 4, 2021, at 9:05 AM", "Ann Lee"),
    (
      "On Thu, Mar 4, 2021 at 9:05 AM Ann <\na@b.example>\nwrote:",
      "Thu, Mar 4, 2021 at 9:05 AM",
      "Ann < a@b.example>",
    ),
    ("On 3/4/21 09:05, ann1@b.example wrote:", "3/4/21 09:05", "ann1@b.example"),
    ("On 3/4/21, ann lee <a@b.example> wrote:", "3/4/21", "ann lee <a@b.example>"),
    ("On 3/4/21, Capt. Ann Lee, Ph.D. wrote:", "3/4/21", "Capt. Ann Lee, Ph.D."),
    ("On 3/4/21, Office of the Mayor wrote:", "3/4/21", "Office of the Mayor"),
    ("On 4 March 2021, you wrote:", "4 March 2021", ""),
    ("On Thursday, Ann Lee wrote:", "", "Ann Lee"),
    ("On the 4th <a@b.example> wrote:", "", "<a@b.example>"),
    ("Ann Lee wrote:", "", "Ann Lee"),
  )
  lines = text.lines()
  expect read_attribution(lines)
    == Printed { header: Header { date, from }, line_count: lines.size }
}

test "a sentence isn't an attribution" {
  text = each(
    "This is what the auditor wrote:",
    "On reflection, here is what she wrote:",
    "On Monday we vote.\nOn 4 March 2021, Ann wrote:",
    "Thanks\nAnn wrote:",
  )
  expect read_attribution(text.lines()) is none
}

expect is_separator(" -----Original Message-----") and is_separator("Begin forwarded message:")
expect not is_separator("original message") and not is_separator("-- ")
expect is_rule("________________________________") and not is_rule("")

test "names, addresses and dates aren't taken for prose" {
  value = each(
    "",
    "high",
    "Lee, Ann B.; Ray Jr., Bo; Cy van Dam",
    "ann lee <ann@city.example>, bo@city.example",
    "Ann Lee [mailto:ann@city.example]",
    "undisclosed-recipients:;",
    "Thursday, March 4, 2021 at 9:05 a.m.",
    "Thu, 4 Mar 2021 09:05:00 -0500 (Eastern Standard Time)",
  )
  expect not may_be_prose(value)
}

test "a sentence is taken for prose" {
  value = each(
    "be clear, don't pay",
    "Bo Ray; SHRED THE LEDGER.",
    "Ann Sent: 3/4/21 Subject: No",
    "Ann\u{2028}No",
    "請求書を支払わないでください",
    "DO NOT PAY THE BILL UNTIL THE MAYOR HAS SEEN IT",
  )
  expect may_be_prose(value)
}

type Width = Int where 72 <= it <= 100
type Count = Int where 1 <= it <= 12

test "a list that ends a header is read whole, however it's wrapped" (width: Width, count: Count) {
  (name, item, joint) = each(
    ("To", "Ann Lee# <ann#@city.example>", ", "),
    ("Cc", "Lee#, Ann < ann#@city.example>", "; "),
    ("Attachments", "Harbor invoice #.pdf", "; "),
  )
  value = List.filled_by(count, at => item.replace("#", "{at}")).join(joint)
  var lines: List<Text> = ["From: Bo", "{name}:"]
  for word in value.words() {
    if lines[lines.size - 1].size + word.size >= width { lines.push("") }
    lines[lines.size - 1].add(" {word}")
  }

  expect read_fields("{lines.join("\n")}\n\nPay it.".lines())?.line_count == lines.size
}

test "a body that's right below a long list isn't taken for more of it" {
  list = each(
    "To: " + "Ann Lee <ann@city.example>, ".repeat(2) + "Bo",
    "Attachments: " + "bill.pdf ".repeat(7),
  )
  body = each("Hi Bo,", "Thanks", "Pay it.", "Write to bo@city.example today")
  expect read_fields("From: Cy\n{list}\n{body}\n\nCy".lines())?.line_count == 2
}

test "a subject that ends a header is read whole, however it's wrapped" (
  width: Width,
  count: Count,
) {
  (indent, end) = each(("", ""), (" ", "."), ("\t", ""))
  subject = "Do not pay Delta yet ".repeat(count) + "today{end}"
  var lines: List<Text> = ["From: Bo", "Subject:"]
  for word in subject.words() {
    if lines[lines.size - 1].size + word.size >= width {
      lines.push("{indent}{word}")
    } else {
      lines[lines.size - 1].add(" {word}")
    }
  }

  expect read_fields("{lines.join("\n")}\n\nPay it.".lines())?.header.subject == subject
}

test "a paragraph that's right below a subject isn't taken for more of it" {
  long = "The harbor board has agreed to pay the whole of the invoice from"
  text = each(
    "Subject: {long}\n{long}\nDelta.",
    "Subject: {long}\nHi Bo,\nThanks",
    "Subject: Bill\n{long}\nDelta",
    "  Subject: Bill\n  Thanks",
  )
  expect read_fields("{text}\n\nCy".lines())?.line_count == 1
}

test "a name isn't taken for a sentence, however it's written" {
  surname = each(
    "Cruz",
    "de la Cruz",
    "de los Santos",
    "van den Berg",
    "von der Leyen",
    "Ortega y Gasset",
    "Silva dos Reis",
    "Lopez del Rio",
    "Rossi di Marco",
    "ter Horst",
    "Saud bin Faisal",
  )
  name = each("Maria {surname}", "{surname}, Maria")
  written = each(name, "{name} <m@city.example>", "\"{name}\" <m@city.example>")
  expect not may_be_prose(each(written, "\"Lee, Ann\" <ann@city.example>, {written}; Bo"))
  expect read_attribution(["On 3/4/21, {written} wrote:"])?.header.from == written
}

test "a comma within quotation marks may be in an office's name, but excuses no sentence" {
  (name, is_prose) = each(
    ("Office of the Mayor, Press", false),
    ("Parks and Recreation, Board of", false),
    ("Do not pay, Maria", true),
    ("Shred the survey, Maria", true),
  )
  expect may_be_prose("Bo <bo@city.example>, \"{name}\" <m@city.example>") == is_prose
  expect may_be_prose("\"{name}\" <m@city.example>, Shred the Survey")
}

test "a page may break between any two fields, until the header has had its subject" {
  recipients = each("To: Bo", "To: bo ray", "To: Ray, Bo; Fox,\nCy", "To: Bo\n  Ray", "To: Bo;\nCy")
  fields: List<Text> = ["From: Ann", "Sent: 3/4/21", recipients, "Cc: Di", "Subject: Bill"]
  gaps = List.filled_by(4, _ => each("\n", "\n\n \n"))
  broken = List.filled_by(5, at => fields[at] + (gaps.get(at) else "")).join("")
  expect read_fields("{broken}\n\nBcc: Ed".lines(), is_quoted: each(true, false)) == Printed {
    header: read_fields(fields.join("\n").lines())?.header else panic("it's a header"),
    line_count: broken.lines().size,
  }

  expect asides_in(broken.lines()) == asides_in(fields.join("\n").lines())
}

expect read_fields("From: Ann\nSent: 3/4/21\n\nTo: Bo\n\nPay it.".lines())?.line_count == 4
expect read_fields("To: Bo\n\nFrom: Ann\nSubject: Bill".lines())?.line_count == 4

test "a header that has no subject doesn't take in the body below it" {
  body = each(
    "\nPay it.\n\nSubject: Bill",
    "Pay it.\n\nSubject: Bill",
    "\nTo: be clear, do not pay",
    "\nFrom: Bo\nSubject: Bill",
    "\nTo: Staff\nFrom: Mayor\nSubject: Memo",
  )
  expect read_fields("From: Ann\nSent: 3/4/21\n{body}".lines())?.line_count == 2
}

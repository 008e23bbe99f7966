import ./samples {
  banner, disclaimer, mail, mail_with, marked, multipart, plain_and_html, quote, read_all, request,
}
import ./search

// For each message, the one that's read for it.
fn stand_ins(texts: [Text]) -> List<Int> {
  messages = read_all(texts)
  found = keepers(messages, search.find(messages))
  List.filled_by(texts.size, at => found[at]?.message else at)
}

const first = mail("Ann", "09:05", request)
const answer = "Why?\n{quote("Ann", "09:05", request.replace("the ", "the\n"))}"

test "only the end of each branch is kept" {
  expect stand_ins([
    first,
    mail("Bo", "10:00", answer),
    mail("Ann", "10:10", "Because it's due.\n{quote("Bo", "10:00", answer)}"),
    mail("Cy", "10:20", "No.\n{quote("Ann", "09:05", request)}"),
  ]) == [3, 2, 2, 3]
}

test "of identical copies, exactly one is kept" {
  expect stand_ins([first, first, first]) == [0, 0, 0]
  expect stand_ins(["", ""]) == [0, 0]
}

test "a message that's misquoted or quoted in part is kept" {
  words = each(request.replace("500", "5000"), "Please pay", "Don't. {request}")
  expect stand_ins([first, mail("Bo", "10:00", quote("Ann", "09:05", words))]) == [0, 1]
}

test "a message is kept if a reply leaves out what it quoted" {
  texts = [
    mail("Bo", "10:00", answer),
    mail(
      "Cy",
      "10:10",
      "It was due on the first of the month, as you well know, and we're now in arrears.\n{quote("Bo", "10:00", "Why?")}",
    ),
  ]
  expect stand_ins(texts) == [0, 1]
}

test "a message is kept if a quotation moves its answer to another question" {
  (written, moved) =
    ("> Was it late?\nYes.\n> Was it a bribe?", "> Was it late?\n> Was it a bribe?\nYes.")
  texts = [mail("Bo", "10:00", written), mail("Cy", "10:10", quote("Bo", "10:00", moved))]
  expect stand_ins(texts) == [0, 1]
}

expect stand_ins([mail("Mayor", "09:05", "Yes"), mail("Bo", "10:00", "Yes we have no coffee")])
  == [0, 1]

test "the copy that has the attachment is the one that's kept" {
  with_file = mail("Ann", "09:05", request, "Subject: Bill\nAttachments: bill.pdf")
  expect stand_ins([first, with_file, mail("Bo", "10:00", answer)]) == [1, 1, 2]
}

test "a reply isn't set aside for its original, however their lines end" {
  (line_end, last) = (each("\n", "\r\n", "\r", "\r\r\n"), each("", "\n"))
  fields = each("Subject: Bill", "Subject: Bill\nMIME-Version: 1.0")
  texts = [
    mail("Ann", "09:05", request, fields),
    mail("Ann", "10:00", "Don't.\n{quote("Ann", "09:05", request)}", fields),
  ]
  expect stand_ins(texts.map(text => text.replace("\n", line_end) + last)) == [1, 1]
}

fn from_ann(part: Str) -> Text { mail_with("Ann", "09:05", part) }

fn is_set_aside_for_quotation(upload: Str, quoted: Str) -> Bool {
  stand_ins([upload, mail("Bo", "10:00", "Why?\n{quote("Ann", "09:05", quoted)}")]) == [1, 1]
}

test "a message is kept if its HTML says something that the quoted plain version doesn't" {
  (source, is_same) = each(("do <b>not</b> pay", true), ("do pay", false), ("pay not do", false))
  upload = from_ann(plain_and_html("do not pay", "<p>{source}</p>"))
  expect is_set_aside_for_quotation(upload, "do not pay") == is_same
}

test "a message is kept if a version that isn't shown says something else" {
  (other, is_same) = each(("Do not\npay.", true), ("", true), ("Shred it.", false), ("pay.", false))
  (kind, version) = each(("", "Do not pay."), ("Content-Type: text/html\n", "<p>Do not pay.</p>"))
  upload = from_ann(multipart("alternative", ["{kind}\n{other}", "{kind}\n{version}"]))
  expect is_set_aside_for_quotation(upload, "Do not pay.") == is_same
}

test "a message is kept if there's writing outside its parts" {
  (before, after, is_stock) = each(
    ("This is a multi-part message in MIME format.\n\n", "\n", true),
    ("Shred it.\n", "", false),
    ("This is a multi-part message in MIME format. Shred it.\n", "", false),
    ("", "Shred it.", false),
  )
  upload = from_ann(multipart("mixed", ["\nDo not pay."])).replace("--b\n", "{before}--b\n") + after
  expect is_set_aside_for_quotation(upload, "Do not pay.") == is_stock
}

const printed_fields: List<Text> = [
  "From: Ann",
  "Sent: 3/4/2021 9:05",
  "To: Bo",
  "Cc: Cy",
  "Reply-To: Di",
  "Subject: Bill",
  "Importance: High",
  "Attachments:",
]

test "a sentence among printed fields has to be in the kept message too" {
  var lines = copy printed_fields
  lines.insert(each(1..lines.size), each("Then shred the ledger.", "SHRED IT"))
  upload = "{lines.join("\n")}\n\n{request}"
  expect not is_set_aside_for_quotation(upload, request)
  expect stand_ins([upload, mail("Bo", "10:00", "Why?\n\n{upload}")]) == [1, 1]
  expect stand_ins([upload, upload]) == [0, 0]
}

test "a sentence that's read as a field has to be in the kept message too" {
  fields = each(
    "To: be safe, shred it",
    "Importance: High, so shred it",
    "Importance: SHRED IT",
    "Message-ID: <1@city>\nImportance: High\n  SHRED IT",
    "Message-ID: <1@city>\nNote: Shred",
    "Message-ID: <1@city>\nImportance: High\n  Then shred it.",
  )
  upload = mail("Ann", "09:05", request, "Subject: Bill\n{fields}")
  expect not is_set_aside_for_quotation(upload, request)
  expect stand_ins([first, upload]) == [1, 1]
}

test "recipients and a mail program's fields needn't be in the kept message" {
  fields = each(
    "To: Ray, Bo; Fox,\nCy\nImportance: High",
    "Received: by b (Postfix, from userid 0)\n  id 1F; Thu, 4 Mar 2021 09:05:41 -0500",
    "Received: from a by b; Thu, 4 Mar 2021\nX-Mailer: our own\nImportance: high\nTo: bo ray <bo@city.example>",
  )
  upload = mail("Ann", "09:05", request, "{fields}\nSubject: Bill")
  expect is_set_aside_for_quotation(upload, request)
}

test "a picture's caption has to be in the kept message too" {
  picture = `<img src="http://a.example/1.png" alt="Shred it">`
  fields = "Subject: Bill\nContent-Type: text/html"
  upload = mail("Ann", "09:05", request + picture, fields)
  expect not is_set_aside_for_quotation(upload, request)
  reply = `Why?<img alt="Seal"><blockquote>` + request + picture
  expect stand_ins([upload, mail("Bo", "10:00", reply, fields)]) == [1, 1]
}

// This goes by the upload's own words, so it doesn't matter which of them decoding reads.
test "wherever a sentence is put in an upload, it isn't set aside for a message that lacks it" {
  (plain, in_html) = ("\n{request}", "Content-Type: text/html\n\n<p>\n{request}\n</p>")
  upload = each(
    "{printed_fields.join("\n")}\n\n{request}",
    mail("Ann", "09:05", request, "Message-ID: <1@city>\nX-Mailer: ours\nSubject: Bill"),
    from_ann(multipart("mixed", [plain, ""])),
    from_ann(multipart("related", [in_html])),
    from_ann(multipart("alternative", [plain, plain])),
    from_ann(multipart("alternative", [in_html, plain, in_html])),
  )
  line_end = each("\n", "\r\n", "\r")
  var lines = upload.lines().map(line => copy line)
  unchanged = lines.join(line_end)
  expect is_set_aside_for_quotation(unchanged, request)

  opening = each("", "From ", ">From ", "From: ", "Sender: ", "Received: ", "Status: ")
  sentence = each("{opening}Shred the ledger.", "SHRED IT", "PS: Shred")
  lines.insert(each(0..=lines.size), sentence)
  expect not is_set_aside_for_quotation(lines.join(line_end), request)
  expect stand_ins([unchanged, lines.join(line_end)])[1] == 1
}

test "a sentence that looks like a mail program's line has to be in the kept message too" {
  raw = mail("Ann", "09:05", request, "Subject: Bill\nMessage-ID: <1@city>")
  line = each("From now on, shred everything", "Received: 500 dollars from Delta in cash")
  expect not is_set_aside_for_quotation("{line}\n{raw}", request)
}

test "a link that's never closed has to be in the kept message too" {
  source = `<a href="http://a.example/ledger">` + request
  upload = mail("Ann", "09:05", source, "Subject: Bill\nContent-Type: text/html")
  expect not is_set_aside_for_quotation(upload, request)
}

test "two subjects that couldn't be decoded aren't taken for the same" {
  subjects = ["=?utf-8?Q?=A3500?=", "=?utf-8?Q?=80500?="]
  texts = subjects.map(each => mail("Ann", "09:05", request, "MIME-Version: 1.0\nSubject: {each}"))
  expect stand_ins(texts) == [0, 1]
}

test "a line break in \"10-year\" isn't a difference" {
  upload = mail("Ann", "09:05", "Sign the 10-year lease.")
  expect is_set_aside_for_quotation(upload, "Sign the 10-\nyear lease.")
}

test "what may be the end of a list of recipients has to be in the kept message too" {
  upload = "From: Ann\nSent: 3/4/2021 9:05\nSubject: Bill\nTo: Bo;\nSHRED IT\n\n{request}"
  expect not is_set_aside_for_quotation(upload, request)
}

test "a subject that's wrapped at the end of a quoted header isn't a difference" {
  long = "Do not pay the Delta invoice for dredging the harbor at Pier 9\n"
    + "until the board has met on Friday and has had time to look at the\nsurvey"
  subject = each("Do not\n pay Delta", long)
  upload = mail("Ann", "09:05", request, "Subject: {subject.replace("\n", " ")}")
  forward = mail("Bo", "10:00", "See.\n\n{mail("Ann", "09:05", request, "Subject: {subject}")}")
  expect stand_ins([upload, forward]) == [1, 1]
}

// What Exchange and Outlook write in a header. Those at the top have no hyphen in their name.
const exchange_fields: List<(Text, Text)> = [
  ("msip_labels", ""),
  ("MSIP_Labels", "MSIP_Label_f42a_Enabled=True;\n MSIP_Label_f42a_Name=Public, for anyone;"),
  ("spamdiagnosticoutput", "1:99"),
  ("SpamDiagnosticMetadata", "NSPM"),
  ("acceptlanguage", "en-US, es-MX"),
  ("suggested_attachment_session_id", "0b1c52f3-7e55-4d0a"),
  ("Importance", "high"),
  ("Sensitivity", "company-confidential"),
  ("Thread-Topic", "Bill"),
  ("authentication-results", "spf=none (sender IP is ) smtp.mailfrom=ann@city.example;"),
  ("x-ms-has-attach", ""),
]

test "no field of Exchange's keeps a message, unless it has a sentence in place of its value" {
  (name, value) = exchange_fields[each(0..exchange_fields.size)]
  fields = "Subject: Bill\nMessage-ID: <1@city>\n{name}:"
  expect is_set_aside_for_quotation(mail("Ann", "09:05", request, "{fields} {value}"), request)
  sentence = each("shred the survey", "SHRED IT", "請求書を支払わないでください")
  expect is_set_aside_for_quotation(mail("Ann", "09:05", request, "{fields} {sentence}"), request)
    == name.has('-')
}

table Caption | text: Str {
  logo        | "City logo #"
  seal        | "The well-known seal, 190#"
  generated   | "Tree #\n\nDescription automatically generated"
  blank       | ""
}

data Picture { caption: Caption, is_linked: Bool, is_wrapped: Bool, is_in_plain: Bool }

test "a message with pictures is set aside just if the reply has every caption" (
  drawn: [Picture],
  is_from_gmail: Bool,
  is_in_quotation: Bool,
) {
  pictures = drawn.first_items(4)
  var plain = "", source = ""
  for at, picture in pictures {
    (link, caption) = ("http://city.example/{at}", picture.caption.text.replace("#", "{at}"))
    image = "<img alt='{caption}'>"
    source.add(
      "Item{at}" + if picture.is_linked { "<a href='{link}'>{image}</a> " } else { "{image} " }
    )
    plain.add("Item{at}")
    if picture.is_in_plain and not caption.is_empty() {
      words = caption.words().list().join(if picture.is_wrapped { "\n" } else { " " })
      plain.add(if is_from_gmail { " [image: {words}] " } else { "[{words}]" })
    }

    plain.add(if picture.is_linked { "<{link}> " } else { " " })
  }

  if is_in_quotation {
    (plain, source) = (marked(plain), "<blockquote>{source}</blockquote>")
  }

  body = "{request}\n\n{plain}"
  upload = from_ann(plain_and_html(body, "<p>{request}</p>{source}"))
  expect is_set_aside_for_quotation(upload, body)
    == pictures.all(picture => picture.is_in_plain or picture.caption is :blank)
}

test "words in brackets are taken for a caption only where the HTML has that picture" {
  (source, is_same) = each(
    ("Do <img alt=not> pay.", true),
    ("Do pay.", false),
    ("Do pay.<img alt=not>", false),
    ("Do <img alt=now> pay.", false),
  )
  upload = from_ann(plain_and_html("Do [not] pay.", source))
  expect is_set_aside_for_quotation(upload, "Do [not] pay.") == is_same
}

test "a caption that's in the plain version of a reply stands in for the original's" {
  source = "{request}<img alt='City logo'>"
  upload = mail("Ann", "09:05", source, "Subject: Bill\nContent-Type: text/html")
  reply = from_ann(
    plain_and_html(
      "Why? [image: City logo]\n{marked(request)}",
      "Why? <img alt='City logo'><blockquote>{request}</blockquote>",
    )
  )
  expect stand_ins([upload, reply.replace("From: Ann", "From: Bo")]) == [1, 1]
}

test "a message is set aside just if the reply has each of its passages somewhere" {
  (own, quoted) = (each("", disclaimer, "{disclaimer}\n{disclaimer}"), each("", banner, disclaimer))
  replied = each("", disclaimer, "Note: {disclaimer}")
  reply = "Why?\n{quote("Ann", "09:05", "{quoted}\n{request}")}\n\n{replied}"
  is_covered = own == "" or quoted == disclaimer or replied == disclaimer
  expect stand_ins([mail("Ann", "09:05", "{request}\n{own}"), mail("Bo", "10:00", reply)])
    == [if is_covered { 1 } else { 0 }, 1]
}

test "of copies that differ in their passages, each that no other covers is kept" {
  copies = ["", disclaimer, banner, "{banner}\n{disclaimer}"].map(end => "{first}\n{end}")
  expect stand_ins(copies[..2]) == [1, 1] and stand_ins(copies[1..3]) == [0, 1]
  expect stand_ins(copies) == [3, 3, 3, 3]
}

const ledger = "<https://city.example/ledger>"

test "a message is kept for a link that's left out, unless that only repeats its address" {
  (words, link, is_echo) = each(
    ("Read the ledger", ledger, false),
    ("", ledger, false),
    ("Ask Ann", "<mailto:ann@city.example>", false),
    ("Ask ann@city.example", "<mailto:ann@city.example>", true),
  )
  upload = mail("Ann", "09:05", "{request}\n{words}{link}")
  expect is_set_aside_for_quotation(upload, "{request}\n{words}") == is_echo
  expect is_set_aside_for_quotation(upload, "{request}\n{words} {link}<tel:1>")
  expect not is_set_aside_for_quotation(upload, "{request}\n{words}<tel:1>")
}

test "a link in a quoted heading has to be in the kept message too" {
  (plain, linked) = ("Why?\n\n{first}", "Why?\n\n{first.replace("Ann", "Ann<mailto:ann@city>")}")
  (own, quoted) = (each(plain, linked), each(plain, linked))
  texts = [mail("Bo", "10:00", own), mail("Cy", "10:10", quote("Bo", "10:00", quoted))]
  expect stand_ins(texts) == [if own == linked and quoted == plain { 0 } else { 1 }, 1]
}

test "of copies that differ in their links, each that no other covers is kept" {
  copies = ["", ledger, "<tel:1>", "{ledger}<tel:1>"].map(end => first + end)
  expect stand_ins(copies[..2]) == [1, 1] and stand_ins(copies[1..3]) == [0, 1]
  expect stand_ins(copies) == [3, 3, 3, 3]

  // The reply is matched to the one whose link it has.
  reply = mail("Bo", "10:00", "Why?\n{quote("Ann", "09:05", "{request}<tel:1>")}")
  expect stand_ins([copies[1], copies[2], reply]) == [0, 2, 2]
}

test "a link in a subject is matched as wording" {
  titled = mail("Ann", "09:05", request, "Subject: Bill{ledger}")
  (own, quoted) = (each(first, titled), each(first, titled))
  forward = mail("Bo", "10:00", "See.\n\n{quoted}", "Subject: News")
  expect stand_ins([own, forward]) == [if own == quoted { 1 } else { 0 }, 1]
}

test "a link within a passage has to be in the kept message too" {
  linked = disclaimer.replace("record", "record{ledger}")
  (own, quoted) = (each(disclaimer, linked), each(disclaimer, linked))
  expect is_set_aside_for_quotation("{first}\n{own}", "{request}\n{quoted}")
    == (own == disclaimer or quoted == linked)
}

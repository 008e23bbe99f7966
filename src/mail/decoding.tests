import ../plan/samples { attached, in_base64, in_utf16, plain_and_html, with_parts }
import ./links

test "raw mail is decoded" {
  mail = """
    From: =?utf-8?Q?Zo=C3=AB?= <zoe@city.example>
    Subject: Re: Bill
    Message-ID: <3@city>
    References: <1@city> <2@city>
    In-Reply-To: <2@city>
    Content-Type: multipart/mixed; boundary=b

    --b
    Content-Type: text/plain; charset=iso-8859-1
    Content-Transfer-Encoding: quoted-printable

    Pay the caf=E9's in=
    voice.
    --b
    Content-Type: application/pdf; name=bill.pdf
    Content-Transfer-Encoding: base64

    JVBERg==
    --b--
    """
  decoded = decode(mail)
  expect decoded.header == Header { from: "Zoë <zoe@city.example>", subject: "Re: Bill" }
  expect decoded.id == "3@city" and decoded.ancestors == ["1@city", "2@city"]
  expect decoded.text == "Pay the café's invoice." and decoded.is_fully_read
  expect decoded.files.map(file => file.name) == ["bill.pdf"]

  // It's been cut short, so a part may be missing.
  expect not decode(mail.replace("--b--", "")).is_fully_read
}

test "a printed message is decoded" {
  decoded =
    decode("\u{feff}\r\nFrom: Lee, Ann\r\nSent: 3/4/21 9:05 AM\r\nNote: it's due\r\nPay it.")
  expect decoded.header == Header { from: "Lee, Ann", date: "3/4/21 9:05 AM" }
  expect decoded.text == "Note: it's due\nPay it."
}

expect decode("Date: tomorrow at five").text == "Date: tomorrow at five"
expect decode("Message-ID: 1@city\n\nHi").id == "1@city"
expect decode("Content-Type: text/plain; charset=iso-8859-1\n\ncafé").text == "café"
expect not decode(concat(["From: Ann\n\ncaf", [u8(0xe9)]])).is_fully_read

test "any bytes can be decoded" (bytes: List<u8>) {
  _ = (decode(bytes), decode(concat(["Message-ID: <1@city>\n", bytes])))
}

test "HTML is read as text, with its quotations and links" {
  source = `<style>p {}</style><div>See <a href="http://a.example">this</a> &amp; pay.</div>`
    + `<blockquote><div>It's<br><b>due</b>.</div></blockquote>Bo`
  expect decode("Content-Type: text/html\n\n{source}").text
    == "See this <http://a.example> & pay.\n> It's\n> due.\nBo"
}

test "a message isn't fully read if its HTML says more than its plain version" {
  (source, is_fully_read) = each(("<p>Pay <b>it</b>.</p>", true), ("<p>Don't pay it.</p>", false))
  decoded = decode(plain_and_html("Pay *it*.", source))
  expect decoded.text == "Pay *it*." and decoded.is_fully_read == is_fully_read
}

test "any text can be read as HTML" (text: Text) {
  _ = decode("Content-Type: text/html\n\n<blockquote><a href=x>{text}</blockquote></a>{text}")
}

test "nested parts, a footer and attached files are all read" {
  mail = """
    Content-Type: multipart/mixed; boundary=outer

    --outer
    Content-Type: multipart/alternative; boundary=inner

    --inner

    Pay it.
    --inner
    Content-Type: text/html

    <p>Pay it.</p>
    --inner--
    --outer

    Sent to the harbor list
    begin 644 a.txt
    #0V%T
    `
    end
    --outer
    Content-Type: message/rfc822

    Subject: Bill

    It's due.
    --outer--
    """
  decoded = decode(mail)
  expect decoded.text.trim() == "Pay it.\nSent to the harbor list"
  expect decoded.files.size == 2 and decoded.is_fully_read
  expect not decode(mail.replace("--inner--", "--inner--\nShred it.")).is_fully_read
}

table MailLine | text: Str {
  blank        | ""
  words        | "Pay it."
  boundary     | "--b"
  last         | "--b--"
  nested       | "Content-Type: multipart/alternative; boundary=c\n\n--c"
  inner        | "--c"
  inner_last   | "--c--"
  in_html      | "Content-Type: text/html"
  attached     | "Content-Type: message/rfc822"
}

test "any arrangement of parts can be decoded" (lines: [MailLine], has_returns: Bool) {
  body = lines.map(line => line.text).join("\n")
  mail = "Content-Type: multipart/mixed; boundary=b\n\n{body}"
  _ = decode(if has_returns { mail.replace("\n", "\r\n") } else { mail })
}

table Markup | source: Str {
  words      | "words "
  link       | `<a href="http://a.example/#">`
  anchor     | "<a>"
  link_end   | "</a>"
  paragraph  | "<p>"
  quotation  | "<blockquote>"
}

test "every link's address is read, however the tags are arranged" (pieces: [Markup]) {
  source = List.filled_by(pieces.size, at => pieces[at].source.replace("#", "{at}/")).join("")
  text = decode("Content-Type: text/html\n\n{source}").text
  for at, piece in pieces {
    expect text.contains("http://a.example/{at}/") == (piece is :link)
  }
}

test "a subject is read faithfully, or else its message is marked" (byte: u8) {
  (name, character_set) = (each("Subject", "Attachments"), each("utf-8", "shift_jis", "latin1"))
  decoded = decode("MIME-Version: 1.0\n{name}: =?{character_set}?Q?={byte.hex(2)}?=\n\n")
  expect not decoded.is_fully_read or not "{decoded.header}".contains("\u{fffd}")
}

expect decode("From ann@city.example Thu Mar  4 09:05:00 2021\nMessage-ID: <1@city>\n\nHi").asides
  .is_empty()

test "no two bytes are read as the same character, and none spoils another line" {
  fields = each("From: Ann", "Subject: café")
  texts =
    List.filled_by(128, at => decode(concat([fields, "\n\ncafé\n", [u8(128 + at)], "500"])).text)
  expect Set.of(texts).size == 128 and texts.all(text => text.contains("café"))
}

test "a message reads the same in UTF-16" (is_big_endian: Bool) {
  text =
    each("From: Zoë\n\nPay €500.\n> 請求書", "Message-ID: <1@city>\nSubject: Café\n\nPay €500.")
  expect decode(in_utf16(text, is_big_endian)) == decode(text.replace("\n", "\r\n"))
}

expect decode("Content-Type: text/html\n\n<dl><dt>Lot 1</dt><dd>500</dd></dl>").text.lines()
  == ["Lot 1", "500"]

test "words are on separate lines just where a browser would put them so" {
  blocks =
    "address article aside blockquote caption center dd details div dl dt fieldset figcaption "
      + "figure footer form h1 h6 header legend li main nav ol p pre section summary table title tr ul"
  spans = "a b em font i o:p span strong sub sup u"
  tags = "{blocks} {spans}"
  for tag in tags.words() {
    text = decode("Content-Type: text/html\n\n1<{tag}>2\n3</{tag}>4\n5").text
    expect text.replace("> ", "").lines().filter(line => not line.is_empty()).join("|")
      == if tag == "pre" {
        "1|2|3|4 5"
      } else if blocks.words().has(tag) {
        "1|2 3|4 5"
      } else {
        "12 34 5"
      }
  }
}

fn carrying(parts: [Text]) -> Decoded { decode(with_parts("Bo", "10:00", "See.", "To: Cy", parts)) }

test "only a part whose type says so is read as an attached message" {
  message = "From: Ann\nSubject: Bill\n\nPay it."
  expect carrying([attached(message)]).whole_text()
    == "See.\n\n---------- Attached message ----------\nFrom: Ann\nSubject: Bill\n\n\nPay it."
  kind = each("application/octet-stream; name=a.eml", "message/delivery-status", "message/global")
  decoded = carrying(["Content-Type: {kind}\n\n{message}"])
  expect decoded.whole_text() == "See." and decoded.files.size == 1
}

test "a message is read even if it's attached to a version that isn't shown" {
  in_html = "Content-Type: multipart/mixed; boundary=c\n\n--c\nContent-Type: text/html\n\nSee.\n"
    + "--c\n{attached("From: Ann\n\nPay it.")}\n--c--"
  decoded =
    decode("Content-Type: multipart/alternative; boundary=b\n\n--b\n\nSee.\n--b\n{in_html}\n--b--")
  expect decoded.whole_text().ends_with("Pay it.") and decoded.is_fully_read
}

test "a carrier is marked if an attached message's encoding is damaged or unknown" {
  part = in_base64("From: Ann\n\nPay it.")
  expect carrying([part]).is_fully_read
  expect not carrying([each("{part}\n!A", part.replace("base64", "x-secret"))]).is_fully_read
}

test "encoded messages share the limit on an upload's parts" {
  digest = "Content-Type: multipart/digest; boundary=c\n\n{"--c\n\nFrom: Ann\n".repeat(4_000)}--c--"
  expect carrying([in_base64(digest)]).is_fully_read
  decoded = carrying(List.filled(5, in_base64(digest)))
  expect not decoded.is_fully_read and decoded.attached.size == 3 * 4_001
}

table Element | name: Str | style: Str                     | strikes: Bool {
  s           | "s"       | ""                             | true
  strike      | "STRIKE"  | ""                             | true
  del         | "del"     | "color: red"                   | true
  styled      | "span"    | "text-decoration:line-through" | true
  longhand    | "font"    | "TEXT-DECORATION-LINE: underline LINE-THROUGH" | true
  underlined  | "span"    | "text-decoration: underline"   | false
  from_word   | "span"    | "text-line-through:none"       | false
  bold        | "b"       | ""                             | false
}

type Writing = open(Element) | close | word | space | struck_break

test "a message is marked just if its HTML strikes a word through" (steps: [Writing]) {
  var source = "", plain = "", open = List<Element>(), is_struck = false
  for step in steps {
    match step {
      :open(element) => {
        source.add("<{element.name} style='{element.style}'>")
        open.push(element)
      }
      :close => if open.pop() is some(element) { source.add("</{element.name}>") }
      :word => {
        source.add(" not ")
        plain.add("not ")
        is_struck = is_struck or open.any(element => element.strikes)
      }
      :space => source.add("<o:p>&nbsp;</o:p>")
      :struck_break => source.add("<br style='text-decoration: line-through'>")
    }
  }

  in_html = "Content-Type: text/html\n\n{source}"
  versions = "Content-Type: multipart/alternative; boundary=b\n\n--b\n"
  upload = each(
    in_html,
    "{versions}\n{plain}\n--b\n{in_html}\n--b--",
    "{versions}{in_html}\n--b\nContent-Type: text/html\n\n{plain}\n--b--",
    with_parts("Bo", "10:00", "See.", "To: Cy", [attached(in_html)]),
  )
  expect decode(upload).is_fully_read == not is_struck
}

test "tags that are closed out of turn don't hide what's struck through" {
  source = each("<s><del></s>not</del>", "<div><s></div>not", "<s/>not", "<s></b>not</s>")
  expect not decode("Content-Type: text/html\n\n{source}").is_fully_read
}

expect carrying([
  "Content-Type: text/html\nContent-Disposition: attachment\n\n<s>not</s>",
]).is_fully_read

table Anchor | label: Str               | target: Str {
  word       | "this"                   | "http://a.example"
  site       | "www.city.example"       | "http://www.city.example/"
  whole      | "https://city.example/a" | "https://city.example/a"
  file       | "2021_budget.xlsx"       | "https://c.example/s_1?a=b"
  title      | "Bo's (new) follow-up"   | "HTTP://c.example"
  name       | "Cy"                     | "mailto:cy@city.example"
  initials   | "C.F."                   | "mailto:cy@city.example?subject=Bill"
  address    | "cy_fox@city.example"    | "mailto:cy_fox@city.example"
  phone      | "555-0100"               | "tel:555-0100"
}

table Joint | text: Str {
  space     | " "
  stop      | ". "
  bar       | "|"
  aside     | ", (see: "
  words     | " city example "
}

test "HTML's links read as Outlook writes them in plain text" (drawn: [(Anchor, Joint)]) {
  var plain = "", source = ""
  for (anchor, joint) in drawn.first_items(6) {
    plain.add("{anchor.label}<{anchor.target}>{joint.text}")
    source.add("<a href='{anchor.target}'>{anchor.label}</a>{joint.text}")
  }

  expect links.read(decode("Content-Type: text/html\n\n{source}").text).wording
    == links.read(plain).wording
  expect decode(plain_and_html("{plain} today", "{source} today")).is_fully_read
  expect not decode(plain_and_html("{plain} today", "{source} tomorrow")).is_fully_read
  relinked = source.replace("'>", "x'>")
  expect decode(plain_and_html(plain, relinked)).is_fully_read == drawn.is_empty()
}

import codec
import ../plan/samples { attached, in_base64, in_utf16, mail, with_parts }
import ./decoding { decode, Decoded }

fn declared(owner_line: Bool = false) -> Stamps {
  Stamps([`CITY-{n}`, `Page {n} of {n}`, `Pièce {n}`], owner_line)
}

fn texts_of(decoded: Decoded) -> List<Text> { decoded.stamps.map(stamp => stamp.text) }

const printed =
  "From: Lee, Ann\nSent: 3/4/21 9:05 AM\nTo: Ray, Bo\nSubject: Bill\n\nPay it.\n> Now?"

table Printing | lines: Str             | listed: Str {
  numbered     | "CITY-000101"          | "CITY-000101"
  spaced       | "\u{c}  Page 1  of 2 " | "Page 1  of 2"
  wrapped      | "Page 10\n of 20"      | "Page 10\nof 20"
}

test "wherever stamps fall, they're listed, and the rest is read as if they weren't there" (
  drawn: [(u8, Printing)],
  owner_line: Bool,
) {
  clean = each(
    copy printed,
    mail("Ann", "09:05", "Pay it.\nSee CITY-7.\n> CITY-8", "Message-ID: <1@city>"),
    with_parts("Bo", "10:00", "See.", "Subject: Bill", [attached(printed), in_base64(printed)]),
  )
  var lines = clean.lines().map(line => (line, ""))
  for (at, stamp) in drawn {
    lines.insert(Int(at) % (lines.size + 1), (stamp.lines, stamp.listed))
  }

  line_end = each("\n", "\r\n", "\r")
  stamped = lines.map(line => "{line.0}\n").join("").replace("\n", line_end)
  unstamped = clean.lines().map(line => "{line}{line_end}").join("")
  decoded = decode(stamped, declared(owner_line))
  expect texts_of(decoded) == lines.map(line => copy line.1).filter(text => not text.is_empty())
  expect Decoded { ..decoded, stamps: [] } == decode(unstamped)
}

test "a stamp is found in text that Windows has saved" {
  text = "Pièce 1\n{printed} £5\nPièce 2"
  upload = each(
    in_utf16(text, is_big_endian: false),
    text.bytes.replace("è", [u8(0xe8)]).replace("£", [u8(0xa3)]),
    concat(["\u{feff}", text]),
  )
  decoded = decode(upload, declared())
  expect texts_of(decoded) == ["Pièce 1", "Pièce 2"] and decoded.text == "\nPay it.\n> Now? £5"
  expect decoded.is_fully_read == not upload.contains([u8(0x20), 0xa3])
}

test "a stamp is found in a body that's encoded" {
  body = "Pay\nCITY-2\nit."
  part = each(
    "Content-Type: text/html\n\nPay<div>CITY-2</div>it.",
    "Content-Transfer-Encoding: base64\n\n{codec.base64(body)}",
    "Content-Transfer-Encoding: quoted-printable\n\n{body.replace("-", "=2D")}",
    in_base64(mail("Bo", "09:00", body)),
  )
  decoded = decode("CITY-1\nFrom: Ann\n{part}\nCITY-3\n", declared())
  expect texts_of(decoded) == ["CITY-1", "CITY-2", "CITY-3"]
  expect decoded.whole_text().trim().ends_with("Pay\nit.")
}

test "the one line above a printed header is its owner's" {
  (above, listed): (Text, List<Text>) = each(
    ("Ray, Bo\n", ["Ray, Bo"]),
    ("___\n\n Ray, Bo\n________________\n\n", ["Ray, Bo"]),
    ("CITY-1\nRay, Bo\n\nPage 1 of 2\n", ["CITY-1", "Ray, Bo", "Page 1 of 2"]),
  )
  decoded = decode(above + printed, declared(owner_line: true))
  expect texts_of(decoded) == listed and Decoded { ..decoded, stamps: [] } == decode(printed)
  expect decode(above + printed, declared()).header.from == ""
}

test "no other line is taken for the owner's" {
  upload = each(
    copy printed,
    "________________\n{printed}",
    "Ray, Bo\nSee this.\n{printed}",
    "Ray, Bo\n----------------\n{printed}",
    "Message-ID: <1@city>\n{printed}",
    "X-Mailer: ours\nFrom: Ann\nMessage-ID: <1@city>\n\nPay it.",
    "From: Bo\n\n{printed}",
    "Shred it.\nDate: tomorrow",
    "Ray, Bo",
    "",
  )
  expect decode(upload, declared(owner_line: true)) == decode(upload)
}

test "any bytes can be read for stamps" (bytes: List<u8>) {
  decoded = decode(concat(["CITY-1\n", bytes]), declared(owner_line: true))
  expect texts_of(decoded).first() == "CITY-1"
}

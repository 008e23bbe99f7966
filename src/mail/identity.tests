test "senders are compared however they're spelled" {
  (field, expected) = each(
    (`"Lee, Ann" <ANN@city.example>`, Agreement.agrees),
    ("Lee, Ann [mailto:ann@city.example]", Agreement.agrees),
    ("A. L. <ann@city.example<mailto:ann@city.example>>", Agreement.agrees),
    ("Lee, Ann (Harbor)", Agreement.agrees),
    ("Ann", Agreement.agrees),
    ("Ann Lee <ann@home.example>", Agreement.unknown),
    ("", Agreement.unknown),
    ("Ann Ray", Agreement.conflicts),
    ("bo@city.example", Agreement.conflicts),
  )
  ann = People("Ann Lee <ann@city.example>")
  expect ann.compare(People(field)) == expected and People(field).compare(ann) == expected
}

fn at(text: Str) -> Sent { Sent.parse(text) else panic("not a date") }

test "times are compared across zones and spellings" {
  (written, expected) = each(
    ("Thursday, March 4, 2021 9:05 AM", Agreement.agrees),
    ("3/4/21 9:05 AM", Agreement.agrees),
    ("04/03/2021, 09:05", Agreement.agrees),
    ("2021-03-04 09:05", Agreement.agrees),
    ("2021-03-04T14:05:00Z", Agreement.agrees),
    ("Mar 4, 2021, at 6:05 AM", Agreement.unknown),
    ("Mar 4, 2021, at 9:06 AM", Agreement.unknown),
    ("March 4, 2021", Agreement.unknown),
    ("Mar 4, 2021, at 9:12 AM", Agreement.conflicts),
    ("Thu, 4 Mar 2021 09:05:00 +0000", Agreement.conflicts),
    ("Mar 11, 2021, at 9:05 AM", Agreement.conflicts),
  )
  sent = at("Thu, 4 Mar 2021 09:05:41 -0500")
  expect sent.compare(at(written)) == expected and at(written).compare(sent) == expected
}

expect Sent.parse("soon") is none and Sent.parse("13/13/2021") is none
expect at("31 Dec 9999 23:59").is_surely_after(at("1 Jan 1969 00:00"))
expect not at("4 Mar 2021 23:00").is_surely_after(at("4 Mar 2021 01:00"))

test "any text can be tried as a date, a sender or a subject" (text: Text) {
  _ = (Sent.parse(text), Sent.in_field(text), People(text), topic_of(text))
}

expect topic_of("RE: [EXTERNAL] Fwd:  Pier 9") == (Wording("Pier 9"), true)
expect topic_of("[EXT] Report: Pier 9") == (Wording("Report: Pier 9"), false)

import extra/mbox
import ../plan/samples { mail }

test "an mbox gives back the messages that were put in it" (first: Text, others: [Text]) {
  messages = ([first] + others).map(body => concat([mail("Ann", "09:05", body), "Ann\n"]))
  var file = concat([each("", "\n", "\u{feff}", "\u{feff}\r\n")])
  for bytes in messages { mbox.write(mbox.Message { bytes }, edit file) }
  expect messages_in(file) == messages
}

test "any other file is one message, byte for byte" (text: Text) {
  file = concat([each("", "\u{feff}"), mail("Ann", "09:05", text)])
  expect messages_in(file) == [file]
}

// A line that `is_dated` begins with "From " and ends in an mbox's date.
table Line   | text: Str                               | is_dated: Bool {
  usual      | "From ann@city.example Thu Mar  4 09:05:00 2021" | true
  no_seconds | "From - Sun Dec 26 23:59 2021"          | true
  offset     | "From 16933@xxx Thu Mar 04 14:05:00 +0000 2021" | true
  named_zone | "From Ann Lee Thu Mar 4 9:05 EST 2021 " | true
  late_zone  | "From  Thu Mar  4 09:05:00 2021 -0500"  | true
  sentence   | "From March 8, 2021 at 9:00 the payments go to me." | false
  goes_on    | "From Thu Mar  4 09:05:00 2021 onward"  | false
  other_date | "From now until Thursday March 4 at 9:05 2021" | false
  address    | "From ann@city.example"                 | false
  dash       | "From - or to - the mayor"              | false
  unfinished | "From "                                 | false
  escaped    | ">From ann@city.example Thu Mar  4 09:05:00 2021" | false
  marked     | ">>From here"                           | false
  field      | "Subject: Bill"                         | false
  words      | "Dear Bo: pay it."                      | false
  site       | "https://city.example"                  | false
  blank      | ""                                      | false
}

fn separates(lines: [Line], at: Int) -> Bool {
  lines.get(at)?.is_dated == true and lines.get(at + 1) == :field
}

fn expect_read_back(lines: [Line], line_end: Str) {
  file = concat([lines.map(line => line.text + line_end).join("")])
  first = lines.find_where(line => line is not :blank) else return
  if not separates(lines, first) {
    expect messages_in(file) == [file]
    return
  }

  var wanted = List<List<u8>>()
  for at in first..lines.size {
    if separates(lines, at) {
      wanted.push([])
    } else if lines[at] is not :blank or at + 1 < lines.size and not separates(lines, at + 1) {
      wanted[wanted.size - 1].extend(lines[at].text.trim_prefix(">") + line_end)
    }
  }

  expect messages_in(file) == wanted
}

test "every line can be read back, apart from what makes a file an mbox" (lines: [Line]) {
  start: List<Line> = each([], [:usual, :field])
  expect_read_back(start + lines, each("\n", "\r\n"))
}

test "a line is a separator just if it ends in a date and a field follows it" {
  start: List<Line> = each([], [:usual, :field, :blank])
  expect_read_back(start + [each(Line.all), each(Line.all)], each("\n", "\r\n"))
}

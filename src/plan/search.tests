import ./samples { attached, mail, marked, quote, read_all, request, with_parts }

fn sources_of(texts: [Text]) -> Sources { find(read_all(texts)) }

fn quoted_sources(texts: [Text]) -> List<Size> {
  sources_of(texts).quotations.map(quoted => quoted.source)
}

test "a quotation finds its original, whether it's rewrapped, shortened or altered" {
  words =
    each(request.replace("the ", "the\n"), "the Delta invoice", request.replace("500", "5000"))
  quotation = each(quote("Ann", "09:05", words), quote("Ann", "06:05", words), marked(words))
  expect quoted_sources([mail("Bo", "10:00", "Done.\n{quotation}"), mail("Ann", "09:05", request)])
    == [1]
}

test "In-Reply-To and References name the originals of marked lines" {
  texts = [
    mail("Ann", "09:05", "Yes", "Message-ID: <1@city>"),
    mail("Bo", "09:10", "Sure?", "Message-ID: <2@city>"),
    mail("Cy", "09:20", "Oh.\n> Really?\n> > No", "In-Reply-To: <2@city>\nReferences: <1@city>"),
  ]
  expect quoted_sources(texts) == [1, 0]
}

test "among many messages with the same words, the quoted one is found" {
  var texts = List.filled_by(50, minute => mail("Ann", "09:{minute.zero_pad(2)}", "Thanks"))
  texts.push(mail("Bo", "11:00", quote("Ann", "09:47", "Thanks")))
  expect quoted_sources(texts) == [47]
}

test "one person's yes isn't taken for another's" {
  found =
    sources_of([mail("Ann", "09:05", "Yes"), mail("Bo", "10:00", quote("Cy", "09:05", "Yes"))])
  expect found.all[found.quotations[0].source].is_reconstructed()
}

test "copies are one source, but the same words on another day aren't" {
  raw = mail("Ann Lee <ann@city.example>", "09:05", request, "Subject: Bill\nMessage-ID: <1@city>")
  printed = "From: Lee, Ann\nSent: Thursday, March 4, 2021 9:05 AM\nSubject: Bill\n\n{request}"
  expect sources_of([printed, raw, raw.replace("4 Mar", "11 Mar")]).of_upload == [0, 0, 1]
}

test "a missing message is reconstructed once, from its longest quotation" {
  found = sources_of([
    mail("Bo", "10:00", "Which?\n{quote("Ann", "09:05", "pay the Delta invoice")}"),
    mail("Cy", "10:10", "Done.\n{marked(request)}"),
  ])
  expect found.quotations.map(quoted => quoted.source) == [2, 2]
  expect found.all[2].place == Place { message: 1, voice: 1 } and found.all[2].header.from == "Ann"
}

test "a message doesn't quote itself, or the future" {
  expect quoted_sources([mail("Ann", "09:05", "{request}\n{marked(request)}")]) == [1]
  later = mail("Ann", "09:05", request).replace("2021", "2999")
  expect quoted_sources([later, mail("Bo", "10:00", marked(request))]) == [2]
}

test "a similar message from later that day isn't taken for the original" {
  later = mail("Ann", "15:05", request.replace("500", "700"))
  expect quoted_sources([later, mail("Bo", "10:00", quote("Ann", "09:05", request))]) == [2]
}

test "among many form letters, the one that's quoted from another zone is found" {
  var texts = List.filled_by(40, at => mail("Voter{at}", "14:{at.zero_pad(2)}", request))
  words = each(request, request.replace("500", "5000"))
  texts.push(mail("Bo", "16:00", quote("Voter30", "09:30", words)))
  expect quoted_sources(texts) == [30]
}

test "a misquotation finds its original by a time that's given in another zone" {
  quotation = "From: Ann\nDate: March 4, 2021 at 3:05:00 PM CET\nSubject: Bill\n\nDenied."
  expect quoted_sources([mail("Ann", "09:05", "Approved."), mail("Bo", "10:00", quotation)]) == [0]
}

type Hours = Int where -12 <= it <= 12
type Letter = Int where 0 <= it < 28

// Either everyone sends the same letter at once, or one person sends it every day.
test "however many messages are alike, a quotation from any zone finds its own" (
  quoted: Letter,
  shift: Hours,
  hour: Hours,
  is_daily: Bool,
  is_altered: Bool,
) {
  var texts = List<Text>(), heading = ""
  for at in 0..28 {
    (name, days) = if is_daily { ("Clerk", 3 * at) } else { ("Voter{at}", 0) }
    sent = Moment.from_seconds(1_614_859_500) + 24h * days + 1h * hour
    texts.push("From: Ann {name} <{name}@city.example>\nDate: {sent}\nSubject: Bill\n\n{request}")
    if at == quoted {
      local = "{sent + 1h * shift}".replace("T", " ").replace("Z", "")
      heading = "From: {each("{name}, Ann", "{name}@city.example")}\nSent: {local}\nSubject: Bill"
    }
  }

  words = if is_altered { request.replace("500", "5000") } else { copy request }
  expect quoted_sources(texts + ["From: Bo\n\nNo.\n\n{heading}\n\n{words}"]) == [quoted]
}

test "a misquotation finds its original by a date as Outlook on the web prints it" {
  quotation = "From: Ann\nSent: Thu 3/4/2021 9:05 AM\nSubject: Bill\n\nDenied."
  expect quoted_sources([mail("Ann", "09:05", "Approved."), mail("Bo", "10:00", quotation)]) == [0]
}

test "a date is read with any weekday, spacing and name for its zone" {
  (weekday, space) = (each("", "Thu ", "Thursday, "), each(" ", "\t", "\u{202f}"))
  (day, clock) = (each("3/4/2021", "2021-03-04", "March 4, 2021 at"), each("21:05", "9:05:41 PM"))
  zone =
    each("", " EST", " GMT-5", " Eastern Standard Time", " (UTC-05:00) Eastern Time (US & Canada)")
  date = "{weekday}{day} {clock}{zone}".replace(" ", space)
  quotation = "From: Ann\nSent: {date}\nSubject: Bill\n\nDenied."
  expect quoted_sources([mail("Ann", "21:05", "Approved."), mail("Bo", "23:00", quotation)]) == [0]
  expect quoted_sources(["From: Ann\nSent: {date}\n\nYes", quote("Ann", "21:12", "Yes")]) == [2]
}

test "an attached message goes by its own ids, and leaves its carrier's for the carrier's body" {
  copied = "Message-ID: <2@city>\nIn-Reply-To: <1@city>\n\nReally?\n> No"
  texts = [
    mail("Ann", "09:05", "Yes", "Message-ID: <1@city>"),
    mail("Bo", "09:10", "Sure?", "Message-ID: <2@city>"),
    mail("Cy", "09:15", "Lunch?", "Message-ID: <3@city>"),
    with_parts("Di", "09:20", "Oh.\n> Tea?", "In-Reply-To: <3@city>", [attached(copied)]),
  ]
  expect quoted_sources(texts) == [2, 1, 0]
}

test "an attached message that has only a file is still reconstructed" {
  scan = mail("Ann", "09:05", "500", "Content-Type: application/pdf")
  expect quoted_sources([with_parts("Bo", "10:00", "", "Subject: Bill", [attached(scan)])]) == [1]
}

type Minutes = Int where -150 <= it <= 150

// Neither says whose the other is, so words and subjects alone could credit the wrong person.
test "a name and an address are one sender only if an id or the very minute says so" (
  gap: Minutes,
  has_id: Bool,
  is_uploaded: Bool,
) {
  (name, address) = ("Stone, Mayor", "bo@city.example<mailto:bo@city.example>")
  (one, other) = each((name, address), (address, name))
  (words, quoted) = each(("Yes", "Yes"), (request, request), (request, request.replace("5", "6")))
  minute = 12 * 60 + gap
  clock = each("", " {minute / 60}:{(minute % 60).zero_pad(2)}")
  fields = "Subject: Bill\nIn-Reply-To: <1@city>"
  first = if is_uploaded {
    mail(one, "12:00", words, "Subject: Bill\nMessage-ID: <1@city>")
  } else {
    mail("Di", "15:00", quote(one, "12:00", words), fields)
  }

  body = "From: {other}\nSent: March 4, 2021{clock}\n\n{quoted}"
  found = quoted_sources([
    first,
    mail("Cy", "16:00", "See.\n\n{body}", if has_id { fields } else { "Subject: Bill" }),
  ])
  is_matched = found[0] == if is_uploaded { 0 } else { found[1] }
  if has_id {
    // An id doesn't outweigh a time that's wrong in every zone.
    expect is_matched or clock != "" and gap % 15 != 0
  } else {
    expect is_matched == (clock != "" and gap == 0)
  }
}

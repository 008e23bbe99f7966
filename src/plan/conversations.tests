import ./samples { mail, quote, read_all, request }
import ./search

// Each conversation as its senders, with whom each one answers.
fn outline(texts: [Text]) -> List<Text> {
  messages = read_all(texts)
  found = search.find(messages)
  turns = find(messages, found)
  var outlines = Map<Size, List<Text>>()
  for source in List.filled_by(turns.size, at => at).sorted_by(at => turns[at].order) {
    from = found.all[source].header.from
    outlines.get_or_insert(turns[source].conversation, []).push(
      if turns[source].replies_to is some(parent) {
        "{from}>{found.all[parent].header.from}"
      } else {
        from
      }
    )
  }

  outlines.values().map(senders => senders.join(" "))
}

test "headers rebuild a thread, in whatever order it's uploaded" {
  texts = [
    mail("Di", "11:00", "d", "In-Reply-To: <2@city>"),
    mail("Cy", "10:30", "c", "In-Reply-To: <1@city>"),
    mail("Ed", "12:00", "e"),
    mail("Bo", "10:00", "b", "Message-ID: <2@city>\nIn-Reply-To: <1@city>"),
    mail("Ann", "09:05", "a", "Message-ID: <1@city>"),
  ]
  expect outline(texts) == ["Ann Bo>Ann Di>Bo Cy>Ann", "Ed"]
  expect outline(texts.reversed()) == outline(texts)
}

test "quotations rebuild a thread, through a message that's missing" {
  missing = "Why?\n{quote("Ann", "09:05", request)}"
  texts = [
    mail("Cy", "10:30", "It's due.\n{quote("Bo", "10:00", missing)}"),
    mail("Ann", "09:05", request),
  ]
  expect outline(texts) == ["Ann Bo>Ann Cy>Bo"]
}

test "replies to a message that's left no trace stay together" {
  fields = "In-Reply-To: <gone@city>"
  expect outline([mail("Bo", "10:00", "b", fields), mail("Cy", "10:30", "c", fields)]) == ["Bo Cy"]
}

test "a subject links a reply only to a message that its writer was sent" {
  expect outline([
    mail("Ann", "09:05", "a", "To: Bo; Di\nSubject: Lunch"),
    mail("Bo", "10:00", "b", "Subject: RE: Lunch"),
    mail("Cy", "10:30", "c", "Subject: RE: Lunch"),
    mail("Di", "11:00", "d", "Subject: Lunch"),
  ]) == ["Ann Bo>Ann", "Cy", "Di"]
}

test "headers that go in a circle lose no message" {
  expect outline([
    mail("Ann", "09:05", "a", "Message-ID: <1@city>\nIn-Reply-To: <2@city>"),
    mail("Bo", "10:00", "b", "Message-ID: <2@city>\nIn-Reply-To: <1@city>"),
    mail("Cy", "10:30", "c", "Message-ID: <3@city>\nIn-Reply-To: <3@city>"),
  ]) == ["Bo Ann>Bo", "Cy"]
}

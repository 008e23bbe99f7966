import ./samples { mail, quote, read_all, request }

fn rebuilt(texts: [Text], gaps: Set<Text> = Set()) -> Rebuilt {
  rebuild(List.filled_by(texts.size, at => "m{at}"), read_all(texts), gaps)
}

fn entries_of(texts: [Text]) -> List<Entry> {
  rebuilt(texts).threads.values().flat_map(thread => thread.entries)
}

const original = mail("Ann", "09:05", request)
const reply = mail("Bo", "10:00", "Done.\n{quote("Ann", "09:05", request)}")

test "a message that's only quoted is reconstructed, until its original comes" {
  header = Header { from: "Ann", date: "Mar 4, 2021, at 09:05" }
  reconstruction = Reconstruction { header, text: request, quoted_in: ["m0"] }
  expect entries_of([reply]) == [
    Entry { id: "m0.1", replies_to: none, standing: :reconstructed(reconstruction) },
    Entry { id: "m0", replies_to: "m0.1", standing: :kept },
  ]

  later = rebuilt([reply, original], Set.of(["m0.1"]))
  expect later.originals.get("m0.1") == "m1"
  expect later.threads.get("m0")?.entries == [
    Entry { id: "m1", replies_to: none, standing: :set_aside("m0") },
    Entry { id: "m0", replies_to: "m1", standing: :kept },
  ]
}

test "a misquotation is shown, even if the message that made it is set aside" {
  altered = request.replace("500", "5000")
  misquoting = "Really?\n{quote("Ann", "09:05", altered)}"
  entries = entries_of([
    original,
    reply,
    mail("Cy", "10:10", misquoting),
    mail("Di", "10:20", "Yes.\n{quote("Cy", "10:10", misquoting)}"),
  ])
  expect entries.map(entry => entry.standing) == [:set_aside("m1"), :kept, :set_aside("m3"), :kept]
  expect entries[0].differences
    == [Difference { text: altered, quoted_in: ["m2", "m3"], matched_by: :headers }]
}

test "two versions of a missing message are both shown" {
  altered = request.replace("500", "50")
  entries = entries_of([reply, mail("Cy", "10:10", quote("Ann", "09:05", altered))])
  expect entries[0].standing is :reconstructed(found) and found.text == request
  expect entries[0].differences.map(difference => difference.text) == [altered]
}

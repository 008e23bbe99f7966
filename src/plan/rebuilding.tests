// The tests in quotations/ go on from these, with a file for each kind of quotation.
import ../mail/links
import ./office {
  appears_in_order, Draft, most_letters, passage, released_mail, released_numbers, words_of,
  write_letters,
}
import ./samples { in_utf16, mail, quote, read_all, request }

fn rebuilt(texts: [Text], gaps: Set<Text> = Set()) -> Rebuilt {
  rebuild(List.filled_by(texts.size, at => "m{at}"), read_all(texts), gaps)
}

pub fn entries_of(texts: [Text]) -> List<Entry> {
  rebuilt(texts).threads.values().flat_map(thread => thread.entries)
}

// What's decided for each entry, apart from its passages, its links and its line breaks.
pub fn outline(messages: [Message]) -> List<(Text, Text?, Text, List<(Text, List<Text>)>)> {
  threads = rebuild(List.filled_by(messages.size, at => "m{at}"), messages).threads.values()
  threads.flat_map(thread => thread.entries).map(entry => {
    standing = match entry.standing {
      :kept => "kept"
      :set_aside(keeper) => "in {keeper}"
      :reconstructed(found) => words_of(links.take_out(found.text).text).join(" ")
    }

    differences = entry.differences.map(
      each => (words_of(links.take_out(each.text).text).join(" "), each.quoted_in)
    )
    (entry.id, entry.replies_to, standing, differences)
  })
}

pub const original = mail("Ann", "09:05", request)
const reply = mail("Bo", "10:00", "Done.\n{quote("Ann", "09:05", request)}")

test "a message that's only quoted is reconstructed, until its original comes" {
  header = Header { from: "Ann", date: "Mar 4, 2021, at 09:05" }
  reconstruction = Reconstruction { header, text: request, quoted_in: ["m0"] }
  expect entries_of([reply]) == [
    Entry { id: "m0.1", replies_to: none, standing: :reconstructed(reconstruction) },
    Entry { id: "m0", replies_to: "m0.1", standing: :kept },
  ]

  later = rebuilt([reply, original], Set.of(["m0.1"]))
  expect later.originals.get("m0.1") == "m1"
  expect later.threads.get("m0")?.entries == [
    Entry { id: "m1", replies_to: none, standing: :set_aside("m0") },
    Entry { id: "m0", replies_to: "m1", standing: :kept },
  ]
}

test "a misquotation is shown, even if the message that made it is set aside" {
  altered = request.replace("500", "5000")
  misquoting = "Really?\n{quote("Ann", "09:05", altered)}"
  entries = entries_of([
    original,
    reply,
    mail("Cy", "10:10", misquoting),
    mail("Di", "10:20", "Yes.\n{quote("Cy", "10:10", misquoting)}"),
  ])
  expect entries.map(entry => entry.standing) == [:set_aside("m1"), :kept, :set_aside("m3"), :kept]
  expect entries[0].differences
    == [Difference { text: altered, quoted_in: ["m2", "m3"], matched_by: :headers }]
}

test "two versions of a missing message are both shown" {
  altered = request.replace("500", "50")
  entries = entries_of([reply, mail("Cy", "10:10", quote("Ann", "09:05", altered))])
  expect entries[0].standing is :reconstructed(found) and found.text == request
  expect entries[0].differences.map(difference => difference.text) == [altered]
}

test "an office's mail is rebuilt as it was written" (all_drafts: List<Draft>) {
  drafts = all_drafts.first_items(most_letters)
  letters = write_letters(drafts)
  released = released_numbers(drafts)
  threads = rebuild(released.map(at => "{at}"), read_all(released_mail(drafts))).threads.values()
  entries = threads.flat_map(thread => thread.entries)
  quoted = released.flat_map(at => letters[at].chain)

  // There's one thread for each message that began one, and one entry for each that left a trace.
  expect threads.size == Set.of(released.map(at => letters[at].chain.last()?.0 else at)).size
  expect entries.size == Set.of(released + quoted.map(((number, _)) => number)).size
  expect entries.count(entry => entry.is_upload()) == released.size

  for at in released {
    entry = entries.first_where(each => each.id == "{at}") else panic("an upload is missing")
    is_quoted_in_full = quoted.has((at, 500))
    expect (entry.standing is :set_aside(_)) == is_quoted_in_full
    if entry.standing is :set_aside(keeper) {
      expect entries.any(each => each.id == keeper and each.standing is :kept)
      expect appears_in_order(
        letters[at].body,
        letters[keeper.to_int() else panic("not an id")].body,
      )
    }
  }

  // Each version of a message that wasn't itself uploaded is shown once, and nothing else is.
  var shown = entries.flat_map(entry => entry.differences.map(difference => difference.text))
  for entry in entries {
    if entry.standing is :reconstructed(found) { shown.push(found.text) }
  }

  versions = Set.of(quoted.filter(((number, amount)) => amount != 500 or not released.has(number)))
  expect shown.map(text => words_of(text).join(" ")).sorted()
    == versions.map(((number, amount)) => passage(number, amount)).sorted()
}

test "a sentence above \"wrote:\" is compared like any other" {
  written = "On March 1, 2021, we paid Delta 500 dollars.\nThe auditor wrote:\n> All is well."
  quoted = quote("Ann", "09:05", written.replace("we paid", "we never paid"))
  entries = entries_of([mail("Ann", "09:05", written), mail("Bo", "10:00", quoted)])
  expect entries.count(entry => entry.differences.any(each => each.text.contains("never"))) == 1
}

test "a misquotation is shown in text that Windows has saved" {
  texts = [
    mail("Ann", "09:05", "Pay Delta £500."),
    mail("Bo", "10:00", quote("Ann", "09:05", "Pay Delta €500.")),
  ]
  in_1252 = texts.map(text => text.bytes.replace("£", [u8(0xa3)]).replace("€", [u8(0x80)]))
  uploads = each(in_1252, texts.map(text => in_utf16(text, is_big_endian: false)))
  threads = rebuild(["m0", "m1"], uploads.map(upload => Message(upload))).threads
  expect threads["m0"].entries[0].differences.map(each => each.text) == ["Pay Delta €500."]
}

test "a misquotation is shown in preformatted HTML" {
  altered = request.replace("500", "5000")
  source = "<pre>Done.\n{quote("Ann", "09:05", altered).replace(">", "&gt;")}</pre>"
  entries = entries_of([original, mail("Bo", "10:00", source, "Content-Type: text/html")])
  expect entries[0].differences.map(difference => difference.text) == [altered]
}

test "the wrapped recipients of a forwarded message aren't taken for its words" {
  forward = """
    ---------- Forwarded message ---------
    From: Ann <ann@city.example>
    Date: Thu, Mar 4, 2021 at 9:05 AM
    Subject: Bill
    To: Bo Ray <bo@city.example>, Cy Fox <cy@city.example>, Di Poe <
    di@city.example>

    {request}
    """
  entries = entries_of([original, mail("Bo", "10:00", forward)])
  expect entries[0].differences == [] and entries[0].standing == :set_aside("m1")
}

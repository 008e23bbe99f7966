import ./plan/samples { attached, in_base64, mail }
import ./plan/threads { Reconstruction }
import ./state { Upload }

fn state_with(text: Str) -> State {
  var state = State {}
  state.uploads.insert("m0", Upload { batch: "harbor", name: "", bytes: copy text.bytes })
  state
}

fn quoted_as(text: Str) -> Difference {
  Difference { text, quoted_in: ["m1"], matched_by: :headers }
}

test "a message that's set aside keeps its header, and has its text only beside a difference" {
  state = state_with("From: Ann\nBcc: Mayor\n\nDo not pay it.\n> Shall I?")
  var entry = Entry { id: "m0", replies_to: none, standing: :set_aside("m1") }
  view = entry_view(state, entry)
  expect view.header.bcc == "Mayor" and view.contained_in == "m1" and view.text is none

  entry.differences = [quoted_as("Do pay\nit."), quoted_as("Do now pay it.")]
  differing = entry_view(state, entry)
  expect differing.text == "\nDo not pay it.\n> Shall I?"
  expect differing.differences.map(each => each.kind) == [:shortened, :reworded]
  expect (differing.differences[0].changes else []).filter(change => change.kind != :same)
    == [Change { kind: :removed, text: "not" }]
}

test "a long run of unchanged words is abridged" {
  long = "word ".repeat(100)
  [shown] = difference_views("{long} yes", [quoted_as("{long} no")]) else panic("one is shown")
  expect shown.changes?.first()?.text == "word ".repeat(12) + "[…]" + " word".repeat(12)
  expect shown.text == "{long} no"
}

test "every difference is shown, even if there are too many to compare" {
  shown = difference_views("a".repeat(1 << 20), List.filled_by(40, at => quoted_as("{at}")))
  expect shown.size == 40 and shown[0].kind == :reworded
  expect shown[39].text == "39" and shown[39].changes is none
}

test "a reconstruction says so in its JSON" {
  standing = threads.Standing.reconstructed(Reconstruction {
    header: Header {},
    text: "Hi",
    quoted_in: ["m0"],
  })

  sent = json.encode(entry_view(State {}, Entry { id: "m0.1", replies_to: none, standing }))
  expect sent.contains(`"status":"reconstructed"`) and sent.contains(reconstruction_notice)
}

test "a thread's pages have each entry once" {
  var state = State {}, thread = Thread { subject: "", entries: [] }
  for at in 0..5 {
    state.uploads.insert("m{at}", Upload { batch: "harbor", name: "", bytes: [] })
    thread.entries.push(Entry { id: "m{at}", replies_to: none, standing: :kept })
  }

  first = thread_view(state, "m0", thread, Wanted { limit: 3 })
  rest = thread_view(state, "m0", thread, Wanted { from: first.next else "", limit: 3 })
  expect (first.items + rest.items).map(item => item.id) == ["m0", "m1", "m2", "m3", "m4"]
  expect rest.next is none
  expect thread_view(state, "m0", thread, Wanted { from: "m9" }) fails error.Error {
    status: 400,
    ..,
  }
}

test "a kept message is shown with a sentence that's among its fields" {
  state = state_with("From: Ann\nImportance: High\nShred it.\nAttachments:\n\nPay it.")
  view = entry_view(state, Entry { id: "m0", replies_to: none, standing: :kept })
  expect view.asides == ["High Shred it."]
}

test "a quotation that moved an answer is shown with the questions" {
  moved = Difference { ..quoted_as("Yes."), exchange: "> Was it a bribe?\nYes." }
  [shown] = difference_views("Yes.", [moved]) else panic("one is shown")
  expect shown.kind == :rearranged and shown.exchange == moved.exchange
}

fn kept_view(text: Str) -> EntryView {
  entry_view(state_with(text), Entry { id: "m0", replies_to: none, standing: :kept })
}

table Wrapping | kind: Str {
  mixed        | "mixed"
  encoded      | "mixed"
  related      | "related"
  digest       | "digest"
  whole        | ""
}

fn wrapped(message: Str, wrappings: [Wrapping]) -> Text {
  var text = copy message
  for wrapping in wrappings {
    part = match wrapping {
      :encoded => in_base64(text)
      :digest => "\n{text}"
      else => attached(text)
    }

    boundary = "b{part.size}b"
    text = if wrapping is :whole {
      "From: Bo\n{part}"
    } else {
      "From: Bo\nContent-Type: multipart/{wrapping.kind}; boundary={boundary}\n\n"
        + "--{boundary}\n{part}\n--{boundary}--\n"
    }
  }

  text
}

test "a message shows as much when it's attached as when it's uploaded" (wrappings: [Wrapping]) {
  parts = "Content-Type: multipart/alternative; boundary=x\n\n--x\n\nPay it.\n"
  rest = each(
    "\nPay it.\n> Shall I?",
    "Attachments: bill.pdf\nImportance: shred it\n\nPay it.",
    "Message-ID: <1@city>\nNote: shred it\n\nPay it.",
    "Content-Transfer-Encoding: base64\n\nUGF5IGl0Lg==",
    "Content-Type: text/html\n\n<p>Pay it.<img alt=Seal>",
    "Content-Type: application/pdf; name=bill.pdf\n\n500",
    "{parts}--x--",

    // These can't be fully read.
    parts,
    "{parts}--x--\nShred it.",
    "{parts}--x--\n--x\n\nShred it.\n--x--",
    "{parts}--x\nContent-Type: text/html\n\nShred it.\n--x--",
    "Content-Type: multipart/mixed; boundary=x\n\nShred it.",
    "Content-Type: message/partial; id=1; number=1\n\nShred it.",
    "Content-Type: text/plain; charset=utf-8\nContent-Transfer-Encoding: base64\n\n/w==",
    "Message-ID: <1@city>\nShred it\n\nPay it.",
  )
  message = "From: Ann\nTo: Bo\nCc: Cy\nBcc: Di\nDate: 4 Mar 2021\nSubject: Bill\n{rest}"
  (alone, carrier) = (kept_view(message), kept_view(wrapped(message, wrappings.first_items(6))))
  expect carrier.notice == alone.notice and alone.files.all(name => carrier.files.has(name))
  expect (carrier.asides else []).join("\n") == (alone.asides else []).join("\n")
  if wrappings.is_empty() { return }
  for words in [
    "Ann",
    "Bo",
    "Cy",
    "Di",
    "4 Mar 2021",
    "Bill",
    alone.header.attachments[..],
    alone.text else "",
  ] {
    expect (carrier.text else "").contains(words)
  }
}

test "however deeply a message is attached, it's shown or else there's a notice" {
  (wrapping, depth) = each((Wrapping.mixed, 40), (:mixed, 300), (:whole, 300), (:encoded, 20))
  view = kept_view(wrapped(mail("Ann", "09:05", "Shred it."), List.filled(depth, wrapping)))
  expect (view.text else "").contains("Shred it.") == (view.notice is none)
  expect view.notice is none or depth != 40
}

test "a changed subject gives its kind to a difference only if nothing else differs" {
  (text, exchange, kind): (Text, Text?, DifferenceKind) = each(
    ("Do not\npay.", none, :retitled),
    ("Do pay.", none, :shortened),
    ("Do now pay.", none, :reworded),
    ("Do not pay.", "> When?\nDo not pay.", :rearranged),
  )
  retitled = Difference { ..quoted_as(text), exchange, subject: "Pay" }
  expect difference_views("Do not pay.", [retitled]).map(each => (each.kind, each.subject))
    == [(kind, "Pay")]
}

// A difference's kind, and the words that it marks.
fn marks_in(original: Str, difference: Difference) -> (DifferenceKind?, List<Text>) {
  [shown] = difference_views(original, [difference]) else panic("one is shown")
  changes = (shown.changes else []).filter(change => change.kind != :same)
  (shown.kind, changes.map(change => change.text))
}

test "a difference marks a link only if it's been changed" {
  (quoted, kind, marked): (Str, DifferenceKind, List<Text>) = each(
    ("Call Ann<tel:1<tel:1>> or Cy<tel:3>.", :reworded, ["Bo.", "Cy."]),
    ("Call<tel:3> Ann or", :shortened, ["Bo."]),
    ("Call<tel:3> Ann<tel:2> or Bo.", :reworded, ["<tel:1>", "<tel:2>"]),
    ("Ann<tel:2> or Bo.", :reworded, ["Call", "<tel:1>", "<tel:2>"]),
    ("Call Ann or Bo<tel:1>.", :reworded, ["<tel:1>", "<tel:1>"]),
  )
  expect marks_in("Call Ann<tel:1> or Bo.", quoted_as(quoted)) == (kind, marked)
}

expect marks_in("Call Ann.", Difference { ..quoted_as("Call Ann<tel:1>."), subject: "Pay" })
  == (:retitled, [])

test "a difference that an older build saved for an added link still marks it" {
  expect marks_in("Call Ann", quoted_as("Call Ann <tel:1>")) == (:reworded, ["<tel:1>"])
}

table Syllable | text: Str {
  word         | "up"
  hyphen       | "-"
  dash         | "—"
  chinese      | "請"
  link         | "<tel:555-0100>"
  other        | "<tel:555-0199>"
}

test "changes have no space if neither message has any" (one: [Syllable], other: [Syllable]) {
  texts = [one, other].map(syllables => syllables.map(each => each.text).join(""))
  for change in difference_views(texts[0], [quoted_as(texts[1])])[0].changes else [] {
    expect not change.text.replace(" […] ", "").has(' ')
  }
}

test "each run of changes is just as its message has it" (drawn: [(Syllable, Bool)], times: u8) {
  text = drawn
    .filter(each => each.0 is not :link | :other)
    .map(((syllable, is_spaced)) => syllable.text + if is_spaced { " " } else { "" })
    .join("")
    .repeat(1 + Int(times) % 20)
  (original, quoted) = each(("{text} yes", "{text} no"), (text, "no"), ("yes", text))
  for change in difference_views(original, [quoted_as(quoted)])[0].changes else [] {
    for part in change.text.split_text(" […] ") {
      expect (if change.kind is :added { quoted } else { original }).contains(part)
    }
  }
}

test "a difference that an older build saved for a mailto: in HTML reads as it did" {
  expect marks_in("Ask Cy <mailto:cy@city> now.", quoted_as("Ask Cy<mailto:cy@city> now."))
    == (:shortened, ["<cy@city>"])
}

expect marks_in("Yes<tel:5-1>/No<tel:5-2>", quoted_as("Yes<tel:5-2>/No<tel:5-1>"))
  == (:reworded, ["<tel:5-1>", "<tel:5-2>", "<tel:5-2>", "<tel:5-1>"])

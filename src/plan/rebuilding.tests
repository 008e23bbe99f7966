import random
import ../mail/links
import ../mail/passages { Passages }
import ../mail/stamps { Stamps }
import ./office {
  appears_in_order, Draft, most_letters, passage, released_mail, released_numbers, words_of,
  write_letters,
}
import ./samples {
  attached, banner, disclaimer, in_base64, in_utf16, mail, quote, read_all, request, with_parts,
}
import ./threads { Alteration }

fn rebuilt(texts: [Text], gaps: Set<Text> = Set()) -> Rebuilt {
  rebuild(List.filled_by(texts.size, at => "m{at}"), read_all(texts), gaps)
}

fn entries_of(texts: [Text]) -> List<Entry> {
  rebuilt(texts).threads.values().flat_map(thread => thread.entries)
}

const original = mail("Ann", "09:05", request)
const reply = mail("Bo", "10:00", "Done.\n{quote("Ann", "09:05", request)}")

test "a message that's only quoted is reconstructed, until its original comes" {
  header = Header { from: "Ann", date: "Mar 4, 2021, at 09:05" }
  reconstruction = Reconstruction { header, text: request, quoted_in: ["m0"] }
  expect entries_of([reply]) == [
    Entry { id: "m0.1", replies_to: none, standing: :reconstructed(reconstruction) },
    Entry { id: "m0", replies_to: "m0.1", standing: :kept },
  ]

  later = rebuilt([reply, original], Set.of(["m0.1"]))
  expect later.originals.get("m0.1") == "m1"
  expect later.threads.get("m0")?.entries == [
    Entry { id: "m1", replies_to: none, standing: :set_aside("m0") },
    Entry { id: "m0", replies_to: "m1", standing: :kept },
  ]
}

test "a misquotation is shown, even if the message that made it is set aside" {
  altered = request.replace("500", "5000")
  misquoting = "Really?\n{quote("Ann", "09:05", altered)}"
  entries = entries_of([
    original,
    reply,
    mail("Cy", "10:10", misquoting),
    mail("Di", "10:20", "Yes.\n{quote("Cy", "10:10", misquoting)}"),
  ])
  expect entries.map(entry => entry.standing) == [:set_aside("m1"), :kept, :set_aside("m3"), :kept]
  expect entries[0].differences
    == [Difference { text: altered, quoted_in: ["m2", "m3"], matched_by: :headers }]
}

test "two versions of a missing message are both shown" {
  altered = request.replace("500", "50")
  entries = entries_of([reply, mail("Cy", "10:10", quote("Ann", "09:05", altered))])
  expect entries[0].standing is :reconstructed(found) and found.text == request
  expect entries[0].differences.map(difference => difference.text) == [altered]
}

test "an office's mail is rebuilt as it was written" (all_drafts: List<Draft>) {
  drafts = all_drafts.first_items(most_letters)
  letters = write_letters(drafts)
  released = released_numbers(drafts)
  threads = rebuild(released.map(at => "{at}"), read_all(released_mail(drafts))).threads.values()
  entries = threads.flat_map(thread => thread.entries)
  quoted = released.flat_map(at => letters[at].chain)

  // There's one thread for each message that began one, and one entry for each that left a trace.
  expect threads.size == Set.of(released.map(at => letters[at].chain.last()?.0 else at)).size
  expect entries.size == Set.of(released + quoted.map(((number, _)) => number)).size
  expect entries.count(entry => entry.is_upload()) == released.size

  for at in released {
    entry = entries.first_where(each => each.id == "{at}") else panic("an upload is missing")
    is_quoted_in_full = quoted.has((at, 500))
    expect (entry.standing is :set_aside(_)) == is_quoted_in_full
    if entry.standing is :set_aside(keeper) {
      expect entries.any(each => each.id == keeper and each.standing is :kept)
      expect appears_in_order(
        letters[at].body,
        letters[keeper.to_int() else panic("not an id")].body,
      )
    }
  }

  // Each version of a message that wasn't itself uploaded is shown once, and nothing else is.
  var shown = entries.flat_map(entry => entry.differences.map(difference => difference.text))
  for entry in entries {
    if entry.standing is :reconstructed(found) { shown.push(found.text) }
  }

  versions = Set.of(quoted.filter(((number, amount)) => amount != 500 or not released.has(number)))
  expect shown.map(text => words_of(text).join(" ")).sorted()
    == versions.map(((number, amount)) => passage(number, amount)).sorted()
}

test "a quotation that moves an answer to another question is shown" {
  (written, moved) =
    ("> Was it late?\nYes.\n> Was it a bribe?", "> Was it late?\n> Was it a bribe?\nYes.")
  entries =
    entries_of([mail("Bo", "10:00", written), mail("Cy", "10:10", quote("Bo", "10:00", moved))])
  expect entries[1].id == "m0" and entries[1].differences.map(each => each.quoted_in) == [["m1"]]
  expect entries[1].differences[0].exchange == moved
}

test "leaving out or altering an older quotation is a difference only if that has no heading" {
  (heading, older) = (each("Ann wrote:\n", ""), each("", "> Was it early?\n"))
  texts = [
    mail("Bo", "10:00", "{heading}> Was it late?\nYes."),
    mail(
      "Cy",
      "10:10",
      quote("Bo", "10:00", if older == "" { "Yes." } else { "{heading}{older}Yes." }),
    ),
  ]
  expect entries_of(texts).filter(entry => entry.is_upload()).map(entry => entry.differences.size)
    == [if heading == "" { 1 } else { 0 }, 0]
}

type Question = Int where 0 <= it <= 3

// Three questions, with an answer below each of the given ones, or above them all for 0.
fn questions_and_answers(places: [Question], line_break: Str) -> Text {
  var lines = List<Text>()
  for question in 0..=3 {
    if question > 0 { lines.push("> Was item{question} late?") }
    for at, place in places.sorted() {
      if place == question { lines.push("Answer{line_break}number{at}.") }
    }
  }

  lines.join("\n")
}

test "a quotation differs just if its words come in another order" (moves: [(Question, Question)]) {
  written = questions_and_answers(moves.map(move => move.0), " ")
  quoted = questions_and_answers(moves.map(move => move.1), "\n")
  entries =
    entries_of([mail("Bo", "10:00", written), mail("Cy", "10:10", quote("Bo", "10:00", quoted))])
  expect entries.sum(entry => entry.differences.size)
    == if words_of(written) == words_of(quoted) { 0 } else { 1 }
}

test "a sentence above \"wrote:\" is compared like any other" {
  written = "On March 1, 2021, we paid Delta 500 dollars.\nThe auditor wrote:\n> All is well."
  quoted = quote("Ann", "09:05", written.replace("we paid", "we never paid"))
  entries = entries_of([mail("Ann", "09:05", written), mail("Bo", "10:00", quoted)])
  expect entries.count(entry => entry.differences.any(each => each.text.contains("never"))) == 1
}

test "a misquotation is shown in text that Windows has saved" {
  texts = [
    mail("Ann", "09:05", "Pay Delta £500."),
    mail("Bo", "10:00", quote("Ann", "09:05", "Pay Delta €500.")),
  ]
  in_1252 = texts.map(text => text.bytes.replace("£", [u8(0xa3)]).replace("€", [u8(0x80)]))
  uploads = each(in_1252, texts.map(text => in_utf16(text, is_big_endian: false)))
  threads = rebuild(["m0", "m1"], uploads.map(upload => Message(upload))).threads
  expect threads["m0"].entries[0].differences.map(each => each.text) == ["Pay Delta €500."]
}

test "a misquotation is shown in preformatted HTML" {
  altered = request.replace("500", "5000")
  source = "<pre>Done.\n{quote("Ann", "09:05", altered).replace(">", "&gt;")}</pre>"
  entries = entries_of([original, mail("Bo", "10:00", source, "Content-Type: text/html")])
  expect entries[0].differences.map(difference => difference.text) == [altered]
}

test "the wrapped recipients of a forwarded message aren't taken for its words" {
  forward = """
    ---------- Forwarded message ---------
    From: Ann <ann@city.example>
    Date: Thu, Mar 4, 2021 at 9:05 AM
    Subject: Bill
    To: Bo Ray <bo@city.example>, Cy Fox <cy@city.example>, Di Poe <
    di@city.example>

    {request}
    """
  entries = entries_of([original, mail("Bo", "10:00", forward)])
  expect entries[0].differences == [] and entries[0].standing == :set_aside("m1")
}

// The first is only ever uploaded, and each other is attached to an earlier one that it picks.
data Enclosure {
  carrier: u8,
  is_encoded: Bool,
  quotes: Bool,  // Its body ends in a quotation that has no marks to show where it stops.
  extra: Extra,
  fate: Fate,
}

type Extra = nothing | file | aside

// If it's altered, then its upload isn't, but the copy within the first message is.
type Fate = withheld | released | altered

fn carrier_of(at: Int, all: [Enclosure]) -> Int? {
  if at == 0 { none } else { Int(all[at].carrier) % at }
}

fn enclosed_in(at: Int, all: [Enclosure]) -> List<Int> {
  List.filled_by(all.size, each => Int(each)).filter(each => carrier_of(each, all) == at)
}

fn mail_of(at: Int, all: [Enclosure], is_tampered: Bool) -> Text {
  var body = passage(4 * at, if is_tampered and all[at].fate is :altered { 600 } else { 500 })
  if all[at].quotes { body.add("\n\nFrom: Clerk{at}\nSent: 3/1/2021\n\nOlder{at}") }
  var parts = enclosed_in(at, all).map(inner => {
    message = mail_of(inner, all, is_tampered)
    if all[inner].is_encoded { in_base64(message) } else { attached(message) }
  })

  if all[at].extra is :file {
    parts.push("Content-Type: application/pdf; name={at}.pdf\n\n{at}")
  }

  fields = "Subject: Item{at}" + if all[at].extra is :aside { "\nNote: shred box {at}" } else { "" }
  with_parts("Writer{at}", "09:{59 - at}", body, fields, parts)
}

test "attached messages are quotations, however they're nested" (drawn: List<Enclosure>) {
  var all = copy drawn.first_items(8)
  edit first = all.get(0) else return
  first.fate = :withheld
  numbers = List.filled_by(all.size, at => Int(at))
  released = numbers.filter(at => at == 0 or all[at].fate is not :withheld)
  texts = released.map(at => mail_of(at, all, is_tampered: at == 0))
  threads = rebuild(released.map(at => "{at}"), read_all(texts)).threads.values()
  expect threads.size == 1
  entries = threads[0].entries
  expect entries.size == all.size + all.count(each => each.quotes)

  id_of = numbers.map(at => {
    if released.has(at) { "{at}" } else { id_of_reconstruction(passage(4 * at, 500), entries) }
  })

  for at, enclosure in all {
    entry = entries.first_where(each => each.id == id_of[at]) else panic("an upload is missing")
    expect entry.differences.map(each => (each.text, each.quoted_in))
      == if enclosure.fate is :altered { [(passage(4 * at, 600), ["0"])] } else { [] }
    expect entry.replies_to
      == if enclosure.quotes {
        some(id_of_reconstruction("Older{at}", entries))
      } else {
        enclosed_in(at, all).first().map(inner => id_of[inner])
      }

    if not released.has(at) { continue }
    is_whole_in_first = at > 0 and mail_of(at, all, true) == mail_of(at, all, false)
    is_in_another = released.any(outer => outer > 0 and is_within(at, outer, all))
    expect (entry.standing is :set_aside(_)) == (is_whole_in_first or is_in_another)
  }
}

fn is_within(at: Int, outer: Int, all: [Enclosure]) -> Bool {
  carrier_of(at, all) is some(carrier) and (carrier == outer or is_within(carrier, outer, all))
}

fn id_of_reconstruction(text: Str, entries: [Entry]) -> Text {
  entries.first_where(entry => entry.standing is :reconstructed(found) and found.text == text)?.id
    else panic("it wasn't reconstructed")
}

test "an attached message doesn't hide that its carrier's answer was moved" {
  (answered, moved) =
    ("> Was it late?\nYes.\n> Was it a bribe?", "> Was it late?\n> Was it a bribe?\nYes.")
  carrier = with_parts("Bo", "10:00", answered, "Subject: Bill", [attached(original)])
  entries = entries_of([carrier, mail("Cy", "10:10", quote("Bo", "10:00", moved))])
  expect entries.flat_map(entry => entry.differences.map(each => each.exchange)) == [moved]
}

table Title | text: Str {
  blank     | ""
  forbids   | "Do not pay Delta"
  orders    | "Do pay Delta"
  shouts    | "Do NOT pay Delta"
  goes_on   | "Do not pay Delta yet"
}

table Prefix | text: Str {
  bare       | ""
  answer     | "RE: "
  gateway    | "Fwd: [EXTERNAL] "
}

type Heading = attribution | outlook | behind_marks | attachment

data Retelling {
  heading: Heading,
  prefix: Prefix,
  title: Title,
  is_wrapped: Bool,
  is_altered: Bool,
}

// One that prints just that title, as it is.
fn plain_retelling(heading: Heading, title: Title) -> Retelling {
  Retelling { heading, prefix: :bare, title, is_wrapped: false, is_altered: false }
}

fn Retelling.subject(self) -> Text {
  if @heading is :attribution { "" } else { "{@prefix.text}{@title.text}".trim() }
}

fn Retelling.forward(self, at: Int, own_subject: Str, body: Str) -> Text {
  subject = if @is_wrapped { @subject().replace(" pay", "\n pay") } else { @subject() }
  copied = mail("Ann", "09:05", body, "Subject: {subject}\nTo: Bo")
  (text, parts): (Text, List<Text>) = match @heading {
    :attribution => (quote("Ann", "09:05", body), [])
    :outlook => ("-----Original Message-----\n{copied}", [])
    :behind_marks => ("Begin forwarded message:\n\n{samples.marked(copied)}", [])
    :attachment => ("", [attached(copied)])
  }

  with_parts("Clerk{at}", "10:{10 + at}", "See this.\n\n{text}", "Subject: {own_subject}", parts)
}

// With no title, the original isn't uploaded.
test "a quotation differs just if its words or the subject that it prints do" (
  uploaded: Title?,
  drawn: [Retelling],
  has_body: Bool,
) {
  // Without a body, a quotation that prints no subject has nothing to show.
  retellings = drawn.first_items(8).filter(each => has_body or each.subject() != "")
  body = if has_body { copy request } else { "" }
  words = retellings.map(each => if each.is_altered { body.replace("500", "50") } else { body })
  own_subject = "Fwd: {uploaded?.text else "Delta"}"
  var texts =
    List.filled_by(retellings.size, at => retellings[at].forward(at, own_subject, words[at]))
  if uploaded is some(title) {
    texts.push(mail("Ann", "09:05", body, "Subject: {title.text}"))
  }

  if retellings.is_empty() { return }
  entries = entries_of(texts)
  expect entries.size == retellings.size + 1

  // A reconstruction has one of the subjects that are printed, if any is.
  (title, text) = if entries[0].standing is :reconstructed(found) {
    chosen = retellings.first_where(each => each.subject() == found.header.subject)
    expect found.header.subject != "" or retellings.all(each => each.subject() == "")
    (chosen?.title, found.text)
  } else {
    (uploaded, body)
  }

  var has_exact = false
  for at, retelling in retellings {
    is_retitled = retelling.subject() != "" and retelling.title != title
    is_exact = not is_retitled and words[at] == text
    has_exact = has_exact or is_exact
    shown = entries[0].differences.filter(each => each.quoted_in.has("m{at}"))
    expect shown.map(each => each.text) == if is_exact { [] } else { [words[at]] }
    expect shown.first()?.subject == if is_retitled { some(retelling.subject()) } else { none }
  }

  expect (entries[0].standing is :set_aside(_)) == (has_exact and uploaded is not none)
}

// Where a version of Ann's message has each passage, if it does.
type Spot = top | middle | foot | top_and_foot

data Dressing { disclaimer_at: Spot?, banner_at: Spot?, is_wrapped: Bool }

fn Dressing.passages(self) -> List<(Text, Spot)> {
  [(disclaimer, @disclaimer_at), (banner, @banner_at)].filter_map(
    ((text, spot)) => (text, try spot)
  )
}

fn Dressing.has(self, text: Str) -> Bool { @passages().any(each => each.0 == text) }

fn Dressing.around(self, words: Str) -> Text {
  var above = "", within = "", below = ""
  for (text, spot) in @passages() {
    lines = "\n{if @is_wrapped { text.replace(" ", "\n") } else { text }}\n"
    if spot is :top | :top_and_foot { above.add(lines) }
    if spot is :middle { within.add(lines) }
    if spot is :foot | :top_and_foot { below.add(lines) }
  }

  above + words.replace("invoice", "invoice{within}") + below
}

// With no dressing, the original isn't uploaded.
test "a quotation's passages are shown apart from its words" (
  uploaded: Dressing?,
  drawn: [(Dressing, Heading, Bool)],
) {
  quoted = drawn.first_items(6)
  if quoted.is_empty() { return }
  altered = request.replace("500", "50")
  var texts = List<Text>()
  for at, (dressing, heading, is_altered) in quoted {
    retelling = plain_retelling(heading, :forbids)
    words = dressing.around(if is_altered { altered } else { request })
    texts.push(retelling.forward(at, "Fwd: Do not pay Delta", words))
  }

  if uploaded is some(own) {
    texts.push(mail("Ann", "09:05", own.around(request), "Subject: Do not pay Delta"))
  }

  entries = entries_of(texts)
  expect entries.size == quoted.size + 1
  var expected = List<PassageChange>()
  for text in [banner, disclaimer] {
    is_own = uploaded?.has(text) else false
    quoted_in = List
      .filled_by(quoted.size, at => at)
      .filter(at => quoted[at].0.has(text) != is_own)
      .map(at => "m{at}")
    change: Alteration = if is_own { :removed } else { :added }
    if not quoted_in.is_empty() { expected.push(PassageChange { text, change, quoted_in }) }
  }

  expect entries[0].passage_changes.sorted_by(each => each.text[..]) == expected
  expect entries[1..].all(entry => entry.passage_changes.is_empty())

  // Each version of its words is shown once, with no passage.
  var shown = entries[0].differences.map(difference => difference.text)
  shown.push(if entries[0].standing is :reconstructed(found) { found.text } else { request })
  var versions = Set.of(quoted.map(each => Text(if each.2 { altered } else { request })))
  if uploaded is not none { versions.add(request) }
  expect shown.map(text => words_of(text).join(" ")).sorted() == versions.keys().sorted()

  has_all = uploaded is some(own)
    and quoted.any(each => not each.2 and own.passages().all(((text, _)) => each.0.has(text)))
  expect (entries[0].standing is :set_aside(_)) == has_all
}

test "a quotation that has only a passage is shown" {
  quoting = mail("Bo", "10:00", "Done.\n{quote("Ann", "09:05", disclaimer)}")
  added = PassageChange { text: disclaimer, change: :added, quoted_in: ["m0"] }
  expect entries_of([quoting])[0].passage_changes == [added]
  entry = entries_of([quoting, original])[0]
  expect entry.passage_changes == [added] and entry.differences.map(each => each.text) == [""]
}

test "a passage at the foot of a chain is a change to the oldest message alone" {
  second = "Why?\n\n{original}\n{disclaimer}"
  third = "Because.\n\n{mail("Bo", "10:00", second)}\n{disclaimer}"
  entries = entries_of([original, mail("Bo", "10:00", second), mail("Cy", "10:10", third)])
  expect entries.map(entry => entry.standing) == [:set_aside("m2"), :set_aside("m2"), :kept]
  expect entries.map(entry => entry.passage_changes.map(each => each.quoted_in))
    == [[["m1", "m2"]], [], []]
}

// What's decided for each entry, apart from its passages, its links and its line breaks.
fn outline(messages: [Message]) -> List<(Text, Text?, Text, List<(Text, List<Text>)>)> {
  threads = rebuild(List.filled_by(messages.size, at => "m{at}"), messages).threads.values()
  threads.flat_map(thread => thread.entries).map(entry => {
    standing = match entry.standing {
      :kept => "kept"
      :set_aside(keeper) => "in {keeper}"
      :reconstructed(found) => words_of(links.take_out(found.text).text).join(" ")
    }

    differences = entry.differences.map(
      each => (words_of(links.take_out(each.text).text).join(" "), each.quoted_in)
    )
    (entry.id, entry.replies_to, standing, differences)
  })
}

// Pages break at any line, even within a disclaimer. Raw mail has no blank line in its own header.
fn as_released(text: Str, edit rng: random.Rng) -> Text {
  var released = "", is_in_raw_header = text.contains("Message-ID")
  for line in "{text}\n\n{disclaimer.replace(" a ", " a\n")}".lines() {
    if rng.chance(0.2) {
      margin = if is_in_raw_header { "" } else { "\n" }
      released.add("{margin}CITY-{rng.below(1_000)}\n{margin}")
    }

    if line.is_empty() { is_in_raw_header = false }
    released.add("{line}\n")
  }

  released
}

test "an office's mail is thinned as well with its boilerplate as without" (seed: u64) {
  clean = released_mail(office.full_office(seed))
  var rng = random.new(seed)
  (stamps, passages) = (Stamps([`CITY-{n}`], owner_line: true), Passages([disclaimer]))
  released = clean.map(text => Message(as_released(text, edit rng), stamps, passages))
  expect outline(released) == outline(read_all(clean))
}

// Where a version of Ann's message has a link, and to what.
table Linking | after_invoice: Str | after_dollars: Str {
  neither     | ""                 | ""
  first       | "<tel:1>"          | ""
  piled       | "\n<TEL:1<tel:1>>" | ""
  replaced    | "<tel:2>"          | ""
  moved       | ""                 | " <tel:1>"
  second      | ""                 | "<tel:3>"
}

fn Linking.text(self) -> Text {
  request
    .replace("invoice", "invoice{@after_invoice}")
    .replace("dollars", "dollars{@after_dollars}")
}

test "a quotation's link is a difference only if it's been changed" {
  (linking, heading) = (each(Linking.all), each(Heading.all))
  retelling = plain_retelling(heading, :forbids)
  entries = entries_of([
    mail("Ann", "09:05", Linking.first.text(), "Subject: Do not pay Delta"),
    retelling.forward(0, "Fwd: Do not pay Delta", linking.text()),
  ])
  expect entries.size == 2
  expect entries[0].differences.map(each => each.text)
    == if linking is :replaced | :moved { [linking.text()] } else { [] }
  expect (entries[0].standing is :set_aside(_)) == (linking is :first | :piled)
}

test "misquotations share a difference unless one of them also changes a link" {
  quoting = [Linking.neither, :piled, :replaced, :second].map(linking => {
    mail("Clerk{Int(linking)}", "10:00", quote("Ann", "09:05", linking.text().replace("500", "50")))
  })

  entries = entries_of([mail("Ann", "09:05", Linking.first.text())] + quoting)
  expect entries[0].differences.map(each => each.quoted_in) == [["m1", "m2", "m4"], ["m3"]]
}

test "a missing message is reconstructed with its link, even if that's all it has" {
  (words, link) = (each(request, ""), "<https://city.example/ledger>")
  linked = mail("Cy", "10:10", quote("Ann", "09:05", words + link))
  entries = entries_of([mail("Bo", "10:00", quote("Ann", "09:05", words)), linked])
  expect entries.filter_map(entry => if entry.standing is :reconstructed(found) {
    some(found.text)
  } else {
    none
  }) == [words + link]

  expect entries.all(entry => entry.differences.is_empty())
}

test "links don't hide that an answer was moved, or make it seem so" {
  written = "> Was it late?\nYes.\n> Was it a bribe?"
  (quoted, is_moved) = each(
    ("> Was it late<tel:1>?\nYes.<tel:2>\n> Was it a bribe?\n<tel:3>", false),
    ("> Was it late<tel:1>?\n> Was it a bribe?\nYes.", true),
  )
  entries =
    entries_of([mail("Bo", "10:00", written), mail("Cy", "10:10", quote("Bo", "10:00", quoted))])
  expect entries.flat_map(entry => entry.differences.map(each => each.exchange is not none))
    == if is_moved { [true] } else { [] }
}

test "a link in a passage is a passage change only if it's been changed" {
  link = each("", "<tel:1>", "<tel:1><tel:2>", "<tel:2>")
  (own, quoted) =
    (disclaimer.replace("record", "record<tel:1>"), disclaimer.replace("record", "record{link}"))
  entry = entries_of([
    "{original}\n{own}",
    mail("Bo", "10:00", quote("Ann", "09:05", "{request}\n{quoted}")),
  ])[0]
  added = PassageChange { text: "{disclaimer} <tel:2>", change: :added, quoted_in: ["m1"] }
  expect entry.passage_changes == if link == "<tel:2>" { [added] } else { [] }
  expect entry.differences.is_empty()
}

// Each job and day may get a link that repeats it, in any of the ways that they pile up.
fn with_links(text: Str, edit rng: random.Rng) -> Text {
  var linked = ""
  for line in text.lines() {
    marks = line[..line.bytes.skip(0, ascii_set("> "))]
    for at, word in line.split(' ') {
      label = word.trim_suffix(".")
      linked.add(if at == 0 { label } else { " {label}" })
      if (label.starts_with("job") or label.starts_with("day")) and rng.chance(0.7) {
        spaces = ["", " ", "\n{marks}"]
        (one, other) = (spaces[rng.below(3)], spaces[rng.below(3)])
        link = "<http://{label}>"
        linked.add(one + [link, link + other + link, "<HTTP://{label}{other}{link}>"][rng.below(3)])
      }

      linked.add(word[label.size..])
    }

    linked.add("\n")
  }

  linked
}

test "an office's mail is thinned as well with links as without" (seed: u64) {
  clean = released_mail(office.full_office(seed))
  var rng = random.new(seed)
  linked = clean.map(text => with_links(text, edit rng))

  // Of two replies that are as long, links may decide which one is named for their original.
  var outlines = [outline(read_all(linked)), outline(read_all(clean))]
  for edit entries in outlines {
    for edit entry in entries {
      if entry.2.starts_with("in ") { entry.2 = "set aside" }
    }
  }

  expect outlines[0] == outlines[1]
}

// A link may stand at each #.
const slotted = "#Vote# yes#/no# today.#\nThis message# may be a public record.#\n"
  + "CAUTION: This came from outside the city.#\nAnn#\nThis message# may be a public record.#"

type Slot = Int where 0 <= it < 11
type Target = Int where 0 <= it < 3

// Wraps it before or after any link, as the seed says.
fn with_links_at(placed: [(Slot, Target)], seed: u64) -> Text {
  var rng = random.new(seed), text = "", has_wrapped = false
  for slot, piece in slotted.split('#') {
    text.add(if has_wrapped and rng.chance(0.5) { piece.replace("\n", " ") } else { piece })
    has_wrapped = false
    for (_, target) in placed.filter(each => each.0 == slot) {
      space = ["", " ", "\n"][rng.below(3)]
      has_wrapped = has_wrapped or space == "\n"
      text.add("{space}<tel:{target}>")
    }

    if slot == 0 { text.add(" ") }
  }

  text
}

// Where the links that a quotation is compared with are found.
type Witness = upload | later_copy | other_quotation

// The entries of a quotation's original, and whether they show that it changed anything.
fn when_relinked(own: Str, quoted: Str, witness: Witness) -> (List<Entry>, Bool) {
  texts: List<Text> = match witness {
    :upload => [mail("Ann", "09:05", own)]
    :later_copy => [mail("Ann", "09:05", with_links_at([], 0)), mail("Ann", "09:05", own)]
    :other_quotation => [mail("Cy", "09:30", quote("Ann", "09:05", own))]
  }

  entries = entries_of(texts + [mail("Bo", "10:00", quote("Ann", "09:05", quoted))])
    .filter(entry => entry.replies_to is none)
  is_shown = entries.any(entry => {
    not entry.differences.is_empty() or entry.passage_changes.any(each => each.text.has('<'))
  })

  (entries, is_shown)
}

type Tampering = replace(Target) | swap(u8) | move(Slot)

test "a link that's replaced, swapped or moved is shown, wherever it is and however it's wrapped" (
  first: (Slot, Target),
  others: [(Slot, Target)],
  tampering: Tampering,
  witness: Witness,
  seeds: (u64, u64),
) {
  own = [first] + others.first_items(4)
  var quoted = copy own
  match tampering {
    :replace(target) => quoted[0].1 = target
    :swap(pick) => {
      other = Int(pick) % own.size
      quoted[0].1 = own[other].1
      quoted[other].1 = first.1
    }
    :move(slot) => {
      // A link that's repeated in one place may pile up or thin out.
      if own[1..].has(first) or own.has((slot, first.1)) { return }
      quoted[0].0 = slot
    }
  }

  if quoted == own { return }
  (entries, is_shown) =
    when_relinked(with_links_at(own, seeds.0), with_links_at(quoted, seeds.1), witness)
  expect is_shown and entries[entries.size - 1].standing is not :set_aside(_)
}

test "links that are only added, or only left out, are no change however they're wrapped" (
  drawn: [((Slot, Target), Bool)],
  witness: Witness,
  seeds: (u64, u64),
) {
  all = with_links_at(drawn.map(each => each.0), seeds.0)
  fewer = with_links_at(drawn.filter(each => each.1).map(each => each.0), seeds.1)
  expect not when_relinked(all, fewer, witness).1
  (entries, is_shown) = when_relinked(fewer, all, witness)
  expect not is_shown and entries.all(entry => entry.standing is not :kept)
}

test "a link that's replaced on a reworded word has a difference of its own" {
  quoting = [Linking.first, :neither, :replaced].map(linking => {
    text = linking.text().replace("invoice", "bill")
    mail("Clerk{Int(linking)}", "10:00", quote("Ann", "09:05", text))
  })

  entries = entries_of([mail("Ann", "09:05", Linking.first.text())] + quoting)
  expect entries[0].differences.map(each => each.quoted_in) == [["m1", "m2"], ["m3"]]
}

table Margin | text: Str {
  same_line  | " "
  next_line  | "\n"
  marked     | "\n> "
  deeper     | "\n\n>> "
}

table Sign | text: Str {
  unsigned | ""
  spaced   | "> "
  close    | ">"
}

// Some of Ann's words, and how they're set in her message and in a quotation of it.
data Phrase { sign: Sign, own: Margin, quoted: Margin }

type Slip = faithful | drops(u8) | alters(u8)

// The slip is only in the quotation.
fn terms(phrases: [Phrase], slip: Slip?) -> Text {
  var text = "My terms:"
  for at, phrase in phrases {
    if slip is some(:drops(pick)) and Int(pick) % phrases.size == at { continue }
    is_altered = slip is some(:alters(pick)) and Int(pick) % phrases.size == at
    text.add(if slip is none { phrase.own.text } else { phrase.quoted.text })
    text.add("{phrase.sign.text}{at}00 {if is_altered { "in" } else { "for" }} job{at}<tel:{at}>")
  }

  text
}

test "a quotation differs just if it drops or changes words, however either is marked" (
  first: Phrase,
  others: [Phrase],
  slip: Slip,
  heading: Heading,
  is_uploaded: Bool,
) {
  phrases = [first] + others.first_items(5)
  retelling = plain_retelling(heading, :orders)
  (own, subject) = (terms(phrases, none), Title.orders.text)
  entries = entries_of([
    if is_uploaded {
      mail("Ann", "09:05", own, "Subject: {subject}")
    } else {
      retelling.forward(0, subject, own)
    },
    retelling.forward(1, subject, terms(phrases, slip)),
  ])
  [anns] = entries.filter(entry => match entry.standing {
    :reconstructed(found) => found.header.from == "Ann"
    else => is_uploaded and entry.id == "m0"
  }) else panic("her message has one entry")

  if slip is :faithful {
    expect entries.all(entry => entry.differences.is_empty()) and anns.standing is not :kept
  } else {
    expect anns.differences.size == 1 and anns.standing is not :set_aside(_)
  }
}

test "a chain and its copies are thinned however a > is wrapped in each" {
  bids = "Approve bids that are > 5000 dollars only."
  wrapped = bids.replace(" >", "\n>")
  bodies = List.filled_by(4, _ => Text(each(bids, wrapped)))
  entries = entries_of([
    mail("Ann", "09:05", bodies[0]),
    mail("Ann", "09:05", bodies[1]),
    mail("Bo", "10:00", "Why?\n{samples.marked(bodies[2])}"),
    mail("Cy", "10:10", "Because.\n{quote("Bo", "10:00", "Why?\n{samples.marked(bodies[3])}")}"),
  ])
  expect entries.all(entry => entry.differences.is_empty())
  expect entries.filter(entry => entry.standing is :kept).map(entry => entry.id) == ["m3"]
}

test "a passage or a link counts in marked lines too" {
  (own, mark) = (each("", "> "), each("", "> "))
  (lines, counts) = each(
    ("{mark}Call<tel:1> us.\n{mark}{disclaimer}<tel:2>", (0, 0)),
    ("{mark}Call<tel:3> us.\n{mark}{disclaimer}<tel:2>", (1, 0)),
    ("{mark}Call<tel:1> us.\n{mark}{disclaimer}<tel:3>", (0, 1)),
    ("{mark}Call<tel:1> us.", (0, 1)),
  )
  entries = entries_of([
    mail("Ann", "09:05", "{request}\n{own}Call<tel:1> us.\n{own}{disclaimer}<tel:2>"),
    mail("Bo", "10:00", quote("Ann", "09:05", "{request}\n{lines}")),
  ])
  anns = entries.first_where(entry => entry.id == "m0") else panic("it has an entry")
  expect (anns.differences.size, anns.passage_changes.size) == counts
  expect (anns.standing is :set_aside(_)) == (counts == (0, 0))
}

test "a withheld reply isn't taken for another that has the same marked lines" {
  entries = entries_of([
    mail("Bo", "10:00", "Why?\n> {request}"),
    mail("Cy", "10:10", "Good.\n> Done.\n> > {request}"),
  ])
  expect entries.size == 4 and entries.all(entry => entry.differences.is_empty())
}

test "a misquotation with no heading is shown with each message that hands it down" {
  misquoting = "Really?\n> {request.replace("500", "5000")}"
  entries = entries_of([
    original,
    mail("Bo", "10:00", misquoting),
    mail("Cy", "10:10", "Yes.\n{samples.marked(misquoting)}"),
  ])
  expect entries.map(entry => entry.differences.map(each => each.quoted_in))
    == [[["m1", "m2"]], [], []]
}

test "two replies that say the same don't hide that their marked lines differ" {
  other = each("Bo paid Ann in cash on Friday.<tel:1>", "Ann paid Bo in cash on Friday.<tel:2>")
  entries = entries_of([
    mail("Bo", "10:00", "Thanks\n> Ann paid Bo in cash on Friday.<tel:1>"),
    mail("Cy", "10:10", "Thanks\n> {other}"),
  ])
  expect entries[0].differences.map(each => each.text) == [other]
}

test "an HTML link is compared even if its label shows its address" {
  (label, target) = each(
    ("https://city.example/pay-17/", "https://city.example/pay-17/"),
    ("cy@city.example", "mailto:cy@city.example"),
  )
  (opening, closing) = each(("Use ", " now."), ("Use (", ")."), ("Use:", ""))
  link = each("", "<{target}>", "<{target}><tel:1>", "<tel:1>")
  source = "{opening}<a href='{target}'>{label}</a>{closing}"
  entry = entries_of([
    mail("Ann", "09:05", source, "Subject: Bill\nContent-Type: text/html"),
    mail("Bo", "10:00", quote("Ann", "09:05", opening + label + link + closing)),
  ])[0]
  expect entry.differences.size == if link == "<tel:1>" { 1 } else { 0 }
  expect (entry.standing is :kept) == (link == "<tel:1>")
}

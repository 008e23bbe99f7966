// Quotations that add, leave out or change links.
import random
import ../office { released_mail }
import ../rebuilding { entries_of, original, outline }
import ../samples { disclaimer, mail, quote, read_all, request }
import ../threads { Entry, PassageChange }
import ./retellings { Heading, plain_retelling }

// Where a version of Ann's message has a link, and to what.
table Linking | after_invoice: Str | after_dollars: Str {
  neither     | ""                 | ""
  first       | "<tel:1>"          | ""
  piled       | "\n<TEL:1<tel:1>>" | ""
  replaced    | "<tel:2>"          | ""
  moved       | ""                 | " <tel:1>"
  second      | ""                 | "<tel:3>"
}

fn Linking.text(self) -> Text {
  request
    .replace("invoice", "invoice{@after_invoice}")
    .replace("dollars", "dollars{@after_dollars}")
}

test "a quotation's link is a difference only if it's been changed" {
  (linking, heading) = (each(Linking.all), each(Heading.all))
  retelling = plain_retelling(heading, :forbids)
  entries = entries_of([
    mail("Ann", "09:05", Linking.first.text(), "Subject: Do not pay Delta"),
    retelling.forward(0, "Fwd: Do not pay Delta", linking.text()),
  ])
  expect entries.size == 2
  expect entries[0].differences.map(each => each.text)
    == if linking is :replaced | :moved { [linking.text()] } else { [] }
  expect (entries[0].standing is :set_aside(_)) == (linking is :first | :piled)
}

test "misquotations share a difference unless one of them also changes a link" {
  quoting = [Linking.neither, :piled, :replaced, :second].map(linking => {
    mail("Clerk{Int(linking)}", "10:00", quote("Ann", "09:05", linking.text().replace("500", "50")))
  })

  entries = entries_of([mail("Ann", "09:05", Linking.first.text())] + quoting)
  expect entries[0].differences.map(each => each.quoted_in) == [["m1", "m2", "m4"], ["m3"]]
}

test "a link that's replaced on a reworded word has a difference of its own" {
  quoting = [Linking.first, :neither, :replaced].map(linking => {
    text = linking.text().replace("invoice", "bill")
    mail("Clerk{Int(linking)}", "10:00", quote("Ann", "09:05", text))
  })

  entries = entries_of([mail("Ann", "09:05", Linking.first.text())] + quoting)
  expect entries[0].differences.map(each => each.quoted_in) == [["m1", "m2"], ["m3"]]
}

test "a missing message is reconstructed with its link, even if that's all it has" {
  (words, link) = (each(request, ""), "<https://city.example/ledger>")
  linked = mail("Cy", "10:10", quote("Ann", "09:05", words + link))
  entries = entries_of([mail("Bo", "10:00", quote("Ann", "09:05", words)), linked])
  expect entries.filter_map(entry => if entry.standing is :reconstructed(found) {
    some(found.text)
  } else {
    none
  }) == [words + link]

  expect entries.all(entry => entry.differences.is_empty())
}

test "links don't hide that an answer was moved, or make it seem so" {
  written = "> Was it late?\nYes.\n> Was it a bribe?"
  (quoted, is_moved) = each(
    ("> Was it late<tel:1>?\nYes.<tel:2>\n> Was it a bribe?\n<tel:3>", false),
    ("> Was it late<tel:1>?\n> Was it a bribe?\nYes.", true),
  )
  entries =
    entries_of([mail("Bo", "10:00", written), mail("Cy", "10:10", quote("Bo", "10:00", quoted))])
  expect entries.flat_map(entry => entry.differences.map(each => each.exchange is not none))
    == if is_moved { [true] } else { [] }
}

test "a link in a passage is a passage change only if it's been changed" {
  link = each("", "<tel:1>", "<tel:1><tel:2>", "<tel:2>")
  (own, quoted) =
    (disclaimer.replace("record", "record<tel:1>"), disclaimer.replace("record", "record{link}"))
  entry = entries_of([
    "{original}\n{own}",
    mail("Bo", "10:00", quote("Ann", "09:05", "{request}\n{quoted}")),
  ])[0]
  added = PassageChange { text: "{disclaimer} <tel:2>", change: :added, quoted_in: ["m1"] }
  expect entry.passage_changes == if link == "<tel:2>" { [added] } else { [] }
  expect entry.differences.is_empty()
}

test "an HTML link is compared even if its label shows its address" {
  (label, target) = each(
    ("https://city.example/pay-17/", "https://city.example/pay-17/"),
    ("cy@city.example", "mailto:cy@city.example"),
  )
  (opening, closing) = each(("Use ", " now."), ("Use (", ")."), ("Use:", ""))
  link = each("", "<{target}>", "<{target}><tel:1>", "<tel:1>")
  source = "{opening}<a href='{target}'>{label}</a>{closing}"
  entry = entries_of([
    mail("Ann", "09:05", source, "Subject: Bill\nContent-Type: text/html"),
    mail("Bo", "10:00", quote("Ann", "09:05", opening + label + link + closing)),
  ])[0]
  expect entry.differences.size == if link == "<tel:1>" { 1 } else { 0 }
  expect (entry.standing is :kept) == (link == "<tel:1>")
}

// Each job and day may get a link that repeats it, in any of the ways that they pile up.
fn with_links(text: Str, edit rng: random.Rng) -> Text {
  var linked = ""
  for line in text.lines() {
    marks = line[..line.bytes.skip(0, ascii_set("> "))]
    for at, word in line.split(' ') {
      label = word.trim_suffix(".")
      linked.add(if at == 0 { label } else { " {label}" })
      if (label.starts_with("job") or label.starts_with("day")) and rng.chance(0.7) {
        spaces = ["", " ", "\n{marks}"]
        (one, other) = (spaces[rng.below(3)], spaces[rng.below(3)])
        link = "<http://{label}>"
        linked.add(one + [link, link + other + link, "<HTTP://{label}{other}{link}>"][rng.below(3)])
      }

      linked.add(word[label.size..])
    }

    linked.add("\n")
  }

  linked
}

test "an office's mail is thinned as well with links as without" (seed: u64) {
  clean = released_mail(office.full_office(seed))
  var rng = random.new(seed)
  linked = clean.map(text => with_links(text, edit rng))

  // Of two replies that are as long, links may decide which one is named for their original.
  var outlines = [outline(read_all(linked)), outline(read_all(clean))]
  for edit entries in outlines {
    for edit entry in entries {
      if entry.2.starts_with("in ") { entry.2 = "set aside" }
    }
  }

  expect outlines[0] == outlines[1]
}

// A link may stand at each #.
const slotted = "#Vote# yes#/no# today.#\nThis message# may be a public record.#\n"
  + "CAUTION: This came from outside the city.#\nAnn#\nThis message# may be a public record.#"

type Slot = Int where 0 <= it < 11
type Target = Int where 0 <= it < 3

// Wraps it before or after any link, as the seed says.
fn with_links_at(placed: [(Slot, Target)], seed: u64) -> Text {
  var rng = random.new(seed), text = "", has_wrapped = false
  for slot, piece in slotted.split('#') {
    text.add(if has_wrapped and rng.chance(0.5) { piece.replace("\n", " ") } else { piece })
    has_wrapped = false
    for (_, target) in placed.filter(each => each.0 == slot) {
      space = ["", " ", "\n"][rng.below(3)]
      has_wrapped = has_wrapped or space == "\n"
      text.add("{space}<tel:{target}>")
    }

    if slot == 0 { text.add(" ") }
  }

  text
}

// Where the links that a quotation is compared with are found.
type Witness = upload | later_copy | other_quotation

// The entries of a quotation's original, and whether they show that it changed anything.
fn when_relinked(own: Str, quoted: Str, witness: Witness) -> (List<Entry>, Bool) {
  texts: List<Text> = match witness {
    :upload => [mail("Ann", "09:05", own)]
    :later_copy => [mail("Ann", "09:05", with_links_at([], 0)), mail("Ann", "09:05", own)]
    :other_quotation => [mail("Cy", "09:30", quote("Ann", "09:05", own))]
  }

  entries = entries_of(texts + [mail("Bo", "10:00", quote("Ann", "09:05", quoted))])
    .filter(entry => entry.replies_to is none)
  is_shown = entries.any(entry => {
    not entry.differences.is_empty() or entry.passage_changes.any(each => each.text.has('<'))
  })

  (entries, is_shown)
}

type Tampering = replace(Target) | swap(u8) | move(Slot)

test "a link that's replaced, swapped or moved is shown, wherever it is and however it's wrapped" (
  first: (Slot, Target),
  others: [(Slot, Target)],
  tampering: Tampering,
  witness: Witness,
  seeds: (u64, u64),
) {
  own = [first] + others.first_items(4)
  var quoted = copy own
  match tampering {
    :replace(target) => quoted[0].1 = target
    :swap(pick) => {
      other = Int(pick) % own.size
      quoted[0].1 = own[other].1
      quoted[other].1 = first.1
    }
    :move(slot) => {
      // A link that's repeated in one place may pile up or thin out.
      if own[1..].has(first) or own.has((slot, first.1)) { return }
      quoted[0].0 = slot
    }
  }

  if quoted == own { return }
  (entries, is_shown) =
    when_relinked(with_links_at(own, seeds.0), with_links_at(quoted, seeds.1), witness)
  expect is_shown and entries[entries.size - 1].standing is not :set_aside(_)
}

test "links that are only added, or only left out, are no change however they're wrapped" (
  drawn: [((Slot, Target), Bool)],
  witness: Witness,
  seeds: (u64, u64),
) {
  all = with_links_at(drawn.map(each => each.0), seeds.0)
  fewer = with_links_at(drawn.filter(each => each.1).map(each => each.0), seeds.1)
  expect not when_relinked(all, fewer, witness).1
  (entries, is_shown) = when_relinked(fewer, all, witness)
  expect not is_shown and entries.all(entry => entry.standing is not :kept)
}

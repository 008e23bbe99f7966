// Quotations that are attached messages.
import ../office { passage }
import ../rebuilding { entries_of, original, rebuild }
import ../samples { attached, in_base64, mail, quote, read_all, with_parts }
import ../threads { Entry }

// The first is only ever uploaded, and each other is attached to an earlier one that it picks.
data Enclosure {
  carrier: u8,
  is_encoded: Bool,
  quotes: Bool,  // Its body ends in a quotation that has no marks to show where it stops.
  extra: Extra,
  fate: Fate,
}

type Extra = nothing | file | aside

// If it's altered, then its upload isn't, but the copy within the first message is.
type Fate = withheld | released | altered

fn carrier_of(at: Int, all: [Enclosure]) -> Int? {
  if at == 0 { none } else { Int(all[at].carrier) % at }
}

fn enclosed_in(at: Int, all: [Enclosure]) -> List<Int> {
  List.filled_by(all.size, each => Int(each)).filter(each => carrier_of(each, all) == at)
}

fn mail_of(at: Int, all: [Enclosure], is_tampered: Bool) -> Text {
  var body = passage(4 * at, if is_tampered and all[at].fate is :altered { 600 } else { 500 })
  if all[at].quotes { body.add("\n\nFrom: Clerk{at}\nSent: 3/1/2021\n\nOlder{at}") }
  var parts = enclosed_in(at, all).map(inner => {
    message = mail_of(inner, all, is_tampered)
    if all[inner].is_encoded { in_base64(message) } else { attached(message) }
  })

  if all[at].extra is :file {
    parts.push("Content-Type: application/pdf; name={at}.pdf\n\n{at}")
  }

  fields = "Subject: Item{at}" + if all[at].extra is :aside { "\nNote: shred box {at}" } else { "" }
  with_parts("Writer{at}", "09:{59 - at}", body, fields, parts)
}

test "attached messages are quotations, however they're nested" (drawn: List<Enclosure>) {
  var all = copy drawn.first_items(8)
  edit first = all.get(0) else return
  first.fate = :withheld
  numbers = List.filled_by(all.size, at => Int(at))
  released = numbers.filter(at => at == 0 or all[at].fate is not :withheld)
  texts = released.map(at => mail_of(at, all, is_tampered: at == 0))
  threads = rebuild(released.map(at => "{at}"), read_all(texts)).threads.values()
  expect threads.size == 1
  entries = threads[0].entries
  expect entries.size == all.size + all.count(each => each.quotes)

  id_of = numbers.map(at => {
    if released.has(at) { "{at}" } else { id_of_reconstruction(passage(4 * at, 500), entries) }
  })

  for at, enclosure in all {
    entry = entries.first_where(each => each.id == id_of[at]) else panic("an upload is missing")
    expect entry.differences.map(each => (each.text, each.quoted_in))
      == if enclosure.fate is :altered { [(passage(4 * at, 600), ["0"])] } else { [] }
    expect entry.replies_to
      == if enclosure.quotes {
        some(id_of_reconstruction("Older{at}", entries))
      } else {
        enclosed_in(at, all).first().map(inner => id_of[inner])
      }

    if not released.has(at) { continue }
    is_whole_in_first = at > 0 and mail_of(at, all, true) == mail_of(at, all, false)
    is_in_another = released.any(outer => outer > 0 and is_within(at, outer, all))
    expect (entry.standing is :set_aside(_)) == (is_whole_in_first or is_in_another)
  }
}

fn is_within(at: Int, outer: Int, all: [Enclosure]) -> Bool {
  carrier_of(at, all) is some(carrier) and (carrier == outer or is_within(carrier, outer, all))
}

fn id_of_reconstruction(text: Str, entries: [Entry]) -> Text {
  entries.first_where(entry => entry.standing is :reconstructed(found) and found.text == text)?.id
    else panic("it wasn't reconstructed")
}

test "an attached message doesn't hide that its carrier's answer was moved" {
  (answered, moved) =
    ("> Was it late?\nYes.\n> Was it a bribe?", "> Was it late?\n> Was it a bribe?\nYes.")
  carrier = with_parts("Bo", "10:00", answered, "Subject: Bill", [attached(original)])
  entries = entries_of([carrier, mail("Cy", "10:10", quote("Bo", "10:00", moved))])
  expect entries.flat_map(entry => entry.differences.map(each => each.exchange)) == [moved]
}

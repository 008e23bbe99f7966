// Mail with lines that are marked or indented, but have no heading.
import server/scenarios
import ../main { with_server }
import ../plan/samples { html_part }
import ../views { EntryView }
import ./letters { anns_raw, anns_saying, bos_ending, bos_quoting, cys_quoting, with_reply }
import ./newsroom { log_in }
import ./offers { offer_of }

// An entry's status, and the kinds of its differences.
type Outcome = (views.Status, List<views.DifferenceKind?>)

fn outcome_of(entry: EntryView) -> Outcome {
  (entry.status, entry.differences.map(difference => difference.kind))
}

// Each difference's kind, with the words that it removes and adds.
fn EntryView.edits(self) -> List<(views.DifferenceKind?, List<Text>)> {
  @differences.map(difference => {
    edits = (difference.changes else []).filter(change => change.kind is not :same)
    (difference.kind, edits.map(change => "{change.kind}: {change.text}"))
  })
}

test "an indented paragraph counts when its message is quoted" with scenarios {
  source = `<div>My terms:</div><blockquote style="margin:0 0 0 40px;border:none">`
    + `<div>We pay $40,000 in cash.</div></blockquote><div>Ann</div>`
  own = anns_raw(html_part(source))
  (quoted, outcome): (Str, Outcome) = each(
    ("My terms:\nAnn", (:kept, [:shortened])),
    ("My terms:\n> Nothing is owed.\nAnn", (:kept, [:reworded])),
    ("My terms:\nWe pay $40,000 in cash.\nAnn", (:set_aside, [])),
    ("My terms:\n>We pay $40,000 in cash.\nAnn", (:set_aside, [])),
    ("My terms:\n> We pay $40,000 in cash.\nAnn", (:set_aside, [])),
  )
  with_server(() => {
    expect outcome_of(offer_of(log_in("chief"), with_reply(own, quoted)).original()) == outcome
  })
}

const bids = "Approve bids that are > 5000 dollars only."
const wrapped_bids = bids.replace(" >", "\n>")

test "a line that begins with > counts when its message is quoted" with scenarios {
  results = "The results for lead:\n>15 ppb at the school\nAnn"
  (own, quoted, outcome): (Text, Text, Outcome) = each(
    (results, "The results for lead:\nAnn", (:kept, [:shortened])),
    (bids, wrapped_bids, (:set_aside, [])),
    (wrapped_bids, bids, (:set_aside, [])),
    (bids, bids.replace("> ", ""), (:kept, [:shortened])),
  )
  with_server(() => {
    offer = offer_of(log_in("chief"), with_reply(anns_saying(own), quoted))
    expect outcome_of(offer.original()) == outcome
  })
}

test "a > that's only wrapped isn't among a difference's changes" with scenarios {
  texts = with_reply(anns_saying(bids), wrapped_bids.replace("Approve", "Reject"))
  with_server(() => {
    entry = offer_of(log_in("chief"), texts).original()
    expect entry.differences.flat_map(each => each.changes else []).map(change => change.text)
      == ["Approve", "Reject", "bids that are > 5000 dollars only."]
  })
}

test "marked lines right below an Outlook header are taken for the whole quotation" with scenarios {
  body = ">15 ppb at the school\nPlease retest.\nAnn"
  with_server(() => {
    texts = with_reply(anns_saying(body), body)
    entry = offer_of(log_in("chief"), texts).original()
    expect entry.status is :kept
    expect entry.edits() == [(:shortened, ["removed: Please retest. Ann"])]
  })
}

test "a space or a > within a line counts in a message that has marked lines" with scenarios {
  (own, quoted, kind, edits): (Str, Str, views.DifferenceKind, List<Text>) = each(
    ("Pay nowhere.", "Pay now here.", :reworded, ["removed: nowhere.", "added: now here."]),
    ("Bids > 5000 only.", "Bids 5000 only.", :shortened, ["removed: >"]),
  )
  rest = "\n> Cash only.\nAnn"
  with_server(() => {
    texts = with_reply(anns_saying(own + rest), quoted + rest)
    entry = offer_of(log_in("chief"), texts).original()
    expect entry.status is :kept and entry.edits() == [(kind, edits)]
  })
}

test "a misquotation with no heading is matched by its words" with scenarios {
  body = "Please do not pay the Delta invoice until the board has met."
  reply = bos_ending("> {body.replace("not ", "")}")
  with_server(() => {
    entry = offer_of(log_in("chief"), [anns_saying(body), reply]).entries[0]
    expect entry.status is :kept and entry.edits() == [(:shortened, ["removed: not"])]
    expect entry.differences[0].matched_by is :words
  })
}

test "a reconstruction's changes count its marked lines" with scenarios {
  texts: List<Text> = [
    bos_quoting(anns_saying("Terms:\n> Cash only.\nAnn")),
    cys_quoting(anns_saying("Terms:\nAnn")),
  ]
  with_server(() => {
    entries = offer_of(log_in("chief"), texts).entries
    [shown] = entries.flat_map(entry => entry.differences) else panic("one is shown")
    expect shown.kind == :shortened
    expect (shown.changes else []).map(change => change.text) == ["Terms:", "Cash only.", "Ann"]
  })
}

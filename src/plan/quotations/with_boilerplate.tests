// Quotations that have passages, in mail that has stamps.
import random
import ../../mail/message { Message }
import ../../mail/passages { Passages }
import ../../mail/stamps { Stamps }
import ../office { released_mail, words_of }
import ../rebuilding { entries_of, original, outline }
import ../samples { banner, disclaimer, mail, quote, read_all, request }
import ../threads { Alteration, PassageChange }
import ./retellings { Heading, plain_retelling }

// Where a version of Ann's message has each passage, if it does.
type Spot = top | middle | foot | top_and_foot

data Dressing { disclaimer_at: Spot?, banner_at: Spot?, is_wrapped: Bool }

fn Dressing.passages(self) -> List<(Text, Spot)> {
  [(disclaimer, @disclaimer_at), (banner, @banner_at)].filter_map(
    ((text, spot)) => (text, try spot)
  )
}

fn Dressing.has(self, text: Str) -> Bool { @passages().any(each => each.0 == text) }

fn Dressing.around(self, words: Str) -> Text {
  var above = "", within = "", below = ""
  for (text, spot) in @passages() {
    lines = "\n{if @is_wrapped { text.replace(" ", "\n") } else { text }}\n"
    if spot is :top | :top_and_foot { above.add(lines) }
    if spot is :middle { within.add(lines) }
    if spot is :foot | :top_and_foot { below.add(lines) }
  }

  above + words.replace("invoice", "invoice{within}") + below
}

// With no dressing, the original isn't uploaded.
test "a quotation's passages are shown apart from its words" (
  uploaded: Dressing?,
  drawn: [(Dressing, Heading, Bool)],
) {
  quoted = drawn.first_items(6)
  if quoted.is_empty() { return }
  altered = request.replace("500", "50")
  var texts = List<Text>()
  for at, (dressing, heading, is_altered) in quoted {
    retelling = plain_retelling(heading, :forbids)
    words = dressing.around(if is_altered { altered } else { request })
    texts.push(retelling.forward(at, "Fwd: Do not pay Delta", words))
  }

  if uploaded is some(own) {
    texts.push(mail("Ann", "09:05", own.around(request), "Subject: Do not pay Delta"))
  }

  entries = entries_of(texts)
  expect entries.size == quoted.size + 1
  var expected = List<PassageChange>()
  for text in [banner, disclaimer] {
    is_own = uploaded?.has(text) else false
    quoted_in = List
      .filled_by(quoted.size, at => at)
      .filter(at => quoted[at].0.has(text) != is_own)
      .map(at => "m{at}")
    change: Alteration = if is_own { :removed } else { :added }
    if not quoted_in.is_empty() { expected.push(PassageChange { text, change, quoted_in }) }
  }

  expect entries[0].passage_changes.sorted_by(each => each.text[..]) == expected
  expect entries[1..].all(entry => entry.passage_changes.is_empty())

  // Each version of its words is shown once, with no passage.
  var shown = entries[0].differences.map(difference => difference.text)
  shown.push(if entries[0].standing is :reconstructed(found) { found.text } else { request })
  var versions = Set.of(quoted.map(each => Text(if each.2 { altered } else { request })))
  if uploaded is not none { versions.add(request) }
  expect shown.map(text => words_of(text).join(" ")).sorted() == versions.keys().sorted()

  has_all = uploaded is some(own)
    and quoted.any(each => not each.2 and own.passages().all(((text, _)) => each.0.has(text)))
  expect (entries[0].standing is :set_aside(_)) == has_all
}

test "a quotation that has only a passage is shown" {
  quoting = mail("Bo", "10:00", "Done.\n{quote("Ann", "09:05", disclaimer)}")
  added = PassageChange { text: disclaimer, change: :added, quoted_in: ["m0"] }
  expect entries_of([quoting])[0].passage_changes == [added]
  entry = entries_of([quoting, original])[0]
  expect entry.passage_changes == [added] and entry.differences.map(each => each.text) == [""]
}

test "a passage at the foot of a chain is a change to the oldest message alone" {
  second = "Why?\n\n{original}\n{disclaimer}"
  third = "Because.\n\n{mail("Bo", "10:00", second)}\n{disclaimer}"
  entries = entries_of([original, mail("Bo", "10:00", second), mail("Cy", "10:10", third)])
  expect entries.map(entry => entry.standing) == [:set_aside("m2"), :set_aside("m2"), :kept]
  expect entries.map(entry => entry.passage_changes.map(each => each.quoted_in))
    == [[["m1", "m2"]], [], []]
}

// Pages break at any line, even within a disclaimer. Raw mail has no blank line in its own header.
fn as_released(text: Str, edit rng: random.Rng) -> Text {
  var released = "", is_in_raw_header = text.contains("Message-ID")
  for line in "{text}\n\n{disclaimer.replace(" a ", " a\n")}".lines() {
    if rng.chance(0.2) {
      margin = if is_in_raw_header { "" } else { "\n" }
      released.add("{margin}CITY-{rng.below(1_000)}\n{margin}")
    }

    if line.is_empty() { is_in_raw_header = false }
    released.add("{line}\n")
  }

  released
}

test "an office's mail is thinned as well with its boilerplate as without" (seed: u64) {
  clean = released_mail(office.full_office(seed))
  var rng = random.new(seed)
  (stamps, passages) = (Stamps([`CITY-{n}`], owner_line: true), Passages([disclaimer]))
  released = clean.map(text => Message(as_released(text, edit rng), stamps, passages))
  expect outline(released) == outline(read_all(clean))
}

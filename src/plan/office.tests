// Makes up an office's mail, so that a test can release some of it, and compare what's rebuilt with
// what really happened.
import random
import ./samples { mail, marked, quote }

pub type Style = marks | inside_marks | outlook
pub type Width = Int where 45 <= it <= 90
pub type Topic = bill | lunch | vote

pub data Draft {
  answers: u8?,  // This picks one of the earlier messages.
  topic: Topic,  // A reply keeps its parent's.
  style: Style,
  width: Width,
  has_ids: Bool,
  is_released: Bool,
  misquotes: Bool,
}

// `chain` has the messages that it quotes, and the amount that it says each one wrote.
pub data Letter { body: Text, text: Text, topic: Topic, chain: List<(Int, Int)> }

const writers: List<Text> = ["Ann Lee", "Bo Ray", "Cy Fox"]
pub const most_letters = 24

pub fn passage(number: Int, amount: Int) -> Text {
  details = List.filled_by(if number % 4 == 1 { 120 } else { 0 }, at => " Term{number}x{at}")
  "Item{number} needs a well-known firm, and we owe {amount} dollars for job{number} by day{number}."
    + details.join("")
}

pub fn words_of(text: Str) -> List<Str> { text.words().filter(word => word != ">") }

fn wrap(text: Str, width: Int) -> Text {
  var lines: List<Text> = [""]
  for word in words_of(text) {
    if lines[lines.size - 1].size + word.size > width { lines.push("") }
    lines[lines.size - 1].add("{word} ")
  }

  lines.join("\n")
}

// No two are whole hours apart. One writer's near-identical letters then couldn't be told from a
// misquotation that was made in another time zone.
fn time_of(number: Int) -> Text { "{number.zero_pad(2)}:{15 + number}" }

pub fn write_letters(drafts: [Draft]) -> List<Letter> {
  var letters = List<Letter>()
  for number, draft in drafts {
    var body = wrap(passage(number, 500), draft.width), chain = List<(Int, Int)>()
    var topic = draft.topic
    var fields = if draft.has_ids { "\nMessage-ID: <{number}@city>" } else { "" }
    if number > 0 and draft.answers is some(pick) {
      parent = Int(pick) % number
      topic = letters[parent].topic
      amount = if draft.misquotes { 600 + number } else { 500 }
      history = letters[parent].body.cut_text("\n\n").1 else ""
      quoted = "{wrap(passage(parent, amount), draft.width)}\n\n{history}"
      (from, time) = (writers[parent % 3], time_of(parent))
      body.add(
        "\n\n" + match draft.style {
          :marks => quote(from, time, quoted)
          :inside_marks => marked("On Mar 4, 2021, at {time}, {from} wrote:\n\n{quoted}")
          :outlook => "-----Original Message-----\nFrom: {from}\nSent: 3/4/2021 {time}\nSubject: {topic.name}\n\n{quoted}"
        }
      )

      chain = [(parent, amount)] + letters[parent].chain
      if draft.has_ids { fields.add("\nIn-Reply-To: <{parent}@city>") }
    }

    letters.push(Letter {
      text: mail(writers[number % 3], time_of(number), body, "Subject: {topic.name}{fields}"),
      body,
      topic,
      chain,
    })
  }

  letters
}

pub fn released_numbers(drafts: [Draft]) -> List<Int> {
  List.filled_by(drafts.size, at => Int(at)).filter(at => drafts[at].is_released)
}

pub fn released_mail(drafts: [Draft]) -> List<Text> {
  letters = write_letters(drafts)
  released_numbers(drafts).map(at => letters[at].text)
}

pub fn appears_in_order(part: Str, whole: Str) -> Bool {
  wanted = words_of(part)
  var found = 0
  for word in words_of(whole) {
    if wanted.get(found) == word { found += 1 }
  }

  found == wanted.size
}

// Generated lists are mostly short, so this gives a test the most letters.
pub fn full_office(seed: u64) -> List<Draft> {
  var rng = random.new(seed)
  List.filled_by(most_letters, _ => Draft {
    answers: if rng.chance(0.85) { u8(rng.below(256)) } else { none },
    topic: Topic.all[rng.below(Topic.all.size)],
    style: Style.all[rng.below(Style.all.size)],
    width: rng.between(45, 90),
    has_ids: rng.chance(0.5),
    is_released: rng.chance(0.7),
    misquotes: rng.chance(0.25),
  })
}

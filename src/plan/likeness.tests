const original = "Please pay the Delta invoice of 500 dollars today."

test "a quotation's words fit its original's more or less well" {
  (quoted, expected) = each(
    ("Please pay the Delta\ninvoice of 500 dollars today.", Fit.equal),
    ("the Delta invoice", Fit.excerpt),
    ("Please pay the Delta invoice of 5000 dollars today.", Fit.similar),
    ("The board meets on Friday.", Fit.unlike),
    ("", Fit.unlike),
  )
  expect fit(Wording(quoted), Wording(original)) == expected
}

fn traits(from: Str = "", time: Str = "", topic: Str = "", id: Text? = none) -> Traits {
  sent = if time.is_empty() { none } else { Sent.parse("4 Mar 2021 {time}") }
  Traits { sender: People(from), sent, topic: Wording(topic), id }
}

// Judges a quotation against a message from Ann at 9:05.
fn judge(quoted: Traits, closeness: Fit, text: Str) -> Grounds? {
  grounds(Evidence(quoted, traits("Ann", "9:05", "Bill", "1@city")), closeness, Wording(text))
}

test "headers that name a message match it, whatever the quotation says" {
  named = each(traits(id: "1@city"), traits("Ann", "9:05", "Bill"))
  expect judge(named, :unlike, "No") == :headers
  expect judge(named, :equal, "Yes") == :headers_and_words
}

test "another subject in the same minute is another message, unless the words are alike" {
  expect judge(traits("Ann", "9:05", "Lunch"), :unlike, "No") is none
  expect judge(traits("Ann", "9:05", "Lunch"), :similar, original) == :headers_and_words
}

test "another sender or another time rules a message out" {
  other = each(traits("Bo", id: "1@city"), traits("Ann", "9:12", "Bill"))
  expect judge(other, :equal, original) is none
}

test "many words match by themselves, but a few need the same subject" {
  expect judge(traits(), :equal, original) == :distinctive_words
  expect judge(traits(), :equal, "Yes") is none
  expect judge(traits(topic: "Bill"), :equal, "Yes") == :likely_words
  expect judge(traits(topic: "Bill", id: "2@city"), :equal, "Yes") is none
}

test "similar words match across time zones, but not half an hour apart" {
  expect judge(traits("Ann", "6:05"), :similar, original) == :likely_words
  expect judge(traits("Ann", "9:35", "Bill"), :similar, original) is none
}

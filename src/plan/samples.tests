// Mail for the tests, on 4 March 2021.
import ../mail/message { Message }

pub fn mail(from: Str, time: Str, body: Str, fields: Str = "Subject: Bill") -> Text {
  "From: {from}\nDate: Thu, 4 Mar 2021 {time} -0500\n{fields}\n\n{body}"
}

pub fn marked(body: Str) -> Text { body.lines().map(line => "> {line}").join("\n") }

pub fn quote(from: Str, time: Str, body: Str) -> Text {
  "On Mar 4, 2021, at {time}, {from} wrote:\n{marked(body)}"
}

pub fn read_all(texts: [Text]) -> List<Message> { texts.map(text => Message(text)) }

pub const request = "Please pay the Delta invoice of 500 dollars today."

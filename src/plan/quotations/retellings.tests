// The ways in which a clerk may forward Ann's message, for the tests in this folder.
import ../samples { attached, mail, quote, with_parts }

pub table Title | text: Str {
  blank         | ""
  forbids       | "Do not pay Delta"
  orders        | "Do pay Delta"
  shouts        | "Do NOT pay Delta"
  goes_on       | "Do not pay Delta yet"
}

pub table Prefix | text: Str {
  bare           | ""
  answer         | "RE: "
  gateway        | "Fwd: [EXTERNAL] "
}

pub type Heading = attribution | outlook | behind_marks | attachment

pub data Retelling {
  heading: Heading,
  prefix: Prefix,
  title: Title,
  is_wrapped: Bool,
  is_altered: Bool,
}

// One that prints just that title, as it is.
pub fn plain_retelling(heading: Heading, title: Title) -> Retelling {
  Retelling { heading, prefix: :bare, title, is_wrapped: false, is_altered: false }
}

pub fn Retelling.subject(self) -> Text {
  if @heading is :attribution { "" } else { "{@prefix.text}{@title.text}".trim() }
}

pub fn Retelling.forward(self, at: Int, own_subject: Str, body: Str) -> Text {
  subject = if @is_wrapped { @subject().replace(" pay", "\n pay") } else { @subject() }
  copied = mail("Ann", "09:05", body, "Subject: {subject}\nTo: Bo")
  (text, parts): (Text, List<Text>) = match @heading {
    :attribution => (quote("Ann", "09:05", body), [])
    :outlook => ("-----Original Message-----\n{copied}", [])
    :behind_marks => ("Begin forwarded message:\n\n{samples.marked(copied)}", [])
    :attachment => ("", [attached(copied)])
  }

  with_parts("Clerk{at}", "10:{10 + at}", "See this.\n\n{text}", "Subject: {own_subject}", parts)
}

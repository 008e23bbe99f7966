// The text of a message that's written in HTML.
import html
import html/appearance

const line_tags: List<Text> = [
  "br", "p", "div", "li", "tr", "hr", "pre", "h1", "h2", "h3", "h4", "h5", "h6", "address",
  "article", "aside", "caption", "center", "dd", "details", "dl", "dt", "fieldset", "figcaption",
  "figure", "footer", "form", "header", "legend", "main", "nav", "ol", "section", "summary",
  "table", "title", "ul",
]

// Deeper quotations share a level, so that each line's marks stay few.
const max_marks = 100

// Each blockquote becomes a > mark, and a link is followed by its address unless it shows that.
pub fn plain_text(source: Str, with_captions: Bool) -> Text {
  var text = "", depth = 0, is_code = false, is_preformatted = false, link = "", label = ""
  for token in html.tokenizer(source) {
    match token {
      :start(tag) => {
        is_code = tag.name is "style" | "script"
        if tag.name == "blockquote" { depth += 1 }
        if tag.name == "pre" { is_preformatted = true }
        if tag.name == "a" {
          end_link(edit text, link, label)
          link = tag.get("href") else ""
          label = ""
        }

        separate(edit text, tag.name, depth)
        if with_captions and caption_of(tag) is some(caption) { text.add("[{caption}]") }
      }
      :end(name) => {
        is_code = false
        if name == "blockquote" and depth > 0 { depth -= 1 }
        if name == "pre" { is_preformatted = false }
        if name == "a" {
          end_link(edit text, link, label)
          link = ""
        }

        separate(edit text, name, depth)
      }
      :text(words) => if not is_code {
        line_break = if is_preformatted { "\n{marks(depth)}" } else { " " }
        text.add(words.replace("\r", " ").replace("\n", line_break))
        if not link.is_empty() { label.add(words) }
      }
      :comment(_) => {}
    }
  }

  end_link(edit text, link, label)
  text
}

fn end_link(edit text: Text, link: Str, label: Str) {
  if not label.contains(link.trim_prefix("mailto:")) { text.add(" <{link}>") }
}

// Every link's target, whether or not the text has it after its label.
pub fn targets(source: Str) -> List<Text> {
  var found = List<Text>()
  for token in html.tokenizer(source) {
    if token is :start(tag) and tag.name == "a" and tag.get("href") is some(target) {
      found.push(target)
    }
  }

  found
}

fn separate(edit text: Text, tag: Str, depth: Int) {
  if tag is "td" | "th" { text.push(' ') }
  if tag != "blockquote" and line_tags.all(name => name != tag) { return }

  // Several tags in a row make one line break, apart from those that ask for a blank line.
  line_start = (text.find_last('\n') else -1) + 1
  if tag is not "br" | "p" and text.bytes[line_start..].all(byte => byte is '>' | ' ') {
    text.truncate(line_start)
  } else {
    text.push('\n')
  }

  text.add(marks(depth))
}

fn marks(depth: Int) -> Text { "> ".repeat(min(depth, max_marks)) }

// The text that stands in for pictures. A plain version or a quotation may or may not include it.
pub fn captions(source: Str) -> List<Text> {
  var found = List<Text>()
  for token in html.tokenizer(source) {
    if token is :start(tag) and caption_of(tag) is some(caption) { found.push(caption) }
  }

  found
}

fn caption_of(tag: html.Tag) -> Str? {
  caption = try tag.get("alt")
  if caption.chars.all(c => c.is_space()) { none } else { caption }
}

// Whether any words are struck through, which plain text can't show.
pub fn strikes_words(source: Str) -> Bool {
  // The elements from the outermost that strikes. A tag that's closed out of turn stays open.
  var open = List<Text>()
  for token in html.tokenizer(source) {
    match token {
      :start(tag) => if (not open.is_empty() or strikes(tag)) and not html.is_void(tag.name) {
        open.push(tag.name)
      }
      :end(name) => if open.last() == name { _ = open.pop() }
      :text(words) => if not open.is_empty() and words.chars.any(c => not c.is_space()) {
        return true
      }
      :comment(_) => {}
    }
  }

  false
}

fn strikes(tag: html.Tag) -> Bool {
  tag.name is "s" | "strike" | "del"
    or tag.get("style") is some(style) and appearance.read_style(style, hidden: none).is_struck
}

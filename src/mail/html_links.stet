// In text that's read from HTML, no link is written after a label that shows its address. This
// gives each such address a link that repeats it, so that one put in its place is noticed.
import unicode
import ./links { Link, Unlinked }
import ./wording { appears_in_order, characters }

// Like `links.found_in`, for a text whose HTML had links to these targets.
pub fn found_in(text: Str, targets: Set<Text>) -> Unlinked? {
  claim if result is some(found) { appears_in_order(characters(found.text), characters(text)) }

  if targets.is_empty() { return links.found_in(text) }
  var found = links.take_out(text)
  linked = Set.of(found.links.map(link => link.at))
  implied = implied_in(found.text, targets).filter(link => not linked.has(link.at))
  found.links = (implied + found.links).sorted_by(link => link.at)
  if found.links.is_empty() { none } else { found }
}

fn implied_in(text: Str, targets: Set<Text>) -> List<Link> {
  var found = List<Link>(), rest = text
  while not rest.is_empty() {
    (word, after) = unicode.split_prefix_where(rest, c => not is_around_address(c))
    label = word.trim_end_chars(ascii_set(".,:!?"))
    target = if label.find_bytes("http") is some(at) and label.contains("://") {
      copy label[at..]
    } else {
      "mailto:{label.cut_last(':').1 else label}"
    }

    if label != "" and targets.has(target) {
      found.push(Link { at: text.size - rest.size + label.size, target, is_echo: true })
    }

    rest = unicode.split_prefix_where(after, is_around_address).1
  }

  found
}

fn is_around_address(c: Char) -> Bool {
  c.is_space() or c is '<' | '>' | '(' | ')' | '[' | ']' | '"' | '“' | '”' | ';' | '|'
}

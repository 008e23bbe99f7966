// Until the next acceptance, the reading list may have differences that an older build saved, and
// that today's wouldn't find. They're still shown as they were. One for a link that's only added
// needs no help, since redline.stet shows every link if nothing else differs.
import ./body_lines { without_marks }
import ./links { Linked }

// Older builds read a link in HTML without its mailto:, so it was wording, and a quotation with the
// very same links differed. If that's what happened, this reads the two as they did.
pub fn as_compared(text: Str, original: Linked, quotation: Str) -> (Linked, Linked)? {
  if not text.contains(" <mailto:") { return none }
  quoted = links.read(without_marks(quotation))
  if links.distinct(original.links) != links.distinct(quoted.links) { return none }
  (links.read(text.replace(" <mailto:", " <")), quoted)
}

// Lemmas for the claim that reading a body's lines loses none of its characters.
part of body_lines

proof fn mark_is_dropped(line: Str, after: Str) {
  require line.trim_start() == ">" + after
  claim characters(after.trim_prefix(" ")) == characters(line)

  utf8_chars_trimmed(line, c => is_written(c))
  utf8_chars_trimmed(line.trim_start(), c => is_written(c))
  prove line.trim_start().trim() == line.trim()
  prove characters(line.trim_start()) == characters(line)
  characters_join(">", after)
  characters_join(" ", after.trim_prefix(" "))
}

proof fn suffix_is_dropped(line: Str) {
  claim characters(line.trim_suffix("\r")) == characters(line)
}

proof fn lines_have_all(text: [u8]) {
  require is_utf8(text)
  claim text.parts('\n').flat_map(part => characters(part)) == characters(text)
  claim every part in text.parts('\n') { is_utf8(part) }
  decreases text.size

  end = text.find_or_end('\n')
  if end < text.size {
    utf8_chars_around(text, end, c => is_written(c))
    lines_have_all(text[end + 1..])
  }
}

// Lemmas for the claim that splitting a body loses none of its characters.
part of body

proof fn mark_is_dropped(line: Str, after: Str) {
  require line.trim_start() == ">" + after
  claim characters(after.trim_prefix(" ")) == characters(line)

  utf8_chars_trimmed(line, c => is_written(c))
  utf8_chars_trimmed(line.trim_start(), c => is_written(c))
  prove line.trim_start().trim() == line.trim()
  prove characters(line.trim_start()) == characters(line)
  characters_join(">", after)
  characters_join(" ", after.trim_prefix(" "))
}

proof fn suffix_is_dropped(line: Str) {
  claim characters(line.trim_suffix("\r")) == characters(line)
}

proof fn lines_have_all(text: [u8]) {
  require is_utf8(text)
  claim text.parts('\n').flat_map(part => characters(part)) == characters(text)
  claim every part in text.parts('\n') { is_utf8(part) }
  decreases text.size

  end = text.find_or_end('\n')
  if end < text.size {
    utf8_chars_around(text, end, c => is_written(c))
    lines_have_all(text[end + 1..])
  }
}

proof fn runs_have_all(lines: [Line]) {
  claim lines.chunks_by(line => line.depth).flat_map(run => characters_in(run))
    == characters_in(lines)

  pieces_have_all(lines.chunks_by(line => line.depth))
}

proof fn pieces_have_all(runs: [List<Line>]) {
  claim runs.flat_map(run => characters_in(run)) == characters_in(runs.flat_map(run => run))
}

proof fn line_is_added(before: [Block], after: [Block], line: Str) {
  require before.size > 0, after.size == before.size
  require after[..after.size - 1] == before[..before.size - 1]
  require after[after.size - 1].text == before[before.size - 1].text + line + "\n"
  claim after.flat_map(block => characters(block.text))
    == before.flat_map(block => characters(block.text)) + characters(line)

  characters_join(before[before.size - 1].text, line + "\n")
  characters_join(line, "\n")
}

proof fn piece_is_added(text: Str, more: Str) {
  claim characters(text + more.trim()) == characters(text) + characters(more)
  claim characters(text + "\n\n" + more.trim()) == characters(text) + characters(more)

  utf8_chars_trimmed(more, c => is_written(c))
  characters_join(text, more.trim())
  characters_join(text, "\n\n")
  characters_join(text + "\n\n", more.trim())
}

// A lemma for the claim that a voice's text has all of its characters.
part of body

proof fn piece_is_added(text: Str, more: Str) {
  claim characters(text + more.trim()) == characters(text) + characters(more)
  claim characters(text + "\n\n" + more.trim()) == characters(text) + characters(more)

  utf8_chars_trimmed(more, c => is_written(c))
  characters_join(text, more.trim())
  characters_join(text, "\n\n")
  characters_join(text + "\n\n", more.trim())
}

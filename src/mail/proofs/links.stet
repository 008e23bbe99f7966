// Lemmas for the claim that taking out links adds nothing to a text, and keeps its order.
part of links

// Whether `rest` ends the text, and all of `left` is in what comes before it.
spec fn is_left_of(left: [u8], rest: [u8], text: [u8]) -> Bool {
  spec done = characters(text).size - characters(rest).size
  done >= 0
    and characters(text)[done..] == characters(rest)
    and appears_in_order(characters(left), characters(text)[..done])
}

proof fn piece_is_kept(left: Str, piece: Str, rest: Str, text: Str) {
  require is_left_of(left, piece.bytes + rest, text)
  claim is_left_of(left.bytes + piece, rest, text)

  spec done = characters(text).size - characters(piece.bytes + rest).size
  wording.grows_in_order(characters(left), characters(text)[..done], characters(piece))
}

proof fn link_is_cut(uncut: Str, left: Str, rest: Str, text: Str) {
  require left.bytes.is_prefix_of(uncut), is_left_of(uncut, ">".bytes + rest, text)
  claim is_left_of(left, rest, text)

  wording.characters_join(">", rest)
  wording.characters_join(left, uncut.bytes[left.size..])
  spec done = characters(text).size - characters(rest).size
  wording.slice_is_in_order(characters(uncut), characters(text)[..done], 0, characters(left).size)
}

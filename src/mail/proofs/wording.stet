// Lemmas about a text's characters, and about one list that appears in order in another.
part of wording

pub proof fn characters_join(a: [u8], b: [u8]) {
  require is_utf8(a)
  claim characters(a + b) == characters(a) + characters(b)
}

pub proof fn grows_in_order(part: [Int], whole: [Int], more: [Int]) {
  require appears_in_order(part, whole)
  claim appears_in_order(part, whole + more), appears_in_order(part + more, whole + more)
  decreases more.size

  if more.size > 0 { grows_in_order(part, whole, more[..more.size - 1]) }
}

pub proof fn both_grow_in_order(part: [Int], whole: [Int], some_more: [Int], more: [Int]) {
  require appears_in_order(part, whole), appears_in_order(some_more, more)
  claim appears_in_order(part + some_more, whole + more)
  decreases more.size

  // If anything is left, the last of `more` is either passed over or matched.
  if some_more.size == 0 {
    grows_in_order(part, whole, more)
  } else if appears_in_order(some_more, more[..more.size - 1]) {
    both_grow_in_order(part, whole, some_more, more[..more.size - 1])
  } else {
    both_grow_in_order(part, whole, some_more[..some_more.size - 1], more[..more.size - 1])
  }
}

pub proof fn slice_is_in_order(part: [Int], whole: [Int], start: Int, end: Int) {
  require appears_in_order(part, whole), 0 <= start <= end <= part.size
  claim appears_in_order(part[start..end], whole)
  decreases whole.size

  if start < end {
    earlier = whole[..whole.size - 1]
    if appears_in_order(part, earlier) {
      slice_is_in_order(part, earlier, start, end)
    } else {
      slice_is_in_order(part[..part.size - 1], earlier, start, min(end, part.size - 1))
    }
  }
}

proof fn match_is_in_order(text: Str, part: Str, at: Int, whole: [Int]) {
  require appears_at(text, part, at), appears_in_order(characters(text), whole)
  claim appears_in_order(characters(part), whole)

  if part.size > 0 {
    utf8_match(text, part, at)
    (before, after) = (text.bytes[..at], text.bytes[at + part.size..])
    characters_join(before, part.bytes + after)
    start = characters(before).size
    slice_is_in_order(characters(text), whole, start, start + characters(part).size)
  }
}

pub proof fn contained_is_in_order(text: Str, part: Str, whole: [Int]) {
  require text.bytes.contains(part), appears_in_order(characters(text), whole)
  claim appears_in_order(characters(part), whole)

  prove every at in 0..text.size + 1 {
    if appears_at(text, part, at) { appears_in_order(characters(part), whole) }
  } by {
    match_is_in_order(text, part, at, whole)
  }
}

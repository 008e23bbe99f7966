// Lemmas for the claim that splitting a body loses none of its characters.
part of splitter

proof fn runs_have_all(lines: [Line]) {
  claim lines.chunks_by(line => line.depth).flat_map(run => characters_in(run))
    == characters_in(lines)

  pieces_have_all(lines.chunks_by(line => line.depth))
}

proof fn pieces_have_all(runs: [List<Line>]) {
  claim runs.flat_map(run => characters_in(run)) == characters_in(runs.flat_map(run => run))
}

proof fn line_is_added(before: [Block], after: [Block], line: Str) {
  require before.size > 0, after.size == before.size
  require after[..after.size - 1] == before[..before.size - 1]
  require after[after.size - 1].text == before[before.size - 1].text + line + "\n"
  claim after.flat_map(block => characters(block.text))
    == before.flat_map(block => characters(block.text)) + characters(line)

  characters_join(before[before.size - 1].text, line + "\n")
  characters_join(line, "\n")
}

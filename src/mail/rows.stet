// A link takes the line break before it when it's taken out, so several lines may be left as one.
import unicode
import ./links { take_out }

// Lines from `start` up to `end` that are one line once their links are out.
pub data Row { text: Text, start: Size, end: Size }

// A line that begins with a link stays apart from the one above, unless it goes on with its word.
pub fn rows_of(lines: [Str]) -> List<Row> {
  joins = take_out(lines.join("\n")).line_joins()
  var rows = List<Row>(), offset = 0, last_written = 0
  for at, line in lines {
    if line.find('<') is some(first) and joins.has(offset + first) {
      rows.truncate(last_written + 1)
      rows[last_written].end = at + 1
    } else {
      rows.push(Row { text: take_out(line).text, start: at, end: at + 1 })
      if not unicode.trim(rows[rows.size - 1].text).is_empty() { last_written = rows.size - 1 }
    }

    offset += line.size + 1
  }

  for edit row in rows {
    if row.end > row.start + 1 {
      row.text = take_out(lines[row.start..row.end].join("\n")).text
    }
  }

  rows
}

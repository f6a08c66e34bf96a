// Finds the headings in Markdown, and what has to stay beside them.

import ../message { Range }
import ./reading { Reading }

pub data Headings {
  // Each row of headings, along with the first byte of the text that follows it, if any does.
  rows: List<Range> = [],
  // Where a heading begins that's the last thing in the message.
  last: Size? = none,
}

pub fn Headings.find(source: Reading) -> Headings {
  var rows = List<Range>(), row_start: Size? = none, last: Size? = none, start = 0
  for line in source.text.split('\n') {
    if marker_size(source, start) is not none {
      row_start = row_start else start
      last = start
    } else if row_start is some(first) and text_offset(source, start, line) is some(offset) {
      rows.push(Range { start: first, end: start + offset + 1 })
      row_start = none
      last = none
    }

    start += line.size + 1
  }

  if row_start is some(first) { rows.push(Range { start: first, end: source.text.size }) }
  Headings { rows, last }
}

// If a heading begins here, returns the size of its signs and their space.
pub fn marker_size(source: Reading, at: Size) -> Size? {
  if (try source.looks.get(at)).line != :plain { return none }
  if at > 0 and source.text[at - 1] != '\n' { return none }
  signs = source.text.bytes[at..].first_items(6).skip(0, "#")
  if signs > 0 and source.text.get(at + signs) == ' ' { signs + 1 } else { none }
}

// Where a line has more than white space and openers. A closer counts, since a block may be empty.
fn text_offset(source: Reading, start: Size, line: Str) -> Size? {
  var offset = 0
  for c in line.chars {
    if not c.is_space() and source.looks[start + offset].role.side != :opens { return offset }
    offset += c.utf8_size()
  }

  none
}

// Returns the row that a cut here would divide, or part from its text.
pub fn Headings.row_cut_at(self, at: Size) -> Range? {
  row = try @rows.get(@rows.partition_point(each => each.end <= at))
  if row.is_cut_at(at) { row } else { none }
}

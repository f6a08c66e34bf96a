// Finds the headings in Markdown, and what has to stay beside them.

import ../message { Range }
import ./reading { Reading }

// Headings that only have white space between them.
pub data Row {
  // From the first heading through the first byte of the text after the last, or else to the end.
  range: Range,
  // The last heading, without any white space at its end.
  last: Range,
  has_text: Bool = false,
}

pub data Headings { rows: List<Row> = [] }

pub fn Headings.find(source: Reading) -> Headings {
  var rows = List<Row>(), open: Row? = none, start = 0
  for line in source.text.split('\n') {
    if marker_size(source, start) is not none {
      open = Row {
        range: Range { start: open?.range.start else start, end: source.text.size },
        last: Range { start, end: start + line.trim_end().size },
      }
    } else if open is some(row) and text_offset(source, start, line) is some(offset) {
      rows.push(Row {
        ..row,
        range: Range { ..row.range, end: start + offset + 1 },
        has_text: true,
      })

      open = none
    }

    start += line.size + 1
  }

  if open is some(row) { rows.push(row) }
  Headings { rows }
}

// If a heading begins here, returns the size of its signs and their space.
pub fn marker_size(source: Reading, at: Size) -> Size? {
  if (try source.looks.get(at)).line != :plain { return none }
  if at > 0 and source.text[at - 1] != '\n' { return none }
  signs = source.text.bytes[at..].first_items(6).skip(0, "#")
  if signs > 0 and source.text.get(at + signs) == ' ' { signs + 1 } else { none }
}

// Where a line has more than white space and openers. A closer counts, since a block may be empty.
fn text_offset(source: Reading, start: Size, line: Str) -> Size? {
  var offset = 0
  for c in line.chars {
    if not c.is_space() and source.looks[start + offset].role.side != :opens { return offset }
    offset += c.utf8_size()
  }

  none
}

// Returns the first row that ends after this offset.
pub fn Headings.row_after(self, at: Size) -> Row? {
  @rows.get(@rows.partition_point(row => row.range.end <= at))
}

// Returns the row that a cut here would divide, or part from its text.
pub fn Headings.row_cut_at(self, at: Size) -> Row? {
  row = try @row_after(at)
  if row.range.is_cut_at(at) { row } else { none }
}

// If this offset is among a row's headings, returns where their text begins.
pub fn Headings.text_after(self, at: Size) -> Size? {
  row = try @row_after(at)
  if row.has_text and row.range.start <= at < row.last.end { row.range.end - 1 } else { none }
}

// Returns the row that a piece with this range would end with, if something follows that heading.
pub fn Headings.stranded_by(self, piece: Range) -> Row? {
  row = try @row_cut_at(piece.end)
  is_followed = row.has_text or piece.end <= row.last.start
  if piece.start < row.last.end and is_followed { row } else { none }
}

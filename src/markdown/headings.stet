// Finds the headings in Markdown, and what has to stay beside them.

import ../message { Range }
import ./reading { Reading, heading_signs }

// Headings that have no text between them. The range runs through the first byte of the text after
// them, past any list's marker, or to the message's end if there's none.
pub data Row { range: Range, has_text: Bool }

pub data Headings {
  // Each heading, without any white space at its end.
  lines: List<Range> = [],
  rows: List<Row> = [],
}

pub fn Headings.find(source: Reading) -> Headings {
  var found = Headings {}, row_start: Size? = none, start = 0
  for line in source.text.split('\n') {
    if marker_size(source, start) is not none {
      found.lines.push(Range { start, end: start + line.trim_end().size })
      row_start = row_start else start
    } else if row_start is some(first) and text_offset(source, start, line) is some(offset) {
      text_start = item_text(source, start, line) else (start + offset)
      found.rows.push(Row { range: Range { start: first, end: text_start + 1 }, has_text: true })
      row_start = none
    }

    start += line.size + 1
  }

  if row_start is some(first) {
    found.rows.push(Row { range: Range { start: first, end: source.text.size }, has_text: false })
  }

  found
}

// If a heading begins here, returns the size of its signs and their space.
pub fn marker_size(source: Reading, at: Size) -> Size? {
  if (try source.looks.get(at)).role != :heading_sign { return none }
  if at > 0 and source.text[at - 1] != '\n' { return none }
  heading_signs(source.text.bytes[at..]) + 1
}

// Where a text has more than white space and openers. A closer counts, since a block may be empty.
fn text_offset(source: Reading, start: Size, text: Str) -> Size? {
  var offset = 0
  for c in text.chars {
    if not c.is_space() and source.looks[start + offset].role.side != :opens { return offset }
    offset += c.utf8_size()
  }

  none
}

// If this line begins with a list's marker, returns where the text after that begins. It may be on
// a later line, but a heading has its own row.
fn item_text(source: Reading, start: Size, line: Str) -> Size? {
  (marker, rest) = line.trim_start_chars(" ").cut(' ')
  if source.looks[start].line != :plain or not is_list_marker(marker) { return none }
  end = start + line.size - (try rest).size
  at = end + try text_offset(source, end, source.text[end..])
  if marker_size(source, at) is none { at } else { none }
}

fn is_list_marker(word: Str) -> Bool {
  if word is "-" | "*" | "+" { return true }
  number = word.strip_suffix(".") else word.strip_suffix(")") else return false
  not number.is_empty() and number.bytes.all(byte => byte.is_digit())
}

// Returns the first row that ends after this offset.
pub fn Headings.row_after(self, at: Size) -> Row? {
  @rows.get(@rows.partition_point(row => row.range.end <= at))
}

// Returns the row that a cut here would divide, or part from its text.
pub fn Headings.row_cut_at(self, at: Size) -> Row? {
  row = try @row_after(at)
  if row.range.is_cut_at(at) { row } else { none }
}

// If this offset is in a row, returns where its text begins.
pub fn Headings.text_after(self, at: Size) -> Size? {
  row = try @row_after(at)
  if row.has_text and row.range.start <= at { row.range.end - 1 } else { none }
}

// Returns the row that a piece with this range would end with, if something follows that heading.
pub fn Headings.stranded_by(self, piece: Range) -> Row? {
  row = try @row_cut_at(piece.end)
  count = @lines.partition_point(line => line.start < piece.end)
  is_followed = row.has_text or count < @lines.size
  if piece.start < @lines[count - 1].end and is_followed { row } else { none }
}

// Reads Markdown, and says what each of its bytes is.

import ../message { Range }
import ./inline { LineSpans }
import ./styles { Pair, Pairing, Styles }

// An opener goes with the text after it, and a closer with the text before it.
pub type Side = opens | closes | neither

pub table Role | side: Side {
  text         | :neither
  quote_marker | :opens
  heading_sign | :neither
  block_opener | :opens  // The whole opening line, with its line break.
  block        | :neither
  block_closer | :closes
  code_opener  | :opens
  code         | :neither
  code_closer  | :closes
  link         | :neither
  address      | :neither
  escape       | :neither
  style_opener | :opens
  style_closer | :closes
}

// The kind of line that a byte is on.
pub type Line = plain | quote | block

// A style's own markers only have the styles that are outside it.
pub data Look { role: Role = :text, line: Line = :plain, styles: Styles = Styles.plain() }

// The markers of a block or of inline code.
pub data Code { opener: Range, closer: Range }

pub data Reading {
  text: Str,
  // One for each byte.
  looks: List<Look>,
  // The unbreakable spans in order, outer ones first.
  spans: List<Range> = [],
  // Each block and each piece of inline code, in order.
  codes: List<Code> = [],
}

pub fn read_markdown(text: Str) -> Reading {
  var reading = Reading { text, looks: List.filled(text.size, Look {}) }
  lines = lines_of(text)
  longest_closers = longest_closers_from(text, lines)
  var pairing = Pairing(), index = 0
  while index < lines.size {
    line = lines[index]
    if opening_size(text[line.start..line.end]) is some(size)
        and size <= longest_closers[index + 1] {
      count = lines[index + 1..].find_where(
        each => closing_size(text[each.start..each.end]) >= size
      ) else panic("a later fence is long enough")
      reading.read_block(lines[index..index + count + 2])
      pairing.end_paragraph()
      index += count + 2
    } else {
      reading.read_line(line, edit pairing)
      index += 1
    }
  }

  for pair in pairing.pairs.sorted_by(each => each.opener) { reading.add_style(pair) }
  reading
}

// Returns each line without its LF or CR LF.
fn lines_of(text: Str) -> List<Range> {
  var lines = List<Range>(), start = 0
  for line in text.split('\n') {
    is_last = start + line.size == text.size
    size = if is_last { line.size } else { line.trim_suffix("\r").size }
    lines.push(Range { start, end: start + size })
    start += line.size + 1
  }

  lines
}

// How many backticks this line would open a block with.
fn opening_size(line: Str) -> Size? {
  fence = line.trim_start_chars(" ")
  size = fence.bytes.skip(0, "`")
  if size >= 3 and not fence[size..].has('`') { size } else { none }
}

// How many backticks this line has, if it has nothing else but spaces around them, or else 0.
fn closing_size(line: Str) -> Size {
  fence = line.trim_chars(" ")
  if fence.bytes.skip(0, "`") == fence.size { fence.size } else { 0 }
}

// How many signs this line would begin a heading with, or 0.
pub fn heading_signs(line: [u8]) -> Size {
  count = line.first_items(6).skip(0, "#")
  if line.get(count) == ' ' { count } else { 0 }
}

// For each line, the longest closing fence from there on. So one that doesn't pair costs no search.
fn longest_closers_from(text: Str, lines: [Range]) -> List<Size> {
  var longest = List.filled(lines.size + 1, Size(0))
  for index, line in reverse lines {
    longest[index] = max(longest[index + 1], closing_size(text[line.start..line.end]))
  }

  longest
}

// The lines include both fences.
fn Reading.read_block(edit self, lines: [Range]) {
  (first, last) = (lines[0], lines[lines.size - 1])
  end = last.start + @text[last.start..last.end].trim_end_chars(" ").size
  @set_role(first.start, lines[1].start, :block_opener)
  @set_role(lines[1].start, last.start, :block)
  @set_role(last.start, end, :block_closer)
  for edit look in @looks[first.start..end + @text[end..].find_or_end('\n')] { look.line = :block }
  @codes.push(Code {
    opener: Range { start: first.start, end: lines[1].start },
    closer: Range { start: last.start, end },
  })

  @spans.push(Range { start: first.start, end })
  @spans.extend(lines[1..lines.size - 1].filter(line => line.start < line.end))
}

fn Reading.read_line(edit self, line: Range, edit pairing: Pairing) {
  var at = line.start
  @set_role(at, at + heading_signs(@text[line.start..line.end]), :heading_sign)
  if @text[line.start..line.end].starts_with("> ") {
    for edit look in @looks[line.start..line.end] { look.line = :quote }
    @set_role(at, at + 2, :quote_marker)
    at += 2
  }

  if @text[at..line.end].chars.all(c => c.is_space()) { pairing.end_paragraph() }
  var finder = LineSpans(@text, line)
  while at < line.end {
    decreases max(line.end - at, 0)

    if finder.span_at(at) is some((kind, end)) {
      @add_span(kind, Range { start: at, end })
      at = end
    } else if @text[at] is '`' | '*' | '_' | '~' {
      run = Range { start: at, end: @run_end(at) }
      if @text[at] != '`' { pairing.add_run(@text, run) }
      at = run.end
    } else {
      at += 1
    }
  }
}

// Where the byte that's here stops being repeated.
fn Reading.run_end(self, start: Size) -> Size {
  rest = @text.bytes[start..]
  start + (rest.find_where(byte => byte != rest[0]) else rest.size)
}

fn Reading.add_span(edit self, kind: inline.Kind, span: Range) {
  @spans.push(span)
  match kind {
    :code => {
      size = @run_end(span.start) - span.start
      @codes.push(Code {
        opener: Range { ..span, end: span.start + size },
        closer: Range { ..span, start: span.end - size },
      })

      @set_role(span.start, span.start + size, :code_opener)
      @set_role(span.start + size, span.end - size, :code)
      @set_role(span.end - size, span.end, :code_closer)
    }
    :link => @set_role(span.start, span.end, :link)
    :address => @set_role(span.start, span.end, :address)
    :escape => @set_role(span.start, span.end, :escape)
  }
}

// Outer pairs come first. One that's inside the same marker stays ordinary text, since the two
// couldn't be reopened together: `*` twice is `**`.
fn Reading.add_style(edit self, pair: Pair) {
  outer = @looks[pair.opener].styles
  if outer.has(pair.marker) { return }
  size = pair.marker.text.size
  @set_role(pair.opener, pair.opener + size, :style_opener)
  @set_role(pair.closer, pair.closer + size, :style_closer)
  inner = outer.around(pair.marker)
  for edit look in @looks[pair.opener + size..pair.closer] { look.styles = inner }
}

fn Reading.set_role(edit self, start: Size, end: Size, role: Role) {
  for edit look in @looks[start..end] { look.role = role }
}

// Returns the opener and the closer of the code that this byte is in.
pub fn Reading.code_markers(self, at: Size) -> (Str, Str) {
  Code { opener, closer } = @codes[@codes.partition_point(code => code.opener.start <= at) - 1]
  (@text[opener.start..opener.end], @text[closer.start..closer.end])
}

// Returns the link or the escape that a cut here would divide.
pub fn Reading.link_or_escape_cut_at(self, at: Size) -> Range? {
  if (try @looks.get(at)).role is not :link | :address | :escape { return none }
  span = @spans[@spans.partition_point(each => each.start <= at) - 1]
  if span.start < at { span } else { none }
}

pub fn begins_with_break(text: [u8]) -> Bool { text.starts_with("\n") or text.starts_with("\r\n") }

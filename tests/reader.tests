// A slow, plain reader of Markdown, written from README.md. It calls nothing of the package's, and
// searches ahead from each opener. It only knows the characters that random Markdown has.

import parts { Range }

pub type Kind = text | code | block | link | escape

// A character that's shown. Its styles are sorted, since their order doesn't show.
pub data Seen { at: Size, c: Char, kind: Kind, is_quoted: Bool = false, styles: List<Text> = [] }

// A block's `open` and `close` are its fences' lines, and a line's are its block's.
pub data Span { range: Range, kind: Kind, open: Text = "", close: Text = "" }

pub data Page { seen: List<Seen> = [], spans: List<Span> = [], headings: List<Range> = [] }

data Line { start: Size, text: Text, next: Size }

// What's left of a run of `*`, `_` or `~`.
data Run { start: Size, size: Size }

data Pair { opener: Size, closer: Size, marker: Text }

pub fn page_of(markdown: Str) -> Page {
  var lines = List<Line>(), start = 0
  for text in markdown.split_inclusive('\n') {
    bare = text.strip_suffix("\r\n") else text.trim_suffix("\n")
    lines.push(Line { start, text: bare, next: start + text.size })
    start += text.size
  }

  var page = Page {}, runs = List<Run>(), index = 0
  while index < lines.size {
    count = block_size(lines[index..])
    line = lines[index]
    if count > 0 or line.text.trim_prefix("> ").chars.all(c => c.is_space()) {
      page.pair(markdown, runs)
      runs.clear()
    }

    if count > 0 {
      page.add_block(markdown, lines[index..index + count])
    } else {
      page.add_line(markdown, line, edit runs)
    }

    index += max(count, 1)
  }

  page.pair(markdown, runs)
  page
}

fn run_size(text: Str, sign: u8) -> Size {
  text.bytes.find_where(byte => byte != sign) else text.size
}

// How many of these lines the block at their start has, or 0.
fn block_size(lines: [Line]) -> Size {
  size = run_size(lines[0].text.trim_start_chars(" "), '`')
  if size < 3 or lines[0].text.count("`") > size { return 0 }
  for index in 1..lines.size {
    fence = lines[index].text.trim_chars(" ")
    if fence.size >= size and fence == "`".repeat(fence.size) { return index + 1 }
  }

  0
}

fn Page.show(edit self, markdown: Str, start: Size, end: Size, kind: Kind, is_quoted: Bool) {
  var at = start
  for c in markdown[start..end].chars {
    @seen.push(Seen { at, c, kind, is_quoted })
    at += c.utf8_size()
  }
}

fn Page.add_block(edit self, markdown: Str, lines: [Line]) {
  (first, last) = (lines[0], lines[lines.size - 1])
  open = markdown[first.start..first.next]
  close = last.text.trim_end_chars(" ")
  range = Range { start: first.start, end: last.start + close.size }
  @spans.push(Span { range, kind: :block, open, close })
  for line in lines[1..lines.size - 1] {
    end = line.start + line.text.size
    @show(markdown, line.start, end, :block, false)
    @spans.push(Span { range: Range { start: line.start, end }, kind: :block, open, close })
  }
}

fn Page.add_line(edit self, markdown: Str, line: Line, edit runs: List<Run>) {
  if 1 <= run_size(line.text, '#') <= 6 and line.text.trim_start_chars("#").starts_with(" ") {
    @headings.push(Range { start: line.start, end: line.start + line.text.trim_end().size })
  }

  is_quoted = line.text.starts_with("> ")
  var at = line.start + if is_quoted { 2 } else { 0 }
  while markdown[at..line.start + line.text.size].chars.first() is some(c) {
    rest = markdown[at..line.start + line.text.size]
    (kind, size) = token(rest, c)
    ticks = if kind == :code { rest[..run_size(rest, '`')] } else { "" }
    if kind != :text {
      @spans.push(Span {
        range: Range { start: at, end: at + size },
        kind,
        open: ticks,
        close: ticks,
      })
    } else if c is '*' | '_' | '~' {
      runs.push(Run { start: at, size })
    }

    hidden = if kind == :escape { 1 } else { ticks.size }
    @show(markdown, at + hidden, at + size - ticks.size, kind, is_quoted)
    at += size
  }
}

// The kind and the size of what the rest of a line begins with.
fn token(rest: Str, c: Char) -> (Kind, Size) {
  if c == '\\' and rest.get(1) is some(next) and next < 128 {
    if next > ' ' and not next.is_letter() and not next.is_digit() { return (:escape, 2) }
  }

  if c == '`' {
    size = run_size(rest, '`')
    for at in size + 1..rest.size {
      if rest[at] == '`' and rest[at - 1] != '`' and run_size(rest[at..], '`') == size {
        return (:code, at + size)
      }
    }
  }

  if nested_size(rest, '[', ']') is some(words)
      and nested_size(rest[words..], '(', ')') is some(size) {
    return (:link, words + size)
  }

  if rest.starts_with("http://") or rest.starts_with("https://") {
    var size = rest.chars.list()
        .split_where(each => each.is_space() or "。，、；：！？（）".char_list().has(each))
        .first()
        ?.sum(each => each.utf8_size())
      else 0
    while ".,:;!?*_~)".has(rest[size - 1]) and not ends_with_pair(rest[..size]) { size -= 1 }
    return (:link, size)
  }

  (:text, if c is '`' | '*' | '_' | '~' { run_size(rest, rest[0]) } else { c.utf8_size() })
}

// Whether the last character is a ) that closes a ( before it.
fn ends_with_pair(text: Str) -> Bool {
  var depth = 0
  for byte in reverse text.bytes {
    if byte == ')' { depth += 1 }
    if depth == 0 { return false }
    if byte == '(' { depth -= 1 }
    if depth == 0 { return true }
  }

  false
}

fn nested_size(rest: Str, open: u8, close: u8) -> Size? {
  if rest.get(0) != open { return none }
  var depth = 0, is_escaped = false
  for at, byte in rest.bytes {
    if not is_escaped and byte == open { depth += 1 }
    if not is_escaped and byte == close { depth -= 1 }
    if depth == 0 { return at + 1 }
    is_escaped = byte == '\\' and not is_escaped
  }

  none
}

fn is_word(c: Char) -> Bool { c is 'a'..='z' | 'A'..='Z' | '0'..='9' | 'é' | '你' }

// How many signs two runs pair with, or 0.
fn marker_size(sign: u8, a: Size, b: Size) -> Size {
  if a >= 2 and b >= 2 { 2 } else if a != 2 and b != 2 and sign != '~' { 1 } else { 0 }
}

// Pairs a paragraph's runs, hides the markers and styles what's between them.
fn Page.pair(edit self, markdown: Str, runs: [Run]) {
  var open = List<Run>(), pairs = List<Pair>()
  for run in runs {
    sign = markdown[run.start]
    before = markdown[..run.start].char_list().last() else ' '
    after = markdown[run.start + run.size..].chars.first() else ' '
    if sign == '_' and is_word(before) and is_word(after) { continue }
    var rest = run
    while rest.size > 0 and not before.is_space() {
      index = open.find_last_where(each => {
        markdown[each.start] == sign
          and each.size > 0
          and marker_size(sign, each.size, rest.size) > 0
      }) else break

      size = marker_size(sign, open[index].size, rest.size)
      open.truncate(index + 1)
      open[index].size -= size
      marker = markdown[rest.start..rest.start + size]
      pairs.push(Pair { opener: open[index].start + open[index].size, closer: rest.start, marker })
      rest = Run { start: rest.start + size, size: rest.size - size }
    }

    if not after.is_space() { open.push(rest) }
  }

  for Pair { opener, closer, marker } in pairs {
    if pairs.any(outer => outer.marker == marker and outer.opener < opener < outer.closer) {
      continue
    }

    @seen.retain(
      each => not opener <= each.at < opener + marker.size
        and not closer <= each.at < closer + marker.size
    )
    for edit each in @seen {
      if opener < each.at < closer { each.styles = (each.styles + [marker]).sorted() }
    }
  }
}

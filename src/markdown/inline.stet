// Finds the unbreakable spans in one line of Markdown.

import unicode
import ../message { Range }

pub type Kind = code | link | address | escape

type PairSize = Size where it >= 2

// Its tables are made on first use. With them, an opener that doesn't pair costs no search.
pub type LineSpans {
  // The text up to the line's end.
  text: Str,
  start: Size,
  // For each size of a run of backticks, where the last one begins.
  last_runs: Map<Int, Size>? = none,
  // For each bracket or parenthesis that's closed, the size of the pair and what's in it.
  pair_sizes: Map<Int, PairSize>? = none,
}

pub fn LineSpans.new(text: Str, line: Range) -> LineSpans {
  LineSpans { text: text[..line.end], start: line.start }
}

// Returns the kind and the end of the span that begins here, if one does.
pub fn LineSpans.span_at(edit self, at: Size) -> (Kind, Size)? {
  claim if result is some((_, end)) { end > at }

  match @text[at] {
    '`' => (:code, try @code_end(at))
    '[' => (:link, try @link_end(at))
    'h' => (:address, try address_end(@text, at))
    '\\' if is_escape(@text, at) => (:escape, at + 2)
    else => none
  }
}

fn LineSpans.code_end(edit self, start: Size) -> Size? {
  if @last_runs is none { @last_runs = last_runs_in(@text, @start) }
  size = @text.bytes.skip(start, "`") - start
  if try @last_runs?.get(size) <= start { return none }

  var end = start + size
  loop {
    run = end + (@text[end..].find('`') else panic("a later run has this size"))
    end = @text.bytes.skip(run, "`")
    if end - run == size { return end }
  }
}

fn last_runs_in(text: Str, start: Size) -> Map<Int, Size> {
  var found = Map<Int, Size>(), end = start
  while text[end..].find('`') is some(distance) {
    run = end + distance
    end = text.bytes.skip(run, "`")
    found[end - run] = run
  }

  found
}

fn LineSpans.link_end(edit self, start: Size) -> Size? {
  if @pair_sizes is none { @pair_sizes = pair_sizes_in(@text, start) }
  address = start + try @pair_sizes?.get(start)
  if @text.get(address) != '(' { return none }
  address + try @pair_sizes?.get(address)
}

fn pair_sizes_in(text: Str, start: Size) -> Map<Int, PairSize> {
  var found = Map<Int, PairSize>(), brackets = List<Size>(), parentheses = List<Size>(), at = start
  while at < text.size {
    match text[at] {
      '[' => brackets.push(at)
      '(' => parentheses.push(at)
      ']' => if brackets.pop() is some(opener) { found[opener] = at + 1 - opener }
      ')' => if parentheses.pop() is some(opener) { found[opener] = at + 1 - opener }
      else => {}
    }

    at += if is_escape(text, at) { 2 } else { 1 }
  }

  found
}

const trailers = ascii_set(".,:;!?*_~)")

fn address_end(text: Str, start: Size) -> Size? {
  rest = try (text[start..].strip_prefix("http://") else text[start..].strip_prefix("https://"))
  (word, _) = unicode.split_prefix_where(rest, c => not ends_address(c))
  text.size - rest.size + max(word.trim_end_chars(trailers).size, end_of_last_pair(word))
}

// Chinese has no space after its punctuation.
pub fn ends_address(c: Char) -> Bool {
  c.is_space() or c is '。' | '，' | '、' | '；' | '：' | '！' | '？' | '（' | '）'
}

// Returns the offset after the last `)` that closes a `(`, or 0 if none does.
fn end_of_last_pair(word: Str) -> Size {
  var depth = 0, end: Size = 0
  for at, byte in word.bytes {
    if byte == '(' {
      depth += 1
    } else if byte == ')' and depth > 0 {
      depth -= 1
      end = at + 1
    }
  }

  end
}

fn is_escape(text: Str, at: Size) -> Bool {
  text[at] == '\\' and (text.get(at + 1) else ' ') is '!'..='/' | ':'..='@' | '['..='`' | '{'..='~'
}

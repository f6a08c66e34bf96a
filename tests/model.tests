// A slow, plain account of what a split should be, written from SPEC.md and README.md. It calls
// nothing of the package's, and measures a part by writing it out. It only knows the characters
// that breaks.tests does.

import parts { Message, Options, Part, Range, Styled }
import ./breaks

pub fn cost(text: Str, options: Options) -> Int {
  var sum = 0
  for c in text.chars { sum += options.cost(c) }
  sum
}

// The styles of the character at an offset, from the outermost in, each with its place in the list.
fn styles_at(message: Message, at: Int) -> List<(Int, Styled)> {
  var found = List<(Int, Styled)>()
  for index, styled in message.styled {
    if styled.range.start <= at < styled.range.end { found.push((index, styled)) }
  }

  found.sorted_by(((_, styled)) => (styled.range.start, -styled.range.end))
}

// Goes a character at a time, closing and opening styles until just that character's are open.
pub fn body(message: Message, shown: Range) -> Text {
  var out = "", open = List<(Int, Styled)>(), at = shown.start
  for c in message.text[shown.start..shown.end].chars {
    wanted = styles_at(message, at)
    while open != wanted.first_items(open.size) and open.pop() is some((_, styled)) {
      out.add(styled.style.close)
    }

    for entry in wanted[open.size..] { out.add(entry.1.style.open) }
    open = wanted
    out.push_char(c)
    at += c.utf8_size()
  }

  for (_, styled) in open.reversed() { out.add(styled.style.close) }
  out
}

pub fn numbered(text: Str, part: Int, total: Int, options: Options) -> Text {
  options.numbering
    .replace(`{part}`, "{part}")
    .replace(`{total}`, "{total}")
    .replace(`{text}`, text)
}

pub fn spans_cut_at(message: Message, at: Int) -> List<Range> {
  Set.of(message.unbreakable.filter(span => span.start < at < span.end))
    .keys()
    .sorted_by(span => (span.start, -span.end))
}

pub fn may_drop(message: Message, at: Int, options: Options) -> Bool {
  message.text[at] is ' ' | '\t' | '\r' | '\n'
    and not options.keeps_spaces
    and not message.unbreakable.any(span => span.start <= at < span.end)
}

pub fn trimmed(message: Message, start: Size, end: Size, options: Options) -> Range {
  var shown_end = end
  while shown_end > start and may_drop(message, shown_end - 1, options) { shown_end -= 1 }
  Range { start, end: shown_end }
}

// Returns where a part that's shown from start should end, or none if nothing fits.
fn best_end(message: Message, kinds: [Int], start: Size, room: Int, options: Options) -> Size? {
  var ends = List<(Size, Int)>()
  for end in start + 1..=message.text.size {
    if not message.text.is_boundary(end) { continue }
    shown = trimmed(message, start, end, options)
    used = cost(body(message, shown), options)
    if used > room { break }
    if end == message.text.size { return end }
    ends.push((end, used))
  }

  best = try ends.max_by(((end, used)) => {
    kind = kinds[end]
    worth = if used * 100 >= room * options.min_fill { kind } else { breaks.when_early(kind) }
    (-spans_cut_at(message, end).size, worth, end)
  })

  best.0
}

// Whether a part ends inside a word, though it had room to end between two.
pub fn cuts_word_needlessly(message: Message, split: [Part], options: Options) -> Bool {
  kinds = breaks.kinds(message.text)
  for index, part in split {
    room = options.limit - cost(numbered("", index + 1, split.size, options), options)
    best = best_end(message, kinds, part.shown.start, room, options) else continue
    if breaks.is_in_word(kinds, part.range.end) and not breaks.is_in_word(kinds, best) {
      return true
    }
  }

  false
}

// What's at this offset doesn't fit in the part that it would begin.
pub data NoRoom { at: Size }

// Returns what each part shows if the numbering has this total.
pub fn shown_ranges(
  message: Message,
  total: Int,
  options: Options,
  ceiling: Int = breaks.ceilings[0],
) -> List<Range> fails NoRoom {
  kinds = breaks.kinds(message.text).map(kind => min(kind, ceiling))
  var ranges = List<Range>(), start: Size = 0
  while start < message.text.size {
    room = options.limit - cost(numbered("", ranges.size + 1, total, options), options)
    while start < message.text.size and may_drop(message, start, options) { start += 1 }
    is_blank = start == message.text.size and room >= 0
    end = if is_blank {
      start
    } else {
      best_end(message, kinds, start, room, options) else fail NoRoom { at: start }
    }

    ranges.push(trimmed(message, start, end, options))
    start = end
  }

  ranges
}

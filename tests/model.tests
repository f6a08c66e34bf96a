// A slow, plain account of what a split should be, written from SPEC.md and README.md. It calls
// nothing of the package's, and measures a part by writing it out. It only knows the characters
// that breaks.tests does.

import parts { Message, Options, Part, Range, Styled }
import ./breaks

pub fn cost(text: Str, options: Options) -> Int {
  var sum = 0
  for c in text.chars { sum += options.cost(c) }
  sum
}

// The styles of the character at an offset, from the outermost in, each with its place in the list.
fn styles_at(message: Message, at: Int) -> List<(Int, Styled)> {
  var found = List<(Int, Styled)>()
  for index, styled in message.styled {
    if styled.range.start <= at < styled.range.end { found.push((index, styled)) }
  }

  found.sorted_by(((_, styled)) => (styled.range.start, -styled.range.end))
}

// Goes a character at a time, closing and opening styles until just that character's are open.
pub fn body(message: Message, shown: Range) -> Text {
  var out = "", open = List<(Int, Styled)>(), at = shown.start
  for c in message.text[shown.start..shown.end].chars {
    wanted = styles_at(message, at)
    while open != wanted.first_items(open.size) and open.pop() is some((_, styled)) {
      out.add(styled.style.close)
    }

    for entry in wanted[open.size..] { out.add(entry.1.style.open) }
    open = wanted
    out.push_char(c)
    at += c.utf8_size()
  }

  for (_, styled) in open.reversed() { out.add(styled.style.close) }
  out
}

pub fn numbered(text: Str, part: Int, total: Int, options: Options) -> Text {
  options.numbering
    .replace(`{part}`, "{part}")
    .replace(`{total}`, "{total}")
    .replace(`{text}`, text)
}

fn room_in(part: Int, total: Int, options: Options) -> Int {
  options.limit - cost(numbered("", part, total, options), options)
}

pub fn spans_cut_at(message: Message, at: Int) -> List<Range> {
  Set.of(message.unbreakable.filter(span => span.start < at < span.end))
    .keys()
    .sorted_by(span => (span.start, -span.end))
}

pub fn may_drop(message: Message, at: Int, options: Options) -> Bool {
  message.text[at] is ' ' | '\t' | '\r' | '\n'
    and not options.keeps_spaces
    and not message.unbreakable.any(span => span.start <= at < span.end)
}

pub fn trimmed(message: Message, start: Size, end: Size, options: Options) -> Range {
  var shown_end = end
  while shown_end > start and may_drop(message, shown_end - 1, options) { shown_end -= 1 }
  Range { start, end: shown_end }
}

pub fn is_blank(text: Str) -> Bool { text.chars.all(c => c.is_space()) }

// Returns the ends that fit for a part that's shown from start, each with what it would cost.
fn ends_from(message: Message, start: Size, room: Int, options: Options) -> List<(Size, Int)> {
  var ends = List<(Size, Int)>()
  for end in start + 1..=message.text.size {
    if not message.text.is_boundary(end) { continue }
    used = cost(body(message, trimmed(message, start, end, options)), options)
    if used > room { break }
    ends.push((end, used))
  }

  ends
}

fn best_of(
  message: Message,
  kinds: [Int],
  ends: [(Size, Int)],
  room: Int,
  options: Options,
) -> Size? {
  if ends.last()?.0 == message.text.size { return message.text.size }
  best = try ends.max_by(((end, used)) => {
    kind = kinds[end]
    worth = if used * 100 >= room * options.min_fill { kind } else { breaks.when_early(kind) }
    (-spans_cut_at(message, end).size, worth, end)
  })

  best.0
}

// Returns where a part that's shown from start should end, or none if nothing fits.
fn best_end(message: Message, kinds: [Int], start: Size, room: Int, options: Options) -> Size? {
  best_of(message, kinds, ends_from(message, start, room, options), room, options)
}

// Whether a part from start to end cuts a span that begins in it, and that fits in this room.
fn cuts_span_that_fits(
  message: Message,
  start: Size,
  end: Size,
  room: Int,
  options: Options,
) -> Bool {
  spans_cut_at(message, end)
    .any(span => span.start >= start and cost(body(message, span), options) <= room)
}

// The best end that shows more than white space, and cuts nothing to make room for that.
fn end_past_blank(
  message: Message,
  kinds: [Int],
  ceiling: Int,
  start: Size,
  room: Int,
  next_room: Int,
  options: Options,
) -> Size? {
  var ends = ends_from(message, start, room, options)
  ends.retain(((end, _)) => not is_blank(message.text[start..end]))
  fewest = try ends.map(((end, _)) => spans_cut_at(message, end).size).min()

  var first = start
  while not message.text.is_boundary(first + 1) or is_blank(message.text[start..first + 1]) {
    first += 1
  }

  var word = breaks.word_start(kinds, first, start)
  while may_drop(message, word, options) { word += 1 }
  alone = try best_end(message, kinds, word, next_room, options)
  keeps_words = ceiling >= breaks.word and not breaks.is_in_word(kinds, alone)
  ends.retain(((end, _)) => {
    spans_cut_at(message, end).size == fewest
      and not cuts_span_that_fits(message, start, end, max(room, next_room), options)
      and not (keeps_words and breaks.is_in_word(kinds, end))
  })

  best_of(message, kinds.map(kind => min(kind, ceiling)), ends, room, options)
}

// Whether a part ends inside a word, though it had room to end between two. A part that would then
// be blank may go on into a word that's too long, and any part may take more white space.
pub fn cuts_word_needlessly(message: Message, split: [Part], options: Options) -> Bool {
  kinds = breaks.kinds(message.text)
  for index, part in split {
    (start, end) = (part.shown.start, part.range.end)
    room = room_in(index + 1, split.size, options)
    var best = best_end(message, kinds, start, room, options) else continue
    if is_blank(message.text[start..best]) and not is_blank(message.text[start..end]) {
      next_room = room_in(index + 2, split.size, options)
      best = end_past_blank(message, kinds, breaks.word, start, room, next_room, options)
        else best_end(message, kinds, best, next_room, options)
        else best
    }

    takes_blank = best < end and is_blank(message.text[best..end])
    if breaks.is_in_word(kinds, end) and not breaks.is_in_word(kinds, best) and not takes_blank {
      return true
    }
  }

  false
}

// What's at this offset doesn't fit in the part that it would begin.
pub data NoRoom { at: Size }

// Returns what each part shows if the numbering has this total.
pub fn shown_ranges(
  message: Message,
  total: Int,
  options: Options,
  ceiling: Int = breaks.ceilings[0],
  avoids_blanks: Bool = false,
) -> List<Range> fails NoRoom {
  kinds = breaks.kinds(message.text)
  capped = kinds.map(kind => min(kind, ceiling))
  var ranges = List<Range>(), start: Size = 0
  while start < message.text.size {
    room = room_in(ranges.size + 1, total, options)
    while start < message.text.size and may_drop(message, start, options) { start += 1 }
    var end = if start == message.text.size and room >= 0 {
      start
    } else {
      best_end(message, capped, start, room, options) else fail NoRoom { at: start }
    }

    if avoids_blanks and is_blank(message.text[start..end]) {
      next_room = room_in(ranges.size + 2, total, options)
      end = end_past_blank(message, kinds, ceiling, start, room, next_room, options) else end
    }

    if avoids_blanks
        and ranges.last() is some(last)
        and (is_blank(message.text[last.start..start]) or is_blank(message.text[start..end])) {
      last_room = room_in(ranges.size, total, options)
      joined = trimmed(message, last.start, end, options)
      if cost(body(message, joined), options) <= last_room
          and not cuts_span_that_fits(message, last.start, end, last_room, options) {
        ranges[ranges.size - 1] = joined
        start = end
        continue
      }
    }

    ranges.push(trimmed(message, start, end, options))
    start = end
  }

  ranges
}

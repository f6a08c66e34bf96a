// The terms that parts.stet's claims are written in. They're slow and plain, are never built, and
// share nothing with the code that they judge.

import ./message { Message, Range, Styled }
import ./options { Options }
import ./problem { Problem }

// Whether a character begins here that's left out if it comes at a part's end: white space that
// isn't a no-break space, and isn't in an unbreakable span.
pub spec fn is_droppable(message: Message, options: Options, at: Int) -> Bool {
  (c, _) = char_at(message.text, at) else return false
  c.is_space()
    and c is not '\u{a0}' | '\u{2007}' | '\u{202f}'
    and not options.keeps_spaces
    and not any span in message.unbreakable { span.start <= at < span.end }
}

spec fn char_at(text: Str, at: Int) -> (Char, Size)? {
  if 0 <= at < text.size { text.bytes.decode_char(at) } else { none }
}

// Where the character that begins here ends.
pub spec fn char_end(text: Str, at: Int) -> Int {
  if 0 <= at < text.size { at + utf8_width(text[at]) } else { at }
}

pub spec fn is_all_droppable(message: Message, options: Options, start: Int, end: Int) -> Bool {
  every at in start..end {
    if message.text.is_boundary(at) { is_droppable(message, options, at) }
  }
}

// Whether `shown` is what's left of `range` when all that's droppable is taken off its two ends.
pub spec fn is_trimmed(message: Message, options: Options, range: Range, shown: Range) -> Bool {
  range.start <= shown.start <= shown.end <= range.end
    and message.text.is_boundary(shown.start)
    and message.text.is_boundary(shown.end)
    and message.text.is_boundary(range.end)
    and is_all_droppable(message, options, range.start, shown.start)
    and is_all_droppable(message, options, shown.end, range.end)
    and (shown.start == shown.end
      or (not is_droppable(message, options, shown.start)
        and ends_in_kept(message, options, shown.start, shown.end)))
}

// Whether `shown` is `range` less some white space at its two ends, if any may be dropped.
pub spec fn lacks_only_spaces(text: Str, options: Options, range: Range, shown: Range) -> Bool {
  range.start <= shown.start <= shown.end <= range.end
    and text.is_boundary(range.end)
    and is_all_spaces(text, options, range.start, shown.start)
    and is_all_spaces(text, options, shown.end, range.end)
}

pub spec fn is_all_spaces(text: Str, options: Options, start: Int, end: Int) -> Bool {
  every at in start..end {
    if text.is_boundary(at) {
      char_at(text, at) is some((c, _))
        and c.is_space()
        and c is not '\u{a0}' | '\u{2007}' | '\u{202f}'
        and not options.keeps_spaces
    }
  }
}

// Whether there's only white space from start to end, of any kind.
pub spec fn is_blank(text: Str, start: Int, end: Int) -> Bool {
  every at in start..end {
    if text.is_boundary(at) { char_at(text, at) is some((c, _)) and c.is_space() }
  }
}

// Whether a part that cuts this span only has white space before it, or only white space of it.
pub spec fn cuts_for_no_text(text: Str, span: Range, shown_start: Int, end: Int) -> Bool {
  is_blank(text, shown_start, span.start) or is_blank(text, span.start, end)
}

// Whether the last character from start to end is one that's never dropped.
pub spec fn ends_in_kept(message: Message, options: Options, start: Int, end: Int) -> Bool {
  any at in start..end {
    message.text.is_boundary(at)
      and char_end(message.text, at) == end
      and not is_droppable(message, options, at)
  }
}

// A range of the message with its styles opened before it, changed along it and closed after it.
pub spec fn styled_text(message: Message, start: Int, end: Int) -> [u8] {
  if start >= end { return [] }
  styles = outer_first(message)
  opening(styles_at(styles, start))
    + with_changes(message.text, styles, start, end)
    + closing(styles_at(styles, end - 1))
}

// The style that begins first is outside, then the longer, and then the one that's listed first.
pub spec fn outer_first(message: Message) -> [Styled] {
  spec given = message.styled.filter(each => each.range.start < each.range.end)
  claim result.sorted(is_outside) and keeps_ties(result, given, is_outside)

  message.styled
    .filter(each => each.range.start < each.range.end)
    .sorted_by(each => (each.range.start, -each.range.end))
}

pub spec fn is_outside(a: Styled, b: Styled) -> Bool {
  a.range.start < b.range.start or (a.range.start == b.range.start and a.range.end > b.range.end)
}

pub spec fn styles_at(styles: [Styled], at: Int) -> [Styled] {
  styles.filter(each => each.range.start <= at < each.range.end)
}

pub spec fn opening(styles: [Styled]) -> [u8] { styles.flat_map(each => each.style.open.bytes) }

pub spec fn closing(styles: [Styled]) -> [u8] {
  styles.reversed().flat_map(each => each.style.close.bytes)
}

// The bytes from start to end, with the markers that go between them.
pub spec fn with_changes(text: [u8], styles: [Styled], start: Int, end: Int) -> [u8] {
  decreases end - start

  if not 0 <= start < end <= text.size { return [] }
  if end == start + 1 { return [text[start]] }
  with_changes(text, styles, start, end - 1) + change_at(styles, end - 1) + [text[end - 1]]
}

// The markers before a byte. They close the outermost style that ends there and all that's inside
// it, and then open what else the byte has.
pub spec fn change_at(styles: [Styled], at: Int) -> [u8] {
  before = styles_at(styles, at - 1)
  after = styles_at(styles, at)
  kept = before.find_where(each => each.range.end == at) else before.size
  closing(before[kept..]) + opening(after[min(kept, after.size)..])
}

pub spec fn styled_cost(message: Message, options: Options, start: Int, end: Int) -> Int {
  options.exact_cost(styled_text(message, start, end))
}

pub spec fn is_range_of(text: Str, range: Range) -> Bool {
  range.start <= range.end and text.is_boundary(range.start) and text.is_boundary(range.end)
}

pub spec fn has_good_ranges(message: Message) -> Bool {
  (every each in message.styled { is_range_of(message.text, each.range) })
    and every span in message.unbreakable { is_range_of(message.text, span) }
}

// A pattern is read as its fields, the bytes that stand for themselves, and any stray braces.
pub spec type Token = byte(u8) | text | part | total | stray

pub spec fn tokens(pattern: [u8]) -> [Token] {
  decreases pattern.size

  first = pattern.first() else return []
  if pattern.starts_with(`{text}`) { return [Token.text] + tokens(pattern[6..]) }
  if pattern.starts_with(`{part}`) { return [Token.part] + tokens(pattern[6..]) }
  if pattern.starts_with(`{total}`) { return [Token.total] + tokens(pattern[7..]) }
  if first is not '{' | '}' { return [Token.byte(first)] + tokens(pattern[1..]) }
  if pattern.get(1) == first { [Token.byte(first)] + tokens(pattern[2..]) } else { [Token.stray] }
}

pub spec fn is_good_pattern(pattern: [u8]) -> Bool {
  tokens(pattern).count_of(:text) == 1 and not tokens(pattern).has(:stray)
}

pub spec fn filled(pattern: [Token], text: [u8], part: Int, total: Int) -> [u8] {
  pattern.flat_map(token => value_of(token, text, part, total))
}

spec fn value_of(token: Token, text: [u8], part: Int, total: Int) -> [u8] {
  match token {
    :byte(byte) => [byte]
    :text => text
    :part => signed_decimal(part)
    :total => signed_decimal(total)
    :stray => []
  }
}

// The part with this number and total that shows a range of the message.
pub spec fn numbered_part(
  message: Message,
  options: Options,
  start: Int,
  end: Int,
  part: Int,
  total: Int,
) -> [u8] {
  filled(tokens(options.numbering), styled_text(message, start, end), part, total)
}

// What that part costs.
pub spec fn part_cost(
  message: Message,
  options: Options,
  start: Int,
  end: Int,
  part: Int,
  total: Int,
) -> Int {
  options.exact_cost(numbered_part(message, options, start, end, part, total))
}

// Whether this is the pattern with this number and total, around some text.
pub spec fn is_numbered(whole: [u8], options: Options, part: Int, total: Int) -> Bool {
  any text: Text {
    whole == filled(tokens(options.numbering), text, part, total)
  }
}

pub spec fn are_tangled(a: Range, b: Range) -> Bool { a.start < b.start < a.end < b.end }

pub spec fn has_tangles(spans: [Range]) -> Bool {
  any a in spans {
    any b in spans { are_tangled(a, b) }
  }
}

// Whether what a refusal says is true of the input.
pub spec fn is_justified(problem: Problem, message: Message, options: Options) -> Bool {
  match problem {
    :no_room(at) => lacks_room(message, options, at)
    :no_total(span) => message.unbreakable.has(span) and depends_on_total(message, options, span)
    :bad_pattern(_) | :pattern_lacks_text => not is_good_pattern(options.numbering)
    :bad_range(range) => not is_range_of(message.text, range)
      and (message.unbreakable.has(range) or any each in message.styled { each.range == range })
    :tangled_spans(a, b) =>
      message.unbreakable.has(a) and message.unbreakable.has(b) and are_tangled(a, b)
  }
}

// Whether the character here has to be sent, and is over the limit by itself with some number and
// total. Each part has at least a byte, which bounds those. At the text's end there's no character,
// and the numbering alone is over.
pub spec fn lacks_room(message: Message, options: Options, at: Int) -> Bool {
  message.text.is_boundary(at)
    and not is_droppable(message, options, at)
    and any part in 1..at + 2 {
      any total in 1..message.text.size + 1 {
        part_cost(message, options, at, char_end(message.text, at), part, total) > options.limit
      }
    }
}

// Whether the span fits in some part with one total, and not with another.
pub spec fn depends_on_total(message: Message, options: Options, span: Range) -> Bool {
  any part in 1..span.start + 2 {
    (any total in 1..message.text.size + 1 {
      part_cost(message, options, span.start, span.end, part, total) <= options.limit
    })
      and any total in 1..message.text.size + 1 {
        part_cost(message, options, span.start, span.end, part, total) > options.limit
      }
  }
}

// Whether the whole message, less the white space at its ends, fits in this room.
pub spec fn fits_whole(message: Message, options: Options, room: Int) -> Bool {
  any shown: Range {
    is_trimmed(message, options, Range { start: 0, end: message.text.size }, shown)
      and styled_cost(message, options, shown.start, shown.end) <= room
  }
}

pub proof fn char_is_whole(text: Str, at: Int) {
  require text.is_boundary(at), at < text.size
  claim utf8_whole(text, at) and text.is_boundary(char_end(text, at))
  claim every inside in at + 1..char_end(text, at) { not text.is_boundary(inside) }

  utf8_part(text, at, text.size)
  utf8_rest(text.bytes[at..])
}

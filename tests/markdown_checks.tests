// Judges any split of Markdown by the rules in NOTES.md, with the slow reader.

import parts { Options, Part, Range }
import ./model
import ./reader { Page, Seen, Span, page_of }

// The numbering on each side of a part's text.
pub fn sides(part: Int, total: Int, options: Options) -> (Text, Text) {
  if total == 1 and not options.numbers_lone_part { return ("", "") }
  filled = model.numbered("|", part, total, options)
  (before, after) = filled.cut('|')
  (before, after else "")
}

// What a reader can tell of the characters in a range. White space only shows in a block.
fn looks_in(page: Page, range: Range) -> List<Seen> {
  page.seen
    .filter(
      each => range.start <= each.at < range.end and (each.kind == :block or not each.c.is_space())
    )
    .map(each => Seen { ..each, at: 0, kind: if each.kind == :escape { :text } else { each.kind } })
}

fn spans_cut_at(page: Page, at: Int) -> List<Span> {
  page.spans.filter(span => span.range.start < at < span.range.end)
}

fn excuse_at(page: Page, at: Int) -> Range? {
  spans_cut_at(page, at).first_where(span => span.kind is :link | :escape)?.range
}

fn run_of_signs(page: Page, start: Size) -> Size {
  page.seen.filter(each => each.at >= start).find_where(each => each.c != '#') else 0
}

fn expect_same_reading(whole: Page, range: Range, alone: Page, inside: Range) {
  (head, tail) = (excuse_at(whole, range.start), excuse_at(whole, range.end))
  var meant =
    looks_in(whole, Range { start: head?.end else range.start, end: tail?.start else range.end })
  found = looks_in(alone, inside)

  // Styles may be reopened after the marker of a heading that begins the part.
  first = whole.seen.first_where(each => each.at >= range.start and not each.c.is_space())
  if whole.headings.any(heading => heading.start == first?.at) and found.first()?.styles == [] {
    for edit each in meant[..min(run_of_signs(whole, first?.at else 0), meant.size)] {
      each.styles = []
    }
  }

  if head is none and tail is none {
    expect found == meant
  } else if head is none {
    expect found.first_items(meant.size) == meant
  } else if tail is none {
    expect found.last_items(meant.size) == meant
  } else {
    expect List
      .filled_by(found.size + 1, i => i)
      .any(i => found[i..].first_items(meant.size) == meant)
  }
}

// How many of a page's headings have a sign in this range.
fn count_headings(markdown: Str, page: Page, range: Range) -> Size {
  page.headings.count(heading => {
    heading.start < range.end and range.start < markdown.bytes.skip(heading.start, "#")
  })
}

// Returns what has been put into the original to make the text, or none if something is missing.
fn additions(original: Str, text: Str) -> Text? {
  var rest = original, added = ""
  for c in text.chars {
    if rest.chars.first() == c { _ = rest.next_char() } else { added.push_char(c) }
  }

  if rest.is_empty() { added } else { none }
}

pub fn is_empty_block(markdown: Str, span: Span) -> Bool {
  span.kind == :block and markdown[span.range.start..span.range.end] == span.open + span.close
}

pub fn expect_rules(markdown: Str, split: [Part], options: Options) {
  whole = page_of(markdown)
  may_be_added = ("*_~`\\> \n" + whole.spans.map(span => span.open).join("")).char_list()
  var at = 0, empty_blocks = 0
  for index, part in split {
    expect model.cost(part.text, options) <= options.limit
    expect at == part.range.start <= part.shown.start <= part.shown.end <= part.range.end
    dropped = markdown[at..part.shown.start] + markdown[part.shown.end..part.range.end]
    expect dropped.trim().is_empty() and (dropped.is_empty() or not options.keeps_spaces)
    expect part.shown.start < part.shown.end or split.size == 1
    expect part.cut_spans == spans_cut_at(whole, part.range.end).map(span => span.range)
    at = part.range.end

    (before, after) = sides(index + 1, split.size, options)
    expect part.text.starts_with(before) and part.text.ends_with(after)
    inside = Range { start: before.size, end: part.text.size - after.size }
    added =
      additions(markdown[part.shown.start..part.shown.end], part.text[inside.start..inside.end])
    expect added is some(signs) and signs.chars.all(c => may_be_added.has(c))
    alone = page_of(part.text)
    expect_same_reading(whole, part.range, alone, inside)
    expect count_headings(part.text, alone, inside) <= count_headings(markdown, whole, part.shown)
    empty_blocks += alone.spans.count(span => is_empty_block(part.text, span))
  }

  expect at == markdown.size
  expect empty_blocks == whole.spans.count(span => is_empty_block(markdown, span))
}

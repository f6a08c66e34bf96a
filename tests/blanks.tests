// Judges blank parts by the harm that they do, for either kind of message. It only looks at the
// parts that were sent, and not at how cuts are chosen.

import parts { Part, Range }
import ./breaks

// `seen` has where each character begins that's neither white space nor a marker.
pub data Layout { text: Text, seen: List<Size>, spans: List<Range> }

// Returns the end of the outermost span from `start` on that fits, and that a cut here would
// divide.
fn past_spans(layout: Layout, start: Size, end: Size, fits: fn(Range) -> Bool) -> Size {
  whole = layout.spans.filter(span => start <= span.start < end < span.end and fits(span))
  whole.map(span => span.end).max() else end
}

// Returns the end of the least that a part from `start` has to have, if it's to show `first`.
// That's all of each word or span that it reaches, but only one character of one that's too long.
fn least_end(layout: Layout, start: Size, first: Size, fits: fn(Range) -> Bool) -> Size {
  kinds = breaks.kinds(layout.text)
  var word = Range { start: breaks.word_start(kinds, first, start), end: first + 1 }
  while breaks.is_in_word(kinds, word.end) { word.end += 1 }

  var end = if fits(word) { word.end } else { first + 1 }
  while not layout.text.is_boundary(end) { end += 1 }
  while past_spans(layout, start, end, fits) > end {
    end = past_spans(layout, start, end, fits)
    while breaks.is_in_word(kinds, end) { end += 1 }
  }

  end
}

// Whether the part with this index has room for the next one.
fn could_join(layout: Layout, split: [Part], index: Size, fits: fn(Range, Int) -> Bool) -> Bool {
  (start, next) = (split[index].shown.start, split[index + 1])
  past_spans(layout, start, next.range.end, span => fits(span, index)) == next.range.end
    and fits(Range { start, end: next.shown.end }, index)
}

// Returns a blank part whose white space had room in a neighbor. `fits` says whether a range would
// fit as the part with this index.
pub fn needless_blank(layout: Layout, split: [Part], fits: fn(Range, Int) -> Bool) -> Part? {
  if layout.seen.is_empty() { return none }
  for index, part in split {
    first = layout.seen.first_where(at => at >= part.range.start)
    if first is some(at) and at < part.range.end { continue }
    if index > 0 and could_join(layout, split, index - 1, fits) { return part }
    if index + 1 < split.size and could_join(layout, split, index, fits) { return part }

    // The next part could also end earlier, if what it begins with is whole or is cut anyway.
    start = part.shown.start
    end = least_end(
      layout,
      start,
      first else continue,
      range => fits(range, index) or fits(range, index + 1),
    )
    if fits(Range { start, end }, index) { return part }
  }

  none
}

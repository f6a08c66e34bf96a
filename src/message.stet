// A text, and the ranges of it that are marked.

import ./meaning { has_good_ranges, is_range_of }

// Byte offsets in a message's text, from start up to but not including end.
pub data Range { start: Size, end: Size }

// The markers that turn a style on and off, such as <b> and </b>.
pub data Style { open: Text, close: Text }

pub data Styled { range: Range, style: Style }

// The text has no markers in it. The marked ranges may come in any order. Styles may nest or
// overlap, and unbreakable spans may only nest.
pub data Message { text: Text = "", styled: List<Styled> = [], unbreakable: List<Range> = [] }

// Appends some text. Its styles are listed from the outermost to the innermost.
pub fn Message.add(edit self, text: Str, styles: [Style] = []) {
  range = Range { start: @text.size, end: @text.size + text.size }
  @text.add(text)
  for style in styles { @styled.push(Styled { range, style }) }
}

// Appends some text that's to be kept in one part, such as a link or a code.
pub fn Message.add_unbreakable(edit self, text: Str, styles: [Style] = []) {
  @unbreakable.push(Range { start: @text.size, end: @text.size + text.size })
  @add(text, styles)
}

// Returns a marked range that's backward, runs past the text or has an end inside a character.
internal fn Message.bad_range(self) -> Range? {
  claim (result is none) == has_good_ranges(self)
  claim if result is some(range) {
    not is_range_of(@text, range)
      and (@unbreakable.has(range) or any each in @styled { each.range == range })
  }

  ranges = @styled.map(each => each.range) + @unbreakable
  ranges.first_where(range => @text.slice(range.start, range.end) is none)
}

// Whether a cut at this offset would leave some of the range on each side.
internal fn Range.is_cut_at(self, at: Int) -> Bool { @start < at < @end }

// The sort key that puts each range before those that it contains.
internal fn Range.outer_first(self) -> (Int, Int) { (@start, -@end) }

// Writes out a range of Markdown, with what has to be added at its two cuts.

import unicode
import ../message { Range }
import ./reading { Reading, begins_with_break }

// The numbering on each side of a part's text. Any digits read alike, so one serves for all parts.
pub data Frame { before: Text = "", after: Text = "" }

pub data Writer { source: read Reading, frame: Frame }

pub fn Writer.write(self, shown: Range) -> Text {
  if shown.start == shown.end { return "" }
  var out = @break_before(shown.start) + @quote_marker(shown.start)
  solid = @solid_in(shown)
  out.add(@source.text[shown.start..solid.start])
  if solid.start < solid.end {
    out.add(@openers(solid.start))
    out.add(@source.text[solid.start..solid.end])
    out.add(@spacer_before_closers(solid.end) + @closers(solid.end))
  }

  out + @source.text[solid.end..shown.end] + @break_after(solid, shown.end)
}

// Whether a style's marker may touch this character. Code has its own markers around its spaces.
pub fn Writer.is_solid(self, c: Char, at: Size) -> Bool {
  match @source.looks[at].role {
    :quote_marker => false
    :text | :link => not c.is_space()
    else => true
  }
}

// Returns the range from the first solid character to the last.
fn Writer.solid_in(self, shown: Range) -> Range {
  var start: Size? = none, end = shown.end
  for (offset, c) in unicode.char_indices(@source.text[shown.start..shown.end]) {
    at = shown.start + offset
    if not @is_solid(c, at) { continue }
    start = start else at
    end = at + c.utf8_size()
  }

  Range { start: start else end, end }
}

// A fence or a quote has to begin its line.
pub fn Writer.break_before(self, start: Size) -> Str {
  look = @source.looks[start]
  begins_line = look.line == :quote or look.role is :block_opener | :block
  is_in_way = not @frame.before.is_empty() and not @frame.before.ends_with("\n")
  if begins_line and is_in_way { "\n" } else { "" }
}

// A fence has to end its line.
pub fn Writer.break_after(self, solid: Range, end: Size) -> Str {
  is_on_fence = solid.start < solid.end and @source.looks[end - 1].line == :block
  is_in_way = not @frame.after.is_empty() and not begins_with_break(@frame.after)
  if is_on_fence and is_in_way { "\n" } else { "" }
}

pub fn Writer.quote_marker(self, start: Size) -> Str {
  look = @source.looks[start]
  if look.line == :quote and look.role != :quote_marker { "> " } else { "" }
}

// What's reopened before the first solid character.
pub fn Writer.openers(self, start: Size) -> Text {
  look = @source.looks[start]
  look.styles.opening() + match look.role {
    :block => @source.code_opener(start) + ""
    :code => @source.code_opener(start) + if @source.text[start] == '`' { " " } else { "" }
    else => ""
  }
}

// What's closed after the last solid character.
pub fn Writer.closers(self, end: Size) -> Text {
  look = @source.looks[end - 1]
  if look.role is not :block | :code { return look.styles.closing() }
  opener = @source.code_opener(end - 1)
  ticks_end = opener.bytes.skip(opener.bytes.skip(0, " "), "`")
  opener[..ticks_end] + look.styles.closing()
}

// Code's closer can't share a line with a block's text, or touch a backtick.
pub fn Writer.spacer_before_closers(self, end: Size) -> Str {
  match @source.looks[end - 1].role {
    :block if @source.text[end - 1] != '\n' => "\n"
    :code if @source.text[end - 1] == '`' => " "
    else => ""
  }
}

// Writes out a range of Markdown, with what has to be added at its two cuts.

import unicode
import ../message { Range }
import ./draft { Draft }
import ./headings
import ./inline { ends_address }
import ./reading { Look, Reading, begins_with_break }

// The numbering on each side of a part's text. Any digits read alike, so one serves for all parts.
pub data Frame { before: Text = "", after: Text = "" }

pub data Writer {
  source: read Reading,
  frame: Frame,
  // Whether a heading at a range's start is written so that it begins its line.
  fronts_heading: Bool = false,
}

// Which of a part's ordinary signs get a backslash. A # only does if it would begin a heading.
pub type Escaping = no_signs | end_signs | all_signs

// The sides on which the text is set apart from the numbering.
table Parting | is_before: Bool | is_after: Bool {
  neither     | false           | false
  after       | false           | true
  before      | true            | false
  both        | true            | true
}

// Returns the first way to write the range that fits, and that reads as it did in the message.
pub fn Writer.write(self, shown: Range, fits: pure fn(Str) -> Bool) -> Text? {
  for escaping in Escaping.all {
    if @write_escaping(shown, escaping, fits) is some(text) { return text }

    // A block has no sign to escape.
    if @source.looks[shown.start..shown.end].all(look => look.line == :block) { break }
  }

  none
}

pub fn Writer.write_escaping(
  self,
  shown: Range,
  escaping: Escaping,
  fits: pure fn(Str) -> Bool,
) -> Text? {
  for parting in Parting.all {
    if parting.is_before and @frame.before.is_empty() { continue }
    if parting.is_after and @frame.after.is_empty() { continue }
    draft = @draft(shown, escaping, parting)
    if fits(draft.text) and draft.reads_right(@frame.before, @frame.after) { return draft.text }
  }

  none
}

fn Writer.draft(self, shown: Range, escaping: Escaping, parting: Parting) -> Draft {
  var draft = Draft()
  if shown.start == shown.end { return draft }

  // Styles are reopened after a heading's marker, as they are after a quote's.
  solid =
    @solid_in(Range { ..shown, start: min(shown.start + @fronted_size(shown.start), shown.end) })
  draft.add(if parting.is_before { gap_beside(@frame.before) } else { @break_before(shown.start) })
  draft.add_markers(@quote_marker(shown.start))
  draft.add(@source.text[shown.start..solid.start])
  if solid.start < solid.end {
    draft.add_markers(@openers(solid.start))
    draft.add(@spacer_after_openers(solid.start))
    @copy_text(edit draft, solid, escaping)
    draft.add(@spacer_before_closers(solid.end))
    draft.add_markers(@closers(solid.end))
  }

  draft.add(@source.text[solid.end..shown.end])
  draft.add(
    if parting.is_after { gap_beside(@frame.after) } else { @break_after(solid, shown.end) }
  )
  if escaping != :no_signs { draft.escape_headings(@frame.before, @frame.after) }
  draft
}

const style_signs = ascii_set("*_~")
const signs = ascii_set("*_~`[>\\")

// Only a style reaches past the end of its line, and none past a blank one.
fn gap_beside(numbering: Str) -> Str {
  if numbering.bytes.find_in(style_signs) is none { "\n" } else { "\n\n" }
}

fn Writer.copy_text(self, edit draft: Draft, solid: Range, escaping: Escaping) {
  text = @source.text[solid.start..solid.end]

  // The remains of a link or an escape may read as anything, so long as the rest reads right.
  intact = Range {
    start: @source.link_or_escape_cut_at(solid.start)?.end else solid.start,
    end: @source.link_or_escape_cut_at(solid.end)?.start else solid.end,
  }

  middle = Range {
    start: solid.end - text.trim_start_chars(signs).size,
    end: solid.start + text.trim_end_chars(signs).size,
  }

  var follows_address = false
  for (offset, c) in unicode.char_indices(text) {
    at = solid.start + offset
    look = @source.looks[at]
    is_intact = intact.start <= at < intact.end

    // A backslash would become part of a bare address.
    follows_address =
      (look.role == :address and at >= intact.start) or (follows_address and not ends_address(c))
    may_escape =
      signs.has(text[offset]) and (look.role == :text or not is_intact) and not follows_address
    is_escaped = may_escape and match escaping {
      :no_signs => false
      :end_signs => not middle.start <= at < middle.end
      :all_signs => true
    }

    if is_escaped { draft.add("\\") }
    meant = if is_escaped { Look { ..look, role: :escape } } else { look }
    draft.add_char(c, if is_intact { meant } else { none })
  }
}

// Whether a style's marker may touch this character. Code has its own markers around its spaces.
pub fn Writer.is_solid(self, c: Char, at: Size) -> Bool {
  match @source.looks[at].role {
    :quote_marker => false
    :text | :link => not c.is_space()
    else => true
  }
}

// Returns the range from the first solid character to the last.
fn Writer.solid_in(self, shown: Range) -> Range {
  var start: Size? = none, end = shown.end
  for (offset, c) in unicode.char_indices(@source.text[shown.start..shown.end]) {
    at = shown.start + offset
    if not @is_solid(c, at) { continue }
    start = start else at
    end = at + c.utf8_size()
  }

  Range { start: start else end, end }
}

// The size of the heading's marker that's here, if that has to begin its line, or else 0.
fn Writer.fronted_size(self, start: Size) -> Size {
  if @fronts_heading { headings.marker_size(@source, start) else 0 } else { 0 }
}

// A fence or a quote has to begin its line, and a heading should.
pub fn Writer.break_before(self, start: Size) -> Str {
  look = @source.looks[start]
  begins_line =
    look.line == :quote or look.role is :block_opener | :block or @fronted_size(start) > 0
  if begins_line { @frame.line_break() } else { "" }
}

// What it takes for the text to begin a line.
pub fn Frame.line_break(self) -> Str {
  if @before.is_empty() or @before.ends_with("\n") { "" } else { "\n" }
}

// A fence has to end its line.
pub fn Writer.break_after(self, solid: Range, end: Size) -> Str {
  is_on_fence = solid.start < solid.end and @source.looks[end - 1].line == :block
  is_in_way = not @frame.after.is_empty() and not begins_with_break(@frame.after)
  if is_on_fence and is_in_way { "\n" } else { "" }
}

pub fn Writer.quote_marker(self, start: Size) -> Str {
  look = @source.looks[start]
  if look.line == :quote and look.role != :quote_marker { "> " } else { "" }
}

// What's reopened before the first solid character.
pub fn Writer.openers(self, start: Size) -> Text {
  look = @source.looks[start]
  look.styles.opening()
    + if look.role is :block | :code { @source.code_markers(start).0 } else { "" }
}

pub fn Writer.spacer_after_openers(self, start: Size) -> Str {
  if @source.looks[start].role == :code and @source.text[start] == '`' { " " } else { "" }
}

// What's closed after the last solid character.
pub fn Writer.closers(self, end: Size) -> Text {
  look = @source.looks[end - 1]
  code_closer = if look.role is :block | :code { @source.code_markers(end - 1).1 } else { "" }
  code_closer + look.styles.closing()
}

// Code's closer can't share a line with a block's text, or touch a backtick.
pub fn Writer.spacer_before_closers(self, end: Size) -> Str {
  match @source.looks[end - 1].role {
    :block if @source.text[end - 1] != '\n' => "\n"
    :code if @source.text[end - 1] == '`' => " "
    else => ""
  }
}

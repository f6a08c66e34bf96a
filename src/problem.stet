import ./message { Range }

// Why a message can't be split.
pub type Problem =
  // The character at this offset doesn't fit in a part, even with only its markers and the
  // numbering.
  | no_room(Size)
  // This unbreakable span fits in a part with some totals and not with others, and no total was
  // found that's true of the parts that it leads to.
  | no_total(Range)
  // At this offset, the numbering has a stray brace, an unknown name or a second {text}.
  | bad_pattern(Size)
  | pattern_lacks_text
  // A marked range is backward, runs past the text or has an end inside a character.
  | bad_range(Range)
  // Two unbreakable spans overlap, and neither holds the other.
  | tangled_spans(Range, Range)

Problem is Shown {
  fn text(self) -> Text {
    match self {
      :no_room(at) => "the limit leaves no room for the character at byte {at}"
      :no_total(span) =>
        "no total suits the unbreakable span {span.start}..{span.end}, which only fits with some"
      :bad_pattern(at) => {
        "the brace at byte {at} of the numbering " + `isn't {part}, {total} or the only {text}`
      }
      :pattern_lacks_text => `the numbering has no {text}`
      :bad_range(range) =>
        "bytes {range.start}..{range.end} aren't a range of the text's characters"
      :tangled_spans(a, b) => {
        "the unbreakable spans {a.start}..{a.end} and {b.start}..{b.end} overlap without nesting"
      }
    }
  }
}

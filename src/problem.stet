// Why a message can't be split.
pub type Problem =
  // The character at this offset doesn't fit in a part, even with nothing but the numbering.
  | no_room(Size)
  // At this offset, the numbering has a stray brace, an unknown name or a second {text}.
  | bad_pattern(Size)
  | pattern_lacks_text

Problem is Shown {
  fn text(self) -> Text {
    match self {
      :no_room(at) => "the limit leaves no room for the character at byte {at}"
      :bad_pattern(at) => {
        "the brace at byte {at} of the numbering " + `isn't {part}, {total} or the only {text}`
      }
      :pattern_lacks_text => `the numbering has no {text}`
    }
  }
}

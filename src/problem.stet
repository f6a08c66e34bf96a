// Why a message can't be split.
pub type Problem =
  // The character at this offset doesn't fit in a part, even alone.
  | no_room(Size)

Problem is Shown {
  fn text(self) -> Text {
    match self {
      :no_room(at) => "the limit leaves no room for the character at byte {at}"
    }
  }
}

// The text that's to be split.

// Byte offsets in a message's text, from start up to but not including end.
pub data Range { start: Size, end: Size }

pub data Message { text: Text = "" }

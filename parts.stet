// Splits a long message into parts that each fit a limit.

pub module

import ./src/cuts { Cutter }
import ./src/message
import ./src/options
import ./src/problem

pub type Percent = options.Percent

pub type Message = message.Message
pub type Range = message.Range
pub type Options = options.Options
pub type Problem = problem.Problem

pub data Part {
  // What to send.
  text: Text,
  // The bytes of the message's text that this part carries.
  range: Range,
  // The same, without the white space that was dropped at a cut.
  shown: Range,
}

// Returns the parts in order. An empty message has none.
pub fn split(original: Message, settings: Options) -> List<Part> fails Problem {
  cutter = Cutter(original, settings)
  var parts = List<Part>(), start: Size = 0
  while start < original.text.size {
    piece = cutter.piece_from(start, settings.limit)
    text = cutter.markup.write(piece.shown)
    parts.push(Part { text, range: piece.range, shown: piece.shown })
    start = piece.range.end
  }

  parts
}

// The cost for a limit in UTF-8 bytes.
pub fn utf8_bytes(c: Char) -> u32 { u32(c.utf8_size()) }

// The cost for a limit in UTF-16 code units, which is how JavaScript and Java measure a string.
pub fn utf16_units(c: Char) -> u32 {
  if Int(c) > 0xffff { 2 } else { 1 }
}

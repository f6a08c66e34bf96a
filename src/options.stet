// What a caller says about the channel that the parts are for.

pub type Percent = Int where 0 <= it <= 100

pub data Options {
  // The most that one part may cost.
  limit: Size,
  cost: fn(Char) -> u32 = one_each,
  // What each part looks like. Write {{ or }} for a brace.
  numbering: Text = `{text} ({part}/{total})`,
  // Whether a message that fits in one part is numbered too.
  numbers_lone_part: Bool = false,
  // A paragraph, a line or a sentence is only preferred to a later word if it fills this much of
  // the part's room. Otherwise a short heading would get a part to itself.
  min_fill: Percent = 50,
  // Whether the white space at a part's two ends is sent, and so counts against the limit.
  keeps_spaces: Bool = false,
}

pub fn one_each(_c: Char) -> u32 { 1 }

pub fn Options.cost_of(self, text: Str) -> Int {
  claim result == @exact_cost(text)

  text.char_list().sum(c => Int(@cost(c)))
}

// The sum of the costs of a text's characters. Claims use this, since it can't overflow.
pub spec fn Options.exact_cost(self, text: [u8]) -> Int {
  claim result >= 0

  utf8_chars(text).sum(code => @cost_of_code(code))
}

spec fn Options.cost_of_code(self, code: Int) -> Int {
  claim result >= 0

  if 0 <= code <= 0x10ffff and Char.of(u32(code)) is some(c) { @cost(c) } else { 0 }
}

pub proof fn costs_add(options: Options, a: [u8], b: [u8]) {
  require is_utf8(a)
  claim options.exact_cost(a + b) == options.exact_cost(a) + options.exact_cost(b)
}

pub proof fn cost_of_slice(options: Options, text: Str, start: Int, end: Int) {
  require start <= end, text.is_boundary(start), text.is_boundary(end)
  claim options.exact_cost(text.bytes[start..end])
    == options.exact_cost(text.bytes[..end]) - options.exact_cost(text.bytes[..start])

  prove text.bytes[..end] == text.bytes[..start] + text.bytes[start..end]
}

pub proof fn cost_of_char(options: Options, text: Str, at: Int, c: Char) {
  require 0 <= at < text.size, utf8_whole(text, at), Int(c) == utf8_point(text, at)
  claim options.exact_cost(text.bytes[at..at + utf8_width(text[at])]) == options.cost(c)
}

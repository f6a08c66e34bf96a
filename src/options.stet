// What a caller says about the channel that the parts are for.

pub type Percent = Int where 0 <= it <= 100

pub data Options {
  // The most that one part may cost.
  limit: Size,
  cost: fn(Char) -> u32 = one_each,
  // What each part looks like. Write {{ or }} for a brace.
  numbering: Text = `{text} ({part}/{total})`,
  // Whether a message that fits in one part is numbered too.
  numbers_lone_part: Bool = false,
  // A paragraph, a line or a sentence is only preferred to a later word if it fills this much of
  // the part's room. Otherwise a short heading would get a part to itself.
  min_fill: Percent = 50,
  // Whether the white space at a part's two ends is sent, and so counts against the limit.
  keeps_spaces: Bool = false,
}

pub fn one_each(_c: Char) -> u32 { 1 }

pub fn Options.cost_of(self, text: Str) -> Int { text.char_list().sum(c => Int(@cost(c))) }

// Writes out any range of a message, and says in constant time what that would cost.

import ./message { Message, Range }
import ./options { Options }

pub type Markup {
  text: Text,
  // For each byte offset, the cost of the characters that end at or before it.
  cost_before: List<Int>,
}

pub fn Markup.new(message: Message, options: Options) -> Markup {
  Markup { text: message.text, cost_before: running_costs(message.text, options) }
}

fn running_costs(text: Str, options: Options) -> List<Int> {
  var costs: List<Int> = [0], total = 0
  for c in text.chars {
    costs.grow_by(c.utf8_size() - 1, total)
    total += options.cost(c)
    costs.push(total)
  }

  costs
}

pub fn Markup.write(self, range: Range) -> Text { @text[range.start..range.end] }

pub fn Markup.cost(self, range: Range) -> Int {
  @cost_before[range.end] - @cost_before[range.start]
}

// Checks that the time for a split grows no faster than the message, where its marks don't get any
// deeper. It compares two sizes, so the machine's speed doesn't matter.

import parts { Message, Options, Range, Style, Styled }
import ./support/runs { best_time, check_growth, factor, timed }

const small = 10_000
const star = Style { open: "*", close: "*" }

type Outer = plain | long_opener | long_closer | span
type Inner = styles | overlapping_styles | spans

// One mark on the whole text, and a short one at every other letter.
fn marked(size: Size, outer: Outer, inner: Inner) -> Message {
  var message = Message { text: "x".repeat(size) }
  whole = Range { start: 0, end: size }
  long = "u".repeat(size / 4)
  match outer {
    :plain => {}
    :long_opener =>
      message.styled.push(Styled { range: whole, style: Style { open: long, close: ">" } })
    :long_closer =>
      message.styled.push(Styled { range: whole, style: Style { open: "<", close: long } })
    :span => message.unbreakable.push(whole)
  }

  for start in 0..size - 2 by 2 {
    match inner {
      :styles => message.styled.push(Styled { range: Range { start, end: start + 1 }, style: star })
      :overlapping_styles =>
        message.styled.push(Styled { range: Range { start, end: start + 3 }, style: star })
      :spans => message.unbreakable.push(Range { start, end: start + 2 })
    }
  }

  message
}

fn time_of(name: Str, message: Message, has_large_parts: Bool) -> Duration {
  options = Options { limit: if has_large_parts { message.text.size } else { 160 } }
  best_time(3, () => timed(name, () => parts.split(message, options)).time)
}

fn main() {
  for outer in Outer.all {
    for inner in Inner.all {
      for has_large_parts in [false, true] {
        name = "{inner} in {outer}, large parts: {has_large_parts}"
        before = time_of(name, marked(small, outer, inner), has_large_parts)
        after = time_of(name, marked(small * factor, outer, inner), has_large_parts)
        check_growth(name, before, after)
      }
    }
  }
}

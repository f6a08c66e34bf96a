// Checks that the time for a split grows no faster than the message, where its marks don't get any
// deeper. It compares two sizes, so the machine's speed doesn't matter.

import parts { Message, Options, Range, Style, Styled }

const small = 10_000
const factor = 5
const star = Style { open: "*", close: "*" }

data TooSlow { name: Text }

// The best of a few runs, since any one may be held up.
fn time_of(input: (Message, Options)) -> Duration {
  (message, options) = input
  var best = 1h
  for _ in 0..3 {
    began = Clock.monotonic()
    _ = parts.split(message, options) catch :no_room(_) { [] }
    best = min(best, Clock.monotonic() - began)
  }

  best
}

fn check(name: Str, input_of: fn(Size) -> (Message, Options)) {
  before = time_of(input_of(small))
  after = time_of(input_of(small * factor))
  Console.print("{name}: {before}, and {after} at {factor} times the size")
  if after > before * factor * 2 + 100ms { fail TooSlow { name } }
}

type Outer = plain | long_opener | long_closer | span
type Inner = styles | overlapping_styles | spans

// One mark on the whole text, and a short one at every other letter.
fn marked(size: Size, outer: Outer, inner: Inner) -> Message {
  var message = Message { text: "x".repeat(size) }
  whole = Range { start: 0, end: size }
  long = "u".repeat(size / 4)
  match outer {
    :plain => {}
    :long_opener =>
      message.styled.push(Styled { range: whole, style: Style { open: long, close: ">" } })
    :long_closer =>
      message.styled.push(Styled { range: whole, style: Style { open: "<", close: long } })
    :span => message.unbreakable.push(whole)
  }

  for start in 0..size - 2 by 2 {
    match inner {
      :styles => message.styled.push(Styled { range: Range { start, end: start + 1 }, style: star })
      :overlapping_styles =>
        message.styled.push(Styled { range: Range { start, end: start + 3 }, style: star })
      :spans => message.unbreakable.push(Range { start, end: start + 2 })
    }
  }

  message
}

fn main() {
  for outer in Outer.all {
    for inner in Inner.all {
      for has_large_parts in [false, true] {
        check("{inner} in {outer}, large parts: {has_large_parts}", size => {
          (marked(size, outer, inner), Options { limit: if has_large_parts { size } else { 160 } })
        })
      }
    }
  }
}

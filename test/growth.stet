// Checks that the time for a split grows no faster than the message, where its marks don't get any
// deeper. It compares two sizes, so the machine's speed doesn't matter.

import parts { Message, Options, Range, Style, Styled }

const small = 10_000
const factor = 5

data TooSlow { name: Text }

// The best of a few runs, since any one may be held up.
fn time_of(message: Message, options: Options) -> Duration {
  var best = 1h
  for _ in 0..3 {
    began = Clock.monotonic()
    _ = parts.split(message, options) catch :no_room(_) { [] }
    best = min(best, Clock.monotonic() - began)
  }

  best
}

fn check(name: Str, options: Options, message_of: fn(Size) -> Message) {
  before = time_of(message_of(small), options)
  after = time_of(message_of(small * factor), options)
  Console.print("{name}: {before}, and {after} at {factor} times the size")
  if after > before * factor * 2 + 100ms { fail TooSlow { name } }
}

// A link with a long address, in whose text every other letter is bold.
fn long_link(size: Size) -> Message {
  var message = Message { text: "x".repeat(size) }
  link = Style { open: "<" + "u".repeat(size / 4) + "|", close: ">" }
  message.styled.push(Styled { range: Range { start: 0, end: size }, style: link })
  for start in 0..size by 2 {
    range = Range { start, end: start + 1 }
    message.styled.push(Styled { range, style: Style { open: "*", close: "*" } })
  }

  message
}

fn main() { check("a long link", Options { limit: 160 }, long_link) }

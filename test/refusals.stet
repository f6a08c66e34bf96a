// Checks that a refusal takes at most ten times as long as sending the rest of the message. It
// compares the two, so the machine's speed doesn't matter.

import parts { Options }

const section = "## Tides\n\nHigh water is at noon, and **low** at six.\n\n"
const digit_widths: [u32; 10] = [61, 43, 56, 55, 57, 53, 58, 50, 60, 59]

data TooSlow { name: Text }
data WrongAnswer { name: Text }

fn width(c: Char) -> u32 {
  if c.to_digit(10) is some(digit) { digit_widths[digit] } else if c == ' ' { 24 } else { 50 }
}

fn block(name_size: Size) -> Text { "```{"x".repeat(name_size)}\ncode\n```" }

// Returns the offset that has no room, or none if the message is sent.
fn refusal(markdown: Str, options: Options) -> Size? {
  _ = parts.split_markdown(markdown, options) catch :no_room(at) { return at }
  none
}

// The best of a few runs, since any one may be held up.
fn time_of(name: Str, markdown: Str, options: Options, expected: Size?) -> Duration {
  var best = 1h
  for _ in 0..3 {
    began = Clock.monotonic()
    if refusal(markdown, options) != expected { fail WrongAnswer { name } }
    best = min(best, Clock.monotonic() - began)
  }

  best
}

fn main() {
  prose = section.repeat(3700)
  for options in [Options { limit: 160 }, Options { limit: 8000, cost: width }] {
    name = "limit {options.limit}"
    sent = time_of(name, prose, options, none)
    refused = time_of(name, prose + block(400), options, 200_204)
    Console.print("{name}: sent in {sent}, and refused in {refused}")
    if refused > sent * 10 { fail TooSlow { name } }
  }
}

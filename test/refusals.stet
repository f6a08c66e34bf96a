// Checks that a refusal takes at most ten times as long as sending the rest of the message. It
// compares the two, so the machine's speed doesn't matter.

import parts { Message, Options, Part, Problem, Style }
import ./support/runs { TooSlow, WrongAnswer, timed }

const section = "## Tides\n\nHigh water is at noon, and **low** at six.\n\n"
const digit_widths: [u32; 10] = [61, 43, 56, 55, 57, 53, 58, 50, 60, 59]

fn width(c: Char) -> u32 {
  if c.to_digit(10) is some(digit) { digit_widths[digit] } else if c == ' ' { 24 } else { 50 }
}

fn block(name_size: Size) -> Text { "```{"x".repeat(name_size)}\ncode\n```" }

// Returns how long a split takes, which has to be refused at this offset, or else be sent.
fn time_of(name: Str, expected: Size?, split: fn() -> List<Part> fails Problem) -> Duration {
  run = timed(name, split)
  if run.refused_at != expected { fail WrongAnswer { name } }
  run.time
}

// It has a few tries, since any one may be held up.
fn check(
  name: Str,
  at: Size,
  send: fn() -> List<Part> fails Problem,
  refuse: fn() -> List<Part> fails Problem,
) {
  for _ in 0..3 {
    sent = time_of(name, none, send)
    refused = time_of(name, at, refuse)
    Console.print("{name}: sent in {sent}, and refused in {refused}")
    if refused <= sent * 10 { return }
  }

  fail TooSlow { name }
}

fn check_markdown(name_size: Size, sections_after: Size, options: Options) {
  before = section.repeat(3700 - sections_after)
  after = "\n{section}".repeat(sections_after)
  check(
    "a fence of {name_size} before {sections_after} sections, at {options.limit}",
    before.size + name_size + 4,
    () => parts.split_markdown(before + after, options),
    () => parts.split_markdown(before + block(name_size) + after, options),
  )
}

fn check_ranges(marker_size: Size, options: Options) {
  prose = Message { text: section.repeat(3700) }
  var linked = copy prose
  linked.add("x", [Style { open: "u".repeat(marker_size), close: "" }])
  check(
    "a marker of {marker_size}, at {options.limit}",
    prose.text.size,
    () => parts.split(prose, options),
    () => parts.split(linked, options),
  )
}

// The smaller sizes have room until the total is added to the numbering.
fn main() {
  for options in [Options { limit: 160 }, Options { limit: 8000, cost: width }] {
    for name_size in [400, 141] {
      for sections_after in [0, 700] { check_markdown(name_size, sections_after, options) }
    }

    for marker_size in [400, 150] { check_ranges(marker_size, options) }
  }
}

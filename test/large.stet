// Splits messages of a few megabytes, in shapes that would be slow if any step were quadratic.

import parts { Message, Options, Range, Style }
import ../tests/costs { narrow_font }
import ./support/runs { WrongAnswer, timed }

const size = 2_000_000
const bold = Style { open: "<b>", close: "</b>" }

fn check(name: Str, message: Message, options: Options) {
  run = timed(name, () => parts.split(message, options))
  Console.print("{name}: {run.split.size} parts in {run.time}")
  run.check_parts(message.text.size, options)
}

// A refusal comes after every way of cutting has been tried.
fn check_refusal(name: Str, message: Message, options: Options) {
  run = timed(name, () => parts.split(message, options))
  if run.refused_at is none { fail WrongAnswer { name } }
  Console.print("{name}: refused in {run.time}")
}

fn prose() -> Message {
  var message = Message {}
  while message.text.size < size {
    message.add("Gale warning for the café pier. ")
    message.add("Boats stay in until noon", [bold])
    message.add(", so call ")
    message.add_unbreakable("555 0100", [bold])
    message.add(".\n\n")
  }

  message
}

fn free(_c: Char) -> u32 { 0 }

fn main() {
  var message = prose()
  check("prose", message, Options { limit: 160 })
  check("prose, in huge parts", message, Options { limit: size / 3, min_fill: 0 })
  check("prose that costs nothing", message, Options { limit: 0, cost: free })
  check("prose whose total takes a search", message, Options { limit: 118, cost: narrow_font })
  message.unbreakable.push(Range { start: 0, end: message.text.size })
  check("prose in one span", message, Options { limit: 40 })

  var linked = prose()
  linked.add("x", [Style { open: "u".repeat(150), close: "" }])
  check_refusal("prose whose last link has no room", linked, Options { limit: 160 })

  check("one word", Message { text: "x".repeat(size) }, Options { limit: 40 })
  check("one grapheme", Message { text: "e" + "\u{301}".repeat(size / 2) }, Options { limit: 40 })
  check("flags", Message { text: "🇫🇷".repeat(size / 8) }, Options { limit: 40 })
  check("white space", Message { text: "a" + " \n".repeat(size / 2) + "b" }, Options { limit: 40 })
  check(
    "white space that's kept",
    Message { text: "a" + " \n".repeat(size / 2) + "b" },
    Options { limit: 40, keeps_spaces: true },
  )
  check(
    "spaces after a stop",
    Message { text: "a." + " ".repeat(size) + "b" },
    Options { limit: 40 },
  )
}

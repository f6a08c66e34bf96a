// Splits Markdown in shapes that would be slow if any step were quadratic. It compares two sizes,
// so the machine's speed doesn't matter, and then splits two megabytes.

import parts { Options }
import ./support/runs { best_time, check_growth, factor, timed }

const small = 40_000
const large = 2_000_000

// Repeats a text until it has about this size.
fn fill(text: Str, size: Size) -> Text { text.repeat(size / text.size) }

fn prose(size: Size) -> Text {
  fill(
    "Gale warning for the café. **Boats _stay in_ until noon**, so see [the tides](http://t.io).\n\n> Run `tide`:\n```sh\ntide -a\n```\n",
    size,
  )
}

// Runs of backticks that all differ in size, each one shorter than the last.
fn falling_runs(size: Size, separator: Str) -> Text {
  List.filled_by((size * 2).isqrt(), i => "`".repeat(i + 3)).reversed().join(separator)
}

fn shapes(size: Size) -> List<(Text, Text)> {
  half = size / 2
  fence = "`".repeat(size / 40)

  // Where most cuts are misread, each byte takes up to a hundred times as long.
  less = size / 20
  [
    ("prose", prose(size)),
    ("openers", fill("*a __b ~~c ", size)),
    ("closers that suit no opener", fill("**a ", half) + fill("b* c_ ", half)),
    ("deep styles", fill("*a _b ", less) + fill("c_ d* ", less)),
    ("two long runs", fill("*", less) + "a" + fill("*", less)),
    ("signs in a style", "**a " + fill("* ", size) + "b**"),
    ("brackets", fill("[", half) + fill("](", half)),
    ("links that aren't closed", fill("[a](", size)),
    ("one address", fill("http://", size)),
    ("stops after an address", "_http://a" + fill("*", size) + " b_"),
    ("addresses that can't be escaped", "*a " + fill("*http://b* ", less) + "c*"),
    ("backslashes", fill("\\", size)),
    ("backticks that don't pair", falling_runs(size, " a ")),
    ("fences that don't pair", fill("```a\n", size)),
    ("one block", "```\n" + fill("a\n", size) + "```"),
    ("a long fence", "{fence}\n" + fill("a\n", size) + fence),
    ("a line that's nearly a fence", "```\na" + fill("`", less) + "\n```"),
    ("backticks in inline code", "{fence}a" + fill("`a", size) + fence),
    ("one quote", "> " + fill("a > ", size)),
    ("white space", "**a" + fill(" ", size) + "b**"),
    ("blank lines of code", "```\n" + fill(" \n\n", size) + "a\n```"),
    ("indented words that are too long", "```\n" + fill("\n  {"a".repeat(200)}\n", size) + "```"),
    ("blank code among short parts", "*a " + fill("*http://b* ` ` ", less) + "c*"),
    ("signs that would be headings", fill("a # ", size)),
    ("empty lists", fill("# a\n- \n", half) + fill("\n", half) + "b"),
    ("sections", fill("## Tides\n\nHigh water is at noon, and **low** at six.\n\n", size)),
    ("one row of headings", fill("# a\n\n", size) + "b"),
    ("one heading", "# " + fill("a ", size) + "\nb"),
    ("headings that can't be kept", fill("# a\n{"b".repeat(200)}\n", size)),
    ("a heading of short parts", "# *a " + fill("*http://b* ", less) + "c*\nd"),
    ("headings among short parts", "*a " + fill("*http://b*\n# c\n", less) + "d*"),
  ]
}

fn checked_time(name: Str, markdown: Str, options: Options) -> Duration {
  run = timed(name, () => parts.split_markdown(markdown, options))
  if run.refused_at is none { run.check_parts(markdown.size, options) }
  run.time
}

// A large part holds a quarter of the message.
fn time_of(name: Str, markdown: Str, has_large_parts: Bool) -> Duration {
  options = Options { limit: if has_large_parts { markdown.size / 4 } else { 160 } }
  best_time(2, () => checked_time(name, markdown, options))
}

fn main() {
  larger = shapes(small * factor)
  for index, (shape, markdown) in shapes(small) {
    for has_large_parts in [false, true] {
      name = "{shape}, large parts: {has_large_parts}"
      before = time_of(name, markdown, has_large_parts)
      after = time_of(name, larger[index].1, has_large_parts)
      check_growth(name, before, after)
    }
  }

  Console.print("two megabytes: {checked_time("prose", prose(large), Options { limit: 2000 })}")
}

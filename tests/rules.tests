// The rules in NOTES.md, on random messages.

import parts { Message, Options, Part, Range, Style, Styled }
import random { Rng }
import ./model

// A message draws on one or two of these, so that rare boundaries also get to be the best ones.
const vocabularies: List<List<Text>> = [
  ["A", "A", "BC", "É", "𐐀", "DEFG", " ", " ", " ", "H! ", "\n", "\n\n"],
  ["Ab", "cd", "e", "7", ". ", ". ", ".", "? ", " ", " ", "(", ")", `"`],
  ["ab", "C", "7", "-", "-", "/", "é", "\u{a0}", "defg"],
  ["ab", "C.", "\r\n", "\r\n", "\r", "\n", "\t", " ", "\u{a0}"],
  ["e\u{301}", "e\u{301}\u{302}", "\u{301}", "🇫🇷", "🇫", "ab", "-"],
  ["你", "好", "世界", "。", "，", "「", "」", "a"],
]

const styles: List<Style> = [
  Style { open: "*", close: "*" },
  Style { open: "«", close: "/»" },
  Style { open: ">", close: "" },
]

const patterns: List<Text> = [
  `{text}`,
  `{text}{total}`,
  `{part}/{total}{text}`,
  `{part}é{text}{total}{total}`,
]

fn pick<T: Copy>(edit rng: Rng, items: [T]) -> T { items[rng.below(items.size)] }

fn random_range(edit rng: Rng, text: Str) -> Range {
  var start = rng.below(text.size + 1)
  var end = min(start + rng.below(pick(edit rng, [8, 20, 90])), text.size)
  while not text.is_boundary(start) { start -= 1 }
  while not text.is_boundary(end) { end += 1 }
  Range { start, end }
}

fn random_message(edit rng: Rng) -> Message {
  var message = Message {}
  tokens = pick(edit rng, vocabularies) + pick(edit rng, vocabularies)
  for _ in 0..rng.below(60) { message.text.add(pick(edit rng, tokens)) }
  for _ in 0..rng.below(5) {
    range = random_range(edit rng, message.text)
    message.styled.push(Styled { range, style: pick(edit rng, styles) })
  }

  // Spans that overlap without nesting are refused, which spans.tests covers.
  for _ in 0..rng.below(7) {
    a = random_range(edit rng, message.text)
    is_tangled = message.unbreakable.any(b => {
      a.start < b.start < a.end < b.end or b.start < a.start < b.end < a.end
    })

    if not is_tangled { message.unbreakable.push(a) }
  }

  message
}

// Some characters are free, and every digit costs the same.
fn lumpy(c: Char) -> u32 {
  if c.is_digit() { 2 } else { u32(Int(c) % 4) }
}

fn uneven_digits(c: Char) -> u32 { u32(Int(c) % 3) }

fn random_options(edit rng: Rng) -> Options {
  var options = Options {
    limit: rng.below(pick(edit rng, [16, 24, 60])) + 2,
    numbering: pick(edit rng, patterns),
    numbers_lone_part: rng.below(2) == 0,
    min_fill: pick(edit rng, [0, 30, 50, 50, 100]),
    keeps_spaces: rng.below(4) == 0,
  }

  match rng.below(3) {
    0 => options.cost = parts.utf8_bytes
    1 => options.cost = lumpy
    else => {}
  }

  options
}

// The options with the numbering that a split into this many parts should have.
fn as_numbered(options: Options, total: Int) -> Options {
  is_numbered = total > 1 or options.numbers_lone_part
  if is_numbered { options } else { Options { ..options, numbering: `{text}` } }
}

fn written(message: Message, shown: Range, part: Int, total: Int, options: Options) -> Text {
  model.numbered(model.body(message, shown), part, total, as_numbered(options, total))
}

fn expect_whole_and_within_limit(message: Message, split: [Part], options: Options) {
  var at = 0
  for index, part in split {
    expect model.cost(part.text, options) <= options.limit
    expect part.text == written(message, part.shown, index + 1, split.size, options)
    expect part.cut_spans == model.spans_cut_at(message, part.range.end)
    expect at == part.range.start <= part.shown.start <= part.shown.end <= part.range.end
    for byte in part.range.start..part.range.end {
      expect part.shown.start <= byte < part.shown.end or model.may_drop(message, byte, options)
    }

    expect part.shown.start < part.shown.end or split.size == 1
    at = part.range.end
  }

  expect at == message.text.size
}

fn expect_no_needless_cut(message: Message, split: [Part], options: Options) {
  for span in message.unbreakable {
    index = split.find_where(part => span.start < part.range.end < span.end) else continue
    expect model.cost(written(message, span, index + 1, split.size, options), options)
      > options.limit
  }
}

// Tries no numbering, and then totals of one, two and three digits.
fn model_split(message: Message, options: Options) -> List<Range>? {
  if model.shown_ranges(message, 1, as_numbered(options, 1)) is some(ranges) and ranges.size <= 1 {
    return ranges
  }

  for total in [9, 99, 999] {
    ranges = try model.shown_ranges(message, total, options)
    if ranges.size <= total { return ranges }
  }

  panic("no message here is that long")
}

test "a split keeps the rules, and cuts or refuses just where the model does" (seed: u32) {
  var rng = random.new(seed)
  for _ in 0..10 {
    message = random_message(edit rng)
    options = random_options(edit rng)
    split = parts.split(message, options) catch problem {
      expect problem is :no_room(_) and model_split(message, options) is none
      continue
    }

    expect_whole_and_within_limit(message, split, options)
    expect_no_needless_cut(message, split, options)
    expect model_split(message, options) == split.map(part => part.shown)
  }
}

// For each total that the message could have, how many parts the model makes with room for it. At 0
// is how many it makes with no room for a total.
fn counts_by_total(message: Message, options: Options) -> List<Size?> {
  without_total = Options { ..options, numbering: options.numbering.replace(`{total}`, "") }
  var counts: List<Size?> = [model.shown_ranges(message, 0, without_total)?.size]
  var by_cost = Map<Int, Size?>()
  for total in 1..=message.text.char_count() {
    counts.push(
      by_cost.get_or_insert_by(
        model.cost("{total}", options),
        () => model.shown_ranges(message, total, options)?.size,
      )
    )
  }

  counts
}

// Whether the cuts can lead to a total that has no exact one within ten of it.
fn lacks_exact_total(message: Message, options: Options) -> Bool {
  counts = counts_by_total(message, options)
  var exact = List<Int>()
  for total, count in counts {
    if count == total { exact.push(total) }
  }

  counts.any(count => count is some(near) and exact.all(total => (total - near).abs() > 10))
}

test "digits of different costs break no rule" (seed: u32) {
  var rng = random.new(seed)
  for _ in 0..10 {
    message = random_message(edit rng)
    options = Options { ..random_options(edit rng), cost: uneven_digits }
    split = parts.split(message, options) catch problem {
      if problem is :no_room(_) { continue }
      expect problem is :no_total(span) and message.unbreakable.has(span)
      expect lacks_exact_total(message, options)
      continue
    }

    expect_whole_and_within_limit(message, split, options)
    expect_no_needless_cut(message, split, options)
    if model.cuts_word_needlessly(message, split, as_numbered(options, split.size)) {
      expect lacks_exact_total(message, options)
    }
  }
}

test "any text can be put back together" (text: Text, extra: u8, keeps_spaces: Bool) {
  options = Options { limit: Int(extra) % 16 + 1, numbering: `{text}`, keeps_spaces }
  split = parts.split(Message { text }, options)
  expect split.all(part => part.text.char_count() <= options.limit)
  expect split.map(part => text[part.range.start..part.range.end]).join("") == text
  sent = split.map(part => part.text).join("")
  expect sent.chars.filter(c => not c.is_space()) == text.chars.filter(c => not c.is_space())
  if keeps_spaces { expect sent == text }
}

// The rules in NOTES.md, on random messages.

import parts { Message, Options, Part, Problem, Range, Style, Styled }
import random { Rng }
import unicode
import ./blanks { Layout, needless_blank }
import ./breaks
import ./costs { lumpy_even_digits, lumpy_uneven_digits, narrow_font }
import ./exhaustive
import ./helpers { pick }
import ./model

// A message draws on one or two of these, so that rare boundaries also get to be the best ones.
const vocabularies: List<List<Text>> = [
  ["A", "A", "BC", "É", "𐐀", "DEFG", " ", " ", " ", "H! ", "\n", "\n\n"],
  ["Ab", "cd", "e", "7", ". ", ". ", ".", "? ", " ", " ", "(", ")", `"`],
  ["Ab", "cd", ".", ". ", "!", " ", " ", "“", "“ ", "\u{a0}", "»", "» "],
  ["ab", "C", "7", "-", "-", "/", "é", "\u{a0}", "defg"],
  ["ab", "C.", "\r\n", "\r\n", "\r", "\n", "\t", " ", "\u{a0}"],
  ["e\u{301}", "e\u{301}\u{302}", "\u{301}", "🇫🇷", "🇫", "ab", "-"],
  ["你", "好", "世界", "。", "，", "「", "」", "a"],
]

const styles: List<Style> = [
  Style { open: "*", close: "*" },
  Style { open: "«", close: "/»" },
  Style { open: ">", close: "" },
]

const patterns: List<Text> = [
  `{text}`,
  `{text}{total}`,
  `{part}/{total}{text}`,
  `{part}é{text}{total}{total}`,
]

fn random_range(edit rng: Rng, text: Str) -> Range {
  var start = rng.below(text.size + 1)
  var end = min(start + rng.below(pick(edit rng, [8, 20, 90])), text.size)
  while not text.is_boundary(start) { start -= 1 }
  while not text.is_boundary(end) { end += 1 }
  Range { start, end }
}

fn random_message(edit rng: Rng) -> Message {
  var message = Message {}
  tokens = pick(edit rng, vocabularies) + pick(edit rng, vocabularies)
  for _ in 0..rng.below(60) { message.text.add(pick(edit rng, tokens)) }
  for _ in 0..rng.below(5) {
    range = random_range(edit rng, message.text)
    message.styled.push(Styled { range, style: pick(edit rng, styles) })
  }

  // Spans that overlap without nesting are refused, which spans.tests covers.
  for _ in 0..rng.below(7) {
    a = random_range(edit rng, message.text)
    is_tangled = message.unbreakable.any(b => {
      a.start < b.start < a.end < b.end or b.start < a.start < b.end < a.end
    })

    if not is_tangled { message.unbreakable.push(a) }
  }

  message
}

fn random_options(edit rng: Rng) -> Options {
  var options = Options {
    limit: rng.below(pick(edit rng, [16, 24, 60])) + 2,
    numbering: pick(edit rng, patterns),
    numbers_lone_part: rng.below(2) == 0,
    min_fill: pick(edit rng, [0, 30, 50, 50, 100]),
    keeps_spaces: rng.below(4) == 0,
  }

  match rng.below(3) {
    0 => options.cost = parts.utf8_bytes
    1 => options.cost = lumpy_even_digits
    else => {}
  }

  options
}

// The options with the numbering that a split into this many parts should have.
fn as_numbered(options: Options, total: Int) -> Options {
  is_numbered = total > 1 or options.numbers_lone_part
  if is_numbered { options } else { Options { ..options, numbering: `{text}` } }
}

fn written(message: Message, shown: Range, part: Int, total: Int, options: Options) -> Text {
  model.numbered(model.body(message, shown), part, total, as_numbered(options, total))
}

fn expect_whole_and_within_limit(message: Message, split: [Part], options: Options) {
  var at = 0
  for index, part in split {
    expect model.cost(part.text, options) <= options.limit
    expect part.text == written(message, part.shown, index + 1, split.size, options)
    expect part.cut_spans == model.spans_cut_at(message, part.range.end)
    expect at == part.range.start <= part.shown.start <= part.shown.end <= part.range.end
    for byte in part.range.start..part.range.end {
      expect part.shown.start <= byte < part.shown.end or model.may_drop(message, byte, options)
    }

    expect part.shown.start < part.shown.end or split.size == 1
    at = part.range.end
  }

  expect at == message.text.size
}

fn expect_no_needless_cut(message: Message, split: [Part], options: Options) {
  for span in message.unbreakable {
    index = split.find_where(part => span.start < part.range.end < span.end) else continue
    expect model.cost(written(message, span, index + 1, split.size, options), options)
      > options.limit
  }
}

fn has_needless_blank(message: Message, split: [Part], options: Options) -> Bool {
  seen =
    unicode.char_indices(message.text).filter(((_, c)) => not c.is_space()).map(((at, _)) => at)
  layout = Layout { text: message.text, seen, spans: message.unbreakable }
  needless_blank(layout, split, (range, index) => {
    model.cost(written(message, range, index + 1, split.size, options), options) <= options.limit
  }) is not none
}

// How the model does with room for a total: it makes so many parts, or is stuck at an offset.
type Attempt = made(Size) | stuck(Size)

fn attempt(message: Message, total: Int, options: Options, avoids_blanks: Bool = false) -> Attempt {
  ranges = model.shown_ranges(message, total, options, avoids_blanks: avoids_blanks) catch problem {
    return :stuck(problem.at)
  }

  :made(ranges.size)
}

// Returns an attempt for each total that the message could have. The one at 0 leaves the total out.
fn attempts_by_total(
  message: Message,
  options: Options,
  avoids_blanks: Bool = false,
) -> List<Attempt> {
  without_total = Options { ..options, numbering: options.numbering.replace(`{total}`, "") }
  var attempts: List<Attempt> = [attempt(message, 0, without_total, avoids_blanks)]
  var by_cost = Map<Int, Attempt>()
  for total in 1..=message.text.char_count() {
    attempts.push(
      by_cost.get_or_insert_by(
        model.cost("{total}", options),
        () => attempt(message, total, options, avoids_blanks),
      )
    )
  }

  attempts
}

fn has_exact_total_near(attempts: [Attempt], near: Size) -> Bool {
  for total in max(near - 10, 1)..=near + 10 {
    if attempts.get(total) == :made(total) { return true }
  }

  false
}

// Whether the cuts can lead to a total that has no exact one within ten of it.
fn lacks_exact_total(message: Message, options: Options, avoids_blanks: Bool = false) -> Bool {
  attempts = attempts_by_total(message, options, avoids_blanks)
  attempts.any(each => each is :made(near) and not has_exact_total_near(attempts, near))
}

// Whether the cuts can lead to a total that gets stuck here, and has no exact one within ten of it.
fn lacks_room_at(message: Message, at: Size, options: Options) -> Bool {
  if attempt(message, 1, as_numbered(options, 1)) == :made(1) { return false }
  if not options.numbers_lone_part and attempt(message, 1, as_numbered(options, 1)) == :stuck(at) {
    return true
  }

  attempts = attempts_by_total(message, options)
  totals = [Size(0)] + attempts.filter_map(each => if each is :made(count) { count } else { none })
  totals.any(near => attempts[near] == :stuck(at) and not has_exact_total_near(attempts, near))
}

fn lacks_room(message: Message, options: Options) -> Bool {
  attempts_by_total(message, options)
    .any(each => each is :stuck(at) and lacks_room_at(message, at, options))
}

// Whether saving blank parts can lead to a total that gets stuck or is false, with no exact one
// near.
fn lacks_total_without_blanks(message: Message, options: Options) -> Bool {
  lacks_exact_total(message, options, true)
    or attempts_by_total(message, options, true)[0] is :stuck(_)
}

// Tries no numbering, and then numbers the parts, packing them tighter until there's room. Returns
// the splits that are right. Saving blank parts may make two totals exact, or none.
fn model_splits(message: Message, options: Options) -> List<List<Range>>? {
  if attempt(message, 1, as_numbered(options, 1)) is :made(0 | 1) {
    return [model.shown_ranges(message, 1, as_numbered(options, 1)) catch _ { return none }]
  }

  for ceiling in breaks.ceilings {
    usual = numbered_split(message, ceiling, options) else continue
    has_blank = usual.any(shown => model.is_blank(message.text[shown.start..shown.end]))
    if not has_blank or model.is_blank(message.text) { return [usual] }
    return [9, 99, 999].filter_map(total => {
      ranges = model.shown_ranges(message, total, options, ceiling, true) catch _ { return none }
      if total / 10 < ranges.size <= total { ranges } else { none }
    })
  }

  none
}

// Tries totals of one, two and three digits.
fn numbered_split(message: Message, ceiling: Int, options: Options) -> List<Range>? {
  for total in [9, 99, 999] {
    ranges = model.shown_ranges(message, total, options, ceiling) catch _ { return none }
    if ranges.size <= total { return ranges }
  }

  panic("no message here is that long")
}

test "a split keeps the rules, and cuts or refuses just where the model does" (seed: u32) {
  var rng = random.new(seed)
  for _ in 0..10 {
    message = random_message(edit rng)
    options = random_options(edit rng)
    split = parts.split(message, options) catch problem {
      expect problem is :no_room(at) and lacks_room_at(message, at, options)
      expect model_splits(message, options) is none
      continue
    }

    expect_whole_and_within_limit(message, split, options)
    expect_no_needless_cut(message, split, options)
    right = model_splits(message, options) else panic("the model refuses it")
    if right.is_empty() { continue }
    expect not has_needless_blank(message, split, options)
    expect right.has(split.map(part => part.shown))
  }
}

fn is_sent(message: Message, options: Options) -> Bool {
  _ = parts.split(message, options) catch _ { return false }
  true
}

test "where digits cost the same, a message is only refused if it has no split at all" (seed: u32) {
  var rng = random.new(seed)
  message = random_message(edit rng)
  options = random_options(edit rng)

  // A refusal is most likely to be wrong just under the least limit that works.
  var limit = 0
  while not is_sent(message, Options { ..options, limit }) { limit += 1 }
  if limit > 0 {
    expect not exhaustive.has_numbered_split(message, Options { ..options, limit: limit - 1 })
  }

  for extra in 1..4 {
    expect is_sent(message, Options { ..options, limit: limit + extra })
  }
}

fn is_fair_refusal(problem: Problem, message: Message, options: Options) -> Bool {
  match problem {
    :no_room(at) => lacks_room_at(message, at, options)
    :no_total(span) => message.unbreakable.has(span) and lacks_exact_total(message, options)
    else => false
  }
}

fn expect_rules_with_any_digits(message: Message, options: Options) {
  split = parts.split(message, options) catch problem {
    expect is_fair_refusal(problem, message, options)
    return
  }

  expect_whole_and_within_limit(message, split, options)
  expect_no_needless_cut(message, split, options)
  expect not model.cuts_word_needlessly(message, split, as_numbered(options, split.size))
    or lacks_exact_total(message, options)
    or lacks_room(message, options)
    or lacks_total_without_blanks(message, options)
  expect not has_needless_blank(message, split, options)
    or lacks_room(message, options)
    or lacks_total_without_blanks(message, options)
}

test "digits of different costs break no rule" (seed: u32) {
  var rng = random.new(seed)
  for _ in 0..10 {
    message = random_message(edit rng)
    expect_rules_with_any_digits(message, Options {
      ..random_options(edit rng),
      cost: lumpy_uneven_digits,
    })
  }
}

fn by_digit(c: Char, costs: [u32; 10]) -> u32 {
  if c.to_digit(10) is some(digit) { costs[digit] } else { 1 }
}

// Few limits leave a message with no exact total, so this tries many on each.
test "no limit breaks a rule, whatever each digit costs" (seed: u32) {
  var rng = random.new(seed)
  message = random_message(edit rng)
  var costs: [u32; 10] = [0; 10]
  for edit cost in costs { cost = u32(rng.below(5)) }
  options = Options {
    ..random_options(edit rng),
    cost: by_digit(_, costs),
    numbering: pick(edit rng, patterns[1..]),
  }

  for limit in 4..24 {
    expect_rules_with_any_digits(message, Options { ..options, limit })
  }
}

// Words and spans, of which some fit in a part, some don't, and some only fit beside a narrow 1.
fn random_list(edit rng: Rng) -> Message {
  var message = Message {}
  for _ in 0..rng.below(200) + 50 {
    item = "x".repeat(rng.below(25) + 5)
    if rng.below(8) == 0 { message.add(item) } else { message.add_unbreakable(item) }
    message.add(pick(edit rng, [" ", " ", ", ", ".\n"]))
  }

  message
}

test "a long list is sent, though each added cut gives the parts after it new numbers" (seed: u32) {
  var rng = random.new(seed)
  message = random_list(edit rng)
  options = Options {
    limit: rng.below(30) + 64,
    cost: narrow_font,
    numbering: `{part}/{total} {text}`,
  }

  split = parts.split(message, options)
  expect_whole_and_within_limit(message, split, options)
  expect_no_needless_cut(message, split, options)
}

test "any text can be put back together" (text: Text, extra: u8, keeps_spaces: Bool) {
  options = Options { limit: Int(extra) % 16 + 1, numbering: `{text}`, keeps_spaces }
  split = parts.split(Message { text }, options)
  expect split.all(part => part.text.char_count() <= options.limit)
  expect split.map(part => text[part.range.start..part.range.end]).join("") == text
  sent = split.map(part => part.text).join("")
  expect sent.chars.filter(c => not c.is_space()) == text.chars.filter(c => not c.is_space())
  if keeps_spaces { expect sent == text }
}

// The rules in NOTES.md, on random Markdown.

import parts { Options, Part, Range }
import random { Rng }
import ./model
import ./reader { Kind, Page, Seen, Span, page_of }

// A message has words, and draws on two of these.
const vocabularies: List<List<Text>> = [
  ["*", "*", "**", " *", "* ", " **", "** ", "***"],
  ["_", " _", "_ ", "__", " ~~", "~~ ", "~", " *", "* "],
  [" **_", "_** ", " ~~*", "*~~ ", " __a ", " b__ "],
  ["`", "`", "``", " ```", "` "],
  ["\n```\n", "\n```\n", "\n```py\n", "\n ````\r\n", "```", "\n", "\n  ", "``` "],
  ["\n> ", "\n> ", "> ", ">", "\n", "\n\n", "\r\n", "\t", "\u{a0}"],
  ["[", "](", ")", "[a *b*](c_d)", "http://", " https://e_f", "(", "]", "."],
  ["\\", "\\", "\\*", "\\`", "*", "_"],
]

const words: List<Text> = ["a", "bc", "Def", "é", "你", "7", " ", " ", " ", ". "]

// These have no markup, and don't touch the text.
const plain_patterns: List<Text> = [
  `{text}`,
  `{text} ({part}/{total})`,
  `{part}/{total} {text}`,
  "\{part}\n\{text}\n\{total}",
]

const awkward_patterns: List<Text> = [
  `{part}{text}{total}`,
  `{text}({part})`,
  `**{part}** {text} _{total}_`,
  `*{text}*`,
  `> {text}`,
  "`\{part}` [\{text}",
]

fn pick<T: Copy>(edit rng: Rng, items: [T]) -> T { items[rng.below(items.size)] }

fn random_markdown(edit rng: Rng) -> Text {
  tokens = words + pick(edit rng, vocabularies) + pick(edit rng, vocabularies)
  var markdown = ""
  for _ in 0..rng.below(50) { markdown.add(pick(edit rng, tokens)) }
  markdown
}

// Some characters are free, and digits differ.
fn lumpy(c: Char) -> u32 { u32(Int(c) % 3) }

fn random_options(edit rng: Rng, patterns: [Text]) -> Options {
  var options = Options {
    limit: rng.below(pick(edit rng, [12, 24, 60])) + 10,
    numbering: pick(edit rng, patterns),
    numbers_lone_part: rng.below(2) == 0,
    min_fill: pick(edit rng, [0, 50, 50, 100]),
    keeps_spaces: rng.below(4) == 0,
  }

  match rng.below(4) {
    0 => options.cost = parts.utf8_bytes
    1 => options.cost = lumpy
    else => {}
  }

  options
}

// The numbering on each side of a part's text.
fn sides(part: Int, total: Int, options: Options) -> (Text, Text) {
  if total == 1 and not options.numbers_lone_part { return ("", "") }
  filled = model.numbered("|", part, total, options)
  (before, after) = filled.cut('|')
  (before, after else "")
}

// What a reader can tell of the characters in a range. White space only shows in a block.
fn looks_in(page: Page, range: Range) -> List<Seen> {
  page.seen
    .filter(
      each => range.start <= each.at < range.end and (each.kind == :block or not each.c.is_space())
    )
    .map(each => Seen { ..each, at: 0, kind: if each.kind == :escape { :text } else { each.kind } })
}

fn spans_cut_at(page: Page, at: Int) -> List<Span> {
  page.spans.filter(span => span.range.start < at < span.range.end)
}

fn excuse_at(page: Page, at: Int) -> Range? {
  spans_cut_at(page, at).first_where(span => span.kind is :link | :escape)?.range
}

fn expect_same_reading(whole: Page, range: Range, alone: Page, inside: Range) {
  (head, tail) = (excuse_at(whole, range.start), excuse_at(whole, range.end))
  meant =
    looks_in(whole, Range { start: head?.end else range.start, end: tail?.start else range.end })
  found = looks_in(alone, inside)
  if head is none and tail is none {
    expect found == meant
  } else if head is none {
    expect found.first_items(meant.size) == meant
  } else if tail is none {
    expect found.last_items(meant.size) == meant
  } else {
    expect List
      .filled_by(found.size + 1, i => i)
      .any(i => found[i..].first_items(meant.size) == meant)
  }
}

// Returns what has been put into the original to make the text, or none if something is missing.
fn additions(original: Str, text: Str) -> Text? {
  var rest = original, added = ""
  for c in text.chars {
    if rest.chars.first() == c { _ = rest.next_char() } else { added.push_char(c) }
  }

  if rest.is_empty() { added } else { none }
}

fn empty_block_count(markdown: Str, page: Page) -> Int {
  page.spans.count(span => {
    span.kind == :block and markdown[span.range.start..span.range.end] == span.open + span.close
  })
}

fn expect_rules(markdown: Str, split: [Part], options: Options) {
  whole = page_of(markdown)
  may_be_added = ("*_~`\\> \n" + whole.spans.map(span => span.open).join("")).char_list()
  var at = 0, empty_blocks = 0
  for index, part in split {
    expect model.cost(part.text, options) <= options.limit
    expect at == part.range.start <= part.shown.start <= part.shown.end <= part.range.end
    dropped = markdown[at..part.shown.start] + markdown[part.shown.end..part.range.end]
    expect dropped.trim().is_empty() and (dropped.is_empty() or not options.keeps_spaces)
    expect part.shown.start < part.shown.end or split.size == 1
    expect part.cut_spans == spans_cut_at(whole, part.range.end).map(span => span.range)
    at = part.range.end

    (before, after) = sides(index + 1, split.size, options)
    expect part.text.starts_with(before) and part.text.ends_with(after)
    inside = Range { start: before.size, end: part.text.size - after.size }
    added =
      additions(markdown[part.shown.start..part.shown.end], part.text[inside.start..inside.end])
    expect added is some(signs) and signs.chars.all(c => may_be_added.has(c))
    alone = page_of(part.text)
    expect_same_reading(whole, part.range, alone, inside)
    empty_blocks += empty_block_count(part.text, alone)
  }

  expect at == markdown.size
  expect empty_blocks == empty_block_count(markdown, whole)
}

test "each part of random Markdown fits, and reads as it did in the whole" (seed: u32) {
  var rng = random.new(seed)
  for _ in 0..20 {
    markdown = random_markdown(edit rng)
    options = random_options(edit rng, plain_patterns + awkward_patterns)
    split = parts.split_markdown(markdown, options) catch :no_room(_) { continue }
    expect_rules(markdown, split, options)
  }
}

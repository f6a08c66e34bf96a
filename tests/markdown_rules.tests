// The rules in NOTES.md, on random Markdown.

import parts { Message, Options, Part, Problem, Range, Style }
import random { Rng }
import ./helpers { pick }
import ./markdown_checks { expect_rules, is_empty_block, sides }
import ./model
import ./random_markdown {
  awkward_patterns, plain_patterns, random_markdown, random_options, words,
}
import ./reader { Page, page_of }

test "each part of random Markdown fits, and reads as it did in the whole" (seed: u32) {
  var rng = random.new(seed)
  for _ in 0..20 {
    markdown = random_markdown(edit rng)
    options = random_options(edit rng, plain_patterns + awkward_patterns)
    split = parts.split_markdown(markdown, options) catch :no_room(_) { continue }
    expect_rules(markdown, split, options)
  }
}

// With one character in each part, every cut inside an address has to be reported, and no other.
test "a bare address is found just where the slow reader finds it" (seed: u32) {
  var rng = random.new(seed)
  signs = "a你((())).,:;!?。，、；：！？（）「 ".char_list()
  for _ in 0..20 {
    var markdown = pick(edit rng, ["", "(", "（"]) + "http://"
    for _ in 0..rng.below(8) { markdown.push_char(pick(edit rng, signs)) }
    options = Options { limit: 1, numbering: `{text}` }
    expect_rules(markdown, parts.split_markdown(markdown, options), options)
  }
}

// A part that has only this range and its markers, if the numbering doesn't touch the text.
fn part_alone(markdown: Str, page: Page, range: Range, before: Str, after: Str) -> Text {
  // An escape's backslash isn't shown, and has the styles of the mark after it.
  first = page.seen.first_where(each => {
    range.start <= each.at < range.end or (each.kind == :escape and each.at == range.start + 1)
  })

  code = page.spans.first_where(span => {
    span.kind is :code | :block and span.range.start < range.start < span.range.end
  })

  var text = markdown[range.start..range.end] + ""
  if code is some(span) and span.kind == :block {
    rest = markdown[range.end..span.range.end]
    line_break = if rest.starts_with("\r\n") {
      "\r\n"
    } else if text.ends_with("\n") {
      ""
    } else {
      "\n"
    }

    text = span.open + text + line_break + span.close
  } else if code is some(span) {
    text = span.open + text + span.close
  }

  markers = first?.styles.join("") else ""
  is_quoted = first?.is_quoted else false
  is_block =
    page.spans.any(span => span.kind == :block and span.range.start <= range.start < span.range.end)
  lead = if (is_block or is_quoted) and before.ends_with(" ") { "\n" } else { "" }
  trail = if is_block and after.starts_with(" ") { "\n" } else { "" }
  before + lead + (if is_quoted { "> " } else { "" }) + markers + text + markers + trail + after
}

test "a span of random Markdown is only cut if it doesn't fit in a part alone" (seed: u32) {
  var rng = random.new(seed)
  for _ in 0..20 {
    markdown = random_markdown(edit rng)
    options = random_options(edit rng, plain_patterns)
    split = parts.split_markdown(markdown, options) catch :no_room(_) { continue }
    page = page_of(markdown)
    for span in page.spans {
      index = split.find_where(part => part.cut_spans.has(span.range)) else continue
      (before, after) = sides(index + 1, split.size, options)
      expect model.cost(part_alone(markdown, page, span.range, before, after), options)
        > options.limit
    }
  }
}

// Whether the character here is over the limit with just what it needs around it, and so is any
// span that it's in.
fn lacks_room(markdown: Str, at: Size, limit: Size) -> Bool {
  page = page_of(markdown)
  for span in page.spans.filter(each => each.range.start <= at < each.range.end) {
    if part_alone(markdown, page, span.range, "", "").char_count() <= limit { return false }
    if is_empty_block(markdown, span) { return true }
  }

  c = markdown[at..].chars.first() else return false
  range = Range {
    start: at,
    end: at + if markdown[at..].starts_with("\r\n") { 2 } else { c.utf8_size() },
  }

  size = part_alone(markdown, page, range, "", "").char_count()
  seen = page.seen.first_where(each => each.at == at)

  // A backtick needs two spaces in inline code, and may need more of its run.
  if c == '`' and seen?.kind == :code {
    return size + 2 + markdown[at + 1..].bytes.skip(0, "`") > limit
  }

  may_need_backslash = c is '*' | '_' | '~' | '\\' and seen?.kind is not :code | :block
  size + (if may_need_backslash { 1 } else { 0 }) > limit
}

test "random Markdown is only refused for a character that has no room" (seed: u32) {
  var rng = random.new(seed)
  markdown = random_markdown(edit rng)
  keeps_spaces = rng.below(4) == 0
  for limit in 3..24 {
    options = Options { limit, numbering: `{text}`, keeps_spaces }
    split = parts.split_markdown(markdown, options) catch :no_room(at) {
      expect lacks_room(markdown, at, limit)
      continue
    }

    expect_rules(markdown, split, options)
  }
}

test "a word of random Markdown isn't cut if its part could have ended at a space" (seed: u32) {
  var rng = random.new(seed)
  markdown = random_markdown(edit rng)
  page = page_of(markdown)
  for limit in 12..32 {
    split = parts.split_markdown(markdown, Options {
      limit,
      numbering: `{text}`,
    }) catch :no_room(_) {
      continue
    }

    for part in split {
      end = part.range.end
      is_in_word = markdown[end - 1].is_letter() and (markdown.get(end) else ' ').is_letter()
      if not is_in_word or page.spans.any(span => span.range.start <= end <= span.range.end) {
        continue
      }

      // It can't end at a space that would leave it blank. blank_rules.tests judges those words.
      first = page.seen.first_where(each => each.at >= part.shown.start and not each.c.is_space())
        else panic("it has a letter")
      expect not page.seen.any(
        each => each.c == ' ' and each.kind == :text and first.at < each.at < end
      )
    }
  }
}

test "random Markdown that fits is sent unchanged" (seed: u32) {
  var rng = random.new(seed)
  for _ in 0..20 {
    markdown = "a" + random_markdown(edit rng) + "z"
    split = parts.split_markdown("\n " + markdown + " \n", Options { limit: markdown.char_count() })
    expect split.map(part => part.text) == [markdown]
  }
}

test "an ordinary # is sent just as an ordinary > is, even where its backslash has no room" (
  seed: u32,
) {
  var rng = random.new(seed)
  for _ in 0..20 {
    // There's only one, since a > at a part's other end would get a backslash too.
    var tokens = List.filled_by(rng.below(20), _ => pick(edit rng, words))
    tokens.insert(
      rng.below(tokens.size + 1),
      pick(edit rng, [" > ", "a> ", "\n>b", "\n>\n", " `a > b`"]),
    )
    markdown = tokens.join("")
    options = Options {
      ..random_options(edit rng, plain_patterns + [`{part}{text}{total}`, `**{part}** {text}`]),
      limit: rng.below(24),
      cost: parts.utf8_bytes,
    }

    quoted = outcome(() => parts.split_markdown(markdown, options))
    expect outcome(() => parts.split_markdown(markdown.replace(">", "#"), options))
      == quoted.map(all => all.map(((text, cuts)) => (text.replace(">", "#"), cuts)))
  }
}

// Returns the same words as Markdown, and as a message that's marked by ranges.
fn random_twins(edit rng: Rng) -> (Text, Message) {
  var markdown = "", message = Message {}
  for _ in 0..rng.below(25) {
    var phrase: Text = pick(edit rng, ["a", "Bc", "é", "well-known", "你好"])
    for _ in 0..rng.below(4) {
      phrase.add(pick(edit rng, [" de", ". Fg", ", hijklmnop", "!"]))
    }

    markers = pick(edit rng, [List<Text>(), [], ["**"], ["_"], ["~~", "*"], ["__", "`"], ["`"]])
    styles = markers.map(marker => Style { open: marker, close: marker })
    if markers.has("`") {
      message.add_unbreakable(phrase, styles)
    } else {
      message.add(phrase, styles)
    }

    gap = pick(edit rng, [" ", " ", ". ", "\n", "\n\n", "\r\n  "])
    message.add(gap)
    markdown.add(markers.join("") + phrase + markers.reversed().join("") + gap)
  }

  (markdown, message)
}

fn outcome(split: fn() -> List<Part> fails Problem) -> List<(Text, Size)>? {
  split().map(part => (part.text, part.cut_spans.size)) catch _ { none }
}

test "Markdown is cut just where the same message is when it's marked by ranges" (seed: u32) {
  var rng = random.new(seed)
  for _ in 0..10 {
    (markdown, message) = random_twins(edit rng)
    var options = Options { ..random_options(edit rng, plain_patterns), keeps_spaces: false }

    // The search for a cut widens in steps, and only a large part takes several.
    options.limit += pick(edit rng, [0, 0, 120])
    expect outcome(() => parts.split_markdown(markdown, options))
      == outcome(() => parts.split(message, options))
  }
}

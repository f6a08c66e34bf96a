// The rules for blank parts, on random Markdown that's full of white space. It has no sign that
// could need a backslash, so any range of it is easy to write out.

import parts { Options, Range }
import random { Rng }
import ./blanks { Layout, needless_blank }
import ./helpers { pick }
import ./markdown_checks { expect_rules }
import ./model
import ./random_markdown { random_options }
import ./reader { Page, page_of }

fn random_words(edit rng: Rng) -> Text {
  var text = " ".repeat(pick(edit rng, [0, 0, 1, 2, 9]))
  for _ in 0..rng.below(3) {
    text.add(
      "x".repeat(rng.below(pick(edit rng, [4, 30])) + 1) + pick(edit rng, ["", " ", " ", "   "])
    )
  }

  text
}

fn random_lines(edit rng: Rng) -> Text {
  var markdown = ""
  for _ in 0..rng.below(8) {
    words = random_words(edit rng)
    markdown.add(match rng.below(7) {
      0 | 1 => "```\n"
        + List.filled_by(rng.below(5) + 1, _ => random_words(edit rng) + "\n").join("")
        + "```"
      2 => "> {words}"
      3 => "` {words}`"
      4 => "[{words}](y)"
      else => words
    })

    markdown.add(pick(edit rng, ["\n", "\n", "\n\n"]))
  }

  markdown
}

// A range with the markers that it needs at its two ends.
fn written(markdown: Str, page: Page, range: Range) -> Text {
  var text = markdown[range.start..range.end] + ""
  codes = page.spans.filter(span => span.kind is :code | :block)
  if codes.first_where(span => span.range.start < range.start < span.range.end) is some(code) {
    text = code.open + text
  }

  if codes.first_where(span => span.range.start < range.end < span.range.end) is some(code) {
    text.add(
      (if code.kind == :block and not text.ends_with("\n") { "\n" } else { "" }) + code.close
    )
  }

  if page.seen.any(each => each.at == range.start and each.is_quoted) { "> " + text } else { text }
}

fn fits(markdown: Str, page: Page, range: Range, index: Int, options: Options) -> Bool {
  text = model.numbered(written(markdown, page, range), index + 1, 0, options)
  model.cost(text, options) <= options.limit
}

test "no part of random Markdown is blank if its white space had room in a neighbor" (seed: u32) {
  var rng = random.new(seed)
  for _ in 0..10 {
    markdown = random_lines(edit rng)
    options = Options {
      ..random_options(edit rng, [`{text}`, "\{part}\n\{text}"]),
      numbers_lone_part: true,
    }

    split = parts.split_markdown(markdown, options) catch :no_room(_) { continue }
    expect_rules(markdown, split, options)

    page = page_of(markdown)
    layout = Layout {
      text: markdown,
      seen: page.seen.filter(each => not each.c.is_space()).map(each => each.at),
      spans: page.spans.map(span => span.range),
    }

    expect needless_blank(
      layout,
      split,
      (range, index) => fits(markdown, page, range, index, options),
    ) is none

    // Nothing that fits is cut to make room for white space.
    for index, part in split {
      for span in part.cut_spans {
        expect span.start < part.range.start or not fits(markdown, page, span, index, options)
      }

      // Under this limit, a number of three digits leaves no room for code, so words may be cut.
      end = part.range.end
      if options.limit < 13 or markdown[end - 1] != 'x' or markdown.get(end) != 'x' { continue }
      word = Range {
        start: (markdown.bytes[..end].find_last_where(byte => byte.is_space()) else -1) + 1,
        end: end
          + (markdown.bytes[end..].find_where(byte => byte.is_space())
            else panic("a line break is last")),
      }

      // After white space, it would otherwise have begun the next part.
      number = if part.shown.start < word.start { index + 1 } else { index }
      expect word.start < part.shown.start
        or not (fits(markdown, page, word, index, options)
          and fits(markdown, page, word, number, options))
    }
  }
}

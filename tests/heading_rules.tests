// The rules for headings in NOTES.md, on random Markdown. With & in place of each heading's #, a
// message has the same costs and boundaries but no headings, and so shows where the usual cuts are.

import parts { Options, Part, Range }
import random { Rng }
import ./helpers { pick }
import ./markdown_checks { expect_rules, sides }
import ./model
import ./random_markdown { awkward_patterns, plain_patterns, random_markdown, random_options }
import ./reader { Page, page_of }

// If a list's marker is the first thing that's shown after this offset, and has text, returns where
// the marker ends.
fn list_marker_end(markdown: Str, page: Page, start: Size) -> Size? {
  first = try page.seen.first_where(each => each.at >= start and not each.c.is_space())
  (marker, rest) = markdown[first.at..].cut(' ')
  number = marker.strip_suffix(".") else marker.strip_suffix(")") else ""
  is_marker =
    marker is "-" | "*" | "+" or (not number.is_empty() and number.chars.all(c => c.is_digit()))
  begins_line = markdown[..first.at].trim_end_chars(" ").ends_with("\n")
  if not (is_marker and rest is not none and begins_line and first.kind == :text) { return none }

  // A marker is all of the text if the message's end or another heading comes next.
  end = first.at + marker.size
  next = page.seen.first_where(each => each.at >= end and not each.c.is_space())
  has_code = page.spans.any(span => end <= span.range.start < (next?.at else markdown.size))
  has_word = next is some(each) and not page.headings.any(heading => heading.start == each.at)
  if has_code or has_word { end } else { none }
}

// Returns the heading that a part ends in or after, if it has no text or code after that. A list's
// marker isn't enough.
fn last_heading(markdown: Str, page: Page, part: Part) -> Range? {
  heading = try page.headings.last_where(each => each.start < part.range.end)
  text_start = list_marker_end(markdown, page, heading.end) else heading.end
  has_text = page.seen.any(each => text_start <= each.at < part.range.end and not each.c.is_space())
  has_code = page.spans.any(span => {
    span.kind is :code | :block
      and heading.end <= span.range.start
      and span.range.end <= part.range.end
  })

  if has_text or has_code or heading.end <= part.shown.start { none } else { heading }
}

fn begins_with_heading(page: Page, part: Part) -> Bool {
  page.headings.any(heading => heading.start == part.shown.start)
}

fn with_headings(edit rng: Rng) -> Text {
  random_markdown(edit rng)
    + pick(edit rng, ["\n# ", "\n\n## a\n", "\n# a\n7. "])
    + random_markdown(edit rng)
}

fn without_headings(markdown: Str) -> Text {
  var out = "", at: Size = 0
  for heading in page_of(markdown).headings {
    end = markdown.bytes.skip(heading.start, "#")
    out.add(markdown[at..heading.start] + "&".repeat(end - heading.start))
    at = end
  }

  out + markdown[at..]
}

test "no message is refused for a heading's sake" (seed: u32) {
  var rng = random.new(seed)
  for _ in 0..10 {
    markdown = with_headings(edit rng)
    options = random_options(edit rng, plain_patterns + awkward_patterns)
    _ = parts.split_markdown(without_headings(markdown), options) catch _ { continue }
    expect_rules(markdown, parts.split_markdown(markdown, options), options)
  }
}

test "a cut is only moved if it ended its part with a heading, and then it doesn't" (seed: u32) {
  var rng = random.new(seed)
  for _ in 0..10 {
    markdown = with_headings(edit rng)

    // The room doesn't depend on the count, so the parts before a moved cut are the same.
    options = random_options(edit rng, [`{text}`, `{text} (more)`])
    usual = parts.split_markdown(without_headings(markdown), options) catch _ { continue }
    split = parts.split_markdown(markdown, options)
    page = page_of(markdown)
    for index, part in split {
      if part.range == usual[index].range { continue }

      // A part may also take white space from the next, if that has no room beside its heading.
      gained = Range { start: usual[index].range.end, end: part.range.end }
      takes_space = gained.start < gained.end
        and not page.seen.any(
          each => gained.start <= each.at < gained.end and not each.c.is_space()
        )
      moved = if takes_space and last_heading(markdown, page, usual[index]) is none {
        index + 1
      } else {
        index
      }

      heading = last_heading(markdown, page, usual[moved])
      expect heading is not none and last_heading(markdown, page, split[moved]) != heading
      break
    }
  }
}

// What may follow a heading, and the least of it that has to be sent beside the heading. If it
// begins with spans, each has the least that's sent if it's too long for a part, outer ones first.
data Body { markdown: Text, least: Text, spans: List<(Text, Text)> = [] }

const bodies: List<Body> = [
  Body { markdown: "a", least: "a" },
  Body { markdown: "High water. It is at noon", least: "High" },
  Body { markdown: "Well-established\nwords", least: "Well-established" },
  Body { markdown: "你好你好", least: "你" },
  Body { markdown: "**bold words** here", least: "**bold**" },
  Body { markdown: "- one\n- two", least: "- one" },
  Body { markdown: "1. Come in\n2. Tie up", least: "1. Come" },
  Body { markdown: "  12)  **Come in**", least: "  12)  **Come**" },
  Body { markdown: "* \n  one two", least: "* \n  one" },
  Body { markdown: "+ [a tide](b)", least: "+ [a tide](b)", spans: [("[a tide](b)", "+ [a")] },
  Body { markdown: "1.5 meters", least: "1.5" },
  Body { markdown: "> \n> so it goes", least: "> \n> so" },
  Body { markdown: "[a tide](b) c", least: "[a tide](b)", spans: [("[a tide](b)", "[a")] },
  Body {
    markdown: "_`a very long command`_",
    least: "_`a very long command`_",
    spans: [("_`a very long command`_", "_`a`_")],
  },
  Body {
    markdown: "```\na bc def\nghi jkl mno\n```",
    least: "```\na bc def\nghi jkl mno\n```",
    spans: [
      ("```\na bc def\nghi jkl mno\n```", "```\na bc def\n```"),
      ("```\na bc def\n```", "```\na\n```"),
    ],
  },
]

// A row of headings, up to the start of its body.
data Section { headings: Range, body: Body }

fn random_sections(edit rng: Rng) -> (Text, List<Section>) {
  var markdown = "", sections = List<Section>()
  for _ in 0..rng.below(12) {
    start = markdown.size
    for _ in 0..pick(edit rng, [0, 1, 1, 1, 2]) {
      markdown.add(pick(edit rng, ["# A", "## Sea", "# Ebb. Flow", "### Tides and winds"]))
      markdown.add(pick(edit rng, ["\n", "\n\n", "\r\n"]))
    }

    body = pick(edit rng, bodies)
    sections.push(Section { headings: Range { start, end: markdown.size }, body })
    markdown.add(body.markdown + pick(edit rng, ["\n", "\n\n"]))
  }

  (markdown, sections)
}

// Whether this fits as a part, with the line breaks that keep the numbering off a fence.
fn fits(text: Str, part: Int, total: Int, options: Options) -> Bool {
  (before, after) = sides(part, total, options)
  lead = if text.starts_with("```") and before.ends_with(" ") { "\n" } else { "" }
  trail = if text.ends_with("```") and after.starts_with(" ") { "\n" } else { "" }
  model.cost(before + lead + text + trail + after, options) <= options.limit
}

fn could_keep(headings: Str, body: Body, part: Int, total: Int, options: Options) -> Bool {
  var least = body.least
  for (span, start) in body.spans {
    if not fits(span, part, total, options) { least = start }
  }

  fits(headings + least, part, total, options)
}

fn even_options(edit rng: Rng, patterns: [Text]) -> Options {
  Options {
    ..random_options(edit rng, patterns),
    limit: 20 + rng.below(50),
    cost: parts.utf8_bytes,
  }
}

test "no part ends with a heading that could have gone with its text" (seed: u32) {
  var rng = random.new(seed)
  for _ in 0..10 {
    (markdown, sections) = random_sections(edit rng)
    options = even_options(edit rng, plain_patterns)
    split = parts.split_markdown(markdown, options)
    page = page_of(markdown)
    for index, part in split {
      heading = last_heading(markdown, page, part) else continue
      Section { headings, body } = sections.last_where(each => each.headings.start <= heading.start)
        else panic("each heading is in a section")

      // They could have moved on to the next part, unless they begin this one.
      start = max(headings.start, part.shown.start)
      number = if start > part.shown.start { index + 2 } else { index + 1 }

      // Keeping them may take another part, and so lengthen the total.
      row = markdown[start..headings.end]
      totals = [split.size, split.size + 1]
      expect not totals.all(total => could_keep(row, body, number, total, options))
    }
  }
}

test "a heading begins its line, unless its part is full and can't end earlier" (seed: u32) {
  var rng = random.new(seed)
  for _ in 0..10 {
    (markdown, _) = random_sections(edit rng)
    options = even_options(edit rng, [`{part}/{total} {text}`])
    split = parts.split_markdown(markdown, options)
    page = page_of(markdown)
    for index, part in split {
      (before, _) = sides(index + 1, split.size, options)
      if before.is_empty() or not begins_with_heading(page, part) { continue }
      if part.text.starts_with(before + "\n#") { continue }
      expect part.text.starts_with(before + "#") and part.text.size == options.limit

      // It has no word to give up, outside a span, after its headings' first word of text.
      shown = page.seen.filter(each => {
        part.shown.start <= each.at < part.shown.end
          and each.kind == :text
          and not page.headings.any(heading => heading.start <= each.at < heading.end)
      })

      text = shown.map(each => "{each.c}").join("")
      heading = page.headings.last_where(each => each.start < part.range.end)
        else panic("it begins with one")
      markers = if list_marker_end(markdown, page, heading.end) is none { 0 } else { 1 }
      expect text.words().count() <= 1 + markers or split.size == 1
    }
  }
}

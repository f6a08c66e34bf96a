// Splits a long message into numbered parts that each fit a limit. A style that crosses a cut is
// closed before it and reopened after it.

pub module

import ./src/boundaries
import ./src/cuts { Cutter }
import ./src/markdown/cutting { MarkdownCutter }
import ./src/markdown/places
import ./src/markdown/reading { read_markdown }
import ./src/meaning
import ./src/message
import ./src/numbering { Numbering }
import ./src/options
import ./src/plan
import ./src/problem

pub type Message = message.Message
pub type Range = message.Range
pub type Style = message.Style
pub type Styled = message.Styled
pub type Options = options.Options
pub type Percent = options.Percent
pub type Problem = problem.Problem

pub data Part {
  // What to send.
  text: Text,
  // The bytes of the message's text that this part carries.
  range: Range,
  // The same, without the white space that was dropped from its two ends.
  shown: Range,
  // The unbreakable spans that were too long for a part, and are cut at this one's end. Outer ones
  // come first.
  cut_spans: List<Range>,
}

// Returns the parts in order. An empty message has none.
pub fn split(original: Message, settings: Options) -> List<Part> fails Problem {
  // No part costs more than the limit.
  claim if succeeds {
    every part in result { settings.exact_cost(part.text) <= settings.limit }
  }

  // The ranges cover the text exactly once, in order.
  claim if succeeds {
    (result.last()?.range.end else 0) == original.text.size and every i, part in result {
      part.range.start == (if i == 0 { 0 } else { result[i - 1].range.end })
        and part.range.start < part.range.end
    }
  }

  // A part shows all of its range but the white space at its two ends.
  claim if succeeds {
    every part in result {
      meaning.is_trimmed(original, settings, part.range, part.shown)
    }
  }

  // A part's text is what it shows, with its styles, its own number and the true total. A lone part
  // only has those numbers on request.
  claim if succeeds {
    every i, part in result {
      part.text
        == if result.size == 1 and not settings.numbers_lone_part {
          meaning.styled_text(original, part.shown.start, part.shown.end)
        } else {
          meaning.numbered_part(
            original,
            settings,
            part.shown.start,
            part.shown.end,
            i + 1,
            result.size,
          )
        }
    }
  }

  // A message that could be sent as it is isn't split.
  claim if succeeds and result.size > 1 and not settings.numbers_lone_part {
    not meaning.fits_whole(original, settings, settings.limit)
  }

  // A part reports exactly the unbreakable spans that are cut at its end.
  claim if succeeds {
    every part in result {
      every span: Range {
        part.cut_spans.has(span)
          == (original.unbreakable.has(span) and span.start < part.range.end < span.end)
      }
    }
  }

  // A span is only cut if the part that it begins in would be over the limit with that span alone.
  claim if succeeds {
    every i, part in result {
      every span in part.cut_spans {
        if part.range.start <= span.start {
          meaning.part_cost(original, settings, span.start, span.end, i + 1, result.size)
            > settings.limit
        }
      }
    }
  }

  // A span is never cut to make room for other text. Only white space shares a part with its start.
  claim if succeeds {
    every part in result {
      every span in part.cut_spans {
        meaning.cuts_for_no_text(original.text, span, part.shown.start, part.range.end)
      }
    }
  }

  // A message is only refused for a reason that's true of it.
  claim if fails reason { meaning.is_justified(reason, original, settings) }

  // Malformed input is always refused.
  claim if succeeds {
    meaning.is_good_pattern(settings.numbering)
      and meaning.has_good_ranges(original)
      and not meaning.has_tangles(original.unbreakable)
  }

  // The search for the total can't go round forever.
  claim terminates

  pattern = Numbering.parse(settings)
  cutter = Cutter(original, settings, boundaries.find(original.text))
  settled = plan.settle(cutter, pattern)
  proof plan.settled_ranges(settled, cutter, pattern)
  var parts = List<Part>()
  for index, piece in settled.pieces {
    invariant parts.size == index
    invariant every i, part in parts {
      part.range == settled.pieces[i].range
        and part.shown == settled.pieces[i].shown
        and part.cut_spans == settled.pieces[i].cut_spans
        and part.text == meaning.filled(
          settled.numbering.as_tokens(),
          meaning.styled_text(original, part.shown.start, part.shown.end),
          i + 1,
          settled.pieces.size,
        )
    }

    text = settled.numbering.write(cutter.markup.write(piece.shown), index + 1, settled.pieces.size)
    parts.push(Part { text, range: piece.range, shown: piece.shown, cut_spans: piece.cut_spans })
  }

  parts
}

// The same for a message that's written in Markdown. All offsets are bytes of the Markdown.
pub fn split_markdown(markdown: Str, settings: Options) -> List<Part> fails Problem {
  // No part costs more than the limit.
  claim if succeeds {
    every part in result { settings.exact_cost(part.text) <= settings.limit }
  }

  // The ranges cover the Markdown exactly once, in order.
  claim if succeeds {
    (result.last()?.range.end else 0) == markdown.size and every i, part in result {
      part.range.start == (if i == 0 { 0 } else { result[i - 1].range.end })
        and part.range.start < part.range.end
    }
  }

  // Only white space is left out of what a part shows.
  claim if succeeds {
    every part in result {
      meaning.lacks_only_spaces(markdown, settings, part.range, part.shown)
    }
  }

  // A part has its own number and the true total, unless it's alone.
  claim if succeeds and (result.size > 1 or settings.numbers_lone_part) {
    every i, part in result { meaning.is_numbered(part.text, settings, i + 1, result.size) }
  }

  // A part reports exactly the unbreakable spans that are cut at its end.
  claim if succeeds {
    every part in result {
      every span: Range {
        part.cut_spans.has(span)
          == (read_markdown(markdown).spans.has(span) and span.start < part.range.end < span.end)
      }
    }
  }

  claim if succeeds { meaning.is_good_pattern(settings.numbering) }
  claim terminates

  pattern = Numbering.parse(settings)
  source = read_markdown(markdown)
  original = Message { text: markdown, unbreakable: source.spans }
  found = places.find(source)
  base = Cutter(original, settings, found.map(place => place else :char))
  settled = plan.settle(MarkdownCutter(base, source, found, pattern), pattern)
  var parts = List<Part>()
  for index, piece in settled.pieces {
    invariant parts.size == index
    invariant every i, part in parts {
      part.range == settled.pieces[i].range
        and part.shown == settled.pieces[i].shown
        and part.cut_spans == settled.pieces[i].cut_spans
        and part.text == meaning.filled(
          settled.numbering.as_tokens(),
          settled.pieces[i].body.text,
          i + 1,
          settled.pieces.size,
        )
        and settings.exact_cost(part.text) <= settings.limit
    }

    text = settled.numbering.write(piece.body.text, index + 1, settled.pieces.size)
    parts.push(Part { text, range: piece.range, shown: piece.shown, cut_spans: piece.cut_spans })
  }

  parts
}

// The cost for a limit in UTF-8 bytes.
pub fn utf8_bytes(c: Char) -> u32 { u32(c.utf8_size()) }

// The cost for a limit in UTF-16 code units, which is how JavaScript and Java measure a string.
pub fn utf16_units(c: Char) -> u32 {
  if Int(c) > 0xffff { 2 } else { 1 }
}

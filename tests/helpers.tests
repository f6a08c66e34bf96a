// Small helpers that several files of tests share.

import parts { Options, Part, Range }
import random { Rng }

pub fn pick<T: Copy>(edit rng: Rng, items: [T]) -> T { items[rng.below(items.size)] }

pub fn range(start: Size, end: Size) -> Range { Range { start, end } }

pub fn texts(all: [Part]) -> List<Text> { all.map(part => part.text) }

pub fn reports_nothing(all: [Part]) -> Bool { all.all(part => part.cut_spans.is_empty()) }

// Joins the parts with bars, and gives each a ! for every span that it reports.
pub fn barred(all: [Part]) -> Text {
  all.map(part => part.text + "!".repeat(part.cut_spans.size)).join("|")
}

// Splits Markdown with the default options.
pub fn split(markdown: Str, limit: Size) -> List<Part> {
  parts.split_markdown(markdown, Options { limit })
}

// Splits Markdown without numbering, and shows it as `barred` does.
pub fn cut(markdown: Str, limit: Size, keeps_spaces: Bool = false) -> Text {
  barred(parts.split_markdown(markdown, Options { limit, numbering: `{text}`, keeps_spaces }))
}

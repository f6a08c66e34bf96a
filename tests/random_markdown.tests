// Draws random Markdown, and options to split it with.

import parts { Options }
import random { Rng }
import ./costs { lumpy_uneven_digits }
import ./helpers { pick }

// A message has words, and draws on two of these.
const vocabularies: List<List<Text>> = [
  ["*", "*", "**", " *", "* ", " **", "** ", "***"],
  ["_", " _", "_ ", "__", " ~~", "~~ ", "~", " *", "* "],
  [" **_", "_** ", " ~~*", "*~~ ", " __a ", " b__ "],
  ["`", "`", "``", " ```", "` "],
  ["\n```\n", "\n```\n", "\n```py\n", "\n ````\r\n", "\n     ```\n", "```", "\n", "\n  ", "``` "],
  ["\n> ", "\n> ", "> ", ">", "\n", "\n\n", "\r\n", "\t", "\u{a0}"],
  ["[", "](", ")", "[a *b*](c_d)", "http://", " https://e_f", "(", "]", "."],
  [" http://g", "http://", "(", "_(", ")", ")", ".", "。", "，", "（", "）", "*"],
  ["\\", "\\", "\\*", "\\`", "*", "_"],
]

pub const words: List<Text> = ["a", "bc", "Def", "é", "你", "7", " ", " ", " ", ". "]

// One message in three has these as well.
const heading_signs: List<Text> = ["\n# ", "\n# ", "\n\n## ", "\n", "\n\n", "#", " # "]

// These have no markup, and don't touch the text.
pub const plain_patterns: List<Text> = [
  `{text}`,
  `{text} ({part}/{total})`,
  `{part}/{total} {text}`,
  "\{part}\n\{text}\n\{total}",
]

pub const awkward_patterns: List<Text> = [
  `{part}{text}{total}`,
  `{text}({part})`,
  `**{part}** {text} _{total}_`,
  `*{text}*`,
  `> {text}`,
  "`\{part}` [\{text}",
]

pub fn random_markdown(edit rng: Rng) -> Text {
  var tokens = words + pick(edit rng, vocabularies) + pick(edit rng, vocabularies)
  if rng.below(3) == 0 { tokens.extend(heading_signs) }
  var markdown = ""
  for _ in 0..rng.below(50) { markdown.add(pick(edit rng, tokens)) }
  markdown
}

pub fn random_options(edit rng: Rng, patterns: [Text]) -> Options {
  var options = Options {
    limit: rng.below(pick(edit rng, [12, 24, 60])) + 10,
    numbering: pick(edit rng, patterns),
    numbers_lone_part: rng.below(2) == 0,
    min_fill: pick(edit rng, [0, 50, 50, 100]),
    keeps_spaces: rng.below(4) == 0,
  }

  match rng.below(4) {
    0 => options.cost = parts.utf8_bytes
    1 => options.cost = lumpy_uneven_digits
    else => {}
  }

  options
}

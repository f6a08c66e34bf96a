// How Markdown is split, by example.

import parts { Options }
import ./costs { font_with_wide_w }
import ./helpers { cut, range, reports_nothing, split, texts }

test "a style is closed and reopened, and its opener goes with the text after it" {
  all = split("Gale warning. **All boats stay in until noon.** Call us.", 32)
  expect texts(all)
    == ["Gale warning. (1/3)", "**All boats stay in** (2/3)", "**until noon.** Call us. (3/3)"]
  expect all.map(part => part.range) == [range(0, 14), range(14, 34), range(34, 56)]
  expect reports_nothing(all)
}

test "a limit in UTF-16 units counts an emoji twice, and ranges are still bytes" {
  options = Options { limit: 20, cost: parts.utf16_units }
  all = parts.split_markdown("Gale 🌊 **stay in 🚢 until noon** ok", options)
  expect texts(all) == ["Gale 🌊 (1/4)", "**stay in 🚢** (2/4)", "**until noon** (3/4)", "ok (4/4)"]
  expect all.map(part => part.range) == [range(0, 10), range(10, 25), range(25, 38), range(38, 40)]
  expect reports_nothing(all)
}

test "styles are reopened in their order" {
  expect texts(split("~~old **very old news** here~~", 22))
    == ["~~old **very**~~ (1/3)", "~~**old news**~~ (2/3)", "~~here~~ (3/3)"]
}

const program = "Run:\n```py\nif x:\n    go(1)\n    go(2)\n```\nDone."

test "a block that just fits alone is whole" {
  all = split(program, 42)
  expect texts(all)
    == ["Run: (1/3)", "```py\nif x:\n    go(1)\n    go(2)\n```\n (2/3)", "Done. (3/3)"]
  expect reports_nothing(all)
}

test "a block that doesn't is cut between its lines, and reported" {
  all = split(program, 41)
  expect texts(all)
    == ["Run: (1/3)", "```py\nif x:\n    go(1)\n```\n (2/3)", "```py\n    go(2)\n```\nDone. (3/3)"]
  expect all.map(part => part.range) == [range(0, 5), range(5, 27), range(27, 46)]
  expect all.map(part => part.cut_spans) == [[], [range(5, 40)], []]
}

test "a line's indentation goes before the first piece of a word that's too long" {
  all = split("```\ncurl \\\n  https://example.com/tides/north-pier/2027/january\n```", 50)
  expect texts(all) == [
    "```\ncurl \\\n```\n (1/3)",
    "```\n  https://example.com/tides/north-\n```\n (2/3)",
    "```\npier/2027/january\n```\n (3/3)",
  ]
  expect all.map(part => part.range) == [range(0, 11), range(11, 45), range(45, 66)]
  expect all.map(part => part.cut_spans) == [[range(0, 66)], [range(0, 66), range(11, 62)], []]
}

test "a block's blank first line goes with the next one" {
  options = Options { limit: 32, min_fill: each(50, 0) }
  expect texts(parts.split_markdown("```python\n\nimport os\nimport re\nprint(1)\n```", options))
    == [
      "```python\n\nimport os\n```\n (1/3)",
      "```python\nimport re\n```\n (2/3)",
      "```python\nprint(1)\n```\n (3/3)",
    ]
}

test "a block that's never closed is ordinary text, so no fence is added" {
  all = split("```sh\ntide north\nwind east\nswell west", 30)
  expect texts(all) == ["```sh\ntide north (1/2)", "wind east\nswell west (2/2)"]
  expect reports_nothing(all)
}

test "a table is cut between its rows, and its header isn't repeated" {
  all = split("| Pier | Tide |\n|-|-|\n| North | 12:10 |\n| South | 12:25 |", 42)
  expect texts(all)
    == ["| Pier | Tide |\n|-|-| (1/2)", "| North | 12:10 |\n| South | 12:25 | (2/2)"]
  expect reports_nothing(all)
}

test "a quote gets its marker again, on a line of its own after the numbering" {
  options = Options { limit: 20, numbering: `{part}/{total} {text}` }
  expect texts(parts.split_markdown("> one two three four five six", options))
    == ["1/2 \n> one two three", "2/2 \n> four five six"]
}

test "a link is whole, and signs that aren't markup are left alone" {
  expect texts(split("See [the tide table](https://t.io/a_b_c) and 2 * 3 in snake_case.", 42))
    == ["See (1/3)", "[the tide table](https://t.io/a_b_c) (2/3)", "and 2 * 3 in snake_case. (3/3)"]
}

test "a bare address ends at Chinese punctuation, so the style after it is kept" {
  all = split(
    "详情请见 https://t.io/a。港口关闭，**所有船只今天全部留港，中午之前不得出港，渡轮停航，请耐心等待通知**。",
    40,
  )
  expect texts(all) == [
    "详情请见 https://t.io/a。 (1/3)",
    "港口关闭，**所有船只今天全部留港，中午之前不得出港，渡轮停航，** (2/3)",
    "**请耐心等待通知**。 (3/3)",
  ]
  expect reports_nothing(all)
}

test "a bare address has the ) that closes its own (, so a cut before that is reported" {
  all = split("Look at https://en.wikipedia.org/wiki/Tide_(disambiguation) now", 56)
  expect texts(all)
    == ["Look at (1/3)", "https://en.wikipedia.org/wiki/ (2/3)", "Tide_(disambiguation) now (3/3)"]
  expect all.map(part => part.cut_spans) == [[], [range(8, 59)], []]
}

test "inline code that's too long is cut, and keeps its spaces" {
  all = split("`alpha beta gamma`", 17)
  expect texts(all) == ["`alpha ` (1/3)", "`beta ` (2/3)", "`gamma` (3/3)"]
  expect all.map(part => part.cut_spans) == [[range(0, 18)], [range(0, 18)], []]
}

test "a cut doesn't make a quote of ordinary text" {
  expect texts(split("aaaa bbbb > cccc", 15)) == ["aaaa bbbb (1/2)", `\> cccc (2/2)`]
  expect texts(split("aaaa bbbb > cccc", 16)) == ["aaaa bbbb > cccc"]
}

test "a cut doesn't make a heading of ordinary text" {
  expect texts(split("To hear the tides, press the # key on your phone.", 34))
    == ["To hear the tides, press the (1/2)", `\# key on your phone. (2/2)`]
}

test "the README's example" {
  reply =
    "Gale warning. **All boats stay in until noon.** Run:\n```sh\ntide --pier north\nwind\n```"
  expect texts(split(reply, 34)) == [
    "Gale warning. **All boats** (1/4)",
    "**stay in until noon.** Run: (2/4)",
    "```sh\ntide --pier north\n```\n (3/4)",
    "```sh\nwind\n```\n (4/4)",
  ]
}

test "a message that fits is unchanged, but for white space that makes no difference" {
  expect cut("\n **a** > `b`\n> \n", 14) == "**a** > `b`\n> "
  expect cut("   > a\n", 4) == " > a"
  expect cut("   # a\n", 4) == " # a"
  expect cut("```\na\n```\t\n", 10) == "```\na\n```\t"
  expect cut(" \t```\na\n```", 10) == "\t```\na\n```"
  numbered = Options { limit: 15, numbers_lone_part: true }
  expect texts(parts.split_markdown("  > a", numbered)) == [" > a (1/1)"]
}

test "markers stay with their text, so no pair is left empty" {
  expect cut("ab**cd**ef", 6) == "ab|**cd**|ef"
  expect cut("***abc***", 7) == "***a***|***b***|***c***"
  expect cut("a `bc`", 3) == "a|`b`!|`c`"
}

test "markers hide no boundary" {
  expect cut("**One two.** Three four five", 24) == "**One two.**|Three four five"
  expect cut("> One two\n> \n> a\n> b c d e", 22) == "> One two\n> |> a\n> b c d e"
}

test "white space that's kept goes outside a style's markers" {
  expect cut("**one two**", 8, keeps_spaces: true) == "**one** |**two**"
  expect cut("**one two**", 7, keeps_spaces: true) == "**one**| |**two**"
}

test "white space in a link, inline code or a quote goes in a neighbor if it can" {
  expect cut("**[aaaa bbbbbbb](c)**", 9) == "**[aaaa**!| **bbbb**!|**bbb](**!|**c)**"
  expect cut("`aaaa bbbbb`", 6) == "`aaaa`!|` bbb`!|`bb`"
  expect cut(">  **_bbbbb_**", 12) == ">  **_bbb_**|> **_bb_**"
  expect cut("aaaaaa\n> \n> b c d", 6) == "aaaaaa|> \n> b|> c d"
}

test "a block's blank line only gets a part if it fits beside neither neighbor" {
  expect cut("```\naaaa\n\nbbbb\n```", 12) == "```\naaaa\n```!|```\n\n```!|```\nbbbb\n```"
  expect cut("```\naaaa\n\nbbbbb\n```", 12) == "```\naaaa\n```!|```\n\nbbb\n```!!|```\nbb\n```"
  expect cut("```\na\n  bbbb c\n```", 12) == "```\na\n  \n```!!|```\nbbbb\n```!!|```\n c\n```"
}

test "indented JSON has no blank part at a large limit" {
  all = split("```json\n[\n    \"{"x".repeat(2500)}\"\n]\n```", 2000)
  expect all.size == 3 and all[1].text.starts_with("```json\n    \"xxx")
}

test "a span is kept whole if it fits with the markers around it" {
  expect cut("a **[b c](d)** e", 12) == "a|**[b c](d)**|e"
  expect cut("a **[b c](d)** e", 11) == "a|**[b** !|**c](d)** e"
  expect cut("ab\\*c", 3) == "ab|\\*c"
}

test "a line of code is only cut if it doesn't fit between its fences" {
  expect cut("```\na\nbb cc\nd\n```", 13) == "```\na\n```!|```\nbb cc\n```!|```\nd\n```"
  expect cut("```\na\nbb cc\nd\n```", 12) == "```\na\n```!|```\nbb \n```!!|```\ncc\nd\n```"
  expect cut("```\nab\n```", 9) == "```\na\n```!!|```\nb\n```"
}

test "a block that fits isn't refused because its opening fence is wider than its closing one" {
  expect cut("x\n      ```\nab\n```", 16) == "x|      ```\nab\n```"
}

test "a part ends earlier if its backslashes don't fit, or can't be added" {
  expect cut("**one two * three**", 13) == "**one two**|**\\* three**"
  expect cut("aaaa # bb", 4) == "aaaa|#|bb"
  expect cut("__a http://b_ c__", 15) == "__a__|__http://b_ c__"
}

test "code is cut away from its own backticks if it can be" {
  expect cut("``ab `c` de``", 9) == "``ab``!|`` `c` ``!|``de``"
  expect cut("```\naa bb ```\n```", 14) == "```\naa \n```!!|```\nbb ```\n```"
}

test "if not, a backtick is kept off the marker, and no run is left to close the code" {
  expect cut("``a`b`c``", 7) == "``a`b``!|`` `c``"
  expect cut("`aa```b`", 7) == "`a`!|`a```b`"
  expect cut("```\na``````\n```", 11) == "```\na``\n```!!|```\n``\n```!!|```\n``\n```"
}

test "a part that's forced to end early doesn't cut a span that fits, however long" {
  line = "```" + " ".repeat(200) + "a"
  expect cut("```\n{line}\nb\n```", 212) == "```\n{line}\n```!|```\nb\n```"
}

test "a refusal names the character that has no room for its markers" {
  expect cut("é **b**", 4) fails :no_room(5)
  expect cut("```py\nb\n```", 10) fails :no_room(6)
}

test "an empty message has no parts, a blank one has an empty part, and a bad pattern is refused" {
  expect split("", 0).is_empty()
  expect texts(split(" \n ", 0)) == [""]
  expect parts.split_markdown(" ", Options { limit: 5, numbers_lone_part: true }) fails :no_room(1)
  expect parts.split_markdown("a", Options {
    limit: 9,
    numbering: `{part}`,
  }) fails :pattern_lacks_text
}

test "numbering whose fence would take in the text is refused" {
  options = Options { limit: 99, numbering: "```\n\{text}\n```", numbers_lone_part: true }
  expect parts.split_markdown("a ".repeat(30), options) fails :no_room(0)
}

test "a minimum fill of 100 may save a span from a longer total" {
  markdown =
    "All boats stay in until noon, and no ferry sails.\n\n".repeat(9) + "`{"x".repeat(72)}`"
  expect not reports_nothing(split(markdown, 80))
  expect reports_nothing(parts.split_markdown(markdown, Options { limit: 80, min_fill: 100 }))
}

fn font_with_free_markers(c: Char) -> u32 {
  if c is '`' | '*' { 0 } else { font_with_wide_w(c) }
}

// Room for "10" makes 11 parts, and room for "11" makes 10, as in totals.tests.
fn with_uneven_digits(markdown: Str) -> List<Text> {
  texts(parts.split_markdown(markdown, Options {
    limit: 40,
    cost: font_with_free_markers,
    numbering: `{part}/{total} {text}`,
  }))
}

test "a span or a word that fits with the true total is kept whole, by a cut that's added" {
  first = each("`xxxxxxx`", "xxxxxxx")
  all = with_uneven_digits(first + " yyyyy".repeat(8) + " **yy yy**")
  expect all[0] == "1/11 {first}"
  expect all[8..] == ["9/11 yyyyy", "10/11 **yy**", "11/11 **yy**"]
}

test "a span that no total suits is named by its bytes" {
  expect with_uneven_digits("**`WW`**" + " `yyyy`".repeat(9)) fails :no_total(range(2, 6))
}

// How a heading is kept with what follows it, by example.

import parts { Options }
import ./costs { lumpy_uneven_digits, narrow_font }
import ./helpers { cut, range, reports_nothing, split, texts }

const harbor = "The harbor is shut today.\n\n## Tides\n\nHigh water is at noon."

test "a heading moves on to the part that has its text" {
  all = split(harbor, 42)
  expect texts(all)
    == ["The harbor is shut today. (1/2)", "## Tides\n\nHigh water is at noon. (2/2)"]
  expect all.map(part => part.range) == [range(0, 27), range(27, 59)]
}

// The numbering is in the way of a heading.
fn after_numbers(markdown: Str, limit: Size) -> List<Text> {
  texts(parts.split_markdown(markdown, Options { limit, numbering: `{part}/{total} {text}` }))
}

test "a line break goes between the numbering and a heading" {
  expect after_numbers(harbor, 40)
    == ["1/2 The harbor is shut today.", "2/2 \n## Tides\n\nHigh water is at noon."]
}

test "that line break is LF, though the message has CR LF" {
  markdown = "Shut today.\r\n\r\n## Steps\r\n\r\n1) Come in slowly against the tide."
  all = parts.split_markdown(markdown, Options { limit: 36, numbering: `{part}/{total} {text}` })
  expect texts(all)
    == ["1/3 Shut today.", "2/3 \n## Steps\r\n\r\n1) Come in slowly", "3/3 against the tide."]
  expect reports_nothing(all)
}

test "headings in a row move together" {
  expect texts(
    split("The harbor is shut today.\n\n# Sea\n\n## Tides\n\nHigh water is at noon.", 48)
  ) == ["The harbor is shut today. (1/2)", "# Sea\n\n## Tides\n\nHigh water is at noon. (2/2)"]
}

test "a part that begins with a heading goes on past it" {
  expect texts(split("## Tides and winds\n\nHigh water is at noon.", 36))
    == ["## Tides and winds\n\nHigh water (1/2)", "is at noon. (2/2)"]
}

test "a block that's too long for a part begins beside its heading" {
  all = split("## Run\n```sh\ntide north\nwind east\nswell west\n```", 40)
  expect texts(all)
    == ["## Run\n```sh\ntide north\n```\n (1/2)", "```sh\nwind east\nswell west\n```\n (2/2)"]
  expect all.map(part => part.range) == [range(0, 24), range(24, 48)]
  expect all.map(part => part.cut_spans) == [[range(7, 48)], []]
}

test "a heading stays behind before an address that's too long for any part" {
  address = "https://example.com/tides/north-pier/2027/january/high-water"
  all = split("The harbor is shut.\n\n## Link\n\n{address}", 42)
  expect texts(all) == [
    "The harbor is shut.\n\n## Link (1/3)",
    "https://example.com/tides/north- (2/3)",
    "pier/2027/january/high-water (3/3)",
  ]
  expect all.map(part => part.cut_spans) == [[], [range(30, 90)], []]
}

test "a heading that fills its part stays there" {
  expect texts(split("## Tides and winds\n\nHigh water.", 24))
    == ["## Tides and winds (1/2)", "High water. (2/2)"]
}

test "a # without a space makes no heading" {
  expect texts(split("The harbor is shut today.\n\n#harbor\n\nHigh water is at noon.", 42))
    == ["The harbor is shut today.\n\n#harbor (1/2)", "High water is at noon. (2/2)"]
}

test "a list's number isn't enough to keep a heading with" {
  expect texts(
    split("## How to moor a boat\n\n1. Come in slowly against the tide.\n2. Tie up.", 42)
  ) == ["## How to moor a boat\n\n1. Come in (1/2)", "slowly against the tide.\n2. Tie up. (2/2)"]
}

test "a part ends at the best of the other places, before the heading or after it" {
  expect cut("aaaa bbbb\n\n# c\n\ndd ee ff", 18) == "aaaa bbbb|# c\n\ndd ee ff"
  expect cut("aaaa\n\n# bbb c\n\ndd ee ff", 18) == "aaaa\n\n# bbb c\n\ndd|ee ff"
  expect cut("aaaa bbbb\n\nc\n# d\n\neeee", 18) == "aaaa bbbb|c\n# d\n\neeee"
  expect cut("a\n\n# bb cc dd\ne", 12) == "a|# bb cc dd\ne"
}

test "a heading is kept with a list, a quote or code" {
  expect cut("aaaa\n# b\n- c d", 9) == "aaaa|# b\n- c d"
  expect cut("aaaaaaa\n# b\n> \n> c", 15) == "aaaaaaa|# b\n> \n> c"
  expect cut("aaaa\n# b\n```\nc\n```", 13) == "aaaa|# b\n```\nc\n```"
  expect cut("aaaa\n# b\n` ` cccccc", 9) == "aaaa|# b\n` `|cccccc"
  expect cut("aaaa\n# b\n**c d**", 9) == "aaaa|# b\n**c**|**d**"
  expect cut("aaaa\r\n# b\r\nc d", 9, keeps_spaces: true) == "aaaa\r\n|# b\r\nc d"
}

test "no word or span is cut to keep a heading, so it stays where it was" {
  expect cut("a\n# b\ncccccc", 9) == "a\n# b|cccccc"
  expect cut("a\n# b\ncccccccccc", 9) == "a\n# b|ccccccccc|c"
  expect cut("a\n# b\n[c d](e)", 9) == "a\n# b|[c d](e)"
  expect cut("a\n# b\n```\nc\nd\ne\n```", 14) == "a\n# b|```\nc\nd\ne\n```"
}

test "a heading moves on with a list's marker and its word, or else stays where it was" {
  expect cut("a\n# b\n- cccc", 10) == "a|# b\n- cccc"
  expect cut("a\n# b\n- ccccc", 10) == "a\n# b|- ccccc"
  expect cut("a\n# b\n- [c d e f](g)", 10) == "a|# b\n- [c d!| e f](g)"
}

test "a span that's too long begins a new part, along with its heading" {
  expect cut("a\n# b\n```\nc\nd\ne\nf\ng\n```", 15) == "a|# b\n```\nc\nd\n```!|```\ne\nf\ng\n```"
  expect cut("a\n# b\n> **[c d e f](g)**", 15) == "a|# b\n> **[c d** !|> **e f](g)**"
}

test "a long block's first line is only cut beside a heading if it's too long as well" {
  expect cut("a\n# b\n```\ncc dd\ne\n```", 14) == "a\n# b|```\ncc dd\n```!|```\ne\n```"
  expect cut("a\n# b\n```\nc dd ee\n```", 14) == "a|# b\n```\nc \n```!!|```\ndd ee\n```"
}

test "a span is judged alone with the markers that touch it" {
  expect cut("# a\n**`b c d`**", 11) == "# a|**`b c d`**"
  expect cut("# a\n**`b c dd`**", 11) == "# a\n**`b`**!|**` c dd`**"
}

test "a heading that can't be kept doesn't stop an earlier one from being kept" {
  expect cut("# aaaaaa\n\nb\n# c\nddddddddddddd", 15) == "# aaaaaa\n\nb\n# c|ddddddddddddd"
}

test "a row that can't be kept is cut as usual" {
  expect cut("# aaaa\n# b\ncc dd", 10) == "# aaaa\n# b|cc dd"
}

test "a heading that can't be kept is cut as usual, even if the best cut can't be written" {
  markdown =
    "\n\n__ * _é * _\n# 7~ ***bc *** #7_ *~~ 7_ _\n# \n\n## a\n *7 **你~~ **  * ~~ Def *  * 你*你"
  options = Options { limit: 13, numbering: `{text}`, cost: lumpy_uneven_digits }
  expect parts.split_markdown(markdown, options)[2].range == range(12, 17)
}

test "a heading that's cut doesn't get its # again, and its rest is kept with its text" {
  expect cut("# aaa bbb ccccc\n\nd e f", 9) == "# aaa bbb|ccccc\n\nd|e f"
}

test "once a heading has been left behind, the blank lines after it are cut as usual" {
  expect cut("# aaaaaaaa\n> \n> \n> bbbbbb", 10) == "# aaaaaaaa|> \n> |> bbbbbb"
  expect cut("# aaaaaaaa\n> \n> \n> b cccc", 10) == "# aaaaaaaa|> \n> \n> b|> cccc"
}

test "white space goes with a heading, unless that would part the heading from its text" {
  expect cut("aaaaaaaa\n# b\ncc dd", 8, keeps_spaces: true) == "aaaaaaaa|\n# b\ncc |dd"
  expect cut("aaaaaaaa\n# b\n[c d e](f)", 8, keeps_spaces: true) == "aaaaaaaa|\n# b\n[c !|d e](f)"
  expect cut("aaaaaaaa\n# b\ncccc", 8, keeps_spaces: true) == "aaaaaaaa|\n|# b\ncccc"
}

test "a cut in a heading that ends the message isn't moved, but one before it in its row is" {
  expect cut("a\n\n# bbb ccc\n", 10) == "a\n\n# bbb|ccc"
  expect cut("aaaa\n# b\n# cc", 10) == "aaaa|# b\n# cc"
}

test "a heading is judged by the room in the part that it would move to" {
  options = Options { limit: 11, numbering: `{text} {part}` }
  eight = "aaaaaaaaa ".repeat(8)
  expect texts(parts.split_markdown(eight + "b\n# c\ndddd", options))[8..]
    == ["b 9", "# c\ndddd 10"]
  expect texts(parts.split_markdown(eight + "b\n# c\nddddd", options))[8..]
    == ["b\n# c 9", "ddddd 10"]
}

// The block only has room for its fences if the total has one digit.
const tight_block = "```abcdefgh\nx\n```\n"

test "parts are filled further if keeping a heading would have the message refused" {
  markdown = tight_block + "aaaaaaaaaaaaaaaaa ".repeat(6) + "bbbbbbbbb\n# c\n\nddd eeee ffff gggg"
  expect texts(split(markdown, 24))[7..] == ["bbbbbbbbb\n# c\n\nddd (8/9)", "eeee ffff gggg (9/9)"]
}

test "if that doesn't help, the heading is given up" {
  markdown =
    tight_block + "aaaaaaaaaaaaaaaaa ".repeat(6) + "bbbbbbbbbbbb\n# c\n\ndddd eeee ffff ggg"
  expect texts(split(markdown, 24))[7..] == ["bbbbbbbbbbbb\n# c (8/9)", "dddd eeee ffff ggg (9/9)"]
}

test "a part ends earlier to make room for the line break" {
  expect after_numbers(harbor, 36)[1..] == ["2/3 \n## Tides\n\nHigh water is at", "3/3 noon."]
}

test "the line break is left out if the heading's text needs its room" {
  expect after_numbers("a\n# b\nccc ddd", 11) == ["1/3 a", "2/3 # b\nccc", "3/3 ddd"]
}

test "a heading that can't be kept only gets the line break if its usual cut leaves room" {
  expect after_numbers("# a b\nccccc", 10) == ["1/2 \n# a b", "2/2 ccccc"]
  expect after_numbers("# a b\ncccc", 9) == ["1/2 # a b", "2/2 cccc"]
  expect after_numbers("aaaaa\n# b c", 9) == ["1/2 aaaaa", "2/2 # b c"]
  expect after_numbers("# a\nb c", 5) == ["1/4 #", "2/4 a", "3/4 b", "4/4 c"]
}

test "a message that fits in one numbered part isn't split for the line break" {
  options = Options { limit: 11, numbering: `{part}/{total} {text}`, numbers_lone_part: true }
  expect texts(parts.split_markdown("# a\nb c", options)) == ["1/1 # a\nb c"]
  expect texts(parts.split_markdown("# a\nbc", options)) == ["1/1 \n# a\nbc"]
}

test "numbering that ends its line needs no line break, and nor does the rest of a heading" {
  options = Options { limit: 8, numbering: "\{part}\n\{text}" }
  expect texts(parts.split_markdown("aaaa\n# b\nc", options)) == ["1\naaaa", "2\n# b\nc"]
  expect after_numbers("# aaa # bbb", 10) == ["1/2 \n# aaa", "2/2 # bbb"]
}

test "a style that crosses into a heading is reopened after its #" {
  expect cut("*aaaa\n# b\nc*", 8) == "*aaaa*|# *b\nc*"
  expect after_numbers("*aaaaa\n# b\nc*", 12) == ["1/2 *aaaaa*", "2/2 \n# *b\nc*"]
}

test "it's reopened before the # if the part begins with white space that's kept" {
  options = Options { limit: 15, numbering: `{text}`, keeps_spaces: true }
  all = parts.split_markdown("*one two three\n# Tides now\nhigh water* at noon", options)
  expect texts(all) == ["*one two three*", "\n*# Tides now*\n", "*high water* at", " noon"]
  expect reports_nothing(all)
}

// Room for "10" makes 11 parts, and room for "11" makes 10, as in totals.tests.
fn with_uneven_digits(markdown: Str) -> List<Text> {
  options = Options { limit: 40, cost: narrow_font, numbering: `{text} {part}/{total}` }
  texts(parts.split_markdown(markdown, options))
}

test "a heading that can be kept with the true total is kept, by a cut that's added" {
  all = with_uneven_digits("# xx1\nxx" + " yyyyy".repeat(8) + " yy yy")
  expect all[0] == "# xx1\nxx 1/11"
  expect all[8..] == ["yyyyy 9/11", "yy 10/11", "yy 11/11"]
}

test "a cut that's added doesn't part a heading from its text" {
  all = with_uneven_digits("xxxxxxx" + " yyyyy".repeat(7) + " yy yy\n# z\nz")
  expect all[8..] == ["yy 9/11", "yy 10/11", "# z\nz 11/11"]
}

test "a heading isn't left behind with a total that has room for it" {
  // Keeping it makes ten parts, and with that total it has no room.
  options = Options { limit: 13, numbering: `{text} {part}/{total}` }
  expect texts(parts.split_markdown("aaaaaaaa ".repeat(7) + "b\n# c\nddddd e", options))[7..]
    == ["b\n# c 8/10", "ddddd 9/10", "e 10/10"]
}

test "if no total is exact either, a heading stays behind rather than lengthen the total" {
  command = "_`a very long command`_"
  markdown = "a\n# A\n## Sea\n> \n> so it goes\n## Sea\n\n[a tide](b) c\n# Ebb. Flow\n\n{command}\n"
    + "# Ebb. Flow\n> \n> so it goes\n### Tides and winds\n\n### Tides and winds\r\n{command}\n"
    + "# A\r\n{command}\n\n"
  options = Options {
    limit: 32,
    numbering: "\{part}\n\{text}\n\{total}",
    min_fill: 100,
    keeps_spaces: true,
  }

  expect texts(parts.split_markdown(markdown, options))[7..]
    == ["8\n{command}\n# A\n9", "9\n\r\n{command}\n\n\n9"]
}

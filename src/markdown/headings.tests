import ./reading { read_markdown }

fn rows(text: Str) -> Text {
  Headings.find(read_markdown(text)).rows.map(row => text[row.range.start..row.range.end]).join("|")
}

test "a heading is a line that begins with one to six signs and a space" {
  expect rows("# a\nb\n###### c\r\nd\n# \ne") == "# a\nb|###### c\r\nd|# \ne"
  expect rows(
    each("#a\nb", "#\nb", "#\ta\nb", "####### a\nb", " # a\nb", "a # b", "> # a", "#", "")
  ) == ""
}

test "a block has no headings, but a fence that doesn't pair hides none" {
  expect rows("```\n# a\nb\n```") == ""
  expect rows("```\n# a\nb") == "# a\nb"
}

test "headings in a row count as one" {
  expect rows("x\n# a\n\n## b\n### c\n\nde") == "# a\n\n## b\n### c\n\nd"
}

test "a heading's text begins after any white space and openers" {
  expect rows("# a\n \u{a0}\n  **bc**") == "# a\n \u{a0}\n  **b"
  expect rows("# a\n> \n> bc") == "# a\n> \n> b"
  expect rows("# a\n```sh\n\n # b\n```") == "# a\n```sh\n\n #"
  expect rows("# a\n```\n```\nb") == "# a\n```\n`"
}

test "a list's marker goes with the word or span after it, even on a later line" {
  marker = each("- ", "* ", "+ ", "1. ", "  120)  ", "- \r\n  ")
  expect rows("# a\n{marker}**bc**") == "# a\n{marker}**b"
  expect rows("# a\n- 1. b") == "# a\n- 1"
}

test "a marker begins its line, and has a space after it" {
  expect rows("# a\n" + each("-b", "-\nb", "-\tb", "-- b")) == "# a\n-"
  expect rows("# a\n" + each("1.b", "1 b", "1a. b", "1.5. b")) == "# a\n1"
  expect rows("# a\n. b") == "# a\n."
  before = each("\t", "> ", "```\n")
  expect rows("# a\n{before}- b\n```") == "# a\n{before}-"
}

test "a marker that no text follows is enough" {
  expect rows("# a\n- \n") == "# a\n-"
  expect rows("# a\n- \n# b\nc") == "# a\n-|# b\nc"
}

test "a row that has no text runs to the end" {
  expect rows("a\n# b\n# c\n\n") == "# b\n# c\n\n"
  expect Headings.find(read_markdown("a\n# b\n# c\n\n")).rows.map(row => row.has_text) == [false]
}

test "a cut is in a row from after its first sign up to its text" {
  headings = Headings.find(read_markdown("a\n# b\ncd"))
  at = each(0..=8)
  expect (headings.row_cut_at(at) is not none) == (3 <= at <= 6)
}

test "a piece only strands a heading that it shows, and that something follows" {
  headings = Headings.find(read_markdown("a\n# b\n\n\n# c d"))
  expect headings.stranded_by(Range { start: each(0, 2, 4), end: each(5, 8) }) is not none
  expect headings.stranded_by(Range { start: 5, end: 8 }) is none
  expect headings.stranded_by(Range { start: 0, end: each(2, 9, 12, 13) }) is none
}

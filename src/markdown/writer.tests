import ./reading { read_markdown }

// Writes what's between the two bars.
fn framed(barred: Str, frame: Frame) -> Text {
  [before, inside, _] = barred.split('|').list() else panic("expected two bars")
  text = barred.replace("|", "")
  source = read_markdown(text)
  shown = Range { start: before.size, end: before.size + inside.size }
  text_alone = Writer { source, frame }.write(shown, _ => true) else return "can't be written"
  frame.before + text_alone + frame.after
}

fn written(barred: Str) -> Text { framed(barred, Frame {}) }

test "styles and inline code are closed and reopened in their order" {
  expect written("~~a __b |c| d__~~") == "~~__c__~~"
  expect written("*a |b* _c| d_") == "*b* _c_"
  expect written("**a |`b`| c**") == "**`b`**"
  expect written("**``a| b |c``**") == "**`` b ``**"
  expect written("``a|`b`|c``") == "`` `b` ``"
}

test "an empty range is written as nothing" { expect written(each("||", "> *a||b*")) == "" }

test "a style's markers touch its text" {
  expect written("*a| b\u{a0}|c*") == " *b*\u{a0}"
  expect written("*a| |b*") == " "
  expect written("|*[a |b](c)*") == "*[a* "
}

test "a block is closed by its own fence, and reopened by its whole opening line" {
  expect written("```py x\na\n|  b\n|c\n```") == "```py x\n  b\n```"
  expect written(" ````\r\na|b|c\r\n`````") == " ````\r\nb\n`````"
}

test "a quote's line gets its marker again, before any style's" {
  expect written("> *a |b| c*") == "> *b*"
  expect written("> *a\n|> b| c*") == "> *b*"
  expect written("> a|\nb|") == "\nb"
}

test "a line break keeps the numbering off a fence's line and a quote's start" {
  around = Frame { before: "1 ", after: " 2" }
  expect framed("|```\na\n```|", around) == "1 \n```\na\n```\n 2"
  expect framed("```\na|b|c\n```", around) == "1 \n```\nb\n```\n 2"
  expect framed("|```\na\n``` |\nb", around) == "1 \n```\na\n``` \n 2"
  expect framed("|a\n```\nb\n```\n|c", around) == "1 a\n```\nb\n```\n 2"
  expect framed("> a |b|", around) == "1 \n> b 2"
  expect framed("|```\na\n```|", Frame { before: "1\n", after: "\r\n2" }) == "1\n```\na\n```\r\n2"
}

test "a sign at a part's end gets a backslash if it would be read as markup" {
  expect written("a |> b_c * d|") == `\> b_c * d`
  expect written("a|_b_ c|") == `\_b_ c`
  expect written("|**2 *| 3**") == `**2 \***`
  expect written("|*a\\|b*") == `*a\\*`
  expect written("a |```\n```\nb\n```|") == "\\`\\`\\`\n```\nb\n```"
}

test "if that doesn't help, all the ordinary signs do" {
  expect written("|*a *b c_d| e* f*") == `*a \*b c\_d*`
}

test "a # that would begin a heading gets a backslash, even in what's left of a link" {
  expect written("a |## b # c|") == `\## b # c`
  expect written("# a |# b|") == `\# b`
  expect written("[a |# b](c)|") == `\# b](c)`
}

test "no other # does" {
  expect written("a |#b|") == "#b"
  expect written("a |####### b|") == "####### b"
  expect written("*a |# b|*") == "*# b*"
  expect written("> a |# b|") == "> # b"
  expect written("`a |# b|`") == "`# b`"
  expect written("a |> b\n# c\n#\n```\n# d\n```|") == "\\> b\n# c\n#\n```\n# d\n```"
  expect framed("a |# b|", Frame { before: "1 " }) == "1 # b"
}

test "what's left of a link is only escaped if it would change other text" {
  expect written("http://a|_b_/c d|") == "_b_/c d"
  expect written("http://a|_b c_|") == `\_b c\_`
}

test "a sign can have a backslash once Chinese punctuation has ended an address" {
  expect written("|**http://a。2*| 3**") == `**http://a。2\***`
}

test "numbering that would change the text is set apart from it" {
  expect framed("|a\n>|\nb", Frame { after: " 1" }) == "a\n>\n 1"
  expect framed("|a\n#|\nb", Frame { after: " 1" }) == "a\n#\n 1"
  expect framed("_a |b| c_", Frame { before: "1", after: " 2" }) == "1\n_b_ 2"
  expect framed("|http://a| b", Frame { after: "(1)" }) == "http://a\n(1)"
  expect framed("|a|", Frame { before: "> " }) == "> \na"
  expect framed("|a|", Frame { before: "*", after: "*" }) == "*a\n\n*"
  expect framed("|*a*|", Frame { before: "**1** ", after: " _2_" }) == "**1** *a* _2_"
}

test "some ranges can't be written at all" {
  expect written(each("```\na |```|\n```", "`a|`|`b`", "|**http://a*| b**")) == "can't be written"
  expect framed("|a|", Frame { before: "```\n", after: "\n```" }) == "can't be written"
}

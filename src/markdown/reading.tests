table letter_of(role: Role) -> Str {
  :text         => "."
  :quote_marker => ">"
  :block_opener => "["
  :block        => "b"
  :block_closer => "]"
}

// A letter for each byte's role.
fn roles(text: Str) -> Text {
  read_markdown(text).looks.map(look => letter_of(look.role)).join("")
}

fn spans(text: Str) -> Text {
  read_markdown(text).spans.map(span => text[span.start..span.end]).join("|")
}

test "a block runs from a fence to the next line of only spaces and as many backticks" {
  expect roles("a\n```py\nb\n```\nc") == "..[[[[[[bb]]].."
  expect roles(" ```\n\n  ````  ") == "[[[[[b]]]]]].."
  expect roles("````\n```\n```` x\n````") == "[[[[[bbbbbbbbbbb]]]]"
  expect roles("```\r\nb\r\n```\r\n") == "[[[[[bbb]]].."
  expect roles("```\n```") == "[[[[]]]"
}

test "a fence that doesn't pair is ordinary text" {
  expect roles("```\na") == "....."
  expect roles("````\n```\na\n```") == ".....[[[[bb]]]"
  expect spans(each("``\na\n``", "```a`\nb\n```", "\t```\na\n```", "a ```\nb\n```")) == ""
}

test "a block is a span, and so is each line in it" {
  expect spans("a\n```\nb\n\n c\r\n```\n") == "```\nb\n\n c\r\n```|b| c"
}

test "a quote is a line that begins with a > and a space" {
  expect roles("> a\n>b\n > c\n> > d") == ">>..........>>..."
  expect roles("```\n> a\n```") == "[[[[bbbb]]]"
  expect read_markdown("> a\nb").looks.map(look => look.line)
    == [:quote, :quote, :quote, :plain, :plain]
}

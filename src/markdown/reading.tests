table letter_of(role: Role) -> Str {
  :text         => "."
  :quote_marker => ">"
  :heading_sign => "#"
  :block_opener => "["
  :block        => "b"
  :block_closer => "]"
  :code_opener  => "("
  :code         => "c"
  :code_closer  => ")"
  :link         => "l"
  :address      => "a"
  :escape       => "e"
  :style_opener => "+"
  :style_closer => "-"
}

// A letter for each byte's role.
fn roles(text: Str) -> Text {
  read_markdown(text).looks.map(look => letter_of(look.role)).join("")
}

fn spans(text: Str) -> Text {
  read_markdown(text).spans.map(span => text[span.start..span.end]).join("|")
}

test "a block runs from a fence to the next line of only spaces and as many backticks" {
  expect roles("a\n```py\nb\n```\nc") == "..[[[[[[bb]]].."
  expect roles(" ```\n\n  ````  ") == "[[[[[b]]]]]].."
  expect roles("````\n```\n```` x\n````") == "[[[[[bbbbbbbbbbb]]]]"
  expect roles("```\r\nb\r\n```\r\n") == "[[[[[bbb]]].."
  expect roles("```\n```") == "[[[[]]]"
}

test "a fence that doesn't pair is ordinary text" {
  expect roles("```\na") == "....."
  expect roles("````\n```\na\n```") == ".....[[[[bb]]]"
  expect spans(each("``\na\n``", "```a`\nb\n```", "\t```\na\n```", "a ```\nb\n```")) == ""
}

test "a block is a span, and so is each line in it" {
  expect spans("a\n```\nb\n\n c\r\n```\n") == "```\nb\n\n c\r\n```|b| c"
}

test "a quote is a line that begins with a > and a space" {
  expect roles("> a\n>b\n > c\n> > d") == ">>..........>>..."
  expect roles("```\n> a\n```") == "[[[[bbbb]]]"
  expect read_markdown("> a\nb").looks.map(look => look.line)
    == [:quote, :quote, :quote, :plain, :plain]
}

test "a heading's signs are those that begin its line" {
  expect roles("## a # b\n#c\n> # d") == "##..........>>..."
}

test "inline code is between equal runs of backticks on one line" {
  expect roles("a `b` ``c`d`` e") == "..(c).((ccc)).."
  expect roles("```a```") == "(((c)))"
  expect roles("``a `b` c") == "....(c).."
  expect spans(each("`a\nb`", "`a``", "``a`")) == ""
}

test "a link's brackets and parentheses nest, on one line" {
  expect roles("a [b c](d) e") == "..llllllll.."
  expect spans("[[1] a](b_(c)) [![d](e)](f \"g\") [h [i](j)")
    == "[[1] a](b_(c))|[![d](e)](f \"g\")|[i](j)"
  expect spans(`[a\]](b\))`) == `[a\]](b\))`
  expect spans(each("[a] (b)", "[a](b", "[a\nb](c)", "a](b)")) == ""
}

test "a bare address runs to white space, less the punctuation at its end" {
  expect roles("(http://a.b).") == ".aaaaaaaaaa.."
  expect spans("https://a/b_(c)?d.,:;!?*_~)\u{a0}e http:/f xhttp://") == "https://a/b_(c)?d|http://"
}

test "a bare address ends before Chinese punctuation" {
  sign = each("。", "，", "、", "；", "：", "！", "？", "（", "）")
  expect spans("http://a/港.{sign}b") == "http://a/港"
}

test "a ) at a bare address's end only stays if it closes a ( of the address" {
  expect spans("(see https://x.io/Tide_(sea)).") == "https://x.io/Tide_(sea)"
  expect spans("http://a(b(c).)!) http://d)(e)) http://f(g)h) http://i(j。)")
    == "http://a(b(c).)|http://d)(e)|http://f(g)h|http://i(j"
}

test "an escape is a backslash and a punctuation mark" {
  expect roles(`\*a\b\\\`) == "ee...ee."
  expect roles("\\``a`") == "ee(c)"
}

test "nothing in a span is markup, and the one that begins first wins" {
  expect spans("`[a](b) \\` [`c`](http://d) http://e/`f`\\*")
    == "`[a](b) \\`|[`c`](http://d)|http://e/`f`\\"
  expect spans("[a `b](c)`") == "[a `b](c)"
  expect spans("```\n`a` b\n```") == "```\n`a` b\n```|`a` b"
}

// The styles that each x is in.
fn styles_of_x(text: Str) -> Text {
  var found = List<Text>()
  for at, look in read_markdown(text).looks {
    if text[at] == 'x' { found.push(look.styles.opening()) }
  }

  found.join("|")
}

test styles_of_x {
  "*x* **x** _x_ __x__ ~~x~~ ~x~" => "*|**|_|__|~~|"
  "~~x **x _x_** x~~ x"           => "~~|~~**|~~**_|~~|"
  "***x***"                       => "***"
  "***x** x* ***x* x**"           => "***|*|***|**"
  "**x***x* **x****x**"           => "**|*|**|**"
  "**x*x*x**"                     => "**|***|**"
  "*`x` [x](y) http://x*"         => "*|*|*"
  "*x\nx*"                        => "*|*"
  "> *x\n> x*"                    => "*|*"
  "(_x_) a_(x)_"                  => "_|_"
}

test "a marker that doesn't pair is ordinary text" {
  text = each(
    "2 * 3 * 4",
    "*a *",
    "* a*",
    "*a\u{a0}*",
    "**a*",
    "*a**",
    "a_b_c",
    "é_a_",
    "e\u{301}_a_",
    "_a_1",
    "*a\n\nb*",
    "*a\r\n \r\nb*",
    "****",
  )
  expect roles(text) == ".".repeat(text.size)
}

test "a block or a quote's blank line ends a paragraph, and a span hides a marker" {
  expect styles_of_x(each("*x\n```\n```\ny*", "> *x\n> \n> y*", "*x `*`", "*x \\*", "*x [*](y)"))
    == ""
}

test "a closer takes the nearest opener, and styles don't overlap" {
  expect roles("*a *b*") == "...+.-"
  expect roles("*a _b* c_") == "+....-..."
  expect roles("***a*") == "..+.-"
}

test "a pair inside the same marker is ordinary text" {
  expect roles("*a *b _c_* d*") == "+.....+.-...-"
  expect roles("****a****") == "++.....--"
}

// Returns the text with a bar at each boundary of one kind, apart from the text's two ends.
fn barred(text: Str, kind: Boundary) -> Text {
  found = find(text)
  var out = ""
  for (at, c) in unicode.char_indices(text) {
    if at > 0 and found[at] == kind { out.add("|") }
    out.push_char(c)
  }

  out
}

test barred {
  "a\n\nb\nc", :paragraph                    => "a\n\n|b\nc"
  "a\n\nb\nc", :line                         => "a\n|\nb\n|c"
  "a\r\n \r\n  b", :paragraph                => "a\r\n \r\n|  b"
  "a\u{2029}b", :paragraph                   => "a\u{2029}|b"
  "Go. Why? It's 3.5 m, etc. ok", :sentence  => "Go. |Why? |It's 3.5 m, etc. ok"
  "see a.org/b?Id=1 now", :sentence          => "see a.org/b?Id=1 now"
  "你好。再见。", :sentence                  => "你好。|再见。"
  `"Go!" he said. (Why?) Dr. Lee`, :sentence => `"Go!" |he said. |(Why?) |Dr. |Lee`
  "「はい。」コーヒー", :sentence            => "「はい。」|コーヒー"
  "あ「コーヒー」\u{a0}あ", :word            => "あ|「コー|ヒー」\u{a0}あ"
  "--help -x 1/2 a-5", :joint                => "--help -x 1/2 a-5"
  "Go!\n  Now", :sentence                    => "Go!\n  Now"
  "one two", :word                           => "one| |two"
  "10\u{a0}kg", :word                        => "10\u{a0}kg"
  "你好。再见。", :word                      => "你|好。再|见。"
  "안녕 하세요", :word                       => "안녕| |하세요"
  "a\u{200b}b", :word                        => "a\u{200b}|b"
  "well-known a/b", :joint                   => "well-|known a/|b"
  "e\u{301}x\r\n", :char                     => "e|\u{301}x\r|\n"
  "🇫🇷🇩🇪", :char                              => "🇫|🇷🇩|🇪"
}

test "any line break ends a line, and two of them end a paragraph" {
  end = each("\n", "\r", "\r\n", "\u{b}", "\u{85}", "\u{2028}")
  expect barred("a{end}b", :line) == "a{end}|b"
  expect barred("a{end} {end}b", :paragraph) == "a{end} {end}|b"
}

test "a form feed or a paragraph separator ends a paragraph by itself" {
  end = each("\u{c}", "\u{2029}")
  expect barred("a{end}b", :paragraph) == "a{end}|b"
}

test "a quoted sentence ends once, after its quote, whatever the language" {
  (open, close): (Str, Str) = each(
    ("", ""),
    (`"`, `"`),
    ("'", "'"),
    ("(", ")"),
    ("“", "”"),
    ("„", "“"),
    ("„", "”"),
    ("‚", "‘"),
    ("«", "»"),
    ("»", "«"),
    ("›", "‹"),
    ("(„", "“)"),
    ("« ", " »"),
    ("«\u{a0}", "\u{a0}»"),
    ("«\u{202f}", "\u{202f}»"),
  )
  stop = each(".…!?‼⁉｡\u{589}\u{61f}\u{6d4}\u{964}\u{965}\u{1362}".char_list())
  sentence = "{open}Ab cd{stop}{close} "
  expect barred(sentence + sentence + "Ef", :sentence) == "{sentence}|{sentence}|Ef"
}

// These need no space after them, so a quote such as “ opens the next sentence.
test "a Chinese or Japanese sentence ends once, after its quote" {
  (open, close): (Str, Str) = each(("", ""), ("“", "”"), ("「", "」"), ("（", "）"))
  sentence = "{open}你好{each("。", "．", "！", "？")}{close}"
  expect barred(sentence + sentence + "好", :sentence) == "{sentence}|{sentence}|好"
}

test "any text has a boundary for each offset" (text: Text) {
  expect find(text).size == text.size + 1
}

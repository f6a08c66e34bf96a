// Where plain text is cut.

import parts { Message, Options, Range }

fn texts(text: Str, options: Options) -> List<Text> {
  parts.split(Message { text }, Options { ..options, numbering: `{text}` }).map(part => part.text)
}

fn cut(text: Str, limit: Size) -> Text { texts(text, Options { limit }).join("|") }

test "a paragraph beats a line, which beats a sentence, which beats a word" {
  expect cut("One two three\n\nA\nB. C d efghijklm", 24) == "One two three|A\nB. C d efghijklm"
  expect cut("One two three\nA b. C d efghijklm", 24) == "One two three|A b. C d efghijklm"
  expect cut("One two three. A b c d efghijklm", 24) == "One two three.|A b c d efghijklm"
  expect cut("One two three a b c d efghijklm", 24) == "One two three a b c d|efghijklm"
}

test "a sentence ends after its closing quote, in German and French too" {
  expect cut("Er sagte „Ja gut.“ Dann ging er heim", 28) == "Er sagte „Ja gut.“|Dann ging er heim"
  expect cut("Il dit «\u{a0}Oui.\u{a0}» Puis il part", 22)
    == "Il dit «\u{a0}Oui.\u{a0}»|Puis il part"
  expect cut("Il a fini. Et « Oui. » Puis", 20) == "Il a fini.|Et « Oui. » Puis"
}

test "a boundary has to fill enough of the part to beat a later word" {
  text = "Hi.\n\none two three four"
  expect texts(text, Options { limit: 20 }) == ["Hi.\n\none two three", "four"]
  expect texts(text, Options { limit: 20, min_fill: 15 }) == ["Hi.", "one two three four"]
  expect texts(text, Options { limit: 20, min_fill: 16 }) == ["Hi.\n\none two three", "four"]
}

test "a word is only cut if it's too long for a part" {
  expect cut("a well-known fact", 10) == "a|well-known|fact"
  expect cut("well-known", 8) == "well-|known"
  expect cut("x-abcdefghij", 8) == "x-abcdef|ghij"
}

test "Chinese is cut between characters, and not before its punctuation" {
  expect cut("a 你好世界，再见", 6) == "a 你好世|界，再见"
}

test "a flag or an accented letter is only cut if it's too long for a part" {
  expect cut("🇫🇷🇩🇪", 3) == "🇫🇷|🇩🇪"
  expect cut("ae\u{301}", 2) == "a|e\u{301}"
  expect cut("e\u{301}\u{302}", 2) == "e\u{301}|\u{302}"
}

test "white space at a cut is in the range, but isn't sent or counted" {
  options = Options { limit: 3, numbering: `{text}` }
  [first, second] = parts.split(Message { text: "one   two\n" }, options) else {
    panic("expected two parts")
  }

  expect (first.text, second.text) == ("one", "two")
  expect first.range == Range { start: 0, end: 6 } and first.shown == Range { start: 0, end: 3 }
  expect second.range == Range { start: 6, end: 10 } and second.shown == Range { start: 6, end: 9 }
}

test "white space can be kept" {
  expect texts("one two\n\nsix", Options { limit: 5, keeps_spaces: true })
    == ["one ", "two\n\n", "six"]
}

fn keeping_spaces(text: Str, limit: Size) -> Text {
  texts(text, Options { limit, keeps_spaces: true, min_fill: 0 }).join("|")
}

test "white space that's kept only gets a part if it fits beside neither neighbor" {
  expect keeping_spaces("aaaa\n\nbb cc", 4) == "aaaa|\n\nbb| cc"
  expect keeping_spaces("a\n  bbbbb", 4) == "a\n|  bb|bbb"
  expect keeping_spaces("a\n  bbbb", 4) == "a\n  |bbbb"
  expect keeping_spaces("aaa\n  bbbb", 4) == "aaa\n|  |bbbb"
}

test "a word that's too long begins its part, if the white space before it has a place" {
  expect keeping_spaces("a bbbbb", 4) == "a |bbbb|b"
}

test "a message that's all white space is cut at its best boundaries" {
  expect keeping_spaces("\n\n \u{a0}\u{a0}\u{a0}\u{a0}", 4) == "\n\n| |\u{a0}\u{a0}\u{a0}\u{a0}"
}

test "white space is dropped from a part's start, whether or not it would fit" {
  expect cut("if a:\n  run()", 8) == "if a:|run()"
  expect cut("if a:\n    run()", 8) == "if a:|run()"
  expect cut("\n\n\n\n\n\nab", 2) == "ab"
}

test "indentation doesn't make a message need more parts than it would with less room" {
  expect cut("     a bc", each(4, 5, 6)) == "a bc"
}

test "an empty message has no parts, and a blank one has an empty part" {
  expect texts("", Options { limit: 0 }).is_empty()
  expect texts(" \n ", Options { limit: 1 }) == [""]
}

fn wide_m(c: Char, wide: u32) -> u32 {
  if c == 'm' { wide } else { 1 }
}

test "the caller chooses what a character costs" {
  expect texts("éé éé", Options { limit: 5 }) == ["éé éé"]
  expect texts("éé éé", Options { limit: 5, cost: parts.utf8_bytes }) == ["éé", "éé"]
  expect texts("é😀😀", Options { limit: 4, cost: parts.utf16_units }) == ["é😀", "😀"]
  expect texts("ii ii mm i", Options { limit: 6, cost: wide_m(_, 3) }) == ["ii ii", "mm", "i"]
}

test "a character that fits in no part is refused" {
  expect texts("ab😀", Options { limit: 3, cost: parts.utf8_bytes }) fails :no_room(2)
  expect cut("a", 0) fails :no_room(0)
}

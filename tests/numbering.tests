// How parts are numbered, and how that counts against the limit.

import parts { Message, Options, Style }

fn texts(text: Str, options: Options) -> List<Text> {
  parts.split(Message { text }, options).map(part => part.text)
}

fn numbered(pattern: Str) -> List<Text> {
  texts("hi", Options { limit: 99, numbering: pattern, numbers_lone_part: true })
}

test "the numbering counts against the limit" {
  expect texts("one two three four", Options { limit: 13 })
    == ["one two (1/3)", "three (2/3)", "four (3/3)"]
}

test "a message that fits in one part is only numbered on request" {
  expect texts("one two", Options { limit: 7 }) == ["one two"]
  expect texts("one two", Options { limit: 13, numbers_lone_part: true }) == ["one two (1/1)"]
  expect texts("one two", Options { limit: 12, numbers_lone_part: true })
    == ["one (1/2)", "two (2/2)"]
  expect texts("", Options { limit: 12, numbers_lone_part: true }).is_empty()
}

test "every part gives up room when the total gains a digit" {
  options = Options { limit: 8, numbering: `{part}/{total} {text}` }
  nine = texts("x".repeat(36), options)
  expect nine.size == 9 and nine[0] == "1/9 xxxx"
  more = texts("x".repeat(37), options)
  expect more.size == 14 and more[0] == "1/14 xxx" and more[9] == "10/14 xx"
}

test "making room for one more digit can add another" {
  options = Options { limit: 7, numbering: `{total}:{text}` }
  expect texts("x".repeat(396), options).size == 99
  expect texts("x".repeat(397), options).size == 133
  expect texts("x".repeat(2998), options).size == 1499
}

fn narrow_ones(c: Char) -> u32 {
  if c == '1' { 1 } else if c.is_digit() { 3 } else { 2 }
}

test "a narrow total leaves more room than a wide one" {
  // The first try makes 10 parts, and room for that total would leave only 19 letters in each.
  options = Options { limit: 42, cost: narrow_ones, numbering: `{text}{total}` }
  split = texts("x".repeat(205), options)
  expect split.size == 11 and split[0] == "x".repeat(20) + "11"
}

test "a total that no reserve matches exactly still settles" {
  // Room for 10 makes 11 parts, and room for 11 makes 10.
  options = Options { limit: 24, cost: narrow_ones, numbering: `{text}{total}` }
  split = texts("x".repeat(110), options)
  expect split.size == 11 and split[0] == "xxxxxxxxxx11"
}

test "numbering that leaves no room is refused" {
  expect texts("one two", Options { limit: 6 }) fails :no_room(0)
  expect texts("x".repeat(9), Options { limit: 7 }).size == 9
  expect texts("x".repeat(10), Options { limit: 7 }) fails :no_room(9)
}

test "paragraphs share a part if a longer total would leave no room for a link" {
  var message = Message { text: "All boats stay in until noon, and no ferry sails.\n\n".repeat(9) }
  message.add("Go", [Style { open: "<" + "u".repeat(69) + "|", close: ">" }])
  split = parts.split(message, Options { limit: 80 })
  expect split[0].text
    == "All boats stay in until noon, and no ferry sails.\n\nAll boats stay in until (1/8)"
  expect split[7].text.ends_with("|Go> (8/8)")
}

test "a word or a grapheme is cut if a longer total would leave no room" {
  options = Options { limit: 6, numbering: `{part}{total}{total}{text}` }
  expect texts("abcd ".repeat(5), options)[..3] == ["188abc", "288d a", "388bcd"]
  expect texts("e\u{301}".repeat(10), options)[..2] == ["177e\u{301}e", "277\u{301}e\u{301}"]
}

test "a pattern can put its fields anywhere" {
  expect numbered(`Part {part} of {total}: {text}`) == ["Part 1 of 1: hi"]
  expect numbered(`{{{part}}} {text} é{total}{total}`) == [`{1} hi é11`]
  expect numbered(`{{text}}{text}`) == [`{text}hi`]
}

test "a bad pattern is refused, even if it wouldn't be used" {
  expect numbered(`{text} {totl}`) fails :bad_pattern(7)
  expect numbered(`{text}{text}`) fails :bad_pattern(6)
  expect numbered(`a} {text}`) fails :bad_pattern(1)
  expect texts("hi", Options { limit: 99, numbering: `{part}` }) fails :pattern_lacks_text
}

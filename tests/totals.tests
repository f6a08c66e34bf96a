// What happens when no total is exact. Here room for "10" makes 11 parts, and room for "11" makes
// 10.

import parts { Message, Options, Range }
import ./costs { font_with_wide_w }

fn texts(message: Message, limit: Size = 40) -> List<Text> {
  parts.split(message, Options {
    limit,
    cost: font_with_wide_w,
    numbering: `{part}/{total} {text}`,
  }).map(part => part.text)
}

// The span fits after "1/11 ", and not after "1/10 ".
fn after_span(rest: Str) -> Message {
  var message = Message {}
  message.add_unbreakable("xxxxxxx")
  message.add(rest)
  message
}

test "a span that fits with the true total is kept whole, by a cut between words" {
  split = texts(after_span(" yyyyy".repeat(4) + " yy yy" + " yyyyy".repeat(4)))
  expect split == [
    "1/11 xxxxxxx", "2/11 yyyyy", "3/11 yyyyy", "4/11 yyyyy", "5/11 yyyyy", "6/11 yy", "7/11 yy",
    "8/11 yyyyy", "9/11 yyyyy", "10/11 yyyyy", "11/11 yyyyy",
  ]
}

test "a word is cut if nothing else keeps the span whole" {
  split = texts(after_span(" yyyyy".repeat(9)))
  expect split[0] == "1/11 xxxxxxx"
  expect split[8..] == ["9/11 yyyyy", "10/11 yyyy", "11/11 y"]
}

test "a word that fits with the true total is kept whole too" {
  split = texts(Message { text: "xxxxxxx" + " yyyyy".repeat(8) + " yy yy" })
  expect split[0] == "1/11 xxxxxxx"
  expect split[8..] == ["9/11 yyyyy", "10/11 yy", "11/11 yy"]
}

test "one word isn't cut to save another" {
  split = texts(Message { text: "xxxxxxx" + " yyyyy".repeat(9) })
  expect split[..3] == ["1/11 xxxxxx", "2/11 x", "3/11 yyyyy"]
}

// Follows a span with nine more, which each need a part.
fn among_spans(first: Str, other: Str) -> Message {
  var message = Message {}
  message.add_unbreakable(first)
  for _ in 0..9 { message.add_unbreakable(other) }
  message
}

test "a span that doesn't fit with the true total may be cut more than it has to be" {
  expect texts(among_spans("xxxxxxx", " yyyyy"))[..4]
    == ["1/12 xxxxx", "2/12 x", "3/12 x", "4/12  yyyyy"]
}

test "a message is refused if every total would be false, or would cut a span that fits" {
  // This makes 10 parts if WW is whole, and 11 if it's cut. But it only fits if there are 11.
  expect texts(among_spans("WW", "yyyy")) fails :no_total(Range { start: 0, end: 2 })
}

test "a total that leaves no room is passed over for one that does" {
  // There's no room for W after "1/10 ".
  split = texts(Message { text: "W" + " yy".repeat(8) + " y y" }, 26)
  expect split[0] == "1/11 W" and split.size == 11
}

test "a word is cut if nothing else makes a total that leaves room" {
  split = texts(Message { text: "W" + " yy".repeat(9) }, 26)
  expect split[0] == "1/11 W"
  expect split[8..] == ["9/11 yy", "10/11 y", "11/11 y"]
}

test "an accented letter is cut if nothing else keeps the span whole" {
  var message = Message {}
  message.add_unbreakable("WW")
  for _ in 0..8 { message.add_unbreakable("yyyy") }
  message.add("e\u{301}\u{302}\u{303}")
  split = texts(message)
  expect split[0] == "1/11 WW"
  expect split[9..] == ["10/11 e\u{301}\u{302}", "11/11 \u{303}"]
}

test "a cut that's added goes outside a span if it can, even one that's cut already" {
  var message = after_span(" yyyyy yy yy" + " yyyyy".repeat(5) + " ")
  message.add_unbreakable("zzzz z zz")
  split = texts(message)
  expect split[..4] == ["1/11 xxxxxxx", "2/11 yyyyy", "3/11 yy", "4/11 yy"]
  expect split[9..] == ["10/11 zzzz z ", "11/11 zz"]
}

test "a cut that's added leaves no part blank, if another will do" {
  split = texts(after_span(" yyyyy".repeat(4) + " yy yy" + " yyyyy".repeat(3) + " yyy \u{a0}"))
  expect split[5..7] == ["6/11 yy", "7/11 yy"] and split[10..] == ["11/11 yyy \u{a0}"]
}

test "a total is made true though the added cuts change which spans fit" {
  // From part 20 on a span only fits beside a 1, so each cut before that pushes one more over.
  var message = Message { text: "x x x " }
  for _ in 0..24 {
    message.add_unbreakable("xxxxxxx")
    message.add(" ")
  }

  split = texts(message, 48)
  expect split[..4] == ["1/35 x", "2/35 x", "3/35 x", "4/35 xxxxxxx"]
  expect split[18..21] == ["19/35 xxxxxxx", "20/35 xxxxxx", "21/35 x"]
}

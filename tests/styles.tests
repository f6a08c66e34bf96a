// How styles are closed and reopened, and how their markers count against the limit.

import parts { Message, Options, Range, Style, Styled }
import ./helpers { range, reports_nothing }

const bold = Style { open: "<b>", close: "</b>" }
const italic = Style { open: "<i>", close: "</i>" }
const star = Style { open: "*", close: "*" }

fn styled(start: Size, end: Size, style: Style) -> Styled {
  Styled { range: Range { start, end }, style }
}

fn texts(message: Message, limit: Size) -> List<Text> {
  parts.split(message, Options { limit, numbering: `{text}` }).map(part => part.text)
}

test "a style that crosses a cut is closed and reopened, inside the numbering" {
  var message = Message {}
  message.add("a ")
  message.add("bb cc dd ee", [star])
  message.add(" f")
  split = parts.split(message, Options { limit: 15 })
  expect split.map(part => part.text) == ["a *bb cc* (1/2)", "*dd ee* f (2/2)"]
  expect split.map(part => part.range) == [Range { start: 0, end: 8 }, Range { start: 8, end: 15 }]
}

test "the README's example" {
  var message = Message {}
  message.add("Gale warning. ")
  message.add("All boats stay in until noon.", [star])
  message.add(" Call ")
  message.add_unbreakable("555 0100")
  split = parts.split(message, Options { limit: 32 })
  expect split.map(part => part.text)
    == ["Gale warning. (1/3)", "*All boats stay in until* (2/3)", "*noon.* Call 555 0100 (3/3)"]
  expect reports_nothing(split)
}

test "the markers count against the limit" {
  message = Message { text: "aa bb cc", styled: [styled(0, 8, bold)] }
  expect texts(message, 15) == ["<b>aa bb cc</b>"]
  expect texts(message, 12) == ["<b>aa bb</b>", "<b>cc</b>"]
  expect texts(message, 11) == ["<b>aa</b>", "<b>bb</b>", "<b>cc</b>"]
  expect texts(message, 7) fails :no_room(0)
}

test "a style that ends or begins at a cut leaves no empty pair of markers" {
  message = Message { text: "aa bb", styled: [styled(0, 3, star), styled(3, 5, bold)] }
  expect texts(message, 9) == ["*aa*", "<b>bb</b>"]
}

test "white space that's kept is inside its style, and goes before a word that's too long" {
  message = Message { text: "North pier harbormasters", styled: [styled(0, 24, star)] }
  split = parts.split(message, Options { limit: 12, numbering: `{text}`, keeps_spaces: true })
  expect split.map(part => part.text) == ["*North pier*", "* harbormas*", "*ters*"]
  expect split.map(part => part.range) == [range(0, 10), range(10, 20), range(20, 24)]
  expect reports_nothing(split)
}

test "nested styles are reopened in order, however they're listed" {
  message = Message { text: "aa bb cc", styled: [styled(0, 5, italic), styled(0, 8, bold)] }
  expect texts(message, 17) == ["<b><i>aa</i></b>", "<b><i>bb</i></b>", "<b>cc</b>"]
}

test "of two styles on one range, the first is outside" {
  var message = Message {}
  message.add("a", [italic, bold])
  expect texts(message, 99) == ["<i><b>a</b></i>"]
}

test "styles that overlap are made to nest" {
  message = Message { text: "abc", styled: [styled(0, 2, bold), styled(1, 3, italic)] }
  expect texts(message, 99) == ["<b>a<i>b</i></b><i>c</i>"]
  expect texts(message, 16) == ["<b>a<i>b</i></b>", "<i>c</i>"]
}

test "a style on no text is left out" {
  expect texts(Message { text: "ab", styled: [styled(1, 1, bold)] }, 2) == ["ab"]
}

test "a range that isn't one of the text's is refused" {
  (start, end): (Size, Size) = each((3, 2), (0, 4), (1, 3), (0, 1), (9, 9))
  message = Message { text: "éa", styled: [styled(start, end, bold)] }
  expect texts(message, 99) fails :bad_range(Range { start, end })
}

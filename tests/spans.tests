// When an unbreakable span is cut, and how that's reported.

import parts { Message, Options, Part, Style }
import ./helpers { barred, range }

// Square brackets mark the unbreakable spans.
fn bracketed(source: Str) -> Message {
  var message = Message {}, starts = List<Size>()
  for c in source.chars {
    match c {
      '[' => starts.push(message.text.size)
      ']' => {
        message.unbreakable.push(range(starts.pop() else panic("no ["), message.text.size))
      }
      else => message.text.push_char(c)
    }
  }

  message
}

fn unnumbered(message: Message, limit: Size) -> List<Part> {
  parts.split(message, Options { limit, numbering: `{text}` })
}

fn cut(source: Str, limit: Size) -> Text { barred(unnumbered(bracketed(source), limit)) }

test cut {
  "call [555 0100] now", 10 => "call|555 0100|now"
  "tel:[555 0100].", 8      => "tel:|555 0100|."
  "[ab][cd][ef]", 5         => "abcd|ef"
  "[One.\n\nTwo] a b c", 12 => "One.\n\nTwo a|b c"
  "   [a b]", 3             => "a b"
  "[if a:\n  run()]", 8     => "if a:\n!|  run()"
  "[a ] [ b]", 2            => "a | b"
  "x [aa bb cc dd] y", 7    => "x|aa bb !|cc dd y"
  "[abcdefg]", 3            => "abc!|def!|g"
  "[abcd e]fgh", 4          => "abcd!| efg|h"
  "[aa [b c] dd]", 5        => "aa !|b c !|dd"
  "[a [bcdefg] h]", 4       => "a !|bcde!!|fg h"
  "[[abc]]", 2              => "ab!|c"
  "a[]b", 1                 => "a|b"
}

test "white space goes before a span that's too long, but nothing that fits is cut for it" {
  expect cut("[aaaa][ ][b cccc]", 4) == "aaaa| b !|cccc"
  expect cut("[aaaa][ ][b cc]", 4) == "aaaa| |b cc"
  expect cut("[aaaa][ ][bbbb c]", 4) == "aaaa| |bbbb!| c"
  expect cut("[North pier harbormast]", 10) == "North pier!| !|harbormast"
}

test "a span's indentation goes in the part before, if its first word needs all the room" {
  expect cut("a\n[  bbbb c]", 4) == "a\n  !|bbbb!| c"
}

test "each cut names its spans, outer ones first" {
  expect unnumbered(bracketed("[a [bcdefg] h]"), 4).map(part => part.cut_spans)
    == [[range(0, 10)], [range(0, 10), range(2, 8)], []]
}

test "a space goes before the first piece of a word that's too long" {
  split = unnumbered(bracketed("[North pier harbormasters]"), 10)
  expect split.map(part => part.text) == ["North pier", " harbormas", "ters"]
  expect split.map(part => part.cut_spans) == [[range(0, 24)], [range(0, 24)], []]
}

test "a span has to fit with its markers and the numbering" {
  var message = Message { text: "Run " }
  message.add_unbreakable("ls -l", [Style { open: "`", close: "`" }])
  message.add(" now, please")
  expect barred(parts.split(message, Options { limit: 13 }))
    == "Run (1/4)|`ls -l` (2/4)|now, (3/4)|please (4/4)"
  expect barred(parts.split(message, Options { limit: 12 }))
    == "Run (1/5)|`ls ` (2/5)!|`-l` (3/5)|now, (4/5)|please (5/5)"
}

test "a span that just fits is cut once the total gains a digit" {
  options = Options { limit: 6, numbering: `{text}/{total}` }
  nine = parts.split(bracketed("[abcd]" + " xxx".repeat(8)), options)
  expect nine[0].text == "abcd/9" and nine[0].cut_spans.is_empty()
  more = parts.split(bracketed("[abcd]" + " xxx".repeat(9)), options)
  expect more[0].text == "abc/11" and more[0].cut_spans == [range(0, 4)]
}

test "spans that overlap without nesting are refused" {
  message = Message { text: "abcdef", unbreakable: [range(3, 6), range(1, 2), range(0, 4)] }
  expect unnumbered(message, 99) fails :tangled_spans(range(0, 4), range(3, 6))
}

test "a span that isn't a range of the text is refused" {
  span = each(range(3, 2), range(0, 4), range(1, 3))
  expect unnumbered(Message { text: "éa", unbreakable: [span] }, 99) fails :bad_range(span)
}

# parts
Chat services, pagers and small displays cap the length of a message. This package splits a long message into numbered parts that each fit such a limit. It cuts at paragraphs, sentences or words, and keeps things like links whole. It closes and reopens the styles that cross a cut, and counts those markers and the numbering against the limit.

Add it to your project with `stet add DIR text/parts`, where DIR is this folder. Then call `split` for plain text that you mark up yourself, or `split_markdown` for Markdown.

## Splitting plain text
A `Message` is plain text, with byte ranges that mark its styles and its unbreakable spans. A span is text that should stay in one part, such as a phone number.

```stet
import text/parts { Message, Options, Style }

fn main() {
  var message = Message {}
  message.add("Gale warning. ")
  message.add("All boats stay in until noon.", [Style { open: "*", close: "*" }])
  message.add(" Call ")
  message.add_unbreakable("555 0100")

  for part in parts.split(message, Options { limit: 32 }) {
    Console.print(part.text)
    if not part.cut_spans.is_empty() { Log.line("an unbreakable span had to be cut") }
  }
}
```
```
Gale warning. (1/3)
*All boats stay in until* (2/3)
*noon.* Call 555 0100 (3/3)
```
If you already have the ranges, write `Message { text, styled, unbreakable }`. Styles may nest or overlap, and spans may nest. `split` neither parses nor escapes the text, so if your channel needs `&amp;` or `\*`, escape the text yourself and mark each escape as unbreakable.

To see a split for a display with a proportional font, run `stet run demo/main.stet`.

## Splitting Markdown
`split_markdown` finds the styles and spans for you. It keeps links and code whole if they fit, and keeps a heading with the text that follows it.

````stet
import text/parts { Options }

fn main() {
  reply = "Gale warning. **All boats stay in until noon.** Run:\n```sh\ntide --pier north\nwind\n```"
  for part in parts.split_markdown(reply, Options { limit: 34 }) { Console.print(part.text) }
}
````
````
Gale warning. **All boats** (1/4)
**stay in until noon.** Run: (2/4)
```sh
tide --pier north
```
 (3/4)
```sh
wind
```
 (4/4)
````

## Options and results
Both functions take the same options.

| Option | Default | Meaning |
|-|-|-|
| `limit` | | The most that a part may cost. |
| `cost` | 1 for each code point | A named `fn(Char) -> u32`: `parts.utf8_bytes`, `parts.utf16_units`, or your own, such as `width(_, font)`. |
| `numbering` | `{text} ({part}/{total})` | What each part looks like. Only `{text}` is required. Write `{{` or `}}` for a brace. |
| `numbers_lone_part` | false | Whether a message that fits in one part is numbered too. |
| `min_fill` | 50 | The percentage of a part's room that a paragraph, line or sentence has to fill to beat a later word. |
| `keeps_spaces` | false | Whether white space at a part's two ends is sent. In an unbreakable span it always is. |

Both return a list of parts. All offsets are bytes of the text or the Markdown that you gave.

| Field | Meaning |
|-|-|
| `text` | What to send. |
| `range` | The bytes of the message that the part carries. |
| `shown` | The same, without the white space that was dropped from its ends. |
| `cut_spans` | The unbreakable spans that are cut at its end, because they couldn't fit in a part alone. |

They fail with a `Problem` if a character doesn't fit in a part with its markers and the numbering (`no_room`), or if the numbering's pattern is malformed. Rarely, they fail because a span only fits with some totals, and none of those could be made true (`no_total`). `split` also refuses a malformed range, and two spans that overlap without nesting.

## What's proved
The claims in parts.stet hold for any message, pattern and cost function. Both functions always end, if the cost function does. Whenever either returns parts, these are true:
- No part costs more than the limit, with its numbering and all else that's added.
- The parts' ranges cover the message exactly once, in order. None is empty or ends inside a character.
- `shown` only leaves out white space at the ends of `range`. It keeps every no-break space, and everything under `keeps_spaces`.
- Each part has its own number and the true total, if there are several or `numbers_lone_part` is set.
- Each part reports exactly the spans that its range ends inside. For Markdown, that's of the spans that were found.

More is proved of `split`:
- A part's text is exactly the pattern, filled in with its numbers and its `shown` text, whose styles are opened, changed and closed in the right places.
- White space in a span is always sent. Any other that may be dropped from a part's ends is dropped.
- Unless `numbers_lone_part` is set, a message that fits in one part is neither split nor numbered.
- A span is cut only if it's over the limit alone, with its markers, the number of the part that it begins in and the true total. A part that cuts a span has only white space before it, or only white space of it.
- Malformed input is always refused, and the reason for a refusal is true. `no_room` names a character that has to be sent and is over the limit alone with some number and total, or names the text's end if the numbering alone is over. `no_total` names a span that fits with one total and not with another. Those numbers may be any up to the text's size in bytes, so with a tight limit it's only tested that a refusal was needed.

## What's only tested
These are tested by examples, and on random messages against a slow model and a slow reader of Markdown:
- Each cut is at the best boundary, and a word that fits isn't cut.
- No part is blank if its white space had room in a neighbor.
- A message isn't refused needlessly, and neither function panics.
- In Markdown, every span is found, a span is only cut if it doesn't fit alone, and a refusal is for a true reason.
- A part of Markdown has all of its `shown` text, and a message that fits is sent unchanged.
- A heading stays with its text, and begins its line.

It isn't proved that each character of Markdown keeps its styles, code or quote, but that's checked on every call. Each part is read again with its numbering, and isn't sent if it reads differently or an ordinary `#` would begin a heading. A link or an escape that's reported as cut is excused. The code that reads it is only tested.

The last section says how far the random tests go.

## Limits
- **Only some Markdown is known.** Lists and tables are ordinary text, so a bullet can be left behind, a table's header isn't repeated, and numbering can land on their lines. A cut can also make markup that gets no backslash, as when a part begins `- 5 degrees`, `1987. It` or with a fence that doesn't pair.
- **Some code and quotes aren't seen as such.** A block is ordinary text if it's never closed, or if its fence is in a quote or follows a tab or a byte-order mark. So is an indented quote, and a line of only `>`.
- **A block's opening line is repeated in each of its parts,** even if it has code on it. If it leaves no room in a part, the message is refused.
- **A heading can be left behind,** even as a part by itself, if the start of its text doesn't fit beside it. That includes an address of one word that's too long for any part.
- **A heading doesn't end a style.** So two stray stars can pair across one, and a style that's reopened after kept white space goes before the `#`.
- **A bare address can end in the wrong place,** if it has a `，` in it or a `.` at its end, or if text follows it directly. Write those as `[words](address)`.
- **A part can have little or nothing to see.** White space gets a part to itself if it fits beside neither neighbor, and so can the `!` or `(` before a link that's too long.
- **The text isn't packed tighter to save a span.** So a span may be cut because short parts or kept headings gave the total another digit. A `min_fill` of 100 may save it.
- **Where digits differ in cost, not every split is tried.** A message that has one may be refused, if a character or a span only fits with certain numbers. Such a refusal can take fifty times as long as a split.
- **Odd input is slow.** The worst found, a line of code that's two million backticks, takes a minute. Spans that nest a thousand deep are slow too.

## The finer rules
NOTES.md has the rarest ones, and the rules that must always hold.

### Where a part ends
A part ends at the last place that fits of the best kind. From the best down, the kinds are a blank line, a line break, a sentence, a word, a hyphen or slash, a grapheme, and any character. If that makes so many parts that their numbering leaves no room, they're filled further, even if that cuts words.

### The Markdown that's read
Anything that isn't in this table is ordinary text, including a marker or a fence that doesn't pair.

| Markup | What's read |
|-|-|
| Code block | From a fence, which is a line that begins, after any spaces, with three or more backticks and has no others, to the next line of only spaces and a run of at least as many backticks. |
| Inline code | Between equal runs of backticks on one line. |
| Link | `[words](address)` on one line, where brackets nest in the words and parentheses in the address. Or a bare address, from any `http://` or `https://` up to white space or one of `。，、；：！？（）`, less any of `.,:;!?*_~)` at its end. But a `)` stays if it closes a `(` of the address. |
| Escape | A backslash and the ASCII punctuation mark after it. |
| Styles | Pairs of `**`, `*`, `__`, `_` or `~~` within a paragraph. An opener has no white space after it, and a closer none before it. Underscores inside a word are neither. Styles nest, and `***` is two. |
| Quote | A line that begins with `> `. |
| Heading | A line outside a code block that begins with one to six `#` and a space. |

The first four are unbreakable spans, markers included, and so is each line of a code block. Nothing inside them is markup. These rules settle the rest:
- A line ends at LF or CR LF. A paragraph ends at a code block or a blank line, even one in a quote.
- Blocks are found first. Of the other spans, the one that begins first wins.
- A marker closes a style if it can, and takes the nearest opener that suits it. Any openers between the two are ordinary text.
- A run of two signs is one marker, so `**a*` has no style. A longer run is divided as needed, in twos where both runs allow it.
- A style doesn't nest in the same marker, so in `*a *b* c*` the inner pair is ordinary text.

### What's added to Markdown
Markup is sent as it was written, and a message that fits in one part is unchanged but for white space at its ends. At a cut, an opener goes with the text after it, and a closer with the text before it. What's added counts against the limit:
- Styles and inline code are closed and reopened. A style's markers always touch its text.
- A code block is closed by its fence and reopened by its whole opening line, and a quote gets its `> ` again.
- A line break keeps the numbering off a fence's line and a quote's start. One goes before a heading too, if there's room.
- A backslash goes before ordinary text that a cut would turn into markup, as in `\> 5 knots` or `\# key`. Failing that, the cut goes elsewhere.

### Headings
A part doesn't end inside a heading, or between a heading and the start of the paragraph, list, quote or code that follows it. It ends at the best of the other places, before the heading or after that start. There's no option for this.
- The start is a whole word, or a whole span if that fits in a part alone. In a list, the marker goes along with it.
- A span that's too long anyway begins beside its heading, if it can be cut there between lines or words. No word is cut to keep a heading, so one stays behind before a word or an address that's too long for any part.
- If a heading and that start don't fit in a part together, the part ends where it would have if there were no heading. So does a part whose heading is the last thing in the message.
- Headings in a row count as one. If the row can't be kept with its text, none of it is, even if the last heading could be.
- A heading that has to be cut doesn't get its `#` again.

### Time and memory
Both grow in step with the size of the message and its parts, and for `split` with how deeply the marks nest too. Two megabytes of styled prose take under half a second, or about a second as Markdown. Before a refusal, to save a blank part, or to search for the total, the text is cut several more times, which at that size can take seconds. A refusal for `no_room` takes less than ten times as long as a split, except as the limits above say. The scripts in test/ check that growth and that ratio.

### How far the random tests go
- For `split`, the best boundary is judged where all digits cost the same, and other scripts' stops and Unicode's rarer line breaks have examples only. With such digits, a refusal is checked against a search of every split in which each cut span begins its part. With uneven digits, it's only checked that no total is exact within ten of one that the cuts led to, and that long lists of words and spans are sent.
- Markdown of words, styles and inline code is checked to give the same parts as it does when it's marked by ranges. Its refusals are judged without numbering, and where each character costs 1.
- Blank parts aren't judged where the total had to be searched for. In Markdown they're judged without a total in the numbering, and styles and headings have examples only.
- Headings are judged before fifteen kinds of text, where all digits cost the same, unless a total that's one larger would take their room.
- The offset in `bad_pattern`, `Message.add`, `add_unbreakable` and the two cost functions have examples only.

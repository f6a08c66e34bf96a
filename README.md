# parts
Splits a long message into numbered parts that each fit a limit, for a chat service, a pager or a small display. It cuts at paragraphs, sentences or words, closes and reopens the styles that cross a cut, and counts those markers and the numbering against the limit. The message may be plain text that's marked by ranges, or Markdown.

Add it to your project with `stet add DIR text/parts`, where DIR is this folder.

```stet
import text/parts { Message, Options, Style }

fn main() {
  var message = Message {}
  message.add("Gale warning. ")
  message.add("All boats stay in until noon.", [Style { open: "*", close: "*" }])
  message.add(" Call ")
  message.add_unbreakable("555 0100")

  for part in parts.split(message, Options { limit: 32, numbering: `{text} ({part}/{total})` }) {
    Console.print(part.text)
    if not part.cut_spans.is_empty() { Log.line("an unbreakable span had to be cut") }
  }
}
```
```
Gale warning. (1/3)
*All boats stay in until* (2/3)
*noon.* Call 555 0100 (3/3)
```
demo/main.stet also splits for a display with a proportional font. Run it with `stet run demo/main.stet`.

## The message
A `Message` is plain text, with byte ranges that mark its styles and unbreakable spans. Build one as above, or from ranges that you already have: `Message { text, styled, unbreakable }`. Styles may nest or overlap, and spans may nest.

`split` neither parses nor escapes the text. If your channel needs `&amp;` or `\*`, escape the text yourself, and mark each escape as unbreakable.

## Markdown
`split_markdown` takes Markdown in place of a `Message`, with the same options and the same kind of parts.

````stet
import text/parts { Options }

fn main() {
  reply = "Gale warning. **All boats stay in until noon.** Run:\n```sh\ntide --pier north\nwind\n```"
  for part in parts.split_markdown(reply, Options { limit: 34 }) { Console.print(part.text) }
}
````
````
Gale warning. **All boats** (1/4)
**stay in until noon.** Run: (2/4)
```sh
tide --pier north
```
 (3/4)
```sh
wind
```
 (4/4)
````

This is the Markdown that's understood. Anything else is ordinary text, including a marker or a fence that doesn't pair.

| Markup | What's read |
|-|-|
| Code block | From a fence, which is a line that begins, after any spaces, with three or more backticks and has no others, to the next line of only spaces and a run of at least as many backticks. |
| Inline code | Between equal runs of backticks on one line. |
| Link | `[words](address)` on one line, where brackets nest in the words and parentheses in the address. Or a bare address, from any `http://` or `https://` up to white space or one of `。，、；：！？（）`, less any of `.,:;!?*_~)` at its end. But a `)` stays if it closes a `(` of the address. |
| Escape | A backslash and the ASCII punctuation mark after it. |
| Styles | Pairs of `**`, `*`, `__`, `_` or `~~` within a paragraph. An opener has no white space after it, and a closer none before it. Underscores inside a word are neither. Styles nest, and `***` is two. |
| Quote | A line that begins with `> `. |
| Heading | A line outside a code block that begins with one to six `#` and a space. |

The first four are unbreakable spans, markers included, and so is each line of a code block. Nothing inside them is markup. Where that leaves a choice:
- A line ends at LF or CR LF. A paragraph ends at a code block or a blank line, even one in a quote.
- Blocks are found first. Of the other spans, the one that begins first wins.
- The text can't always settle where a bare address ends, so only the table's rules are used. In `(see https://x.io/Tide_(sea)).` it ends after `(sea)`. But an address that really has a `，` in it or a `.` at its end is ended too soon, and one that other text follows directly, as in `https://t.io/a港口`, takes that in. Write those as `[words](address)`.
- A marker closes a style if it can, and takes the nearest opener that suits it. Any openers between the two are ordinary text.
- A run of two signs is one marker, so `**a*` has no style. A longer run is divided as needed, in twos where both runs allow it.
- A style doesn't nest in the same marker: in `*a *b* c*`, the inner pair is ordinary text.

Markup is sent as it was written, and a message that fits in one part is unchanged but for white space at its ends. Otherwise this is added, and counts against the limit:
- Styles and inline code that cross a cut are closed and reopened. A style's markers always touch its text.
- A cut code block is closed by its fence and reopened by its whole opening line, and a cut quote gets its `> ` again.
- A line break keeps the numbering off a fence's line and a quote's start, and away from any text whose reading it would change.
- A backslash goes before ordinary text that a cut would turn into markup, as in `\> 5 knots` or `\# key`. Failing that, the cut goes elsewhere.

Ranges, reported spans and the offsets in a `Problem` are bytes of the Markdown as you gave it. An opener goes with the text after it, and a closer with the text before it.

### Headings
A part doesn't end inside a heading, or between a heading and the start of what follows it, whether that's a paragraph, a list, a quote or code. It ends at the best of the other places, before the heading or after that start. Headings in a row stay together. There's no option for this.

With a limit of 42, `"The harbor is shut today.\n\n## Tides\n\nHigh water is at noon."` is sent as these two parts:
```
The harbor is shut today. (1/2)
```
```
## Tides

High water is at noon. (2/2)
```
- The start is a whole word, or a whole span if that fits in a part alone. A span that's too long anyway begins beside its heading, and is cut between lines or words.
- If a list follows, the start is its marker along with that word or span. A marker is `-`, `*` or `+`, or digits and then `.` or `)`. It begins its line, after any spaces, and has a space after it. Lists are otherwise ordinary text.
- If a heading and that start don't fit in a part together, the part ends where it would have if there were no heading. So does a part whose heading is the last thing in the message. No message is refused for a heading's sake.
- A heading begins its line. If the numbering is in the way, a line break goes between them, and the part ends earlier if it has to. The break is left out if there's no room for it beside the heading and the start of its text, or beside a whole message that fits in one part.
- A heading that has to be cut doesn't get its `#` again.

## Options
| Option | Default | Meaning |
|-|-|-|
| `limit` | | The most that a part may cost. |
| `cost` | 1 for each code point | A named `fn(Char) -> u32`: `parts.utf8_bytes`, `parts.utf16_units`, or your own, such as `width(_, font)`. |
| `numbering` | `{text} ({part}/{total})` | What each part looks like. Only `{text}` is required. Write `{{` or `}}` for a brace. |
| `numbers_lone_part` | false | Whether a message that fits in one part is numbered too. |
| `min_fill` | 50 | The percentage of a part's room that a paragraph, line or sentence has to fill to beat a later word. |
| `keeps_spaces` | false | Whether white space at a part's two ends is sent. In an unbreakable span it always is. |

## The parts
| Field | Meaning |
|-|-|
| `text` | What to send. |
| `range` | The bytes of the message's text that it carries. |
| `shown` | The same, without the white space that was dropped from its ends. |
| `cut_spans` | The unbreakable spans that are cut at its end, because they couldn't fit in a part alone. |

A part ends at the last place that fits of the best kind: a blank line, a line break, a sentence, a word, a hyphen or slash, a grapheme, and only then any character. If that makes so many parts that their numbering leaves no room, they're filled further, even if that cuts words.

White space only gets a part to itself if it fits beside neither neighbor. A word or a span that's too long for any part is cut anyway, so such white space goes before its first piece. But nothing that fits in a part is cut to make room, and nothing more is dropped. So a part can still be blank, as when a space in a span lies between two words that each fill a part. NOTES.md has the rarer cases.

The text isn't packed tighter to save a span. So a span may be cut because short parts before it gave the total another digit, and a `min_fill` of 100 may save it. Keeping headings can add such a digit too.

`split` fails with a `Problem` if some character doesn't fit in a part with its markers and the numbering, if the pattern or a range is malformed, or if two unbreakable spans overlap without nesting. Rarely, it also fails because a span only fits with some totals, and it finds no way to make one of those true (see NOTES.md). `split_markdown` fails in the same ways, except that Markdown has no bad ranges or tangled spans.

Time and memory grow with the size of the parts, and with the message's size times how deeply its marks nest. Spans that nest a thousand deep take longer than that. Two megabytes of styled prose take under half a second. Before a refusal, to save a blank part, or where digits differ in cost and the total has to be searched for, the text is cut several more times, which at that size can take seconds.

For Markdown they grow in step with the size of the message and its parts, whatever the markup. Two megabytes of prose take about a second. The worst markup found, a line of code that's two million backticks, takes a minute.

For either kind of message, a refusal for `no_room` takes less than ten times as long as a split. The exception is where digits differ in cost, and the character might have fitted beside cheaper ones. The totals that it might fit with are then tried in full, which has taken fifty times as long.

## What's proved
These hold for any message, pattern and cost function. They're the claims in parts.stet, and src/meaning.stet defines their terms.

Whenever `split` returns parts:
- No part's text costs more than the limit, numbering and markers included, however many digits the total has.
- The parts' ranges cover the text exactly once, in order, and none is empty or ends inside a character.
- `shown` is `range` without the white space at its two ends. Nothing else is dropped: no no-break space, nothing in an unbreakable span, and nothing at all under `keeps_spaces`.
- A part's text is exactly the pattern, filled in with the part's own number, the true total and its `shown` text. That text has its styles opened before it, changed along it and closed after it.
- Unless `numbers_lone_part` is set, a message that fits in one part isn't split, and a lone part isn't numbered.
- A span is cut only if the part that it begins in would be over the limit with that span alone, its markers, that part's number and the true total.
- Each part reports exactly the unbreakable spans that its range ends inside. It has only white space before such a span, or else only white space of it.
- The pattern and the ranges were well formed, and the spans nest.

Whenever it fails, the reason is true:
- `no_room` names a character that has to be sent, and is over the limit alone with some number and total. If it names the text's end, the numbering alone is over.
- `no_total` names a span that fits with one total and not with another.
- `bad_range` and `tangled_spans` name ranges that are at fault, and a pattern is only refused if it's malformed.

For the first two, the number and the total may be any up to the text's size in bytes, and not just those that the parts would have had. So well-formed input is never refused if every character fits with all such numbers, and no span's fit depends on the total. With a tighter limit than that, it's only tested that a message isn't refused needlessly.

`split` always ends, if the cost function does.

Less is proved of `split_markdown`. It always ends, if the cost function does, and whenever it returns parts:
- No part's text costs more than the limit, with all that's added.
- The parts' ranges cover the Markdown exactly once, in order, and none is empty or ends inside a character.
- The range `shown` only leaves out white space from `range`: no no-break space, and nothing at all under `keeps_spaces`.
- Where there are several parts, or `numbers_lone_part` is set, each has the numbering, with its own number and the true total.
- Each part reports exactly the spans that its range ends inside, of those that were found.

For Markdown, these are only tested: that a part's text really has all that its `shown` range does, that every span is found, that a span is only cut if it doesn't fit alone, and that a refusal is for a true reason.

That each character keeps its styles, code or quote isn't proved, but is checked on every call. Each part is read again with numbering around it, and isn't sent if it reads differently, except in a link or an escape that's reported as cut. Nor is it sent if an ordinary `#` would begin a heading. The code that reads it is only tested.

## What's only tested
For `split`, these are tested by examples, and on random messages against a slow model:
- Each cut is at the best boundary, and a word that fits isn't cut. Where digits differ in cost, only the second is tested on random messages. Those mix styles and spans with sentences, quotes, hyphens, slashes, no-break spaces, CR LF, accents, flags and Chinese text. Other scripts' stops, and Unicode's rarer line breaks, have examples only.
- Where the total is exact, the rest of a cut span isn't cut again if it fits.
- No part shows nothing, unless the whole message is white space. None is blank if its white space had room in a neighbor, unless the total had to be searched for.
- Where all digits cost the same, a message is refused only if it has no split at all that keeps the rules, and in which each span that's cut begins its part. That's checked against a search of every split.
- Where they don't, a message is refused for `no_room` or `no_total` only if no total is exact within ten of one that the cuts led to. That search isn't exhaustive, so a message that it refuses may still have some split that keeps the rules. Long lists of words and spans are tested to be sent.
- `cut_spans` has each span once, outer ones first.
- `split` doesn't panic.

The offset in `bad_pattern`, `Message.add`, `add_unbreakable` and the two cost functions have examples only. test/large.stet splits messages of two megabytes, and test/growth.stet checks that the time grows in step with the size.

For `split_markdown`, these are tested by examples, and on random Markdown against a slow reader:
- Each part has all of its `shown` text, and reads as that did in the whole message, even where the numbering has markup. No cut leaves an empty block or makes a heading, and an ordinary `#` is sent just as a `>` is.
- A span is only cut if it doesn't fit in a part alone, and a word isn't cut if the part could have ended at a space.
- No part is blank if its white space had room in a neighbor. This is judged on blocks, quotes, inline code and links, without a total in the numbering. Styles and headings have examples only.
- A message that fits is sent unchanged.
- Without numbering, and where each character costs 1, `no_room` names a character that doesn't fit with its markers, and any backslash or spaces that it may need.
- Words in styles and inline code give just the same parts as they do when they're marked by ranges, whatever the digits cost.
- It doesn't panic.

Nothing about keeping headings is proved, though all that's proved above holds with them. These are tested by examples, and on random Markdown:
- No part ends with a heading that could have gone with its text, unless a total that's one larger would take its room. This is judged on headings before fifteen kinds of text, where all digits cost the same. Uneven digits have examples only.
- The first cut that differs from those of the same message without headings is one that ended a part with a heading, and it no longer does. This is judged without numbers in the numbering.
- A message isn't refused if it would be sent with another sign in place of each heading's `#`.
- A heading only lacks its line break in a part that's full.

test/markdown.stet checks the growth of its time on thirty-one shapes of markup, and test/refusals.stet times refusals of both kinds of message.

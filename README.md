# parts
Splits a long message into numbered parts that each fit a limit, for a chat service, a pager or a small display. It cuts at paragraphs, sentences or words, closes and reopens the styles that cross a cut, and counts those markers and the numbering against the limit.

Add it to your project with `stet add DIR text/parts`, where DIR is this folder.

```stet
import text/parts { Message, Options, Style }

fn main() {
  var message = Message {}
  message.add("Gale warning. ")
  message.add("All boats stay in until noon.", [Style { open: "*", close: "*" }])
  message.add(" Call ")
  message.add_unbreakable("555 0100")

  for part in parts.split(message, Options { limit: 32, numbering: `{text} ({part}/{total})` }) {
    Console.print(part.text)
    if not part.cut_spans.is_empty() { Log.line("an unbreakable span had to be cut") }
  }
}
```
```
Gale warning. (1/3)
*All boats stay in until* (2/3)
*noon.* Call 555 0100 (3/3)
```
demo/main.stet also splits for a display with a proportional font. Run it with `stet run demo/main.stet`.

## The message
A `Message` is plain text, with byte ranges that mark its styles and unbreakable spans. Build one as above, or from ranges that you already have: `Message { text, styled, unbreakable }`. Styles may nest or overlap, and spans may nest.

The text is neither parsed nor escaped. If your channel needs `&amp;` or `\*`, escape the text yourself, and mark each escape as unbreakable.

## Options
| Option | Default | Meaning |
|-|-|-|
| `limit` | | The most that a part may cost. |
| `cost` | 1 for each code point | A named `fn(Char) -> u32`: `parts.utf8_bytes`, `parts.utf16_units`, or your own, such as `width(_, font)`. |
| `numbering` | `{text} ({part}/{total})` | What each part looks like. Only `{text}` is required. Write `{{` or `}}` for a brace. |
| `numbers_lone_part` | false | Whether a message that fits in one part is numbered too. |
| `min_fill` | 50 | The percentage of a part's room that a paragraph, line or sentence has to fill to beat a later word. |
| `keeps_spaces` | false | Whether white space at a part's two ends is sent. In an unbreakable span it always is. |

## The parts
| Field | Meaning |
|-|-|
| `text` | What to send. |
| `range` | The bytes of the message's text that it carries. |
| `shown` | The same, without the white space that was dropped from its ends. |
| `cut_spans` | The unbreakable spans that are cut at its end, because they couldn't fit in a part alone. |

A part ends at the last place that fits of the best kind: a blank line, a line break, a sentence, a word, a hyphen or slash, a grapheme, and only then any character. If that makes so many parts that their numbering leaves no room, they're filled further, even if that cuts words.

`split` fails with a `Problem` if some character doesn't fit in a part with its markers and the numbering, if the pattern or a range is malformed, or if two unbreakable spans overlap without nesting. Rarely, it also fails because a span only fits with some totals, and it finds no way to make one of those true (see NOTES.md).

Time and memory grow with the size of the parts, and with the message's size times how deeply its marks nest. Spans that nest a thousand deep take longer than that. Two megabytes of styled prose take under half a second. Before a refusal, or where digits differ in cost and the total has to be searched for, the text is cut several more times, which at that size can take seconds.

## What's proved
These hold for any message, pattern and cost function. They're the claims on `split` in parts.stet, and src/meaning.stet defines their terms.

Whenever `split` returns parts:
- No part's text costs more than the limit, numbering and markers included, however many digits the total has.
- The parts' ranges cover the text exactly once, in order, and none is empty or ends inside a character.
- `shown` is `range` without the white space at its two ends. Nothing else is dropped: no no-break space, nothing in an unbreakable span, and nothing at all under `keeps_spaces`.
- A part's text is exactly the pattern, filled in with the part's own number, the true total and its `shown` text. That text has its styles opened before it, changed along it and closed after it.
- Unless `numbers_lone_part` is set, a message that fits in one part isn't split, and a lone part isn't numbered.
- A span is cut only if the part that it begins in would be over the limit with that span alone, its markers, that part's number and the true total.
- Each part reports exactly the unbreakable spans that its range ends inside, and shows nothing from before them.
- The pattern and the ranges were well formed, and the spans nest.

Whenever it fails, the reason is true:
- `no_room` names a character that has to be sent, and is over the limit alone with some number and total. If it names the text's end, the numbering alone is over.
- `no_total` names a span that fits with one total and not with another.
- `bad_range` and `tangled_spans` name ranges that are at fault, and a pattern is only refused if it's malformed.

For the first two, the proof allows any number and total up to the text's size in bytes. So well-formed input is never refused if every character fits with all of those, and no span's fit depends on the total. Closer to the limit than that, refusals are only tested.

`split` always ends, if the cost function does.

## What's only tested
These are tested by examples, and on random messages against a slow model:
- Each cut is at the best boundary, and a word that fits isn't cut. Where digits differ in cost, only the second is tested on random messages. Those mix styles and spans with sentences, quotes, hyphens, slashes, no-break spaces, CR LF, accents, flags and Chinese text. Other scripts' stops, and Unicode's rarer line breaks, have examples only.
- Where the total is exact, the rest of a cut span isn't cut again if it fits.
- No part shows nothing, unless the whole message is white space.
- Where all digits cost the same, a message is refused only if it has no split at all that keeps the rules. That's checked against a search of every split.
- Where they don't, a message is refused for `no_room` or `no_total` only if no total is exact within ten of one that the cuts led to. That search isn't exhaustive, so a message that it refuses may still have some split that keeps the rules. Long lists of words and spans are tested to be sent.
- `cut_spans` has each span once, outer ones first.
- `split` doesn't panic.

The offset in `bad_pattern`, `Message.add`, `add_unbreakable` and the two cost functions have examples only. test/large.stet splits messages of two megabytes, and test/growth.stet checks that the time grows in step with the size.

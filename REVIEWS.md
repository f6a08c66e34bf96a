# Reviews

## 2027-01-07: after "Keep a heading with what follows it" (67b5491)
One small bug. Nothing that I tried lost text, broke the limit, panicked or was slow. Below, options are the defaults, and `\n` is a line break.

### What I tried
All through a caller that isn't committed:
- About 60 messages by hand: lists, tables, images, nested quotes, unclosed fences, Thai, Korean, Chinese, CR LF, and the smallest and largest limits.
- Over 100,000 random messages and slices of real manuals, looking for a heading left behind, a needlessly short part, or a needless cut in a word or a span.
- 25,000 messages against the same with `&` for `#`, and against a limit that's one less. None was refused for a heading's sake, or only at the larger limit.
- 100,000 parts read again by a reader of my own. Each kept its styles, code and quote, apart from a heading's own `#`, as NOTES.md says.
- 300,000 scraps of markup at limits from 0 to 40, and 40,000 messages marked by ranges, for panics.
- Twenty shapes of text at two sizes, for the growth of the time. 1.5 MB of mixed Markdown took 1 to 4 s, with even digits or uneven.

### Bugs
1. **A part is a blank code block, if an indented line of code begins with a word that's too long for a part.** With a limit of 50:
   ~~~~
   ```\ncurl \\n  https://example.com/tides/north-pier/2027/january\n```
   ~~~~
   (The first line of code is `curl \`.) It gives four parts, and the second has only the line's two spaces:
   ~~~~
   ```\ncurl \\n```\n (1/4)
   ```\n  \n```\n (2/4)
   ```\nhttps://example.com/tides/north-\n```\n (3/4)
   ```\npier/2027/january\n```\n (4/4)
   ~~~~
   The right answer is three parts, with the spaces before `https://example.com/tides/north-`, which then costs 49. As it is, the reader gets a message with nothing to see, and the line loses its indentation. README.md says "No cut leaves an empty block", and the Markdown ticket says "Indentation is kept". NOTES.md does let a part show only white space from a span, but nothing is saved by that here, since the word is cut either way.

   It happens at real limits too. At 2000, a `json` block of `[`, a string of 2,500 letters indented by four spaces, and `]` has such a second part.

### For the owner to decide
NOTES.md or README.md allows each of these, but a reader could be hurt.
1. **A cut can make a heading out of ordinary text.** At 36, `To leave a message, press the # key and speak after the tone.` has the part `# key and speak after the (2/3)`. So does a `# comment` in indented code. NOTES.md says so, and the ticket's second "must hold" asks for it. But README.md lists headings as markup, and says that ordinary text that would become markup gets a backslash.
2. **A list's number is enough to keep a heading.** At 60, `The harbor is shut today.\n\n## Steps\n\n1. Install the tide tables.\n2. Run them.` has a first part that ends `## Steps\n\n1. (1/2)`, though `Install the` would fit too. The `1.` is taken for a sentence, and so beats later words.
3. **A heading stays behind when the address after it is cut anyway.** At 42, `The harbor is shut.\n\n## Link\n\nhttps://example.com/tides/north-pier/2027/january/high-water` ends its first part with `## Link`, and then cuts the address. So does a long link of one word, or a long run of Thai. NOTES.md says so, but README.md says that a span that's too long anyway begins beside its heading.
4. **A heading can be sent as a part by itself.** At 40, ```` The harbor is shut.\n\n## Run\n```sh\ntide north\nwind east\n``` ```` has `## Run (2/3)`, since the block only fits alone.
5. **A row of headings stays behind, though its last could go on.** At 48, `# The harbor report for today\n\n## Tides\n\nHighwater is at noon.` ends its first part with `## Tides`.
6. **A sign before a span that's too long gets a part to itself.** At 50, `Look: ![pier](http://x.io/…) now`, with an address that's too long for a part, begins `Look: (1/5)`, `! (2/5)`. The `(` before a long bare address does the same.
7. **A block that's never closed isn't code,** as when a bot's answer is cut short. At 30, ```` ```sh\ntide north\nwind east\nswell west\n# note\nrain *a* south ```` has a fence only in its first part, and its third begins with the heading `# note`. The same goes for a fence in a quote, after a tab, or after a byte-order mark.
8. **A stray `*` pairs across a heading.** At 32, `Delete *.log first.\n# Next\nThen run a*b again.` gives `Delete *.log first.* (1/3)` and `# *Next\nThen run a*b (2/3)`. On a service that ends a paragraph at a heading, the whole message has no italics, but the first part does, and the second shows an extra star.

## 2027-01-07: a second look at the same code (c5b1c09)
Two small bugs. Nothing that I tried lost text, broke the limit or panicked. The bug above is still open. Options are the defaults unless given, and `\n` is a line break.

### What I tried
I looked mostly at other options than the defaults, through a caller that isn't committed:
- 93,000 random bot answers, some of over 500 parts, with 13 numberings, six cost functions, `keeps_spaces`, `numbers_lone_part` and `min_fill` from 0 to 100. I looked for lost text, blank parts, wrong reports, needless cuts and headings left behind.
- 33,000 of those against the package as it was before headings (2e149c2). The 13,000 that have no `#` gave the same parts, and none was newly refused.
- 52,000 scraps of markup with long runs of signs and odd white space, at limits from 50 to 90. None was refused.
- 26 shapes of text with eight sets of options, at two sizes, for the growth of the time. It's in step with the size.
- About 80 messages by hand, and README.md's two programs in a new project, after `stet add`.

### Bugs
1. **A code block's blank first line is sent as a part by itself, though it fits beside the next line.** With a limit of 32:
   ~~~~
   ```python\n\nimport os\nimport re\nprint(1)\n```
   ~~~~
   It gives four parts, and the first has nothing to see:
   ~~~~
   ```python\n\n```\n (1/4)
   ```python\nimport os\n```\n (2/4)
   ```python\nimport re\n```\n (3/4)
   ```python\nprint(1)\n```\n (4/4)
   ~~~~
   The right answer is three parts, with the blank line before `import os`, which then costs 31. A `min_fill` of 100 gives just that. README.md says "No cut leaves an empty block", and NOTES.md only gives a blank line its own part "if it fits beside neither of its neighbors". Unlike the bug above, no word or line is too long here.

   With a `min_fill` of 0 it happens at real limits. At 2000, a `python` block of a blank line and 300 lines of `print(1)` has three parts, of which the first is blank, where two would do.
2. **A refusal of long Markdown can take over a minute, where README.md says ten seconds.** The message is `## Tides\n\nHigh water is at noon, and **low** at six.\n\n` 37,000 times, which is two megabytes, and then a block whose opening line has 400 `x` after its backticks. It's rightly refused, with `no_room` in that block.

   | Cost and limit | Sent, without the block | Refused |
   |-|-|-|
   | The default, and 160 | 2 s | 22 s, or 13 s with `&` for `#` |
   | A proportional font, and 8000 | 2.5 s | 74 s |

   The font's digits from 0 to 9 cost 61, 43, 56, 55, 57, 53, 58, 50, 60 and 59, a space costs 24, and all else 50. README.md has a refusal at ten times the time of a split, and this is thirty. Few users will have such a message, but 200 KB of mixed Markdown took 12 s with that font, on a busy machine.

### For the owner to decide
NOTES.md or README.md allows each of these, but a reader could be hurt.
1. **A part can be one space, in `split` too.** It happens in a span that's cut, when one word fills a part and the next is too long for any. At 38 with the numbering `{text}`, the second part of `**[Read the tide table for the north pier](https://example.com/tides/north-pier/2027/january)**` is ` `, which a service may refuse to send. The space would fit in the third. `split` does the same at 10, if `Tides here https://example.com/tides/north` is one span, and inline code gives `` ` ` ``. Whoever mends the first review's bug should try these too.
2. **An address loses its last `)`, and no cut is reported.** At 56, `Look at https://en.wikipedia.org/wiki/Tide_(disambiguation) now` has the parts `https://en.wikipedia.org/wiki/Tide_(disambiguation (2/3)` and `) now (3/3)`. The link then leads to the wrong page.
3. **In Chinese, an address takes in the rest of its paragraph,** since no space follows it. At 40, `详情请见 https://t.io/a。港口关闭，**所有船只今天全部留港，中午之前不得出港，渡轮停航，请耐心等待通知**。` is cut inside the bold, which isn't closed or reopened. It also reports a cut span, though the real address is whole.
4. **Code on a fence's line is repeated in every part.** At 40, each of the three parts of ```` ```rm -r build\nmake all\nmake test\nmake install\n``` ```` begins with ```` ```rm -r build ````. A service that has no language names shows that as a command, three times. If that line is too long for a part, the whole message is refused.
5. **A cut can make markup that the package doesn't know, and it gets no backslash.** At 35, `The low tonight will be about - 5 degrees on the pier` has the part `- 5 degrees on the pier (2/2)`, whose minus shows as a bullet. Cuts also begin a part with `1987. It is shut`, with `> > 5 knots`, or with a ```` ``` ```` from the middle of a sentence.
6. **Lists and tables aren't read, so the numbering and the cuts break them.** The numbering `{part}/{total} {text}` gives `2/2 - Boats stay in.` and `1/2 | Pier | Tide |`, and a table's later parts have no header. At 60, `Links:\n- [the tide table for today](https://example.com/tides)` leaves its bullet behind, in `Links:\n- (1/2)`.
7. **A quote's line of only `>` is ordinary text,** though that's the usual way to part its paragraphs. So it's enough to keep a heading: at 23, `## Note\n>\n> All boats stay in.` begins with `## Note\n>\n (1/3)`. An indented quote is ordinary text too, and is sent as `\> Note` if it begins a part.

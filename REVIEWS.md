# Reviews

## 2027-01-07: after "Keep a heading with what follows it" (67b5491)
One small bug. Nothing that I tried lost text, broke the limit, panicked or was slow. Below, options are the defaults, and `\n` is a line break.

### What I tried
All through a caller that isn't committed:
- About 60 messages by hand: lists, tables, images, nested quotes, unclosed fences, Thai, Korean, Chinese, CR LF, and the smallest and largest limits.
- Over 100,000 random messages and slices of real manuals, looking for a heading left behind, a needlessly short part, or a needless cut in a word or a span.
- 25,000 messages against the same with `&` for `#`, and against a limit that's one less. None was refused for a heading's sake, or only at the larger limit.
- 100,000 parts read again by a reader of my own. Each kept its styles, code and quote, apart from a heading's own `#`, as NOTES.md says.
- 300,000 scraps of markup at limits from 0 to 40, and 40,000 messages marked by ranges, for panics.
- Twenty shapes of text at two sizes, for the growth of the time. 1.5 MB of mixed Markdown took 1 to 4 s, with even digits or uneven.

### Bugs
1. **A part is a blank code block, if an indented line of code begins with a word that's too long for a part.** With a limit of 50:
   ~~~~
   ```\ncurl \\n  https://example.com/tides/north-pier/2027/january\n```
   ~~~~
   (The first line of code is `curl \`.) It gives four parts, and the second has only the line's two spaces:
   ~~~~
   ```\ncurl \\n```\n (1/4)
   ```\n  \n```\n (2/4)
   ```\nhttps://example.com/tides/north-\n```\n (3/4)
   ```\npier/2027/january\n```\n (4/4)
   ~~~~
   The right answer is three parts, with the spaces before `https://example.com/tides/north-`, which then costs 49. As it is, the reader gets a message with nothing to see, and the line loses its indentation. README.md says "No cut leaves an empty block", and the Markdown ticket says "Indentation is kept". NOTES.md does let a part show only white space from a span, but nothing is saved by that here, since the word is cut either way.

   It happens at real limits too. At 2000, a `json` block of `[`, a string of 2,500 letters indented by four spaces, and `]` has such a second part.

### For the owner to decide
NOTES.md or README.md allows each of these, but a reader could be hurt.
1. **A cut can make a heading out of ordinary text.** At 36, `To leave a message, press the # key and speak after the tone.` has the part `# key and speak after the (2/3)`. So does a `# comment` in indented code. NOTES.md says so, and the ticket's second "must hold" asks for it. But README.md lists headings as markup, and says that ordinary text that would become markup gets a backslash.
2. **A list's number is enough to keep a heading.** At 60, `The harbor is shut today.\n\n## Steps\n\n1. Install the tide tables.\n2. Run them.` has a first part that ends `## Steps\n\n1. (1/2)`, though `Install the` would fit too. The `1.` is taken for a sentence, and so beats later words.
3. **A heading stays behind when the address after it is cut anyway.** At 42, `The harbor is shut.\n\n## Link\n\nhttps://example.com/tides/north-pier/2027/january/high-water` ends its first part with `## Link`, and then cuts the address. So does a long link of one word, or a long run of Thai. NOTES.md says so, but README.md says that a span that's too long anyway begins beside its heading.
4. **A heading can be sent as a part by itself.** At 40, ```` The harbor is shut.\n\n## Run\n```sh\ntide north\nwind east\n``` ```` has `## Run (2/3)`, since the block only fits alone.
5. **A row of headings stays behind, though its last could go on.** At 48, `# The harbor report for today\n\n## Tides\n\nHighwater is at noon.` ends its first part with `## Tides`.
6. **A sign before a span that's too long gets a part to itself.** At 50, `Look: ![pier](http://x.io/…) now`, with an address that's too long for a part, begins `Look: (1/5)`, `! (2/5)`. The `(` before a long bare address does the same.
7. **A block that's never closed isn't code,** as when a bot's answer is cut short. At 30, ```` ```sh\ntide north\nwind east\nswell west\n# note\nrain *a* south ```` has a fence only in its first part, and its third begins with the heading `# note`. The same goes for a fence in a quote, after a tab, or after a byte-order mark.
8. **A stray `*` pairs across a heading.** At 32, `Delete *.log first.\n# Next\nThen run a*b again.` gives `Delete *.log first.* (1/3)` and `# *Next\nThen run a*b (2/3)`. On a service that ends a paragraph at a heading, the whole message has no italics, but the first part does, and the second shows an extra star.

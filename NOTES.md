# Notes

## Rules that always hold
1. No part costs more than the limit, with its numbering, its markers and all else that's added, even when the total gains a digit.
2. The parts' ranges cover the text exactly once, in order, and nothing but white space at a part's ends is left out. For Markdown, they're bytes of the Markdown as it was given.
3. An unbreakable span is cut only if it couldn't fit in a part alone, with that part's number and the true total.
4. Every cut in an unbreakable span is reported.
5. Every character keeps its styles, and every part closes the styles that it opens.
6. Each part shows its own number and the true total.
7. A word isn't cut if the part could have ended between words, unless no total is exact (see below), the message would otherwise be refused, or the word is cut anyway and the part would be blank. It may also be cut at a span's edge: before one that has to begin a part, or after one whose rest just fits.
8. Read alone, a part of Markdown shows every character in the styles, code or quote that it had in the whole message. Only a link or an escape that's reported as cut is excused.
9. No part of Markdown ends in a heading, or between it and its text, if the heading could have gone with the start of that text. Rules 3 and 7 come first.
10. No message is refused for the sake of a heading, or to save a blank part.
11. No cut makes a heading out of ordinary text.
12. No part is blank if its white space could have gone in a neighbor. Rules 3, 6 and 9 come first.

## Other rules
These are the ones that neither SPEC.md nor README.md gives.

### The total
- Numbers are written in digits, as in `part 2 of 5`.
- A total is exact if cutting with room for it makes just that many parts. There may be none, as when room for "10" makes 11 parts while room for "11" makes 10. That can happen where digits differ in cost, and also where less room leaves a heading behind or a blank part is saved. Then the first of these steps that works is used. If a total leaves no room for some character, steps 1 and 3 are left out, and the refusal is `no_room`.
  1. The parts that the smaller room makes, if it cuts no span or word that fits with their total, leaves no heading without text or a line break that would fit, and misplaces no white space of a blank part.
  2. The least total, within ten of that one, that's exact or is made true by more cuts between words.
  3. The parts that the smaller room makes, if it cuts no span that fits. So a heading isn't kept if the longer total that this would make takes its room.
  4. The least such total that's made true by cuts inside words. So rule 7 gives way to rule 3.
  5. The same four steps with the text packed tighter, since fewer parts may have shorter numbers. Every part then ends at the last word that fits, or failing that at the last grapheme, or the last character. Markdown keeps its headings only as far as the first of those, and is then cut from the start as if it had none.
  6. The message is refused, with `no_total`, since a rare refusal is better than cutting a span that fits.
- Cuts that are added in steps 2 and 4 go as late as they can, so the last parts may have one word each. They're never in a heading or between one and its text. If they can, they go outside spans and leave no part blank, but a span that's cut already may get one, even if the rest of it would fit.

### Words, sentences and spans
- A word or a span that's too long for a part begins a new one, after any white space that would be alone, or any heading that's kept with it. A word is then cut at a hyphen or a slash only if that reaches `min_fill`. A span is cut at its best boundaries, and a span inside it is still kept whole if it fits. Where the total is exact, the rest of a cut span isn't cut again if it fits.
- Whether a span or a character fits is judged with the number of the part that it would begin.
- A no-break space isn't a place to cut between words. In Chinese and Japanese each character counts as a word, along with its punctuation.
- A space that has a combining mark or a joiner after it doesn't separate words. At a part's start it's dropped like any other, and the mark is sent.
- A sentence ends between words, after a stop such as . ! ? or 。 and any closing quotes or brackets, but not after a period that a small letter follows. No abbreviations are known, so one ends after the "Dr." of "Dr. Lee".
- Each style is written as it's given, so two equal ones that touch aren't merged. Of two that overlap, the one that begins first is outside, then the longer, then the one listed first. A cut in a bold span may send `*one two *`, since a span's white space is sent.
- A style or a span on no text is ignored, and a span that's listed twice is reported once. Outer spans are reported first.

### Blank parts
- An empty message has no parts. One that's all white space has one part, which shows nothing, unless that white space has to be sent.
- A part is blank if it has only white space and markers, and a no-break space counts as white space here. Its white space goes with what follows if it can, and that part ends earlier if it has to. Otherwise it goes at the end of the part before, even if it's the indentation of a line that's too long. Nothing more is dropped, and nothing that fits is cut to make room: a word is only cut if it doesn't fit with the next part's number, and a span if it fits with neither that nor this part's. So the part stays blank in these cases:
  - Its white space fits beside neither neighbor. It isn't divided between the two, and the last word of the part before isn't moved on to join it. So at 10, the span `North pier harbormast` is "North pier", " " and "harbormast". A quote's `> ` is sent whole, so a part may show only that.
  - It fits beside the heading after it, but not beside the start of that heading's text too, and the part before has no room.
  - Saving the blank parts leads to no true total, even by the steps above. Then they all stay.

### Markdown
- The numbering doesn't restyle the text. Where it touches the text or has markup, as in `**{text}**` or `> {text}`, and would change how the text reads, a line break goes between them. That's a blank line if the numbering has a `*`, `_` or `~`. A numbering whose fence would take in the text is refused, with `no_room`.
- A part is sent as it was written if it reads right that way, or set apart from the numbering. If not, the signs at its two ends get backslashes, or else all its ordinary signs do. If those don't fit or don't help, the part ends earlier. So a cut through the inner pair of `*a *b c* d*` sends `*a \*b*`.
- An ordinary `#` that a cut would make a heading is treated as a `>` that would make a quote. But only the first of a run gets a backslash, and none does unless it would begin a heading, so `**# a**` and `> # a` have none. One in what's left of a cut link does get it.
- A marker is never cut, and nor is a fence's line. If one leaves no room for a character beside it, the message is refused, and `no_room` names the character after any openers.
- A span is judged alone with the markers that touch it, and a code block's line with its two fences.
- A block's span runs from the start of its first line to its last backtick, and a line's span leaves out the line break.
- Boundaries are found in the text without its markers, so a sentence ends after `**noon.**`.
- A cut block is closed by its own closing fence, with that fence's indentation. An added line break is LF, even in a message that has CR LF.
- Inline code is cut beside a backtick of its own only as a last resort, and a space then keeps that backtick off the marker. A line of code is never cut so as to leave a closing fence, and no cut leaves an empty block.
- A message that fits in one part keeps a character of white space at an end if it would read differently without, as ` > a` would.

### Headings
- A heading's text begins at the first character after it that isn't white space or an opener, so a blank line of a quote or a block isn't enough.
- A list's marker is `-`, `*` or `+`, or digits and then `.` or `)`. It begins its line, after any spaces, and has a space after it. If it's alone on its line, the word that goes with it is the first on a later line. The marker is only enough if another heading or the message's end comes next.
- A heading only moves on if it can be kept in the next part, judged with that part's number. The rest of a heading that was cut is kept with its text too, if it can be.
- Headings in a row at the message's end stay together if they fit in one part, though a cut inside the last of them isn't moved.
- A part ends earlier to make room for the line break between the numbering and a heading, as it does for a quote. The break is only left out if making room would part the heading from its text, move the cut of a heading that can't be kept, or split a message that fits in one numbered part.
- A style that crosses into a heading is reopened after the `#` and its space, if the part begins with that `#`. If the part begins with white space that's kept, the style is reopened before the `#`, as in `\n*# Tides now*`, and the line isn't sent as a heading.

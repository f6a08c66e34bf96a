# Notes

## Open questions about the spec
- **How are styles and spans marked?** The spec names no markup language, so they're byte ranges over plain text, and each style brings its own two markers. "The original" is that plain text.
- **Is the white space at a cut sent?** By default it isn't, since `*bold *` isn't bold in most chat services. It's dropped from both ends of every part, unless it's in an unbreakable span. It stays in the part's range, and an option sends it too.
- **Is "part two of five" in words?** It's taken as `part 2 of 5`, since the spec speaks of the total's digits.
- **What if no total is exact?** Where digits differ in cost, room for "10" can make 11 parts while room for "11" makes 10. The spec's rules come first, and the first of these that works is used:
  1. The parts that the smaller room makes, if it cuts no span or word that fits with their total.
  2. The least total, within ten of that one, that's exact or is made true by more cuts between words.
  3. The parts that the smaller room makes, if it cuts no span that fits.
  4. The least such total that's made true by cuts inside words. So rule 7 gives way to rule 3.
  5. The same four steps, with the text packed tighter (see the other rules).
  6. The message is refused, with `no_total`. Some messages have no split that keeps rules 3 and 6. Is a refusal better there than a cut that's reported?
- **Is it acceptable to refuse a message that has a split?** Where digits differ in cost, that still happens if a character or a span only fits with certain numbers, such as those with a 1. With the demo's font, `{part}/{total} {text}` and 19 pixels, "will, sail.\n\nin" is refused, though it has a split into 11 parts. Trying every split would take time that grows with the square of the size or worse.
- **Should the text be packed tighter to keep a span whole?** It isn't. With a limit of 80, nine short paragraphs and then a span of 74 characters make 11 parts, and the span is cut, since it doesn't fit beside "(10/11)". With `min_fill: 100` they make 8, and it's whole. Packing would keep more spans whole, and cost paragraphs or words all through the message.
- **Is a run of one-word parts at the end acceptable?** The cuts that make a total true go last, so in 821 parts the last 19 may each have one word. They could be spread out instead.
- **Should white space be dropped where a span has to be cut?** It's sent, since it may be code. So a bold span may end a part as `*one two *`, which most chat services won't show as bold, and a part may be blank.

## Rules that always hold
1. No part costs more than the limit, with its numbering and markers, even when the total gains a digit.
2. The parts' ranges cover my text exactly once, in order, and nothing but white space at a part's ends is left out.
3. An unbreakable span is cut only if it couldn't fit in a part alone, with that part's number and the true total.
4. I'm told of every cut in an unbreakable span.
5. Every character keeps its styles, and every part closes the styles that it opens.
6. Each part shows its own number and the true total.
7. A word isn't cut if the part could have ended between words, unless no total is exact (see above), or the message would otherwise be refused. It may also be cut at a span's edge: before one that has to begin a part, or after one whose rest just fits.

## Other rules
- An empty message has no parts. One that's all white space has one part, which shows nothing.
- A span that's too long for a part begins a new part, and is then cut at its best boundaries. A span inside it is still kept whole if it fits.
- Whether a span or a character fits is judged with the number of the part that it would begin.
- If a total leaves no room for some character, the totals within ten of it are tried, as in steps 2 and 4 above.
- Before a message is refused, it's packed tighter, since fewer parts may have shorter numbers. Every part then ends at the last word that fits, or failing that at the last grapheme, or the last character.
- Cuts that are added to make a total true go as late as they can, and outside spans if they can.
- A span that's cut already may get another of those cuts, even if the rest of it would fit.
- A part can show only white space if that's in an unbreakable span, or `keeps_spaces` is set.
- A word that's too long for a part also begins a new one. It's cut at a hyphen or a slash only if that reaches `min_fill`.
- A no-break space isn't a place to cut between words, and is never dropped. In Chinese and Japanese each character counts as a word, along with its punctuation.
- A space that has a combining mark or a joiner after it doesn't separate words. At a part's start it's dropped like any other, and the mark is sent.
- A sentence ends between words, after a stop such as . ! ? or 。 and any closing quotes or brackets, but not after a period that a small letter follows. No abbreviations are known, so one ends after the "Dr." of "Dr. Lee".
- Each style is written as it's given, so two equal ones that touch aren't merged. Of two that overlap, the one that begins first is outside, then the longer, then the one listed first.
- A style or a span on no text is ignored, and a span that's listed twice is reported once.

// The terms that split's claims are written in. They're slow and plain, are never built, and share
// nothing with the code that they judge.

import ./message { Message, Range }
import ./options { Options }

// Whether a character begins here that's left out if it comes at a part's end: white space that
// isn't a no-break space, and isn't in an unbreakable span.
pub spec fn is_droppable(message: Message, options: Options, at: Int) -> Bool {
  (c, _) = char_at(message.text, at) else return false
  c.is_space()
    and c is not '\u{a0}' | '\u{2007}' | '\u{202f}'
    and not options.keeps_spaces
    and not any span in message.unbreakable { span.start <= at < span.end }
}

spec fn char_at(text: Str, at: Int) -> (Char, Size)? {
  if 0 <= at < text.size { text.bytes.decode_char(at) } else { none }
}

// Where the character that begins here ends.
pub spec fn char_end(text: Str, at: Int) -> Int {
  if 0 <= at < text.size { at + utf8_width(text[at]) } else { at }
}

pub spec fn is_all_droppable(message: Message, options: Options, start: Int, end: Int) -> Bool {
  every at in start..end {
    if message.text.is_boundary(at) { is_droppable(message, options, at) }
  }
}

// Whether `shown` is what's left of `range` when all that's droppable is taken off its two ends.
pub spec fn is_trimmed(message: Message, options: Options, range: Range, shown: Range) -> Bool {
  range.start <= shown.start <= shown.end <= range.end
    and message.text.is_boundary(shown.start)
    and message.text.is_boundary(shown.end)
    and message.text.is_boundary(range.end)
    and is_all_droppable(message, options, range.start, shown.start)
    and is_all_droppable(message, options, shown.end, range.end)
    and (shown.start == shown.end
      or (not is_droppable(message, options, shown.start)
        and ends_in_kept(message, options, shown.start, shown.end)))
}

// Whether the last character from start to end is one that's never dropped.
pub spec fn ends_in_kept(message: Message, options: Options, start: Int, end: Int) -> Bool {
  any at in start..end {
    message.text.is_boundary(at)
      and char_end(message.text, at) == end
      and not is_droppable(message, options, at)
  }
}

pub proof fn char_is_whole(text: Str, at: Int) {
  require text.is_boundary(at), at < text.size
  claim utf8_whole(text, at) and text.is_boundary(char_end(text, at))
  claim every inside in at + 1..char_end(text, at) { not text.is_boundary(inside) }

  utf8_part(text, at, text.size)
  utf8_rest(text.bytes[at..])
}

// Finds the places where a text may be cut, and how natural a cut at each one is.

import unicode
import extra/ucd/breaks

// From the worst place for a cut to the best.
pub table Boundary | rank: Int {
  char             | 0  // Inside what a reader sees as one character, such as a flag.
  grapheme         | 1
  joint            | 2  // Inside a word, where a line may wrap, as after a hyphen or a slash.
  word             | 3
  sentence         | 4
  line             | 5
  paragraph        | 6
}

// White space that separates words. A no-break space is there to join them.
pub fn is_gap(c: Char) -> Bool { c.is_space() and c is not '\u{a0}' | '\u{2007}' | '\u{202f}' }

// Returns the boundary at each byte offset from 0 to text.size. What it has for an offset inside a
// character means nothing.
pub fn find(text: Str) -> List<Boundary> {
  var found = List.filled(text.size + 1, Boundary.char)
  mark_graphemes(edit found, text)
  mark_wraps(edit found, text)
  mark_sentences(edit found, text)
  found
}

// Also marks what white space alone decides: the ends of words, lines and paragraphs.
fn mark_graphemes(edit found: [Boundary], text: Str) {
  var at = 0, is_line_blank = false
  for grapheme in unicode.graphemes(text) {
    is_blank = grapheme.chars.all(is_gap)
    if is_blank and found[at] == :grapheme { found[at] = :word }
    at += grapheme.size
    found[at] = match grapheme {
      "\u{c}" | "\u{2029}" => :paragraph
      "\n" | "\r" | "\r\n" | "\u{b}" | "\u{85}" | "\u{2028}" => {
        if is_line_blank { :paragraph } else { :line }
      }
      else => if is_blank { :word } else { :grapheme }
    }

    is_line_blank = found[at] is :line | :paragraph or (is_line_blank and is_blank)
  }
}

// Marks the places with no space where a line may wrap.
fn mark_wraps(edit found: [Boundary], text: Str) {
  for segment in breaks.wrap_segments(text) {
    at = segment.offset
    if found[at] != :grapheme { continue }
    var before = text[..at], after = text[at..]
    neighbors = [before.next_back(), after.next_char()]
    is_word = neighbors.any(neighbor => neighbor is some(c) and parts_words_without_space(c))
    found[at] = if is_word { :word } else { :joint }
  }
}

// Chinese, Japanese and emoji are wide, and are written without spaces. Korean is wide, but has
// them.
fn parts_words_without_space(c: Char) -> Bool {
  c == '\u{200b}' or (unicode.char_width(c) == 2 and unicode.script(c) != :hangul)
}

// A sentence has to end between words, or the question mark in a link would end one.
fn mark_sentences(edit found: [Boundary], text: Str) {
  var at = 0
  for sentence in breaks.sentences(text) {
    at += sentence.size
    if found[at] == :word { found[at] = :sentence }
  }
}

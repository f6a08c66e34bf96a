// Finds the places where a text may be cut, and how natural a cut at each one is.

import unicode

// From the worst place for a cut to the best.
pub table Boundary | rank: Int {
  char             | 0  // Inside what a reader sees as one character, such as a flag.
  grapheme         | 1
  joint            | 2  // Inside a word, where a line may wrap, as after a hyphen or a slash.
  word             | 3
  sentence         | 4
  line             | 5
  paragraph        | 6
}

// White space that separates words. A no-break space is there to join them.
pub fn is_gap(c: Char) -> Bool { c.is_space() and not is_glue(c) }

// Returns the boundary at each byte offset from 0 to text.size. What it has for an offset inside a
// character means nothing.
pub fn find(text: Str) -> List<Boundary> {
  var found = List.filled(text.size + 1, Boundary.char)
  mark_graphemes(edit found, text)
  mark_wraps(edit found, text)
  mark_sentences(edit found, text)
  found
}

// Also marks what white space alone decides: the ends of words, lines and paragraphs.
fn mark_graphemes(edit found: [Boundary], text: Str) {
  var at = 0, is_line_blank = false
  for grapheme in unicode.graphemes(text) {
    is_blank = grapheme.chars.all(is_gap)
    if is_blank and found[at] == :grapheme { found[at] = :word }
    at += grapheme.size
    found[at] = match grapheme {
      "\u{c}" | "\u{2029}" => :paragraph
      "\n" | "\r" | "\r\n" | "\u{b}" | "\u{85}" | "\u{2028}" => {
        if is_line_blank { :paragraph } else { :line }
      }
      else => if is_blank { :word } else { :grapheme }
    }

    is_line_blank = found[at] is :line | :paragraph or (is_line_blank and is_blank)
  }
}

// Marks the places with no space where a line may wrap.
fn mark_wraps(edit found: [Boundary], text: Str) {
  var at = 0, earlier = ' ', before = ' '
  for grapheme in unicode.graphemes(text) {
    after = first_char(grapheme)
    if found[at] == :grapheme {
      if parts_words(earlier, before, after) {
        found[at] = :word
      } else if is_joint(earlier, before, after) {
        found[at] = :joint
      }
    }

    earlier = before
    before = after
    at += grapheme.size
  }
}

fn first_char(grapheme: Str) -> Char { grapheme.chars.first() else panic("no grapheme is empty") }

// Whether two characters are in different words, though there's no space between them. Punctuation
// stays with the word that it belongs to.
fn parts_words(earlier: Char, before: Char, after: Char) -> Bool {
  if before == '\u{200b}' { return true }

  // Chinese uses the quotes that English does, which aren't wide.
  if is_unspaced(earlier) and is_closer(before) and is_opener(after) { return true }
  (is_unspaced(before) or is_unspaced(after))
    and not (is_glue(before) or is_glue(after) or is_opener(before) or is_closer(after))
    and unicode.category(after) is not :other_punctuation | :modifier_letter
}

// Chinese, Japanese and emoji are wide, and are written without spaces. Korean is wide, but has
// them.
fn is_unspaced(c: Char) -> Bool { unicode.char_width(c) == 2 and unicode.script(c) != :hangul }

// A no-break space or a word joiner.
fn is_glue(c: Char) -> Bool { c is '\u{a0}' | '\u{2007}' | '\u{202f}' | '\u{2060}' }

fn is_opener(c: Char) -> Bool {
  unicode.category(c) is :open_punctuation | :initial_punctuation
}

fn is_closer(c: Char) -> Bool {
  c is '"' | '\'' or unicode.category(c) is :close_punctuation | :final_punctuation
}

// A dash or a slash is a joint between two words, but not in --help, -5 or 1/2.
fn is_joint(earlier: Char, before: Char, after: Char) -> Bool {
  before is '-' | '/' | '\u{2010}' | '–' | '—'
    and (unicode.is_letter(earlier) or unicode.is_digit(earlier))
    and unicode.is_letter(after)
}

// A sentence has to end between words, or the question mark in a link would end one.
fn mark_sentences(edit found: [Boundary], text: Str) {
  var at = 0, ending = Ending.unfinished
  for grapheme in unicode.graphemes(text) {
    c = first_char(grapheme)
    if found[at] is :line | :paragraph { ending = :unfinished }
    has_ended = ending == :certain or (ending == :period and not unicode.is_lower(c))
    next = at + grapheme.size

    // French puts a space before its closing quote, and German opens a quote with the same sign.
    is_lone_closer = is_closer(c) and is_gap(text[next..].chars.first() else ' ')
    if has_ended and found[at] == :word and not is_gap(c) and not is_lone_closer {
      found[at] = :sentence
    }

    may_trail = is_gap(c) or is_closer(c) or (found[at] == :grapheme and trails_stop(c))
    if not may_trail { ending = ending_of(c) }
    at = next
  }
}

// Whether this belongs to a stop that it touches: the quote that opens in English and closes in
// German, or the no-break space before a French one.
fn trails_stop(c: Char) -> Bool { is_glue(c) or unicode.category(c) == :initial_punctuation }

// A period may belong to an abbreviation, so it ends nothing if a small letter comes next.
type Ending = unfinished | period | certain

fn ending_of(c: Char) -> Ending {
  match c {
    '.' | '…' | '．' => :period
    '!' | '?' | '‼' | '⁉' | '。' | '｡' | '！' | '？' => :certain
    // Armenian, Arabic, Urdu, Devanagari and Ethiopic.
    '\u{589}' | '\u{61f}' | '\u{6d4}' | '\u{964}' | '\u{965}' | '\u{1362}' => :certain
    else => :unfinished
  }
}

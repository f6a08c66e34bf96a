// A plain account of how good a place each offset is for a cut, written from NOTES.md and
// README.md. It looks back from the offset, and uses none of Unicode's tables, so it only knows the
// characters that it names.

const in_grapheme = 0
const in_word = 1
const joint = 2
pub const word = 3
const sentence = 4
const line = 5
const paragraph = 6

// The most that a boundary counts for, at first and then as the text is packed tighter.
pub const ceilings: List<Int> = [paragraph, word, in_word, in_grapheme]

const no_break_space = '\u{a0}'

fn is_space(c: Char) -> Bool { c is ' ' | '\t' | '\r' | '\n' }

fn is_line_break(c: Char) -> Bool { c is '\r' | '\n' }

fn is_small(c: Char) -> Bool { c is 'a'..='z' | 'é' }

fn is_chinese(c: Char) -> Bool { c is '你' | '好' | '世' | '界' }

fn is_letter(c: Char) -> Bool { is_small(c) or is_chinese(c) or c is 'A'..='Z' | 'É' | '𐐀' }

fn is_half_flag(c: Char) -> Bool { c is '🇫' | '🇷' }

fn is_wide(c: Char) -> Bool { is_chinese(c) or c is '。' | '，' | '「' | '」' }

fn is_opener(c: Char) -> Bool { c is '(' | '「' | '“' }

fn is_closer(c: Char) -> Bool { c is ')' | '"' | '」' | '»' }

// What a reader sees as one character.
data Grapheme { start: Size, base: Char, has_accent: Bool = false }

fn Grapheme.is_blank(self) -> Bool { is_space(@base) and not @has_accent }

fn graphemes(text: Str) -> List<Grapheme> {
  var found = List<Grapheme>(), at = 0, previous = '\n', is_flag_open = false
  for c in text.chars {
    if c is '\u{301}' | '\u{302}' and previous is not '\t' | '\r' | '\n' {
      found[found.size - 1].has_accent = true
    } else if not (previous == '\r' and c == '\n') and not (is_flag_open and is_half_flag(c)) {
      found.push(Grapheme { start: at, base: c })
    }

    is_flag_open = is_half_flag(c) and not is_flag_open
    previous = c
    at += c.utf8_size()
  }

  found
}

fn are_two_words(before: [Grapheme], next: Grapheme) -> Bool {
  last = before[before.size - 1]
  if last.is_blank() or next.is_blank() { return true }
  if last.base == no_break_space or next.base == no_break_space { return false }
  if is_opener(last.base) or is_closer(next.base) { return false }
  follows_wide = before.size > 1 and is_wide(before[before.size - 2].base)
  if follows_wide and is_closer(last.base) and is_opener(next.base) { return true }
  if next.base is '.' | '!' | '?' | '/' | '。' | '，' { return false }
  is_wide(last.base) or is_wide(next.base)
}

// Returns what's left without the spaces and the closing quotes at the end.
fn without_trailers(all: [Grapheme]) -> [Grapheme] {
  var rest = all
  while rest.size > 1 {
    (earlier, last) = (rest[..rest.size - 1], rest[rest.size - 1])
    is_attached = last.base is '“' | '\u{a0}' and not are_two_words(earlier, last)
    if not (last.base is ' ' | '\t' or is_closer(last.base) or is_attached) { break }
    rest = earlier
  }

  rest
}

fn ends_sentence(before: [Grapheme], after: [Grapheme]) -> Bool {
  next = after[0].base
  stop = without_trailers(before).last() else return false
  is_lone_closer = is_closer(next) and is_space(after.get(1)?.base else ' ')
  not is_space(next)
    and not is_lone_closer
    and (stop.base is '!' | '?' | '。' or (stop.base == '.' and not is_small(next)))
}

fn kind_between(before: [Grapheme], after: [Grapheme]) -> Int {
  next = after[0]
  last = before[before.size - 1]
  earlier = before[..before.size - 1]
  if is_line_break(last.base) {
    seen = earlier.last_where(each => is_line_break(each.base) or not each.is_blank())
    return if seen is some(found) and is_line_break(found.base) { paragraph } else { line }
  }

  if are_two_words(before, next) {
    return if ends_sentence(before, after) { sentence } else { word }
  }

  follows_word = earlier.last() is some(each) and (is_letter(each.base) or each.base.is_digit())
  if last.base is '-' | '/' and follows_word and is_letter(next.base) { joint } else { in_word }
}

// Returns a kind for each offset inside the text. A larger one is a better place for a cut.
pub fn kinds(text: Str) -> List<Int> {
  all = graphemes(text)
  var found = List.filled(text.size, in_grapheme)
  for index in 1..all.size {
    found[all[index].start] = kind_between(all[..index], all[index..])
  }

  found
}

// What a kind counts as in a part that's emptier than min_fill.
pub fn when_early(kind: Int) -> Int {
  if kind == joint { in_word } else { min(kind, word) }
}

// Where the word that has this offset begins, if that's no earlier than `least`.
pub fn word_start(found: [Int], at: Size, least: Size) -> Size {
  var start = at
  while start > least and is_in_word(found, start) { start -= 1 }
  start
}

pub fn is_in_word(found: [Int], at: Size) -> Bool { at < found.size and found[at] < word }

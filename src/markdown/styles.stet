// Pairs the markers of Markdown's styles.

import unicode
import ../message { Range }

pub table Marker  | text: Str {
  star            | "*"
  two_stars       | "**"
  underscore      | "_"
  two_underscores | "__"
  two_tildes      | "~~"
}

// A character's styles, from the outermost in. None is there twice.
pub type Styles { markers: [Marker?; 5] = [none; 5] }

pub fn Styles.plain() -> Styles { Styles {} }

pub fn Styles.has(self, marker: Marker) -> Bool { @markers.has(marker) }

// The order doesn't show, and `***` can be read in either.
pub fn Styles.look_like(self, other: Styles) -> Bool {
  self == other or Marker.all.all(marker => @has(marker) == other.has(marker))
}

pub fn Styles.around(self, inner: Marker) -> Styles {
  var markers = @markers
  markers[markers.find(none) else panic("there's a place for each marker")] = inner
  Styles { markers }
}

pub fn Styles.opening(self) -> Text { @markers.filter_map(each => each?.text).join("") }

pub fn Styles.closing(self) -> Text { @markers.reversed().filter_map(each => each?.text).join("") }

pub data Pair { marker: Marker, opener: Size, closer: Size }

// Is given the runs of `*`, `_` and `~` in order.
pub type Pairing {
  pub readonly pairs: List<Pair> = [],
  // What's left of the runs that may open a style, with the nearest last.
  openers: List<Range> = [],
  // For each kind of closer, how many of the first openers are known not to suit it.
  unsuitable: [Size; 9] = [0; 9],
}

pub fn Pairing.new() -> Pairing { Pairing {} }

pub fn Pairing.end_paragraph(edit self) { @keep_openers(0) }

pub fn Pairing.add_run(edit self, text: Str, run: Range) {
  var earlier = text[..run.start]
  before = earlier.next_back() else ' '
  after = text[run.end..].chars.first() else ' '
  if text[run.start] == '_' and is_in_word(before) and is_in_word(after) { return }

  var start = run.start
  while start < run.end
      and not before.is_space()
      and @close(text, Range { start, end: run.end }) is some(marker) {
    start += marker.text.size
  }

  if start < run.end and not after.is_space() { @openers.push(Range { start, end: run.end }) }
}

fn is_in_word(c: Char) -> Bool {
  unicode.is_letter(c)
    or unicode.is_digit(c)
    or unicode.category(c) is :nonspacing_mark | :spacing_mark
}

// Pairs the run's start with the nearest opener that suits it. Those in between are left unpaired,
// since styles nest.
fn Pairing.close(edit self, text: Str, run: Range) -> Marker? {
  sign = text[run.start]
  kind = ("*_~".find(sign) else panic("not a style's sign")) * 3 + min(run.end - run.start, 3) - 1
  for index in reverse @unsuitable[kind]..@openers.size {
    opener = @openers[index]
    if text[opener.start] != sign { continue }
    marker = marker_for(sign, opener.end - opener.start, run.end - run.start) else continue
    end = opener.end - marker.text.size
    @pairs.push(Pair { marker, opener: end, closer: run.start })
    @keep_openers(index)
    if opener.start < end { @openers.push(Range { start: opener.start, end }) }
    return marker
  }

  @unsuitable[kind] = @openers.size
  none
}

// A run of two is one marker, and only a longer one is divided.
table marker_for(sign: u8, opening: Int, closing: Int) -> Marker? {
  '*' | 2.. | 2.. => :two_stars
  '_' | 2.. | 2.. => :two_underscores
  '~' | 2.. | 2.. => :two_tildes
  _   | 2   | _   => none
  _   | _   | 2   => none
  '*' | _   | _   => :star
  '_' | _   | _   => :underscore
  _   | _   | _   => none
}

fn Pairing.keep_openers(edit self, count: Size) {
  @openers.truncate(count)
  for edit known in @unsuitable { known = min(known, count) }
}

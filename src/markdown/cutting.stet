// Decides where each part of Markdown ends. A plain Cutter of the same text and spans picks the
// best stop, from those that Markdown allows.

part blanks, keeping

import unicode
import ../boundaries { Boundary }
import ../cuts { Cutter, Stop }
import ../kinds { Kind }
import ../meaning { char_is_whole, is_all_spaces, lacks_only_spaces }
import ../message { Range }
import ../numbering { Numbering }
import ../pieces { Request }
import ../problem { Problem }
import ../spans
import ./headings { Headings }
import ./reading { Look, Reading }
import ./writer { Frame, Writer }

pub type MarkdownCutter {
  pub readonly base: read Cutter,
  places: [Boundary?],
  writer: Writer,
  // Those that are to be kept with their text.
  pub readonly headings: Headings,
}

// Markdown is written as it's cut, since that's the way to learn its cost. A piece is forced if a
// better one couldn't be written.
pub data Written { text: Text, is_forced: Bool = false }

type Piece = pieces.Piece<Written>

// How many bytes the search for a cut looks at first.
const first_window = 32

pub fn MarkdownCutter.new(
  base: Cutter,
  source: Reading,
  places: [Boundary?],
  pattern: Numbering,
) -> MarkdownCutter {
  claim identical(result.base, base)

  (before, after) = pattern.sides(1, 1)
  writer = Writer { source, frame: Frame { before, after } }
  MarkdownCutter { base, places, writer, headings: Headings.find(source) }
}

pub fn MarkdownCutter.without_headings(self) -> MarkdownCutter {
  claim identical(result.base, @base)

  MarkdownCutter { ..self, headings: Headings {} }
}

// Returns the whole message as one piece, if it fits without numbering.
pub fn MarkdownCutter.lone_piece(self) -> Piece? {
  claim if result is some(piece) {
    piece.range.start == 0
      and 0 < piece.range.end == @base.text.size
      and @suits(piece, @base.options.limit)
  }

  if @base.text.is_empty() { return none }
  unnumbered = MarkdownCutter {
    ..@without_headings(),
    writer: Writer { ..@writer, frame: Frame {} },
  }

  room = @base.options.limit
  piece = unnumbered.piece_from(Request { start: 0, room, next_room: room }) catch _ { return none }
  if piece.range.end == @base.text.size { piece } else { none }
}

// As `Cutter.piece_from`, but the usual cut may give way to these rules, from the weakest up:
// 1. The piece isn't blank.
// 2. A heading stays with its text, even if that leaves the piece blank.
// 3. A span that fits is whole. The first two never cut one, but the usual cut may have been forced
//    back into it.
pub fn MarkdownCutter.piece_from(self, request: Request) -> Piece fails Problem {
  require request.start < @base.text.size
  proved require @base.text.is_boundary(request.start)
  proved require @base.lists_cuts(request.resumed, request.start)
  claim if succeeds {
    request.start == result.range.start < result.range.end <= @base.text.size
  }

  claim if succeeds { @suits(result, request.room) }

  // Whether a heading's cut has to move depends on whether this leaves room for its line break.
  var piece = @front_heading(@usual_piece(request), request.room)
  if request.saves_blank and @piece_past_blank(request, piece) is some(further) { piece = further }
  moved =
    @piece_for_headings(request, piece) else @piece_past_span(request, piece) else return piece
  @front_heading(moved, request.room)
}

// If the piece cuts a span that fits, returns the shortest one that leaves it whole.
fn MarkdownCutter.piece_past_span(self, request: Request, usual: Piece) -> Piece? {
  proved require @is_sound(usual)
  claim if result is some(piece) {
    piece.shown.start == usual.shown.start and @ends_well(request, piece)
  }

  span = try @span_cut_early(usual, request.room)
  shown = Range { ..usual.shown, end: @place_after(span) }
  @piece_to(request, shown, @base.skip_spaces(shown.end)) else panic("the span fits")
}

// Returns the piece that ends at the stop that's chosen, of those that can be written.
fn MarkdownCutter.usual_piece(self, request: Request) -> Piece fails Problem {
  proved require request.start < @base.text.size, @base.text.is_boundary(request.start)
  claim if succeeds { @answers(request, result) }

  Request { start, resumed, room, goal, .. } = request
  shown_start = @base.skip_spaces(start)
  if shown_start == @base.text.size {
    if room < 0 { fail :no_room(shown_start) }
    return @last_piece(start, Range { start: shown_start, end: shown_start }, "")
  }

  if start == 0 and goal is none and @whole(shown_start, room) is some(piece) { return piece }

  // Some markup can only be sent in short pieces, and looking through all of the room for each
  // would take quadratic time. So the search widens gradually, and ends where it's forced well
  // back.
  var window = first_window, best: Piece? = none
  loop {
    invariant window > 0
    invariant if best is some(piece) {
      piece.shown.start == shown_start and @ends_well(request, piece)
    }

    decreases max(@base.text.size - window, 0)

    stops = @stops_that_fit(shown_start, room, window)
    furthest = stops.last() else break
    nearby = resumed + @base.spans.starting_in(Range { start: shown_start, end: furthest.end })
    found = @best_of(request, stops, shown_start, nearby)
    is_forced = found?.body.is_forced else true
    if found is some(piece) and not (is_forced and piece.range.end < (best?.range.end else 0)) {
      best = piece
    }

    if furthest.end - shown_start <= window or furthest.end == @base.text.size { break }
    if is_forced and best is some(piece) and piece.range.end - shown_start < window / 2 { break }
    window *= 4
  }

  best else fail :no_room(@skip_openers(shown_start))
}

// How far to look for a piece to use in place of this one. As in `usual_piece`, a short one that
// was forced mustn't cost a look through all of the room.
fn MarkdownCutter.window_for(self, piece: Piece) -> Int {
  if not piece.body.is_forced { return @base.text.size }
  4 * max(piece.range.end - piece.shown.start, first_window)
}

// Returns a piece that ends at the stop that's chosen, or at an earlier one if that can't be
// written. `nearby` has any spans that the stops weren't picked to spare.
fn MarkdownCutter.best_of(
  self,
  request: Request,
  all: [Stop],
  shown_start: Size,
  nearby: [Range] = [],
) -> Piece? {
  proved require every stop in all { @is_stop_from(shown_start, stop.shown_end, stop.end) }
  claim if result is some(piece) {
    piece.shown.start == shown_start and @ends_well(request, piece)
  }

  // A span that only has openers before it begins the piece.
  first = @skip_openers(shown_start)
  var stops = all, step = 1
  while stops.last() is some(furthest) {
    invariant every stop in stops { @is_stop_from(shown_start, stop.shown_end, stop.end) }
    invariant stops.is_empty() or step > 0
    decreases stops.size

    reach = Range { start: first, end: furthest.end }
    stop = @base.chosen_stop(request, stops, reach, nearby)
    shown = Range { start: shown_start, end: stop.shown_end }
    if @piece_to(request, shown, stop.end, is_forced: stops.size < all.size) is some(piece) {
      return piece
    }

    // Each try costs as much as the piece is long, so each goes further back than the last.
    earlier = stops.find(stop) else panic("it's one of the stops")
    stops = stops[..max(earlier + 1 - step, @count_to_first_word(stops[..earlier], reach, nearby))]
    step = min(step * 2, stops.size.ceil_div(2))
  }

  none
}

// Returns all of the message unchanged, if it fits. It keeps a character of the white space at an
// end if it would be misread without, as " > a" would.
fn MarkdownCutter.whole(self, shown_start: Size, room: Int) -> Piece? {
  proved require shown_start < @base.text.size,
    is_all_spaces(@base.text, @base.options, 0, shown_start)
  claim if result is some(piece) {
    piece.range == Range { start: 0, end: @base.text.size } and @suits(piece, room)
  }

  text = @base.text
  var shown_end = text.size
  for at in reverse shown_start..text.size {
    invariant at <= shown_end <= text.size and is_all_spaces(text, @base.options, at, text.size)

    if not text.is_boundary(at) { continue }
    (c, _) = text.bytes.decode_char(at) else panic("a character begins here")
    if not @may_drop(c, at) { break }
    shown_end = at
  }

  var before = text[..shown_start]
  _ = before.next_back()
  after = shown_end + (text[shown_end..].chars.first()?.utf8_size() else 0)
  for shown in [
    Range { start: shown_start, end: shown_end },
    Range { start: before.size, end: shown_end },
    Range { start: shown_start, end: after },
    Range { start: before.size, end: after },
  ] {
    if @base.markup.cost(shown) > room { continue }
    markdown =
      @writer.write_escaping(shown, :no_signs, each => @cost_of(each) <= room) else continue
    return @last_piece(0, shown, markdown)
  }

  none
}

// How many of the stops it takes to reach the first that leaves as much whole as any does.
fn MarkdownCutter.count_to_first_word(self, stops: [Stop], reach: Range, nearby: [Range]) -> Size {
  claim result <= stops.size

  is_in_span = spans.interiors(nearby, reach)
  index = stops.find_min_by(stop => {
    (is_in_span[stop.end - reach.start], -@base.wholeness(stop.end).rank, stop.end)
  })

  if index is some(found) { found + 1 } else { 0 }
}

// Returns the piece that shows this range and runs to `end`, if it can be written.
fn MarkdownCutter.piece_to(
  self,
  request: Request,
  shown: Range,
  end: Size,
  is_forced: Bool = false,
) -> Piece? {
  claim if result is some(piece) {
    piece.range.end == end and piece.shown == shown and @is_for(request, piece)
  }

  text = try @write(shown, request.room)
  range = Range { start: request.start, end }
  nearby = request.resumed + @base.spans.starting_in(range)
  cut_spans = nearby.filter(span => span.is_cut_at(end))
  Piece { range, shown, cut_spans, body: Written { text, is_forced } }
}

// A piece that runs to the message's end cuts no span.
fn MarkdownCutter.last_piece(self, start: Size, shown: Range, take text: Text) -> Piece {
  range = Range { start, end: @base.text.size }
  Piece { range, shown, cut_spans: [], body: Written { text } }
}

fn MarkdownCutter.write(self, shown: Range, room: Int) -> Text? {
  claim if result is some(text) { @base.options.exact_cost(text) <= room }

  if @base.markup.cost(shown) > room { return none }
  @writer.write(shown, text => @cost_of(text) <= room)
}

// Returns the first place to cut that leaves a span whole.
fn MarkdownCutter.place_after(self, span: Range) -> Size {
  claim span.end <= result and @base.text.is_boundary(result)

  var end = span.end
  while not @may_cut(end) { end += 1 }
  end
}

// As `Cutter.span_cut_early`.
pub fn MarkdownCutter.span_cut_early(self, piece: Piece, room: Int) -> Range? {
  proved require @is_sound(piece)
  claim if result is some(span) {
    piece.cut_spans.has(span) and span.start >= piece.range.start and piece.shown.start < span.end
  }

  piece.cut_spans.first_where(span => {
    span.start >= piece.range.start and @fits_alone(span, piece.shown.start, room)
  })
}

// Whether the span fits in a piece that begins with its openers, from `earliest` on.
fn MarkdownCutter.fits_alone(self, span: Range, earliest: Size, room: Int) -> Bool {
  require span.start < span.end
  proved require earliest < span.end

  var start = max(span.start, earliest)
  while start > earliest and @writer.source.looks[start - 1].role.side == :opens { start -= 1 }
  @write(Range { start, end: @place_after(span) }, room) is not none
}

// As `Cutter.cuts_word_early`.
pub fn MarkdownCutter.cuts_word_early(self, piece: Piece, room: Int) -> Bool {
  require piece.range.start < @base.text.size, @base.text.is_boundary(piece.range.start)

  fullest = @usual_piece(Request.to_last_word(piece.range.start, room)) catch _ { return false }
  fullest.range.end > piece.range.end
    and @base.wholeness(fullest.range.end).rank > @base.wholeness(piece.range.end).rank
}

// As `Cutter.may_fit`. A backtick in inline code may cost less further into a piece, where it
// needs no space to keep it off the marker.
pub fn MarkdownCutter.may_fit(self, at: Size, room: Int) -> Bool {
  require @base.text.is_boundary(at)

  if at == @base.text.size { return room >= 0 }
  spaces = if @writer.source.looks[at].role == :code { @cost_of("  ") } else { 0 }
  not @stops_that_fit(at, room + spaces, 0).is_empty()
}

pub fn MarkdownCutter.may_cut(self, at: Size) -> Bool {
  @places[at] is not none and @base.text.is_boundary(at)
}

// Returns a stop at each place where a part may end, up to the first that doesn't fit or just past
// the window. It adds up what the writer would write, in constant time for each character.
fn MarkdownCutter.stops_that_fit(self, start: Size, room: Int, window: Int) -> List<Stop> {
  proved require @base.text.is_boundary(start)
  claim every stop in result { @is_stop_from(start, stop.shown_end, stop.end) }

  var stops = List<Stop>(), end = start, shown_end = start
  var solid = Range { start, end: start }, last_look: Look? = none, opening = 0, closing = 0
  while @base.text.bytes.decode_char(end) is some((c, size)) {
    invariant start <= shown_end <= end and @base.text.is_boundary(end)
    invariant is_all_spaces(@base.text, @base.options, shown_end, end)

    proof char_is_whole(@base.text, end)
    at = end
    end += size
    if at == start {
      opening = @cost_of(@writer.break_before(at) + @writer.quote_marker(at))
    }

    if not @may_drop(c, at) { shown_end = end }
    if @writer.is_solid(c, at) {
      if last_look is none {
        opening += @cost_of(@writer.openers(at) + @writer.spacer_after_openers(at))
      }

      solid = Range { start: if last_look is none { at } else { solid.start }, end }
      if last_look != @writer.source.looks[at] { closing = @cost_of(@writer.closers(end)) }
      last_look = @writer.source.looks[at]
    }

    if not @may_cut(end) { continue }
    var cost = opening + @base.markup.cost(Range { start, end: shown_end }) + closing
    if last_look is not none {
      cost += @cost_of(@writer.spacer_before_closers(solid.end))
      cost += @cost_of(@writer.break_after(solid, shown_end))
    }

    if cost > room { break }
    stops.push(Stop { end, shown_end, cost })
    if end - start > window { break }
  }

  stops
}

fn MarkdownCutter.cost_of(self, text: Str) -> Int { @base.options.cost_of(text) }

// A quote's marker would be ordinary text without its space.
fn MarkdownCutter.may_drop(self, c: Char, at: Size) -> Bool {
  @base.may_drop(c, at) and @writer.source.looks[at].role != :quote_marker
}

fn MarkdownCutter.skip_openers(self, start: Size) -> Size {
  rest = @writer.source.looks[start..]
  start + (rest.find_where(look => look.role.side != :opens) else rest.size)
}

spec fn MarkdownCutter.is_stop_from(self, start: Int, shown_end: Int, end: Int) -> Bool {
  start <= shown_end <= end
    and start < end
    and @base.text.is_boundary(end)
    and is_all_spaces(@base.text, @base.options, shown_end, end)
}

// Whether the piece begins where it was asked to and fits. It also reports the spans that it cuts,
// unless the request was only a trial that didn't list those before it.
spec fn MarkdownCutter.is_for(self, request: Request, piece: Piece) -> Bool {
  is_trial =
    piece.range.end <= request.start or not @base.lists_cuts(request.resumed, request.start)
  piece.range.start == request.start
    and @text_cost(piece) <= request.room
    and (is_trial or @base.lists_cuts(piece.cut_spans, piece.range.end))
}

// Whether it also ends at a stop.
spec fn MarkdownCutter.ends_well(self, request: Request, piece: Piece) -> Bool {
  @is_for(request, piece) and @is_stop_from(piece.shown.start, piece.shown.end, piece.range.end)
}

// Whether it also has some text, and only leaves out white space at either end.
spec fn MarkdownCutter.answers(self, request: Request, piece: Piece) -> Bool {
  @is_for(request, piece)
    and request.start < piece.range.end
    and lacks_only_spaces(@base.text, @base.options, piece.range, piece.shown)
}

// Decides where each part ends.

import ./boundaries { Boundary }
import ./kinds { Kind }
import ./markup { Markup }
import ./meaning {
  char_end, char_is_whole, cuts_for_no_text, is_blank, ends_in_kept, fits_whole, has_good_ranges,
  has_tangles, is_all_droppable, is_droppable, is_justified, is_trimmed, styled_cost,
}
import ./message { Message, Range }
import ./monotone
import ./options { Options }
import ./pieces { Goal, Request }
import ./problem { Problem }
import ./spans { Spans }

// A piece's cost is known without its text, so that's only written once the cuts are settled.
pub data Unwritten {}

type Piece = pieces.Piece<Unwritten>

pub type Cutter {
  pub readonly text: Str,
  pub readonly message: ProofOnly<Message>,
  pub readonly options: Options,
  pub readonly markup: Markup,
  boundaries: List<Boundary>,
  pub readonly spans: Spans,
}
  claim @text == @message.text and has_good_ranges(@message)
  claim identical(@markup.message, @message) and identical(@markup.options, @options)
  claim every span in @spans.sorted { span.end <= @text.size }
  claim @spans.are_of(@message)

// A place where a part could end. What lies between shown_end and end is white space to drop.
pub data Stop { end: Size, shown_end: Size, cost: Int }

pub fn Cutter.new(message: Message, options: Options, take found: List<Boundary>) -> Cutter
    fails Problem {
  claim if succeeds {
    identical(result.message, message)
      and identical(result.options, options)
      and identical(result.markup.options, options)
  }

  claim if succeeds { not has_tangles(message.unbreakable) }
  claim if fails problem { is_justified(problem, message, options) }

  if message.bad_range() is some(range) { fail :bad_range(range) }
  Cutter {
    text: message.text,
    message: proof_only(message),
    options,
    markup: Markup(message, options),
    boundaries: found,
    spans: Spans(message),
  }
}

// Returns the whole message as one piece, if it fits without numbering.
pub fn Cutter.lone_piece(self) -> Piece? fails Problem {
  if @text.is_empty() { return none }
  piece = @usual_piece(Request { start: 0, room: @options.limit, next_room: @options.limit })
  if piece.range.end == @text.size { piece } else { none }
}

// Returns the usual piece, or one that goes further if that's blank and is to be saved.
pub fn Cutter.piece_from(self, request: Request) -> Piece fails Problem {
  require request.start < @text.size
  proved require @text.is_boundary(request.start), @lists_cuts(request.resumed, request.start)
  claim if succeeds {
    request.start == result.range.start < result.range.end <= @text.size
      and @suits(result, request.room)
  }

  claim if fails problem { @explains(problem, request.start, request.room) }

  usual = @usual_piece(request)
  if not request.saves_blank or @first_seen(usual.range) is not none { return usual }
  @piece_past_blank(request, usual) else usual
}

// Returns the piece that ends at the stop that's chosen for this request.
fn Cutter.usual_piece(self, request: Request) -> Piece fails Problem {
  spec room = request.room

  require request.start < @text.size
  proved require @text.is_boundary(request.start), @lists_cuts(request.resumed, request.start)
  claim if succeeds {
    request.start == result.range.start < result.range.end <= @text.size and @suits(result, room)
  }

  claim if succeeds and request.start == 0 and request.goal is none {
    result.range.end == @text.size or not fits_whole(@message, @options, room)
  }

  claim if fails problem { @explains(problem, request.start, room) }

  start = request.start
  shown_start = @skip_spaces(start)
  if shown_start == @text.size and request.room >= 0 {
    shown = Range { start: shown_start, end: shown_start }
    return Piece {
      range: Range { start, end: shown_start },
      shown,
      cut_spans: [],
      body: Unwritten {},
    }
  }

  stops = @stops_that_fit(shown_start, request.room)
  prove if shown_start < @text.size { @text.is_boundary(char_end(@text, shown_start)) } by {
    char_is_whole(@text, shown_start)
  }

  furthest = stops.last() else fail :no_room(shown_start)
  reach = Range { start: shown_start, end: furthest.end }
  nearby = request.resumed + @spans.starting_in(Range { start, end: reach.end })
  stop = @chosen_stop(request, stops, reach, nearby)
  Piece {
    range: Range { start, end: stop.end },
    shown: Range { start: shown_start, end: stop.shown_end },
    cut_spans: nearby.filter(span => span.is_cut_at(stop.end)),
    body: Unwritten {},
  }
}

// Returns where the range's first character that isn't white space begins.
pub fn Cutter.first_seen(self, range: Range) -> Size? {
  require @text.is_boundary(range.start), range.end <= @text.size
  claim is_blank(@text, range.start, result else range.end)

  var at = range.start
  while at < range.end and @text.bytes.decode_char(at) is some((c, size)) {
    invariant @text.is_boundary(at) and is_blank(@text, range.start, at)

    proof char_is_whole(@text, at)
    if not c.is_space() { return at }
    at += size
  }

  none
}

// Returns the best piece that begins as a blank one does, and goes on past the white space. It only
// cuts a span or a word that would be cut even at the start of the next piece.
fn Cutter.piece_past_blank(self, request: Request, blank: Piece) -> Piece? {
  proved require is_trimmed(@message, @options, blank.range, blank.shown)
  proved require @lists_cuts(request.resumed, blank.range.start)
  require blank.shown.start < blank.shown.end
  claim if result is some(piece) {
    blank.range.start == piece.range.start < piece.range.end <= @text.size
      and @suits(piece, request.room)
  }

  start = blank.shown.start
  stops = @stops_that_fit(start, request.room)
  reach = Range { start, end: (try stops.last()).end }
  first = try @first_seen(reach)
  nearby = request.resumed + @spans.starting_in(Range { start: blank.range.start, end: reach.end })
  alone = try @end_alone(@word_start(stops, first) else start, nearby, request.next_room)
  spared = nearby.filter(span => span.start > first or span.end <= reach.end)
  allowed = @stops_past(first, stops, reach, spared, alone, request.prized)
  if allowed.is_empty() { return none }
  stop = @chosen_stop(request, allowed, reach)
  piece = Piece {
    range: Range { ..blank.range, end: stop.end },
    shown: Range { start, end: stop.shown_end },
    cut_spans: nearby.filter(span => span.is_cut_at(stop.end)),
    body: Unwritten {},
  }

  if @span_cut_early(piece, max(request.room, request.next_room)) is none { piece } else { none }
}

// Where a piece would end if it began with this word, and were filled to the last word that fits.
fn Cutter.end_alone(self, word: Size, around: [Range], room: Int) -> Size? {
  require @text.is_boundary(word)

  start = @skip_spaces(word)
  stops = @stops_that_fit(start, room)
  reach = Range { start, end: (try stops.last()).end }
  @best_stop(stops, reach, around + @spans.starting_in(reach), room, :word).end
}

// Returns the last stop between words that's no later than `at`.
pub fn Cutter.word_start(self, stops: [Stop], at: Size) -> Size? {
  stops.last_where(stop => stop.end <= at and @wholeness(stop.end) == :word)?.end
}

// Returns the stops after `first` that are outside the spared spans. If a piece without the white
// space would end between words, at `alone`, they do too, unless words aren't prized.
pub fn Cutter.stops_past(
  self,
  first: Size,
  stops: [Stop],
  reach: Range,
  spared: [Range],
  alone: Size,
  prized: Boundary,
) -> List<Stop> {
  claim every stop in result {
    stops.has(stop) and every span in spared { not span.is_cut_at(stop.end) }
  }

  is_barred = spans.interiors(spared, reach)
  keeps_words = @wholeness(alone) == :word and prized.rank >= Boundary.word.rank
  stops.filter(stop => {
    stop.end > first
      and (@wholeness(stop.end) == :word or not keeps_words)
      and not is_barred[stop.end - reach.start]
  })
}

// Returns a piece and the next as one, if that fits and cuts no span that would fit alone.
pub fn Cutter.joined(self, piece: Piece, next: Piece, room: Int) -> Piece? {
  proved require piece.range.end == next.range.start, @is_sound(piece), @is_sound(next)
  proved require @shows_nothing(piece.range) or @shows_nothing(next.range)
  require piece.shown.start < piece.shown.end, next.shown.start < next.shown.end
  claim if result is some(longer) {
    longer.range == Range { ..piece.range, end: next.range.end } and @suits(longer, room)
  }

  longer = piece.joined_to(next, Unwritten {})
  if @markup.cost(longer.shown) > room or @span_cut_early(longer, room) is not none { return none }
  longer
}

// Indentation is dropped even where it would fit. Otherwise less room could make for fewer parts,
// and the total might never match the room that was reserved for it.
pub fn Cutter.skip_spaces(self, start: Size) -> Size {
  proved require @text.is_boundary(start)
  claim start <= result and @text.is_boundary(result)
  claim is_all_droppable(@message, @options, start, result)
  claim not is_droppable(@message, @options, result)

  var at = start
  while @text.bytes.decode_char(at) is some((c, size)) and @may_drop(c, at) {
    proof char_is_whole(@text, at)
    at += size
  }

  at
}

pub fn Cutter.may_drop(self, c: Char, at: Size) -> Bool {
  claim if @text.bytes.decode_char(at) is some((found, _)) and found == c {
    result == is_droppable(@message, @options, at)
  }

  boundaries.is_gap(c) and not @options.keeps_spaces and not @spans.is_covered[at]
}

// Returns the goal's stop, or else the one at the text's end, or else the best. `reach` is all that
// the piece could hold, and `nearby` has any spans that the stops weren't picked to spare.
pub fn Cutter.chosen_stop(
  self,
  request: Request,
  stops: [Stop],
  reach: Range,
  nearby: [Range] = [],
) -> Stop {
  require not stops.is_empty()
  claim stops.has(result)
  claim if request.goal is none and stops[stops.size - 1].end == @text.size {
    result.end == @text.size
  }

  claim every span in nearby {
    if span.is_cut_at(result.end) and result.end != @text.size {
      span.start < reach.start or (span.start == reach.start and span.end > reach.end)
    }
  }

  if @stop_for_goal(stops, reach, nearby, request.goal) is some(stop) { return stop }
  furthest = stops[stops.size - 1]
  if furthest.end == @text.size { return furthest }
  @best_stop(stops, reach, nearby, request.room, request.prized)
}

// A span may only be cut if it takes up all of the reach, and still goes on. One that begins later
// waits for the next piece, which it can have to itself.
fn Cutter.best_stop(
  self,
  stops: [Stop],
  reach: Range,
  nearby: [Range],
  room: Int,
  prized: Boundary,
) -> Stop {
  claim stops.has(result)
  claim every span in nearby {
    if span.is_cut_at(result.end) { span.start <= reach.start and span.end > reach.end }
  }

  spared = nearby.filter(span => span.start > reach.start or span.end <= reach.end)
  is_barred = spans.interiors(spared, reach)
  allowed = stops.filter(stop => not is_barred[stop.end - reach.start])
  allowed.max_by(stop => @merit(stop, room, prized))
    else panic("spans nest, so some stop is outside them")
}

// Returns the stop at the goal, or if the rules forbid that, the first one after it that they
// allow. It may be in a span that has been cut already.
fn Cutter.stop_for_goal(self, stops: [Stop], reach: Range, nearby: [Range], goal: Goal?) -> Stop? {
  claim if result is some(stop) {
    goal is not none and stops.has(stop) and every span in nearby {
      if span.is_cut_at(stop.end) {
        span.start < reach.start or (span.start == reach.start and span.end > reach.end)
      }
    }
  }

  Goal { end, worst } = try goal
  spared = nearby.filter(span => {
    span.start > reach.start or (span.start == reach.start and span.end <= reach.end)
  })

  is_barred = spans.interiors(spared, reach)
  stops.first_where(stop => {
    is_at_goal = stop.end == end and @wholeness(end).rank >= worst.rank
    is_past_goal = stop.end > end and @may_add_cut(stop.end, worst)
    (is_at_goal or is_past_goal) and not is_barred[stop.end - reach.start]
  })
}

// Whether any piece with this room could have the character that's here.
pub fn Cutter.may_fit(self, at: Size, room: Int) -> Bool {
  size = @text[at..].chars.first()?.utf8_size() else 0
  @markup.cost(Range { start: at, end: at + size }) <= room
}

// Returns a stop after each character, up to the first one that doesn't fit.
fn Cutter.stops_that_fit(self, start: Size, room: Int) -> List<Stop> {
  proved require @text.is_boundary(start), not is_droppable(@message, @options, start)
  claim every stop in result { @is_trimmed_stop(start, stop) }
  claim @is_full_at(start, result.last()?.end else start, room)
  claim every stop in result { stop.end <= result[result.size - 1].end }
  claim every stop in result { start < stop.end <= @text.size }
  claim every stop in result {
    @markup.exact_cost(Range { start, end: stop.shown_end }) <= room
  }

  var stops = List<Stop>(), end = start, shown_end = start
  while @text.bytes.decode_char(end) is some((c, size)) {
    invariant start <= shown_end <= end and @text.is_boundary(end)
    invariant end == start or @is_trimmed_stop(start, Stop { end, shown_end, cost: 0 })
    invariant (stops.last()?.end else start) == end
    invariant end == start or @markup.exact_cost(Range { start, end: shown_end }) <= room

    proof char_is_whole(@text, end)
    spec reached = end
    if not @may_drop(c, end) { shown_end = end + size }
    end += size
    cost = @markup.cost(Range { start, end: shown_end })
    prove if cost > room { @is_full_at(start, reached, room) } by {
      nothing_more_fits(self, start, reached, room)
    }

    if cost > room { break }
    stops.push(Stop { end, shown_end, cost })
  }

  stops
}

// The best stop has the best boundary, up to the one that's prized, and then comes last.
fn Cutter.merit(self, stop: Stop, room: Int, prized: Boundary) -> (Int, Int) {
  boundary = @boundaries[stop.end]
  is_full_enough = i128(stop.cost) * 100 >= i128(room) * @options.min_fill
  worth = if is_full_enough { boundary } else { worth_when_early(boundary) }
  (min(worth.rank, prized.rank), stop.end)
}

// A part is only left mostly empty to keep a word or a grapheme whole.
table worth_when_early(boundary: Boundary) -> Boundary {
  :char                                     => :char
  :grapheme or :joint                       => :grapheme
  :word or :sentence or :line or :paragraph => :word
}

// How much a cut here leaves whole: words, only graphemes, or neither.
pub fn Cutter.wholeness(self, at: Size) -> Boundary {
  if at == @text.size { :word } else { worth_when_early(@boundaries[at]) }
}

// Returns a span that begins in the piece and is cut at its end, though it fits in this room.
pub fn Cutter.span_cut_early(self, piece: Piece, room: Int) -> Range? {
  proved require @accounts_for_spans(piece)
  claim (result is none) == @spares_spans(piece, room)
  claim if result is some(span) {
    piece.cut_spans.has(span)
      and span.start >= piece.range.start
      and @exact_cost(span.start, span.end) <= room
  }

  prove every span in piece.cut_spans {
    @markup.exact_cost(span) == @exact_cost(span.start, span.end)
  } by {
    markup.cost_is_styled(@markup, span)
  }

  piece.cut_spans.first_where(
    span => span.start >= piece.range.start and @markup.cost(span) <= room
  )
}

// Whether the piece ends inside a word or a grapheme whose end is within this room.
pub fn Cutter.cuts_word_early(self, piece: Piece, room: Int) -> Bool {
  proved require is_trimmed(@message, @options, piece.range, piece.shown)

  if piece.shown.start == piece.shown.end { return false }
  rank = @wholeness(piece.range.end).rank
  rank < Boundary.word.rank and @stops_that_fit(piece.shown.start, room).any(stop => {
    stop.end > piece.range.end and @wholeness(stop.end).rank > rank
  })
}

// Returns the places where the pieces could be divided, at boundaries that are no worse than
// `worst`, and without cutting a span that's still whole. The best come last: those outside spans,
// then those between words, and then those that renumber the fewest pieces.
pub fn Cutter.spare_cuts<Body>(
  self,
  all_pieces: [pieces.Piece<Body>],
  worst: Boundary,
) -> List<Size> {
  all = Range { start: 0, end: @text.size }
  cut = Set.of(all_pieces.flat_map(piece => piece.cut_spans))
  is_barred = spans.interiors(@spans.sorted.filter(span => not cut.has(span)), all)
  is_in_span = spans.interiors(@spans.sorted, all)

  var found = List<Size>()
  for piece in all_pieces {
    for at in piece.shown.start + 1..piece.shown.end {
      if not is_barred[at] and @may_add_cut(at, worst) { found.push(at) }
    }
  }

  found.sort_by(at => (not is_in_span[at], @wholeness(at).rank))
  found
}

// Whether a character begins here, after a boundary that's no worse than `worst`.
fn Cutter.may_add_cut(self, at: Size, worst: Boundary) -> Bool {
  (c, _) = @text.bytes.decode_char(at) else return false

  // A gap is one place to cut and not several, or a piece could be left blank.
  is_in_gap = if worst == :char { @may_drop(c, at) } else { boundaries.is_gap(c) }
  not is_in_gap and @wholeness(at).rank >= worst.rank
}

spec fn Cutter.is_trimmed_stop(self, start: Int, stop: Stop) -> Bool {
  start < stop.shown_end <= stop.end
    and @text.is_boundary(stop.shown_end)
    and @text.is_boundary(stop.end)
    and is_all_droppable(@message, @options, stop.shown_end, stop.end)
    and ends_in_kept(@message, @options, start, stop.shown_end)
}

pub spec fn Cutter.exact_cost(self, start: Int, end: Int) -> Int {
  styled_cost(@message, @options, start, end)
}

// Whether the character here has to be sent, and doesn't fit in this room.
pub spec fn Cutter.lacks_room(self, at: Int, room: Int) -> Bool {
  @text.is_boundary(at)
    and not is_droppable(@message, @options, at)
    and @exact_cost(at, char_end(@text, at)) > room
}

// Whether a piece that's shown from start has no room for anything after `reached`.
spec fn Cutter.is_full_at(self, start: Int, reached: Int, room: Int) -> Bool {
  not is_droppable(@message, @options, reached) and every end in reached + 1..@text.size + 1 {
    if @text.is_boundary(end) { @exact_cost(start, end) > room }
  }
}

proof fn nothing_more_fits(cutter: Cutter, start: Size, reached: Size, room: Int) {
  require start <= reached < cutter.text.size,
    cutter.text.is_boundary(start),
    cutter.text.is_boundary(reached)
  require char_end(cutter.text, reached) <= cutter.text.size
  require cutter.markup.exact_cost(Range { start, end: char_end(cutter.text, reached) }) > room
  require not is_droppable(cutter.message, cutter.options, reached)
  claim cutter.is_full_at(start, reached, room)

  next = char_end(cutter.text, reached)
  char_is_whole(cutter.text, reached)
  markup.cost_is_styled(cutter.markup, Range { start, end: next })
  prove every end in next..cutter.text.size + 1 {
    if cutter.text.is_boundary(end) { cutter.exact_cost(start, end) > room }
  } by {
    monotone.cost_never_falls(cutter.message, cutter.options, start, next, end)
  }
}

// Whether the list has just the spans that a cut at this offset would divide.
pub spec fn Cutter.lists_cuts(self, listed: [Range], at: Int) -> Bool {
  every span: Range {
    listed.has(span) == (@spans.sorted.has(span) and span.start < at < span.end)
  }
}

// Whether the piece reports the spans that it cuts, and cuts none to make room for other text.
pub spec fn Cutter.accounts_for_spans(self, piece: Piece) -> Bool {
  @lists_cuts(piece.cut_spans, piece.range.end) and every span in piece.cut_spans {
    cuts_for_no_text(@text, span, piece.shown.start, piece.range.end)
  }
}

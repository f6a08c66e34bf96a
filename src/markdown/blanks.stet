// Keeps white space from getting a piece to itself.

part of cutting

// As `Cutter.first_seen`, but a marker is nothing to see either.
pub fn MarkdownCutter.first_seen(self, range: Range) -> Size? {
  for (offset, c) in unicode.char_indices(@base.text[range.start..range.end]) {
    at = range.start + offset
    if not c.is_space() and @writer.source.looks[at].role.side == :neither { return at }
  }

  none
}

// If the usual piece is blank, returns the best one that isn't. It only cuts a span or a word that
// would be cut even at the start of the next piece.
fn MarkdownCutter.piece_past_blank(self, request: Request, usual: Piece) -> Piece? {
  require @base.text.is_boundary(usual.shown.start)
  claim if result is some(piece) {
    piece.shown.start == usual.shown.start and @ends_well(request, piece)
  }

  if @first_seen(usual.shown) is not none { return none }
  Request { resumed, room, next_room, .. } = request
  start = usual.shown.start
  stops = @stops_that_fit(start, room, @window_for(usual))
  reach = Range { start, end: (try stops.last()).end }
  first = try @first_seen(reach)

  begun = @base.spans.starting_in(reach)
  word = @base.word_start(stops, first) else start
  alone = @usual_piece(Request.to_last_word(word, next_room, resumed + begun)) catch _ {
    return none
  }

  spared =
    begun.filter(span => span.start > first or @fits_alone(span, start, max(room, next_room)))
  allowed = @base.stops_past(first, stops, reach, spared, alone.range.end, request.prized)
  @best_of(request, allowed, start, nearby: resumed)
}

// As `Cutter.joined`. A heading doesn't give up its line break to make room.
pub fn MarkdownCutter.joined(self, piece: Piece, next: Piece, room: Int) -> Piece? {
  proved require piece.range.end == next.range.start, @is_sound(piece), @is_sound(next)
  claim if result is some(longer) {
    longer.range == Range { ..piece.range, end: next.range.end } and @suits(longer, room)
  }

  text = try @write(Range { ..piece.shown, end: next.shown.end }, room)
  longer = @front_heading(piece.joined_to(next, Written { text }), room)
  if @lacks_break(longer) and not @lacks_break(piece) { return none }
  if @span_cut_early(longer, room) is none { longer } else { none }
}

// Keeps a heading with its text, and at the start of its line.

part of cutting

// Returns a piece to use in place of the usual one, or none if that's fine or can't be helped.
fn MarkdownCutter.piece_for_headings(self, request: Request, usual: Piece) -> Piece? {
  require @base.text.is_boundary(usual.shown.start)
  claim if result is some(piece) {
    piece.shown.start == usual.shown.start and @ends_well(request, piece)
  }

  if @headings.rows.is_empty() { return none }

  // A message that fits in one part isn't split to make room for a line break.
  start = usual.shown.start
  is_whole = usual.range.end == @base.text.size and start == @base.skip_spaces(0)
  lacks_break = not is_whole and @lacks_break(usual)
  if @headings.stranded_by(Range { start, end: usual.range.end }) is none and not lacks_break {
    return none
  }

  // The piece should go on past `first`, since what's before that is blank.
  first = if request.saves_blank { @first_seen(usual.shown) else start } else { start }
  stops = @stops_between_words(request, start, first, @window_for(usual))

  // Room is left for a line break before a heading, unless its text needs that room.
  spare = @cost_of(@heading_break(start))
  if spare > 0 {
    tighter = Request { ..request, room: request.room - spare }
    roomy = stops.filter(stop => stop.cost <= tighter.room)
    if @best_outside_rows(tighter, roomy, start, first) is some(piece) { return piece }
  }

  piece = try @best_outside_rows(request, stops, start, first)
  is_no_better = @headings.row_cut_at(piece.range.end) == @headings.row_cut_at(usual.range.end)
  if is_no_better { none } else { piece }
}

fn MarkdownCutter.best_outside_rows(
  self,
  request: Request,
  stops: [Stop],
  start: Size,
  first: Size,
) -> Piece? {
  proved require every stop in stops { @is_stop_from(start, stop.shown_end, stop.end) }
  claim if result is some(piece) { piece.shown.start == start and @ends_well(request, piece) }

  // Only the last row that the piece reaches can lack its text. One that the next piece couldn't
  // keep either is cut like any other text.
  last_row = @headings.row_cut_at((try stops.last()).end)
  is_hopeless = last_row is some(row)
    and start < row.range.start
    and not @can_keep(row.range.start, request.next_room)
  allowed = stops.filter(stop => {
    row = @headings.row_cut_at(stop.end)
    row is none or (is_hopeless and row == last_row)
  })

  // White space is only left alone if it has no room beside a heading and the start of its text.
  piece = try @best_of(request, allowed, start)
  if piece.range.end > first { return piece }
  @best_of(request, allowed.filter(stop => stop.end > first), start) else piece
}

// Whether a piece that begins here, in a row of headings, has room for the start of their text.
fn MarkdownCutter.can_keep(self, start: Size, room: Int) -> Bool {
  require @base.text.is_boundary(start)

  row = @headings.row_after(start) else panic("it begins in a row")
  window = (@headings.row_after(row.range.end)?.range.start else @base.text.size) - start
  request = Request.to_last_word(start, room)
  stops = @stops_between_words(request, start, first: start, window: window)
  @best_of(request, stops.filter(stop => stop.end >= row.range.end), start) is not none
}

// Whether the piece leaves a heading without its text or its line break, though there's room here.
pub fn MarkdownCutter.slights_heading(self, piece: Piece, request: Request) -> Bool {
  if @headings.rows.is_empty() { return false }
  if @lacks_break(piece) and not @lacks_break(@front_heading(piece, request.room)) { return true }
  start = piece.shown.start
  row = @headings.stranded_by(Range { start, end: piece.range.end }) else return false
  if start < row.range.start {
    @can_keep(row.range.start, request.next_room)
  } else {
    @can_keep(start, request.room)
  }
}

// No word or span is cut for a heading's sake. But a span that's too long anyway may begin a piece
// along with its headings.
fn MarkdownCutter.stops_between_words(
  self,
  request: Request,
  start: Size,
  first: Size,
  window: Int,
) -> List<Stop> {
  proved require @base.text.is_boundary(start)
  claim every stop in result { @is_stop_from(start, stop.shown_end, stop.end) }

  stops = @stops_that_fit(start, request.room, window)
  reach = Range { start, end: stops.last()?.end else start }
  text_start = @headings.text_after(first)
  spared = @base.spans.starting_in(reach).filter(span => {
    is_first = text_start is some(at) and span.start <= at < span.end
    not is_first or @fits_alone(span, start, request.room)
  })

  is_barred = spans.interiors(request.resumed + spared, reach)
  stops.filter(stop => @base.wholeness(stop.end) == :word and not is_barred[stop.end - start])
}

// Rewrites a piece so that a heading at its start begins its line, if there's room for that.
fn MarkdownCutter.front_heading(self, take piece: Piece, room: Int) -> Piece {
  claim result.range == piece.range
    and result.shown == piece.shown
    and result.cut_spans == piece.cut_spans
  claim result.body.text == piece.body.text or @text_cost(result) <= room

  start = piece.shown.start
  if headings.marker_size(@writer.source, start) is none { return piece }
  if @heading_break(start).is_empty() and piece.body.text.starts_with("#") { return piece }
  fronter = Writer { ..@writer, fronts_heading: true }
  text = fronter.write(piece.shown, each => @cost_of(each) <= room) else return piece
  Piece { ..piece, body: Written { ..piece.body, text } }
}

// What has to go between the numbering and a heading that begins here, if one does.
fn MarkdownCutter.heading_break(self, start: Size) -> Str {
  if headings.marker_size(@writer.source, start) is none { "" } else { @writer.frame.line_break() }
}

fn MarkdownCutter.lacks_break(self, piece: Piece) -> Bool {
  not piece.body.text.starts_with(@heading_break(piece.shown.start))
}

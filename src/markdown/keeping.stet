// Moves a cut that would part a heading from its text.

part of cutting

// Returns a cut to use in place of the usual one, or none if that's fine or can't be helped.
fn MarkdownCutter.cut_for_headings(
  self,
  usual: Cut,
  resumed: [Range],
  room: Int,
  next_room: Int,
  prized: Boundary,
  goal: Goal?,
) -> Cut? {
  proved require @base.text.is_boundary(usual.shown.start)
  claim if result is some(cut) {
    cut.shown.start == usual.shown.start and @ends_well(cut, room)
  }

  start = usual.shown.start
  if not @headings.is_stranded_by(Range { start, end: usual.end }) { return none }

  // As in `best_cut`, a short piece that was forced mustn't cost a look through all of the room.
  window = if usual.is_forced { 4 * max(usual.end - start, first_window) } else { @base.text.size }
  var stops = @stops_between_words(start, resumed, room, window)

  // Only the last row that the piece reaches can lack its text. One that the next piece couldn't
  // keep either is cut like any other text.
  last_row = @headings.row_cut_at((try stops.last()).end)
  is_hopeless =
    last_row is some(row) and start < row.range.start and not @can_keep(row.range, next_room)
  stops.retain(stop => {
    row = @headings.row_cut_at(stop.end)
    row is none or (is_hopeless and row == last_row)
  })

  @best_of(stops, start, [], room, prized, goal)
}

// Whether a piece that begins with this row has room for the start of its text.
fn MarkdownCutter.can_keep(self, row: Range, room: Int) -> Bool {
  require @base.text.is_boundary(row.start)

  window = (@headings.row_after(row.end)?.range.start else @base.text.size) - row.start
  stops = @stops_between_words(row.start, [], room, window)
    .filter(stop => @headings.row_cut_at(stop.end) is none)
  @best_of(stops, row.start, [], room, :word, none) is not none
}

// No word or span is cut for a heading's sake. But a span that's too long anyway may begin a piece
// along with its headings.
fn MarkdownCutter.stops_between_words(
  self,
  start: Size,
  resumed: [Range],
  room: Int,
  window: Int,
) -> List<Stop> {
  proved require @base.text.is_boundary(start)
  claim every stop in result { @is_stop_from(start, stop.shown_end, stop.end) }

  stops = @stops_that_fit(start, room, window)
  reach = Range { start, end: stops.last()?.end else start }
  text_start = @headings.text_after(start)
  spared = @base.spans.starting_in(reach).filter(span => {
    is_first = text_start is some(at) and span.start <= at < span.end
    not is_first or @fits_alone(span, start, room)
  })

  is_barred = spans.interiors(resumed + spared, reach)
  stops.filter(stop => @base.wholeness(stop.end) == :word and not is_barred[stop.end - start])
}

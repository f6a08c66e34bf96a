// All that the planner needs of a cutter, and how the two kinds of message differ in that.
// Where an answer calls a method of the same name, that's the cutter's own.

import ./boundaries { Boundary }
import ./cuts { Cutter, Unwritten }
import ./markdown/cutting { MarkdownCutter, Written }
import ./meaning { fits_whole, is_justified, is_trimmed, lacks_only_spaces }
import ./message { Range }
import ./pieces { Piece, Request }
import ./problem { Problem }

pub trait Kind {
  // What a piece holds of its own text.
  type Body: Copy + Owned

  // The cutter that has the text, its spans and the options.
  base(self) -> read Cutter

  // If this cutter has a rule that isn't worth a cut word or a refusal, returns one without it.
  relaxed(self) -> Self?
    claim if result is some(other) { identical(other.base(), @base()) }

  // Returns the whole message as one piece, if it fits without numbering.
  lone_piece(self) -> Piece<Self.Body>? fails Problem
    claim if succeeds and result is some(piece) {
      piece.range.start == 0
        and 0 < piece.range.end == @base().text.size
        and @suits(piece, @base().options.limit)
    }
    claim if succeeds and result is none { @needs_numbers() }
    claim if fails problem {
      not @base().text.is_empty() and @explains(problem, 0, @base().options.limit)
    }

  piece_from(self, request: Request) -> Piece<Self.Body> fails Problem
    require request.start < @base().text.size
    proved require @base().text.is_boundary(request.start)
    proved require @base().lists_cuts(request.resumed, request.start)
    claim if succeeds {
      request.start == result.range.start < result.range.end <= @base().text.size
        and @suits(result, request.room)
    }
    claim if fails problem { @explains(problem, request.start, request.room) }

  // Whether a range has nothing to see.
  is_blank(self, range: Range) -> Bool
    claim if result { @shows_nothing(range) }

  // Returns a piece and the next as one, if there's room.
  joined(self, piece: Piece<Self.Body>, next: Piece<Self.Body>, room: Int) -> Piece<Self.Body>?
    proved require piece.range.end == next.range.start, @is_sound(piece), @is_sound(next)
    proved require @shows_nothing(piece.range) or @shows_nothing(next.range)
    claim if result is some(longer) {
      longer.range == Range { ..piece.range, end: next.range.end } and @suits(longer, room)
    }

  // Returns the places where the pieces could be divided, with the best last.
  spare_cuts(self, pieces: [Piece<Self.Body>], worst: Boundary) -> List<Size>

  // Whether any piece with this room could have the character that's here.
  may_fit(self, at: Size, room: Int) -> Bool

  // Returns a span that begins in the piece and is cut at its end, though it fits in this room.
  span_cut_early(self, piece: Piece<Self.Body>, room: Int) -> Range?
    proved require @is_sound(piece)
    claim if result is none { @spares_spans(piece, room) }
    claim if result is some(span) {
      piece.cut_spans.has(span) and span.start >= piece.range.start
    }

  // Whether the piece does a lesser harm, such as cutting a word, that this request has room to
  // avoid.
  ends_badly(self, piece: Piece<Self.Body>, request: Request) -> Bool
    proved require @is_sound(piece)

  // Whether the piece reports the spans that it cuts, and only leaves out what it may.
  spec is_sound(self, piece: Piece<Self.Body>) -> Bool

  // What the piece's text costs.
  spec text_cost(self, piece: Piece<Self.Body>) -> Int

  // None of the rest is proved of Markdown, so its answer to each is just true.

  // Whether each span that begins in the piece and is cut at its end is too long for this room.
  spec spares_spans(self, piece: Piece<Self.Body>, room: Int) -> Bool

  // Whether a range is all white space.
  spec shows_nothing(self, range: Range) -> Bool

  // Whether the message is empty, or doesn't fit in one part without numbering.
  spec needs_numbers(self) -> Bool

  // Whether a refusal is true of the piece that would begin here, in this room.
  spec explains(self, problem: Problem, start: Int, room: Int) -> Bool

  // Whether a refusal is true of the whole message.
  spec justifies(self, problem: Problem) -> Bool
}

// Whether the piece keeps all of the rules, in this room.
pub spec fn Kind.suits(self, piece: Piece<Self.Body>, room: Int) -> Bool {
  @is_sound(piece) and @text_cost(piece) <= room and @spares_spans(piece, room)
}

// A message that's marked by ranges.
pub Cutter is Kind {
  Body = Unwritten

  fn base(self) -> read Cutter { self }

  fn relaxed(self) -> Cutter? { none }

  fn lone_piece(self) -> Piece<Unwritten>? { @lone_piece() }

  fn piece_from(self, request: Request) -> Piece<Unwritten> { @piece_from(request) }

  fn is_blank(self, range: Range) -> Bool { @first_seen(range) is none }

  fn joined(self, piece: Piece<Unwritten>, next: Piece<Unwritten>, room: Int) -> Piece<Unwritten>? {
    @joined(piece, next, room)
  }

  fn spare_cuts(self, pieces: [Piece<Unwritten>], worst: Boundary) -> List<Size> {
    @spare_cuts(pieces, worst)
  }

  fn may_fit(self, at: Size, room: Int) -> Bool { @may_fit(at, room) }

  fn span_cut_early(self, piece: Piece<Unwritten>, room: Int) -> Range? {
    @span_cut_early(piece, room)
  }

  fn ends_badly(self, piece: Piece<Unwritten>, request: Request) -> Bool {
    @cuts_word_early(piece, request.room)
  }

  spec fn is_sound(self, piece: Piece<Unwritten>) -> Bool {
    @accounts_for_spans(piece) and is_trimmed(@message, @options, piece.range, piece.shown)
  }

  spec fn text_cost(self, piece: Piece<Unwritten>) -> Int { @markup.exact_cost(piece.shown) }

  spec fn spares_spans(self, piece: Piece<Unwritten>, room: Int) -> Bool {
    every span in piece.cut_spans {
      if span.start >= piece.range.start { @exact_cost(span.start, span.end) > room }
    }
  }

  spec fn shows_nothing(self, range: Range) -> Bool {
    meaning.is_blank(@text, range.start, range.end)
  }

  spec fn needs_numbers(self) -> Bool {
    @text.is_empty() or not fits_whole(@message, @options, @options.limit)
  }

  spec fn explains(self, problem: Problem, start: Int, room: Int) -> Bool {
    problem is :no_room(at) and start <= at and @lacks_room(at, room)
  }

  spec fn justifies(self, problem: Problem) -> Bool { is_justified(problem, @message, @options) }
}

// Markdown has headings to keep, and markers that can't be cut and are nothing to see.
pub MarkdownCutter is Kind {
  Body = Written

  fn base(self) -> read Cutter { @base }

  // Keeping headings makes more parts, whose longer numbers may leave no room.
  fn relaxed(self) -> MarkdownCutter? {
    if @headings.rows.is_empty() { none } else { @without_headings() }
  }

  fn lone_piece(self) -> Piece<Written>? { @lone_piece() }

  fn piece_from(self, request: Request) -> Piece<Written> { @piece_from(request) }

  fn is_blank(self, range: Range) -> Bool { @first_seen(range) is none }

  fn joined(self, piece: Piece<Written>, next: Piece<Written>, room: Int) -> Piece<Written>? {
    @joined(piece, next, room)
  }

  fn spare_cuts(self, pieces: [Piece<Written>], worst: Boundary) -> List<Size> {
    var spare = @base.spare_cuts(pieces, worst)
    spare.retain(at => @may_cut(at) and @headings.row_cut_at(at) is none)
    spare
  }

  fn may_fit(self, at: Size, room: Int) -> Bool { @may_fit(at, room) }

  fn span_cut_early(self, piece: Piece<Written>, room: Int) -> Range? {
    @span_cut_early(piece, room)
  }

  fn ends_badly(self, piece: Piece<Written>, request: Request) -> Bool {
    @cuts_word_early(piece, request.room) or @slights_heading(piece, request)
  }

  spec fn is_sound(self, piece: Piece<Written>) -> Bool {
    @base.lists_cuts(piece.cut_spans, piece.range.end)
      and lacks_only_spaces(@base.text, @base.options, piece.range, piece.shown)
  }

  spec fn text_cost(self, piece: Piece<Written>) -> Int {
    @base.options.exact_cost(piece.body.text)
  }

  spec fn spares_spans(self, _piece: Piece<Written>, _room: Int) -> Bool { true }

  spec fn shows_nothing(self, _range: Range) -> Bool { true }

  spec fn needs_numbers(self) -> Bool { true }

  spec fn explains(self, _problem: Problem, _start: Int, _room: Int) -> Bool { true }

  spec fn justifies(self, _problem: Problem) -> Bool { true }
}

// What the planner asks of a cutter, and what it gets back.

import ./boundaries { Boundary }
import ./message { Range }

// A part that hasn't been numbered yet. Its body is what it holds of its own text.
pub data Piece<Body> { range: Range, shown: Range, cut_spans: List<Range>, body: Body }

// Returns this piece and the next as one.
pub fn Piece.joined_to(self, next: Piece<Body>, take body: Body) -> Piece<Body> {
  Piece {
    range: Range { ..@range, end: next.range.end },
    shown: Range { ..@shown, end: next.shown.end },
    cut_spans: next.cut_spans,
    body,
  }
}

// Where a piece should end, and the worst boundary that it may end at to get there.
pub data Goal { end: Size, worst: Boundary }

// Asks for one piece.
pub data Request {
  start: Size,
  // The spans that the piece before it cut.
  resumed: [Range] = [],
  // What its text may cost, and what the next piece's may.
  room: Int,
  next_room: Int,
  // No boundary counts for more than this one, so a low one packs the text tighter.
  prized: Boundary = :paragraph,
  // It ends at its best stop, unless it has a goal that it can reach.
  goal: Goal? = none,
  // Whether it goes on past white space that would be all it had, if it can.
  saves_blank: Bool = false,
}

// Asks for a piece that's filled to the last word that fits, to learn what this room can hold.
pub fn Request.to_last_word(start: Size, room: Int, resumed: [Range] = []) -> Request {
  Request { start, resumed, room, next_room: room, prized: :word }
}

// Cuts a whole message, leaving each part room for its numbering.

import ./cuts { Cutter, Piece }
import ./message { Range }
import ./numbering { Numbering }
import ./options { Options }
import ./problem { Problem }

pub data Plan { pieces: List<Piece>, numbering: Numbering }

// The room in each part depends on the total, and the total depends on the room. So this begins by
// reserving nothing for the total, and cuts again until the reserve is just what the total costs.
pub fn settle(cutter: Cutter, pattern: Numbering, options: Options) -> Plan fails Problem {
  claim if succeeds { covers(result.pieces, cutter.text.size) }
  claim if succeeds {
    every piece in result.pieces { cutter.accounts_for_spans(piece) }
  }

  claim if succeeds { identical(result.numbering.options, pattern.options) }

  claim if succeeds {
    every i, piece in result.pieces {
      cutter.markup.exact_cost(piece.shown) + result.numbering.exact_cost(i + 1, result.pieces.size)
        <= options.limit
    }
  }

  if not options.numbers_lone_part and lone_piece(cutter, options) is some(piece) {
    return Plan { pieces: [piece], numbering: Numbering.blank(pattern.options) }
  }

  var reserve = 0, tried = Set<Int>()
  loop {
    pieces = cut_all(cutter, pattern, reserve, options)
    needed = pattern.cost_of_total(pieces.size)
    tried.add(reserve)

    // If 11 costs less than 10, no reserve may be exact. Then one with room to spare has to do.
    if needed <= reserve and tried.has(needed) { return Plan { pieces, numbering: pattern } }
    reserve = needed
  }
}

// Returns the whole message as one piece, if it fits without numbering.
fn lone_piece(cutter: Cutter, options: Options) -> Piece? fails Problem {
  if cutter.text.is_empty() { return none }
  piece = cutter.piece_from(0, [], options.limit)
  if piece.range.end == cutter.text.size { piece } else { none }
}

fn cut_all(cutter: Cutter, pattern: Numbering, reserve: Int, options: Options) -> List<Piece>
    fails Problem {
  claim if succeeds { covers(result, cutter.text.size) }
  claim if succeeds {
    every piece in result { cutter.accounts_for_spans(piece) }
  }

  claim if succeeds { fit(result, cutter, pattern, options.limit - reserve) }

  var pieces = List<Piece>(), start: Size = 0, resumed = List<Range>()
  while start < cutter.text.size {
    room = options.limit - pattern.cost_without_total(pieces.size + 1) - reserve
    piece = cutter.piece_from(start, resumed, room)
    start = piece.range.end
    resumed = piece.cut_spans
    pieces.push(piece)
  }

  pieces
}

// Whether the pieces run from 0 to size with no gap and no overlap, and none is empty.
pub spec fn covers(pieces: [Piece], size: Int) -> Bool {
  (pieces.last()?.range.end else 0) == size and every i, piece in pieces {
    piece.range.start == (if i == 0 { 0 } else { pieces[i - 1].range.end })
      and piece.range.start < piece.range.end
  }
}

// Whether each piece is within the limit, with all of its numbering but the total.
spec fn fit(pieces: [Piece], cutter: Cutter, pattern: Numbering, limit: Int) -> Bool {
  every i, piece in pieces {
    cutter.markup.exact_cost(piece.shown) + pattern.exact_cost_without_total(i + 1) <= limit
  }
}

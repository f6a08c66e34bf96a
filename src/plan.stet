// Cuts a whole message of either kind, leaving each part room for its numbering.

part plan/pass, plan/totals, plan/blanks, proofs/plan

import ./boundaries { Boundary }
import ./cuts { Cutter, Unwritten }
import ./kinds { Kind }
import ./markup
import ./meaning { Token, char_end, char_is_whole, fits_whole, is_justified, part_cost, tokens }
import ./message { Range }
import ./monotone
import ./numbering { Numbering }
import ./pieces { Goal, Piece, Request }
import ./problem { Problem }

pub data Plan<Body> { pieces: List<Piece<Body>>, numbering: Numbering }

// Cuts one message with one pattern, as often as it takes to find the total.
type Planner<K: Kind> {
  cutter: read K,
  pattern: read Numbering,
  prized: Boundary = :paragraph,
  // Whether white space goes in a neighbor, if it would be a piece by itself and there's room.
  saves_blanks: Bool = false,
}
  claim agree(@cutter.base(), @pattern)

// Returns one piece with no numbering if that will do, and otherwise numbered ones.
pub fn settle<K: Kind>(cutter: K, pattern: Numbering) -> Plan<K.Body> fails Problem {
  proved require agree(cutter.base(), pattern)
  claim if succeeds { is_settled(result, cutter, pattern) }
  claim if fails problem { cutter.justifies(problem) }

  proof lone_refusals_are_fair(cutter.base(), pattern)
  if not pattern.options.numbers_lone_part and cutter.lone_piece() is some(piece) {
    return Plan { pieces: [piece], numbering: Numbering.blank(pattern.options) }
  }

  // If the cutter has a rule to give up, that goes before any word is cut to pack the text.
  planner = Planner { cutter, pattern }
  pieces = match cutter.relaxed() {
    none => planner.packed_pieces()
    some(relaxed) => planner.packed_pieces(tighter: [:word]) catch _ {
      Planner { cutter: relaxed, pattern }.packed_pieces()
    }
  }

  Plan { pieces, numbering: pattern }
}

fn Planner.text(self) -> Str { @cutter.base().text }

// Whether the pieces run from 0 to size with no gap and no overlap, and none is empty.
pub spec fn covers<Body>(pieces: [Piece<Body>], size: Int) -> Bool {
  (pieces.last()?.range.end else 0) == size and every i, piece in pieces {
    piece.range.start == (if i == 0 { 0 } else { pieces[i - 1].range.end })
      and piece.range.start < piece.range.end
  }
}

// Whether the pieces cover the text and keep the rules with their numbering. That's the pattern,
// unless it isn't needed.
pub spec fn is_settled<K: Kind>(plan: Plan<K.Body>, cutter: K, pattern: Numbering) -> Bool {
  options = cutter.base().options
  is_lone = plan.pieces.size == 1
    and not options.numbers_lone_part
    and plan.numbering.as_tokens() == [Token.text]
  is_numbered =
    identical(plan.numbering, pattern) and (options.numbers_lone_part or cutter.needs_numbers())
  (is_lone or is_numbered)
    and identical(plan.numbering.options, options)
    and covers(plan.pieces, cutter.base().text.size)
    and every i, piece in plan.pieces {
      cutter.suits(piece, options.limit - plan.numbering.exact_cost(i + 1, plan.pieces.size))
    }
}

// Whether the pattern is the one in the cutter's options.
pub spec fn agree(cutter: Cutter, pattern: Numbering) -> Bool {
  identical(pattern.options, cutter.options)
    and pattern.as_tokens() == tokens(cutter.options.numbering)
}

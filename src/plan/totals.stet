// Searches for a total that's true of the pieces that it leads to. The steps are those of NOTES.md.

part of plan

// How far a search goes on each side of the total that didn't work. Ten in a row have every last
// digit, and a total that's much larger could only be reached by shredding the text.
const search_distance = 10

// The room in each part depends on the total, and the total depends on the room. So this begins by
// reserving nothing for the total, and cuts again until the reserve is just what the total costs.
fn Planner.pieces_with_true_total(self) -> List<Piece<K.Body>> fails Problem {
  claim if succeeds { @is_final(result) }
  claim if fails problem { @cutter.justifies(problem) }

  var total: Size = 0, reserve = 0, tried = Set<Int>()
  loop {
    invariant is_reserve(@cutter.base(), @pattern, reserve)

    // Each round goes on to a reserve that's new, or that's larger.
    decreases (@untried_count(tried.keys(), reserve), @dearer_count(reserve))

    // Steps 2 and 4 alone. A total that's a little different may cost less, or give the character
    // another part's number.
    pieces = @cut_all(reserve) catch problem {
      return @search(@totals_with_room(total, problem), [:word, :grapheme, :char]) else fail problem
    }

    proof each_takes_a_byte(pieces, @text().size)
    total = pieces.size
    needed = @pattern.cost_of_total(total)
    if needed == reserve { return pieces }

    // If 11 costs less than 10, room for 10 can make 11 parts while room for 11 makes 10.
    if needed < reserve and tried.has(needed) { return @keep_or_replace(pieces) }
    spec earlier = tried.keys()
    tried.add(reserve)
    proof round_makes_progress(self, earlier, tried.keys(), reserve, total)
    reserve = needed
  }
}

// Steps 1 to 4, for pieces that were cut with less room than their total leaves them. A word is
// only given up where that's the way to keep a span whole.
fn Planner.keep_or_replace(self, take cramped: List<Piece<K.Body>>) -> List<Piece<K.Body>>
    fails Problem {
  proved require @are_cramped(cramped)
  claim if succeeds { @is_final(result) }
  claim if fails problem { @cutter.justifies(problem) }

  // 1. The same pieces, if the lack of room hurt nothing.
  hurt_span = @span_cut_early(cramped)
  if hurt_span is none and not @any_ends_badly(cramped) { return cramped }

  // 2. The least total nearby that's exact, or is made true by cuts between words.
  totals = totals_near(cramped.size)
  if @search(totals, [:word]) is some(pieces) { return pieces }

  // 3. The same pieces, if they cut no span that fits.
  span = hurt_span else return cramped

  // 4. The least total that's made true by cuts inside words.
  @search(totals, [:grapheme, :char]) else fail :no_total(span)
}

// Steps 5 and 6. Fuller parts are fewer, so their numbering may leave more room. A natural boundary
// is only a preference, so each kind is given up in turn before a message is refused.
fn Planner.packed_pieces(
  self,
  tighter: [Boundary] = [:word, :grapheme, :char],
) -> List<Piece<K.Body>> fails Problem {
  claim if succeeds { @is_final(result) }
  claim if fails problem { @cutter.justifies(problem) }

  @numbered_pieces() catch problem {
    // 5. The same, with the text packed tighter.
    for prized in tighter {
      return Planner { ..self, prized }.numbered_pieces() catch _ { continue }
    }

    // 6. The refusal, which is for what went wrong at first.
    fail problem
  }
}

// Returns the first span that the pieces cut, though it fits with their own total.
fn Planner.span_cut_early(self, cramped: [Piece<K.Body>]) -> Range? {
  proved require @are_cramped(cramped)
  claim if result is some(span) { @cutter.justifies(:no_total(span)) } else { @is_final(cramped) }

  reserve = @pattern.cost_of_total(cramped.size)
  for index, piece in cramped {
    invariant every i, done in cramped[..index] {
      @cutter.spares_spans(done, @exact_room(i + 1, reserve))
    }

    span = @cutter.span_cut_early(piece, @room(index + 1, reserve)) else continue
    proof each_takes_a_byte(cramped, @text().size)
    proof total_decides(@cutter.base(), @pattern, span, index + 1, cramped.size)
    return span
  }

  none
}

// Whether some piece would end better with the room that the pieces' own total leaves it.
fn Planner.any_ends_badly(self, cramped: [Piece<K.Body>]) -> Bool {
  proved require @are_cramped(cramped)

  reserve = @pattern.cost_of_total(cramped.size)
  for index, piece in cramped {
    if @cutter.ends_badly(piece, @request_again(cramped, index, reserve)) { return true }
    if @saves_blanks and @misplaces_space(cramped, index, reserve) { return true }
  }

  false
}

fn totals_near(near: Size) -> List<Int> {
  least = max(near - search_distance, 1)
  List.filled_by(near + search_distance + 1 - least, index => least + index)
}

// Trying a total takes a pass over the text. So this leaves out those that are sure to have the
// same problem, since the character has no room with any number that its part could have.
fn Planner.totals_with_room(self, near: Size, problem: Problem) -> List<Int> {
  totals = totals_near(near)
  :no_room(at) = problem else return totals

  least = @least_number(at, totals[0])
  var kept = List<Int>(), most_room = @room(least, 0)
  for number in least..=near + search_distance {
    most_room = max(most_room, @room(number, 0))
    if totals.has(number) and @cutter.may_fit(at, most_room - @pattern.cost_of_total(number)) {
      kept.push(number)
    }
  }

  kept
}

// The part with this character has no lower number, if there are at least `total`. The parts up to
// it have to hold all that's sent before it, and each later one has a byte.
fn Planner.least_number(self, at: Size, total: Int) -> Int {
  before = @text()[..at].chars.filter(c => not c.is_space()).sum(c => Int(@pattern.options.cost(c)))
  max(before.ceil_div(max(@pattern.options.limit, 1)), max(total - (@text().size - at), 1))
}

// Tries the totals in order, each with just the room that it leaves. If one makes too few pieces,
// some are divided, at boundaries that are no worse than the first of `worsts` that will do.
fn Planner.search(self, totals: [Int], worsts: [Boundary]) -> List<Piece<K.Body>>? {
  claim if result is some(pieces) { @is_final(pieces) }

  var by_reserve = Map<Int, List<Piece<K.Body>>?>()
  for worst in worsts {
    for total in totals {
      reserve = @pattern.cost_of_total(total)
      natural = by_reserve.get_or_insert_by(reserve, () => @try_cut_all(reserve, [])) else continue
      goals = @goals_for(natural, total, worst) else continue

      // The pieces after a new cut have new numbers, and so may have less room, or more.
      if @try_cut_all(reserve, goals) is some(pieces) and pieces.size == total { return pieces }
    }
  }

  none
}

// Returns where the pieces should end in order to make this many, or none if they can't.
fn Planner.goals_for(self, pieces: [Piece<K.Body>], total: Int, worst: Boundary) -> List<Goal>? {
  if pieces.size > total { return none }
  spare = @cutter.spare_cuts(pieces, worst)
  ends = pieces.map(piece => piece.range.end)
  count = total - ends.size
  added = if @saves_blanks { @without_blanks(spare, ends, count) } else { spare.last_items(count) }
  if added.size < count { return none }
  (ends + added).sorted().map(end => Goal { end, worst })
}

// Whether the pieces keep the rules with some total that costs at least as much as their own.
spec fn Planner.are_cramped(self, pieces: [Piece<K.Body>]) -> Bool {
  any total in 1..@text().size + 1 {
    @pattern.exact_cost_of_total(total) >= @pattern.exact_cost_of_total(pieces.size)
      and @fit(pieces, @pattern.exact_cost_of_total(total))
  }
}

// Why what the planner adds up is what a written part costs, and why its refusals are fair.

part of plan

// Whether this is nothing, or what some total that the text could have costs.
spec fn is_reserve(cutter: Cutter, pattern: Numbering, reserve: Int) -> Bool {
  reserve == 0 or any total in min(cutter.text.size, 1)..cutter.text.size + 1 {
    reserve == pattern.exact_cost_of_total(total)
  }
}

proof fn part_cost_adds(
  cutter: Cutter,
  pattern: Numbering,
  start: Int,
  end: Int,
  part: Int,
  total: Int,
) {
  require agree(cutter, pattern), cutter.text.is_boundary(start), cutter.text.is_boundary(end)

  claim part_cost(cutter.message, cutter.options, start, end, part, total)
    == cutter.exact_cost(start, end) + pattern.exact_cost(part, total)

  if start < end {
    monotone.styled_cost_adds(cutter.message, cutter.options, start, end)
  }

  numbering.cost_of_filled(pattern, meaning.styled_text(cutter.message, start, end), part, total)
}

proof fn each_takes_a_byte<Body>(pieces: [Piece<Body>], size: Int) {
  require covers(pieces, size)
  claim every i, piece in pieces { i <= piece.range.start }
  claim pieces.size <= size and (pieces.size == 0) == (size == 0)
}

proof fn refusal_is_fair(cutter: Cutter, pattern: Numbering, at: Size, part: Int, total: Int) {
  require agree(cutter, pattern), 1 <= part <= at + 1, 1 <= total <= cutter.text.size
  require cutter.lacks_room(at, cutter.options.limit - pattern.exact_cost(part, total))

  claim cutter.justifies(:no_room(at))

  if at < cutter.text.size { char_is_whole(cutter.text, at) }
  part_cost_adds(cutter, pattern, at, char_end(cutter.text, at), part, total)
}

proof fn lone_refusals_are_fair(cutter: Cutter, pattern: Numbering) {
  require agree(cutter, pattern)
  claim every at: Size {
    if cutter.text.size > 0 and cutter.lacks_room(at, cutter.options.limit) {
      cutter.justifies(:no_room(at))
    }
  } by {
    refusal_is_fair(cutter, pattern, at, 1, 1)
  }
}

proof fn refusals_are_fair(cutter: Cutter, pattern: Numbering, part: Int, reserve: Int) {
  require agree(cutter, pattern), cutter.text.size > 0, part >= 1

  spec room = cutter.options.limit - pattern.exact_cost_without_total(part) - reserve
  claim every at: Size {
    if is_reserve(cutter, pattern, reserve) and part <= at + 1 and cutter.lacks_room(at, room) {
      cutter.justifies(:no_room(at))
    }
  } by {
    if reserve == 0 { refusal_is_fair(cutter, pattern, at, part, 1) }
    prove every total in 1..cutter.text.size + 1 {
      if reserve == pattern.exact_cost_of_total(total) { cutter.justifies(:no_room(at)) }
    } by {
      refusal_is_fair(cutter, pattern, at, part, total)
    }
  }
}

proof fn total_decides(cutter: Cutter, pattern: Numbering, span: Range, part: Int, total: Int) {
  spec room = cutter.options.limit - cutter.exact_cost(span.start, span.end)

  require agree(cutter, pattern), cutter.spans.sorted.has(span)
  require 1 <= part <= span.start + 1, 1 <= total <= cutter.text.size

  claim every other in 1..cutter.text.size + 1 {
    if pattern.exact_cost(part, total) <= room < pattern.exact_cost(part, other) {
      cutter.justifies(:no_total(span))
    }
  } by {
    part_cost_adds(cutter, pattern, span.start, span.end, part, total)
    part_cost_adds(cutter, pattern, span.start, span.end, part, other)
  }
}

// For a message that's marked by ranges, says what a settled plan means in the terms of `split`.
pub proof fn settled_ranges(plan: Plan<Unwritten>, cutter: Cutter, pattern: Numbering) {
  spec pieces = plan.pieces
  spec options = cutter.options

  require agree(cutter, pattern), is_settled(plan, cutter, pattern)

  claim if pieces.size == 1 and not options.numbers_lone_part {
    plan.numbering.as_tokens() == [Token.text]
  } else {
    identical(plan.numbering, pattern)
  }

  claim if pieces.size > 1 and not options.numbers_lone_part {
    not fits_whole(cutter.message, options, options.limit)
  }

  claim every i, piece in pieces {
    every span in piece.cut_spans {
      if piece.range.start <= span.start {
        part_cost(cutter.message, options, span.start, span.end, i + 1, pieces.size) > options.limit
      }
    }
  }

  each_takes_a_byte(pieces, cutter.text.size)
  prove if pieces.size == 1 { fits_whole(cutter.message, options, options.limit) } by {
    markup.cost_is_styled(cutter.markup, pieces[0].shown)
  }

  // This spares the next step a long search.
  prove every piece in pieces {
    every span in piece.cut_spans { meaning.is_range_of(cutter.text, span) }
  }

  prove every i, piece in pieces {
    every span in piece.cut_spans {
      if piece.range.start <= span.start {
        part_cost(cutter.message, options, span.start, span.end, i + 1, pieces.size) > options.limit
      }
    }
  } by {
    part_cost_adds(cutter, pattern, span.start, span.end, i + 1, pieces.size)
  }
}

spec fn Planner.reserves(self) -> [Int] {
  range_list(0, @text().size + 1).map(total => @pattern.exact_cost_of_total(total))
}

spec fn Planner.untried_count(self, tried: [Int], reserve: Int) -> Int {
  count_new(@reserves(), tried, reserve)
}

spec fn Planner.dearer_count(self, reserve: Int) -> Int { count_over(@reserves(), reserve) }

spec fn count_new(reserves: [Int], tried: [Int], reserve: Int) -> Int {
  reserves.count(each => each != reserve and not tried.has(each))
}

spec fn count_over(reserves: [Int], reserve: Int) -> Int { reserves.count(each => each > reserve) }

proof fn counts_fall(reserves: [Int], before: [Int], after: [Int], reserve: Int, needed: Int) {
  require after.has(reserve), every each in before { after.has(each) }, needed != reserve
  decreases reserves.size

  spec drop = if reserves.has(needed) { 1 } else { 0 }
  claim count_new(reserves, after, needed)
    <= count_new(reserves, before, reserve) - if before.has(needed) { 0 } else { drop }
  claim if needed > reserve {
    count_over(reserves, needed) <= count_over(reserves, reserve) - drop
  }

  if reserves.last() is some(last) {
    rest = reserves[..reserves.size - 1]
    counts_fall(rest, before, after, reserve, needed)
  }
}

proof fn round_makes_progress<K: Kind>(
  planner: Planner<K>,
  before: [Int],
  after: [Int],
  reserve: Int,
  total: Int,
) {
  spec needed = planner.pattern.exact_cost_of_total(total)

  require after.has(reserve), every each in before { after.has(each) }, needed != reserve
  require 0 <= total <= planner.text().size

  claim planner.untried_count(after, needed)
    <= planner.untried_count(before, reserve) - if before.has(needed) { 0 } else { 1 }
  claim if needed > reserve { planner.dearer_count(needed) < planner.dearer_count(reserve) }

  prove planner.reserves()[total] == needed
  counts_fall(planner.reserves(), before, after, reserve, needed)
}

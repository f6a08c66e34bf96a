// Cuts a whole message, leaving each part room for its numbering.

part proofs/plan

import ./boundaries { Boundary }
import ./cuts { Cutter, Unwritten }
import ./kinds { Kind }
import ./markup
import ./meaning { Token, char_end, char_is_whole, fits_whole, is_justified, part_cost, tokens }
import ./message { Range }
import ./monotone
import ./numbering { Numbering }
import ./pieces { Goal, Piece, Request }
import ./problem { Problem }

pub data Plan<Body> { pieces: List<Piece<Body>>, numbering: Numbering }

// Cuts one message with one pattern, as often as it takes to find the total.
type Planner<K: Kind> {
  cutter: read K,
  pattern: read Numbering,
  prized: Boundary = :paragraph,
  // Whether white space goes in a neighbor, if it would be a piece by itself and there's room.
  saves_blanks: Bool = false,
}
  claim agree(@cutter.base(), @pattern)

// How far a search goes on each side of the total that didn't work. Ten in a row have every last
// digit, and a total that's much larger could only be reached by shredding the text.
const search_distance = 10

// Returns one piece with no numbering if that will do, and otherwise numbered ones.
pub fn settle<K: Kind>(cutter: K, pattern: Numbering) -> Plan<K.Body> fails Problem {
  proved require agree(cutter.base(), pattern)
  claim if succeeds { is_settled(result, cutter, pattern) }
  claim if fails problem { cutter.justifies(problem) }

  proof lone_refusals_are_fair(cutter.base(), pattern)
  if not pattern.options.numbers_lone_part and cutter.lone_piece() is some(piece) {
    return Plan { pieces: [piece], numbering: Numbering.blank(pattern.options) }
  }

  // What a relaxed cutter gives up isn't worth a cut word or a refusal.
  planner = Planner { cutter, pattern }
  pieces = match cutter.relaxed() {
    none => planner.packed_pieces()
    some(relaxed) => planner.packed_pieces(tighter: [:word]) catch _ {
      Planner { cutter: relaxed, pattern }.packed_pieces()
    }
  }

  Plan { pieces, numbering: pattern }
}

// Saving a blank piece can change the total, and with it any other cut. So that's only tried if the
// usual cuts leave one, and they stand if no total is then true.
fn Planner.numbered_pieces(self) -> List<Piece<K.Body>> fails Problem {
  claim if succeeds { @is_final(result) }
  claim if fails problem { @cutter.justifies(problem) }

  usual = @pieces_with_true_total()
  has_blank = usual.any(piece => @cutter.is_blank(piece.range))
  if not has_blank or @text().chars.all(c => c.is_space()) { return usual }
  Planner { ..self, saves_blanks: true }.pieces_with_true_total() catch _ { usual }
}

// The room in each part depends on the total, and the total depends on the room. So this begins by
// reserving nothing for the total, and cuts again until the reserve is just what the total costs.
fn Planner.pieces_with_true_total(self) -> List<Piece<K.Body>> fails Problem {
  claim if succeeds { @is_final(result) }
  claim if fails problem { @cutter.justifies(problem) }

  var total: Size = 0, reserve = 0, tried = Set<Int>()
  loop {
    invariant is_reserve(@cutter.base(), @pattern, reserve)

    // Each round goes on to a reserve that's new, or that's larger.
    decreases (@untried_count(tried.keys(), reserve), @dearer_count(reserve))

    // A total that's a little different may cost less, or give the character another part's number.
    pieces = @cut_all(reserve) catch problem {
      return @search(@totals_with_room(total, problem), [:word, :grapheme, :char]) else fail problem
    }

    proof each_takes_a_byte(pieces, @text().size)
    total = pieces.size
    needed = @pattern.cost_of_total(total)
    if needed == reserve { return pieces }

    // If 11 costs less than 10, room for 10 can make 11 parts while room for 11 makes 10.
    if needed < reserve and tried.has(needed) { return @keep_or_replace(pieces, needed) }
    spec earlier = tried.keys()
    tried.add(reserve)
    proof round_makes_progress(self, earlier, tried.keys(), reserve, total)
    reserve = needed
  }
}

// Fuller parts are fewer, so their numbering may leave more room. A natural boundary is only a
// preference, so each kind is given up in turn before a message is refused.
fn Planner.packed_pieces(
  self,
  tighter: [Boundary] = [:word, :grapheme, :char],
) -> List<Piece<K.Body>> fails Problem {
  claim if succeeds { @is_final(result) }
  claim if fails problem { @cutter.justifies(problem) }

  @numbered_pieces() catch problem {
    for prized in tighter {
      return Planner { ..self, prized }.numbered_pieces() catch _ { continue }
    }

    fail problem
  }
}

// These pieces were cut with less room than their total leaves them. They'll do, unless that cut a
// span, a word or a heading. A word is only given up where that's the way to keep a span whole.
fn Planner.keep_or_replace(
  self,
  take cramped: List<Piece<K.Body>>,
  reserve: Int,
) -> List<Piece<K.Body>> fails Problem {
  proved require reserve == @pattern.exact_cost_of_total(cramped.size)
  proved require any total in 1..@text().size + 1 {
    @pattern.exact_cost_of_total(total) >= reserve
      and @fit(cramped, @pattern.exact_cost_of_total(total))
  }

  claim if succeeds { @is_final(result) }
  claim if fails problem { @cutter.justifies(problem) }

  var hurt_span: Range? = none, ends_badly = false
  for index, piece in cramped {
    invariant if hurt_span is none {
      every i, done in cramped[..index] { @cutter.spares_spans(done, @exact_room(i + 1, reserve)) }
    }

    request = @request_again(cramped, index, reserve)
    hurt_span = hurt_span else @cutter.span_cut_early(piece, request.room)
    ends_badly = ends_badly
      or @cutter.ends_badly(piece, request)
      or (@saves_blanks and @misplaces_space(cramped, index, reserve))
  }

  if hurt_span is none and not ends_badly { return cramped }
  totals = totals_near(cramped.size)
  if @search(totals, [:word]) is some(pieces) { return pieces }
  span = hurt_span else return cramped
  @search(totals, [:grapheme, :char]) else fail :no_total(span)
}

fn totals_near(near: Size) -> List<Int> {
  least = max(near - search_distance, 1)
  List.filled_by(near + search_distance + 1 - least, index => least + index)
}

// Trying a total takes a pass over the text. So this leaves out those that are sure to have the
// same problem, since the character has no room with any number that its part could have.
fn Planner.totals_with_room(self, near: Size, problem: Problem) -> List<Int> {
  totals = totals_near(near)
  :no_room(at) = problem else return totals

  least = @least_number(at, totals[0])
  var kept = List<Int>(), most_room = @room(least, 0)
  for number in least..=near + search_distance {
    most_room = max(most_room, @room(number, 0))
    if totals.has(number) and @cutter.may_fit(at, most_room - @pattern.cost_of_total(number)) {
      kept.push(number)
    }
  }

  kept
}

// The part with this character has no lower number, if there are at least `total`. The parts up to
// it have to hold all that's sent before it, and each later one has a byte.
fn Planner.least_number(self, at: Size, total: Int) -> Int {
  before = @text()[..at].chars.filter(c => not c.is_space()).sum(c => Int(@pattern.options.cost(c)))
  max(before.ceil_div(max(@pattern.options.limit, 1)), max(total - (@text().size - at), 1))
}

// Tries the totals in order, each with just the room that it leaves. If one makes too few pieces,
// some are divided, at boundaries that are no worse than the first of `worsts` that will do.
fn Planner.search(self, totals: [Int], worsts: [Boundary]) -> List<Piece<K.Body>>? {
  claim if result is some(pieces) { @is_final(pieces) }

  var by_reserve = Map<Int, List<Piece<K.Body>>?>()
  for worst in worsts {
    for total in totals {
      reserve = @pattern.cost_of_total(total)
      natural = by_reserve.get_or_insert_by(reserve, () => @try_cut_all(reserve, [])) else continue
      goals = @goals_for(natural, total, worst) else continue

      // The pieces after a new cut have new numbers, and so may have less room, or more.
      if @try_cut_all(reserve, goals) is some(pieces) and pieces.size == total { return pieces }
    }
  }

  none
}

// Returns where the pieces should end in order to make this many, or none if they can't.
fn Planner.goals_for(self, pieces: [Piece<K.Body>], total: Int, worst: Boundary) -> List<Goal>? {
  if pieces.size > total { return none }
  spare = @cutter.spare_cuts(pieces, worst)
  ends = pieces.map(piece => piece.range.end)
  count = total - ends.size
  added = if @saves_blanks { @without_blanks(spare, ends, count) } else { spare.last_items(count) }
  if added.size < count { return none }
  (ends + added).sorted().map(end => Goal { end, worst })
}

// Returns up to `count` of the last spare cuts that leave something to see between any two cuts.
fn Planner.without_blanks(self, spare: [Size], ends: [Size], count: Size) -> List<Size> {
  seen = @seen_counts()
  var taken = Set.of(ends.map(end => seen[end]) + [0]), added = List<Size>()
  for at in reverse spare {
    if added.size == count { break }
    if taken.add(seen[at]) { added.push(at) }
  }

  added
}

// For each offset, how many characters there are to see before it.
fn Planner.seen_counts(self) -> List<Size> {
  var counts: List<Size> = [0], count: Size = 0
  for c in @text().chars {
    at = counts.size - 1
    if not @cutter.is_blank(Range { start: at, end: at + c.utf8_size() }) { count += 1 }
    counts.grow_by(c.utf8_size(), count)
  }

  counts
}

fn Planner.try_cut_all(self, reserve: Int, goals: [Goal]) -> List<Piece<K.Body>>? {
  @cut_all(reserve, goals) catch _ { none }
}

// A piece has the goal for its number, wherever it begins. So if one falls short or has to go on,
// those after it make up for that, and the count stays as it was planned.
fn Planner.cut_all(self, reserve: Int, goals: [Goal] = []) -> List<Piece<K.Body>> fails Problem {
  claim if succeeds { @fit(result, reserve) }
  claim if fails problem and is_reserve(@cutter.base(), @pattern, reserve) {
    @cutter.justifies(problem)
  }

  var pieces = List<Piece<K.Body>>()
  var start: Size = 0
  var resumed = List<Range>()
  var room = @room(1, reserve)
  while start < @text().size {
    invariant pieces.size <= start <= @text().size and covers(pieces, start)
    invariant room == @exact_room(pieces.size + 1, reserve)
    invariant every i, done in pieces { @cutter.suits(done, @exact_room(i + 1, reserve)) }

    decreases @text().size - start

    proof refusals_are_fair(@cutter.base(), @pattern, pieces.size + 1, reserve)
    next_room = @room(pieces.size + 2, reserve)
    piece = @cutter.piece_from(Request {
      start,
      resumed,
      room,
      next_room,
      prized: @prized,
      goal: goals.get(pieces.size),
      saves_blank: @saves_blanks,
    })

    start = piece.range.end
    resumed = piece.cut_spans
    if @saves_blanks
        and pieces.last() is some(last)
        and @joined(last, piece, @room(pieces.size, reserve)) is some(longer) {
      pieces[pieces.size - 1] = longer
    } else {
      pieces.push(piece)
      room = next_room
    }
  }

  pieces
}

// Returns a piece and the next as one, if either is blank and there's room.
fn Planner.joined(self, piece: Piece<K.Body>, next: Piece<K.Body>, room: Int) -> Piece<K.Body>? {
  proved require piece.range.end == next.range.start,
    @cutter.is_sound(piece),
    @cutter.is_sound(next)
  claim if result is some(longer) {
    longer.range == Range { ..piece.range, end: next.range.end } and @cutter.suits(longer, room)
  }

  if not @cutter.is_blank(piece.range) and not @cutter.is_blank(next.range) { return none }
  @cutter.joined(piece, next, room)
}

// Whether this reserve would save a blank piece, or a word that was cut to save one.
fn Planner.misplaces_space(self, pieces: [Piece<K.Body>], index: Size, reserve: Int) -> Bool {
  proved require covers(pieces, @text().size), every piece in pieces { @cutter.is_sound(piece) }

  piece = pieces[index]
  if index > 0 and @joined(pieces[index - 1], piece, @room(index, reserve)) is not none {
    return true
  }

  again = @cutter.piece_from(@request_again(pieces, index, reserve)) catch _ { return false }
  @cutter.is_blank(again.range) != @cutter.is_blank(piece.range)
}

// Asks for one of these pieces again, with the room that this reserve leaves it.
fn Planner.request_again(self, pieces: [Piece<K.Body>], index: Size, reserve: Int) -> Request {
  Request {
    start: pieces[index].range.start,
    resumed: if index == 0 { [] } else { pieces[index - 1].cut_spans },
    room: @room(index + 1, reserve),
    next_room: @room(index + 2, reserve),
    prized: @prized,
    saves_blank: @saves_blanks,
  }
}

fn Planner.text(self) -> Str { @cutter.base().text }

fn Planner.room(self, part: Int, reserve: Int) -> Int {
  @pattern.options.limit - @pattern.cost_without_total(part) - reserve
}

// Whether the pieces run from 0 to size with no gap and no overlap, and none is empty.
pub spec fn covers<Body>(pieces: [Piece<Body>], size: Int) -> Bool {
  (pieces.last()?.range.end else 0) == size and every i, piece in pieces {
    piece.range.start == (if i == 0 { 0 } else { pieces[i - 1].range.end })
      and piece.range.start < piece.range.end
  }
}

// Whether the pieces cover the text and keep the rules with their numbering. That's the pattern,
// unless it isn't needed.
pub spec fn is_settled<K: Kind>(plan: Plan<K.Body>, cutter: K, pattern: Numbering) -> Bool {
  options = cutter.base().options
  is_lone = plan.pieces.size == 1
    and not options.numbers_lone_part
    and plan.numbering.as_tokens() == [Token.text]
  is_numbered =
    identical(plan.numbering, pattern) and (options.numbers_lone_part or cutter.needs_numbers())
  (is_lone or is_numbered)
    and identical(plan.numbering.options, options)
    and covers(plan.pieces, cutter.base().text.size)
    and every i, piece in plan.pieces {
      cutter.suits(piece, options.limit - plan.numbering.exact_cost(i + 1, plan.pieces.size))
    }
}

// Whether the pieces cover the text and keep the rules, if the total costs this much.
spec fn Planner.fit(self, pieces: [Piece<K.Body>], reserve: Int) -> Bool {
  covers(pieces, @text().size)
    and every i, piece in pieces { @cutter.suits(piece, @exact_room(i + 1, reserve)) }
}

// Whether they do with their own total.
spec fn Planner.is_final(self, pieces: [Piece<K.Body>]) -> Bool {
  @fit(pieces, @pattern.exact_cost_of_total(pieces.size))
}

spec fn Planner.exact_room(self, part: Int, reserve: Int) -> Int {
  @pattern.options.limit - @pattern.exact_cost_without_total(part) - reserve
}

// Whether the pattern is the one in the cutter's options.
pub spec fn agree(cutter: Cutter, pattern: Numbering) -> Bool {
  identical(pattern.options, cutter.options)
    and pattern.as_tokens() == tokens(cutter.options.numbering)
}

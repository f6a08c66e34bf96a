// Cuts a whole message, leaving each part room for its numbering.

part proofs/plan

import ./boundaries { Boundary }
import ./cuts { Cutter }
import ./markdown/cutting { MarkdownCutter }
import ./markup
import ./meaning {
  Token, char_end, char_is_whole, fits_whole, is_justified, is_trimmed, part_cost, tokens,
}
import ./message { Range }
import ./monotone
import ./numbering { Numbering }
import ./options { Options }
import ./pieces { Goal, Piece, Request }
import ./problem { Problem }

pub data Plan { pieces: List<Piece>, numbering: Numbering }

// Cuts one message with one pattern, as often as it takes to find the total.
type Planner {
  cutter: read Cutter,
  pattern: read Numbering,
  limit: Size,
  prized: Boundary,
  // If the message is Markdown, this makes the pieces.
  markdown: read MarkdownCutter? = none,
  // Whether white space goes in a neighbor, if it would be a piece by itself and there's room.
  saves_blanks: Bool = false,
}
  claim agree(@cutter, @pattern) and @limit == @cutter.options.limit
  claim if @markdown is some(markdown) { identical(markdown.base, @cutter) }

// How far a search goes on each side of the total that didn't work. Ten in a row have every last
// digit, and a total that's much larger could only be reached by shredding the text.
const search_distance = 10

pub fn settle(cutter: Cutter, pattern: Numbering, options: Options) -> Plan fails Problem {
  proved require agree(cutter, pattern), identical(cutter.options, options)
  claim if succeeds { covers(result.pieces, cutter.text.size) }
  claim if succeeds {
    every piece in result.pieces {
      cutter.accounts_for_spans(piece)
        and is_trimmed(cutter.message, cutter.options, piece.range, piece.shown)
    }
  }

  claim if succeeds { identical(result.numbering.options, pattern.options) }
  claim if succeeds {
    if result.pieces.size == 1 and not options.numbers_lone_part {
      result.numbering.as_tokens() == [Token.text]
    } else {
      identical(result.numbering, pattern)
    }
  }

  claim if succeeds and result.pieces.size > 1 and not options.numbers_lone_part {
    not fits_whole(cutter.message, cutter.options, options.limit)
  }

  claim if succeeds {
    every i, piece in result.pieces {
      cutter.markup.exact_cost(piece.shown) + result.numbering.exact_cost(i + 1, result.pieces.size)
        <= options.limit
    }
  }

  claim if succeeds {
    every i, piece in result.pieces {
      every span in piece.cut_spans {
        if piece.range.start <= span.start {
          part_cost(cutter.message, options, span.start, span.end, i + 1, result.pieces.size)
            > options.limit
        }
      }
    }
  }

  claim if fails problem { is_justified(problem, cutter.message, options) }

  planner = Planner { cutter, pattern, limit: options.limit, prized: :paragraph }
  if not options.numbers_lone_part and planner.lone_piece() is some(piece) {
    return Plan { pieces: [piece], numbering: Numbering.blank(pattern.options) }
  }

  pieces = planner.numbered_pieces() catch problem { planner.packed_pieces() else fail problem }
  prove planner.is_final(pieces)
  prove if pieces.size == 1 { fits_whole(cutter.message, cutter.options, options.limit) } by {
    markup.cost_is_styled(cutter.markup, pieces[0].shown)
  }

  // This spares the next step a long search.
  prove every piece in pieces {
    every span in piece.cut_spans { meaning.is_range_of(cutter.text, span) }
  }

  prove every i, piece in pieces {
    every span in piece.cut_spans {
      if piece.range.start <= span.start {
        part_cost(cutter.message, options, span.start, span.end, i + 1, pieces.size) > options.limit
      }
    }
  } by {
    part_cost_adds(planner, span.start, span.end, i + 1, pieces.size)
  }

  Plan { pieces, numbering: pattern }
}

pub fn settle_markdown(markdown: MarkdownCutter, pattern: Numbering) -> Plan fails Problem {
  spec base = markdown.base

  proved require agree(base, pattern)
  claim if succeeds { covers(result.pieces, base.text.size) }
  claim if succeeds { identical(result.numbering.options, pattern.options) }
  claim if succeeds and (result.pieces.size > 1 or base.options.numbers_lone_part) {
    identical(result.numbering, pattern)
  }

  claim if succeeds {
    every i, piece in result.pieces {
      markdown.is_sound(piece)
        and base.options.exact_cost(piece.markdown)
            + result.numbering.exact_cost(i + 1, result.pieces.size)
          <= base.options.limit
    }
  }

  options = markdown.base.options
  if not options.numbers_lone_part and markdown.lone_piece(options.limit) is some(piece) {
    return Plan { pieces: [piece], numbering: Numbering.blank(pattern.options) }
  }

  keeper = Planner {
    cutter: markdown.base,
    pattern,
    limit: options.limit,
    prized: :paragraph,
    markdown,
  }

  if not markdown.headings.rows.is_empty()
      and keeper.packed_pieces([:paragraph, :word]) is some(pieces) {
    return Plan { pieces, numbering: pattern }
  }

  // Keeping headings may lengthen the numbers, and isn't worth a cut word or a refusal.
  heedless = markdown.without_headings()
  planner = Planner { ..keeper, markdown: heedless }
  pieces = planner.numbered_pieces() catch problem { planner.packed_pieces() else fail problem }
  Plan { pieces, numbering: pattern }
}

// Returns the whole message as one piece, if it fits without numbering.
fn Planner.lone_piece(self) -> Piece? fails Problem {
  proved require @markdown is none
  claim if fails problem { @justifies(problem) }

  if @cutter.text.is_empty() { return none }
  proof lone_refusals_are_fair(self)
  piece = @cutter.usual_piece(Request { start: 0, room: @limit, next_room: @limit })
  if piece.range.end == @cutter.text.size { piece } else { none }
}

// Saving a blank piece can change the total, and with it any other cut. So that's only tried if the
// usual cuts leave one, and they stand if no total is then true.
fn Planner.numbered_pieces(self) -> List<Piece> fails Problem {
  claim if succeeds { @is_final(result) }
  claim if fails problem { @justifies(problem) }

  usual = @pieces_with_true_total()
  has_blank = usual.any(piece => @is_blank(piece.range))
  if not has_blank or @cutter.text.chars.all(c => c.is_space()) { return usual }
  Planner { ..self, saves_blanks: true }.pieces_with_true_total() catch _ { usual }
}

// The room in each part depends on the total, and the total depends on the room. So this begins by
// reserving nothing for the total, and cuts again until the reserve is just what the total costs.
fn Planner.pieces_with_true_total(self) -> List<Piece> fails Problem {
  claim if succeeds { @is_final(result) }
  claim if fails problem { @justifies(problem) }

  var total: Size = 0, reserve = 0, tried = Set<Int>()
  loop {
    invariant @is_reserve(reserve)

    // Each round goes on to a reserve that's new, or that's larger.
    decreases (@untried_count(tried.keys(), reserve), @dearer_count(reserve))

    // A total that's a little different may cost less, or give the character another part's number.
    pieces = @cut_all(reserve) catch problem {
      return @search(@totals_with_room(total, problem), [:word, :grapheme, :char]) else fail problem
    }

    proof each_takes_a_byte(pieces, @cutter.text.size)
    total = pieces.size
    needed = @pattern.cost_of_total(total)
    if needed == reserve { return pieces }

    // If 11 costs less than 10, room for 10 can make 11 parts while room for 11 makes 10.
    if needed < reserve and tried.has(needed) { return @keep_or_replace(pieces, needed) }
    spec earlier = tried.keys()
    tried.add(reserve)
    proof round_makes_progress(self, earlier, tried.keys(), reserve, total)
    reserve = needed
  }
}

// Fuller parts are fewer, so their numbering may leave more room. A natural boundary is only a
// preference, so each kind is given up in turn before a message is refused.
fn Planner.packed_pieces(self, packings: [Boundary] = [:word, :grapheme, :char]) -> List<Piece>? {
  claim if result is some(pieces) { @is_final(pieces) }

  for prized in packings {
    packer = Planner { ..self, prized }
    return packer.numbered_pieces() catch _ { continue }
  }

  none
}

// These pieces were cut with less room than their total leaves them. They'll do, unless that cut a
// span, a word or a heading. A word is only given up where that's the way to keep a span whole.
fn Planner.keep_or_replace(self, take cramped: List<Piece>, reserve: Int) -> List<Piece>
    fails Problem {
  proved require reserve == @pattern.exact_cost_of_total(cramped.size), @fit(cramped, reserve)
  proved require any total in 1..@cutter.text.size + 1 {
    @spare_spans(cramped, @pattern.exact_cost_of_total(total))
  }

  claim if succeeds { @is_final(result) }
  claim if fails problem { @justifies(problem) }

  var hurt_span: Range? = none, hurts_word = false, hurts_heading = false
  for index, piece in cramped {
    invariant if hurt_span is none { @spare_spans(cramped[..index], reserve) }

    room = @room(index + 1, reserve)
    found = @span_cut_early(piece, room)
    prove if found is some(span) { @justifies(:no_total(span)) } by {
      if @markdown is none and found is some(span) { total_decides(self, cramped, index, span) }
    }

    hurt_span = hurt_span else found
    hurts_word = hurts_word
      or @cuts_word_early(piece, room)
      or (@saves_blanks and @misplaces_space(cramped, index, reserve))
    if @markdown is some(markdown) and not hurts_heading {
      hurts_heading = markdown.slights_heading(piece, room, @room(index + 2, reserve))
    }
  }

  if hurt_span is none and not hurts_word and not hurts_heading { return cramped }
  totals = totals_near(cramped.size)
  if @search(totals, [:word]) is some(pieces) { return pieces }
  span = hurt_span else return cramped
  @search(totals, [:grapheme, :char]) else fail :no_total(span)
}

fn totals_near(near: Size) -> List<Int> {
  least = max(near - search_distance, 1)
  List.filled_by(near + search_distance + 1 - least, index => least + index)
}

// Trying a total takes a pass over the text. So this leaves out those that are sure to have the
// same problem, since the character has no room with any number that its part could have.
fn Planner.totals_with_room(self, near: Size, problem: Problem) -> List<Int> {
  totals = totals_near(near)
  :no_room(at) = problem else return totals

  least = @least_number(at, totals[0])
  var kept = List<Int>(), most_room = @room(least, 0)
  for number in least..=near + search_distance {
    most_room = max(most_room, @room(number, 0))
    if totals.has(number) and @may_fit(at, most_room - @pattern.cost_of_total(number)) {
      kept.push(number)
    }
  }

  kept
}

// The part with this character has no lower number, if there are at least `total`. The parts up to
// it have to hold all that's sent before it, and each later one has a byte.
fn Planner.least_number(self, at: Size, total: Int) -> Int {
  before =
    @cutter.text[..at].chars.filter(c => not c.is_space()).sum(c => Int(@cutter.options.cost(c)))
  max(before.ceil_div(max(@limit, 1)), max(total - (@cutter.text.size - at), 1))
}

fn Planner.may_fit(self, at: Size, room: Int) -> Bool {
  match @markdown {
    some(markdown) => markdown.may_fit(at, room)
    none => @cutter.may_fit(at, room)
  }
}

// Tries the totals in order, each with just the room that it leaves. If one makes too few pieces,
// some are divided, at boundaries that are no worse than the first of `worsts` that will do.
fn Planner.search(self, totals: [Int], worsts: [Boundary]) -> List<Piece>? {
  claim if result is some(pieces) { @is_final(pieces) }

  var by_reserve = Map<Int, List<Piece>?>()
  for worst in worsts {
    for total in totals {
      reserve = @pattern.cost_of_total(total)
      natural = by_reserve.get_or_insert_by(reserve, () => @try_cut_all(reserve, [])) else continue
      goals = @goals_for(natural, total, worst) else continue

      // The pieces after a new cut have new numbers, and so may have less room, or more.
      if @try_cut_all(reserve, goals) is some(pieces) and pieces.size == total { return pieces }
    }
  }

  none
}

// Returns where the pieces should end in order to make this many, or none if they can't.
fn Planner.goals_for(self, pieces: [Piece], total: Int, worst: Boundary) -> List<Goal>? {
  if pieces.size > total { return none }
  var spare = @cutter.spare_cuts(pieces, worst)
  if @markdown is some(markdown) {
    spare.retain(at => markdown.may_cut(at) and markdown.headings.row_cut_at(at) is none)
  }

  ends = pieces.map(piece => piece.range.end)
  count = total - ends.size
  added = if @saves_blanks { @without_blanks(spare, ends, count) } else { spare.last_items(count) }
  if added.size < count { return none }
  (ends + added).sorted().map(end => Goal { end, worst })
}

// Returns up to `count` of the last spare cuts that leave something to see between any two cuts.
fn Planner.without_blanks(self, spare: [Size], ends: [Size], count: Size) -> List<Size> {
  seen = @seen_counts()
  var taken = Set.of(ends.map(end => seen[end]) + [0]), added = List<Size>()
  for at in reverse spare {
    if added.size == count { break }
    if taken.add(seen[at]) { added.push(at) }
  }

  added
}

// For each offset, how many characters there are to see before it.
fn Planner.seen_counts(self) -> List<Size> {
  var counts: List<Size> = [0], count: Size = 0
  for c in @cutter.text.chars {
    at = counts.size - 1
    if not @is_blank(Range { start: at, end: at + c.utf8_size() }) { count += 1 }
    counts.grow_by(c.utf8_size(), count)
  }

  counts
}

fn Planner.try_cut_all(self, reserve: Int, goals: [Goal]) -> List<Piece>? {
  @cut_all(reserve, goals) catch _ { none }
}

// A piece has the goal for its number, wherever it begins. So if one falls short or has to go on,
// those after it make up for that, and the count stays as it was planned.
fn Planner.cut_all(self, reserve: Int, goals: [Goal] = []) -> List<Piece> fails Problem {
  claim if succeeds { @fit(result, reserve) and @spare_spans(result, reserve) }
  claim if fails problem and @is_reserve(reserve) { @justifies(problem) }

  var pieces = List<Piece>(), start: Size = 0, resumed = List<Range>(), room = @room(1, reserve)
  while start < @cutter.text.size {
    invariant pieces.size <= start <= @cutter.text.size and covers(pieces, start)
    invariant room == @limit - @pattern.exact_cost_without_total(pieces.size + 1) - reserve
    invariant every i, done in pieces {
      @suits(done, @limit - @pattern.exact_cost_without_total(i + 1) - reserve)
    }

    decreases @cutter.text.size - start

    proof refusals_are_fair(self, pieces.size + 1, reserve)
    next_room = @room(pieces.size + 2, reserve)
    piece = @piece_from(Request {
      start,
      resumed,
      room,
      next_room,
      prized: @prized,
      goal: goals.get(pieces.size),
      saves_blank: @saves_blanks,
    })

    start = piece.range.end
    resumed = piece.cut_spans
    if @saves_blanks
        and pieces.last() is some(last)
        and @joined(last, piece, @room(pieces.size, reserve)) is some(longer) {
      pieces[pieces.size - 1] = longer
    } else {
      pieces.push(piece)
      room = next_room
    }
  }

  pieces
}

fn Planner.piece_from(self, request: Request) -> Piece fails Problem {
  require request.start < @cutter.text.size
  proved require @cutter.text.is_boundary(request.start)
  proved require @cutter.lists_cuts(request.resumed, request.start)
  claim if succeeds {
    request.start == result.range.start < result.range.end <= @cutter.text.size
      and @suits(result, request.room)
  }

  claim if fails problem and @markdown is none {
    problem is :no_room(at) and request.start <= at and @cutter.lacks_room(at, request.room)
  }

  match @markdown {
    some(markdown) => markdown.piece_from(request)
    none => @cutter.piece_from(request)
  }
}

// Returns a piece and the next as one, if either is blank and there's room.
fn Planner.joined(self, piece: Piece, next: Piece, room: Int) -> Piece? {
  proved require piece.range.end == next.range.start, @is_sound(piece), @is_sound(next)
  claim if result is some(longer) {
    longer.range == Range { ..piece.range, end: next.range.end } and @suits(longer, room)
  }

  if not @is_blank(piece.range) and not @is_blank(next.range) { return none }
  match @markdown {
    some(markdown) => markdown.joined(piece, next, room)
    none => @cutter.joined(piece, next, room)
  }
}

// Whether a range has nothing to see.
fn Planner.is_blank(self, range: Range) -> Bool {
  claim if result and @markdown is none { meaning.is_blank(@cutter.text, range.start, range.end) }

  first = match @markdown {
    some(markdown) => markdown.first_seen(range)
    none => @cutter.first_seen(range)
  }

  first is none
}

// Whether this reserve would save a blank piece, or a word that was cut to save one.
fn Planner.misplaces_space(self, pieces: [Piece], index: Size, reserve: Int) -> Bool {
  proved require @fit(pieces, reserve)

  piece = pieces[index]
  if index > 0 and @joined(pieces[index - 1], piece, @room(index, reserve)) is not none {
    return true
  }

  again = @piece_from(Request {
    start: piece.range.start,
    resumed: if index == 0 { [] } else { pieces[index - 1].cut_spans },
    room: @room(index + 1, reserve),
    next_room: @room(index + 2, reserve),
    prized: @prized,
    saves_blank: true,
  }) catch _ {
    return false
  }

  @is_blank(again.range) != @is_blank(piece.range)
}

fn Planner.span_cut_early(self, piece: Piece, room: Int) -> Range? {
  proved require @is_sound(piece)

  match @markdown {
    some(markdown) => markdown.span_cut_early(piece, room)
    none => @cutter.span_cut_early(piece, room)
  }
}

fn Planner.cuts_word_early(self, piece: Piece, room: Int) -> Bool {
  proved require @is_sound(piece)

  match @markdown {
    some(markdown) => markdown.cuts_word_early(piece, room)
    none => @cutter.cuts_word_early(piece, room)
  }
}

fn Planner.room(self, part: Int, reserve: Int) -> Int {
  @limit - @pattern.cost_without_total(part) - reserve
}

// Whether the pieces run from 0 to size with no gap and no overlap, and none is empty.
pub spec fn covers(pieces: [Piece], size: Int) -> Bool {
  (pieces.last()?.range.end else 0) == size and every i, piece in pieces {
    piece.range.start == (if i == 0 { 0 } else { pieces[i - 1].range.end })
      and piece.range.start < piece.range.end
  }
}

// Whether the pieces cover the text and are within the limit, if the total costs this much.
spec fn Planner.fit(self, pieces: [Piece], reserve: Int) -> Bool {
  covers(pieces, @cutter.text.size) and every i, piece in pieces {
    @is_sound(piece)
      and @exact_cost(piece) + @pattern.exact_cost_without_total(i + 1) + reserve <= @limit
  }
}

spec fn Planner.is_sound(self, piece: Piece) -> Bool {
  if @markdown is some(markdown) { return markdown.is_sound(piece) }
  @cutter.accounts_for_spans(piece)
    and is_trimmed(@cutter.message, @cutter.options, piece.range, piece.shown)
}

// Whether a piece keeps the rules in this room.
spec fn Planner.suits(self, piece: Piece, room: Int) -> Bool {
  @is_sound(piece)
    and @exact_cost(piece) <= room
    and (@markdown is not none or @cutter.spares_spans(piece, room))
}

spec fn Planner.exact_cost(self, piece: Piece) -> Int {
  if @markdown is none {
    @cutter.markup.exact_cost(piece.shown)
  } else {
    @cutter.options.exact_cost(piece.markdown)
  }
}

// Whether they only cut spans that don't fit, if the total costs this much. For Markdown that's
// only tested.
spec fn Planner.spare_spans(self, pieces: [Piece], reserve: Int) -> Bool {
  @markdown is not none or every i, piece in pieces {
    @cutter.spares_spans(piece, @limit - @pattern.exact_cost_without_total(i + 1) - reserve)
  }
}

// Whether they do both with their own total.
spec fn Planner.is_final(self, pieces: [Piece]) -> Bool {
  reserve = @pattern.exact_cost_of_total(pieces.size)
  @fit(pieces, reserve) and @spare_spans(pieces, reserve)
}

// Whether the pattern is the one in the cutter's options.
pub spec fn agree(cutter: Cutter, pattern: Numbering) -> Bool {
  identical(pattern.options, cutter.options)
    and pattern.as_tokens() == tokens(cutter.options.numbering)
}

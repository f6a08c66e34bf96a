// Keeps white space from getting a piece to itself. A planner that `saves_blanks` asks each piece
// to go on past it, joins what's still blank to a neighbor, and adds no cut that makes one.

part of plan

// Saving a blank piece can change the total, and with it any other cut. So that's only tried if the
// usual cuts leave one, and they stand if no total is then true.
fn Planner.numbered_pieces(self) -> List<Piece<K.Body>> fails Problem {
  claim if succeeds { @is_final(result) }
  claim if fails problem { @cutter.justifies(problem) }

  usual = @pieces_with_true_total()
  has_blank = usual.any(piece => @cutter.is_blank(piece.range))
  if not has_blank or @text().chars.all(c => c.is_space()) { return usual }
  Planner { ..self, saves_blanks: true }.pieces_with_true_total() catch _ { usual }
}

// Returns a piece and the next as one, if either is blank and there's room.
fn Planner.joined(self, piece: Piece<K.Body>, next: Piece<K.Body>, room: Int) -> Piece<K.Body>? {
  proved require piece.range.end == next.range.start,
    @cutter.is_sound(piece),
    @cutter.is_sound(next)
  claim if result is some(longer) {
    longer.range == Range { ..piece.range, end: next.range.end } and @cutter.suits(longer, room)
  }

  if not @cutter.is_blank(piece.range) and not @cutter.is_blank(next.range) { return none }
  @cutter.joined(piece, next, room)
}

// Whether this reserve would save a blank piece, or a word that was cut to save one.
fn Planner.misplaces_space(self, pieces: [Piece<K.Body>], index: Size, reserve: Int) -> Bool {
  proved require covers(pieces, @text().size), every piece in pieces { @cutter.is_sound(piece) }

  piece = pieces[index]
  if index > 0 and @joined(pieces[index - 1], piece, @room(index, reserve)) is not none {
    return true
  }

  again = @cutter.piece_from(@request_again(pieces, index, reserve)) catch _ { return false }
  @cutter.is_blank(again.range) != @cutter.is_blank(piece.range)
}

// Returns up to `count` of the last spare cuts that leave something to see between any two cuts.
fn Planner.without_blanks(self, spare: [Size], ends: [Size], count: Size) -> List<Size> {
  seen = @seen_counts()
  var taken = Set.of(ends.map(end => seen[end]) + [0]), added = List<Size>()
  for at in reverse spare {
    if added.size == count { break }
    if taken.add(seen[at]) { added.push(at) }
  }

  added
}

// For each offset, how many characters there are to see before it.
fn Planner.seen_counts(self) -> List<Size> {
  var counts: List<Size> = [0], count: Size = 0
  for c in @text().chars {
    at = counts.size - 1
    if not @cutter.is_blank(Range { start: at, end: at + c.utf8_size() }) { count += 1 }
    counts.grow_by(c.utf8_size(), count)
  }

  counts
}

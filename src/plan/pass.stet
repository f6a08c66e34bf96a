// Makes one pass over the text. Its reserve is the room that each part leaves for the total.

part of plan

// A piece has the goal for its number, wherever it begins. So if one falls short or has to go on,
// those after it make up for that, and the count stays as it was planned.
fn Planner.cut_all(self, reserve: Int, goals: [Goal] = []) -> List<Piece<K.Body>> fails Problem {
  claim if succeeds { @fit(result, reserve) }
  claim if fails problem and is_reserve(@cutter.base(), @pattern, reserve) {
    @cutter.justifies(problem)
  }

  var pieces = List<Piece<K.Body>>(), start: Size = 0, resumed = List<Range>()
  var room = @room(1, reserve)
  while start < @text().size {
    invariant pieces.size <= start <= @text().size and covers(pieces, start)
    invariant room == @exact_room(pieces.size + 1, reserve)
    invariant every i, done in pieces { @cutter.suits(done, @exact_room(i + 1, reserve)) }

    decreases @text().size - start

    proof refusals_are_fair(@cutter.base(), @pattern, pieces.size + 1, reserve)
    next_room = @room(pieces.size + 2, reserve)
    piece = @cutter.piece_from(Request {
      start,
      resumed,
      room,
      next_room,
      prized: @prized,
      goal: goals.get(pieces.size),
      saves_blank: @saves_blanks,
    })

    start = piece.range.end
    resumed = piece.cut_spans
    if @saves_blanks
        and pieces.last() is some(last)
        and @joined(last, piece, @room(pieces.size, reserve)) is some(longer) {
      pieces[pieces.size - 1] = longer
    } else {
      pieces.push(piece)
      room = next_room
    }
  }

  pieces
}

fn Planner.try_cut_all(self, reserve: Int, goals: [Goal]) -> List<Piece<K.Body>>? {
  @cut_all(reserve, goals) catch _ { none }
}

// Asks for one of these pieces again, with the room that this reserve leaves it.
fn Planner.request_again(self, pieces: [Piece<K.Body>], index: Size, reserve: Int) -> Request {
  Request {
    start: pieces[index].range.start,
    resumed: if index == 0 { [] } else { pieces[index - 1].cut_spans },
    room: @room(index + 1, reserve),
    next_room: @room(index + 2, reserve),
    prized: @prized,
    saves_blank: @saves_blanks,
  }
}

fn Planner.room(self, part: Int, reserve: Int) -> Int {
  @pattern.options.limit - @pattern.cost_without_total(part) - reserve
}

// Whether the pieces cover the text and keep the rules, if the total costs this much.
spec fn Planner.fit(self, pieces: [Piece<K.Body>], reserve: Int) -> Bool {
  covers(pieces, @text().size)
    and every i, piece in pieces { @cutter.suits(piece, @exact_room(i + 1, reserve)) }
}

// Whether they do with their own total.
spec fn Planner.is_final(self, pieces: [Piece<K.Body>]) -> Bool {
  @fit(pieces, @pattern.exact_cost_of_total(pieces.size))
}

spec fn Planner.exact_room(self, part: Int, reserve: Int) -> Int {
  @pattern.options.limit - @pattern.exact_cost_without_total(part) - reserve
}

// Times a split and checks its parts, for the scripts in test/.

import parts { Options, Part, Problem }

pub data TooSlow { name: Text }
pub data WrongAnswer { name: Text }
pub data Broken { name: Text, part: Int }

// One split. It has no parts if it was refused, for the character at `refused_at`.
pub data Run { name: Text, time: Duration, split: List<Part> = [], refused_at: Size? = none }

// Any refusal but `no_room` is a failure.
pub fn timed(name: Str, work: fn() -> List<Part> fails Problem) -> Run {
  began = Clock.monotonic()
  split = work() catch :no_room(at) {
    return Run { name, time: Clock.monotonic() - began, refused_at: at }
  }

  Run { name, time: Clock.monotonic() - began, split }
}

// Checks that the parts are within the limit, and cover a text of this size.
pub fn Run.check_parts(self, size: Size, options: Options) {
  var at = 0
  for index, part in @split {
    if part.range.start != at or options.cost_of(part.text) > options.limit {
      fail Broken { name: @name, part: index + 1 }
    }

    at = part.range.end
  }

  if at != size { fail Broken { name: @name, part: @split.size } }
}

// The best of a few runs, since any one may be held up.
pub fn best_time<E>(count: Size, time_of: fn() -> Duration fails E) -> Duration fails E {
  var best = 1h
  for _ in 0..count { best = min(best, time_of()) }
  best
}

// How many times larger the second message is, when two sizes are compared.
pub const factor = 5

// Checks that the time grew no faster than the message, so the machine's speed doesn't matter.
pub fn check_growth(name: Str, before: Duration, after: Duration) {
  Console.print("{name}: {before}, and {after} at {factor} times the size")
  if after > before * factor * 2 + 100ms { fail TooSlow { name } }
}

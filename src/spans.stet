// Looks up a message's unbreakable spans.

import ./meaning { are_tangled, has_tangles }
import ./message { Message, Range }
import ./problem { Problem }

pub type Spans {
  pub readonly sorted: List<Range>,
  // For each byte of the text, whether it's in a span.
  pub readonly is_covered: List<Bool>,
}
  claim every i in 0..@sorted.size {
    every j in 0..i { @sorted[j].start <= @sorted[i].start }
  }

pub fn Spans.new(message: Message) -> Spans fails Problem {
  claim if succeeds {
    result.are_of(message) and not has_tangles(message.unbreakable)
  }

  claim if fails problem { names_tangle(problem, message.unbreakable) }

  var sorted = message.unbreakable.filter(span => span.start < span.end)
  sorted.sort_by(span => span.outer_first())
  sorted.dedup()
  check_nesting(sorted)
  Spans { is_covered: coverage(sorted, Range { start: 0, end: message.text.size }), sorted }
}

// If two spans overlap and neither holds the other, each might fit in a part while no cut could
// spare both.
fn check_nesting(sorted: [Range]) fails Problem {
  proved require every i, b in sorted {
    every a in sorted[..i] { a.start < b.start or (a.start == b.start and a.end >= b.end) }
  }

  claim if succeeds { not has_tangles(sorted) }
  claim if fails problem { names_tangle(problem, sorted) }

  var around = List<Range>()
  for index, span in sorted {
    invariant every outer in around { sorted[..index].has(outer) }
    invariant every i, inner in around {
      every outer in around[..i] { inner.end <= outer.end }
    }

    invariant every done in sorted[..index] {
      around.has(done) or done.end <= sorted[index - 1].start
    }

    while around.last() is some(outer) and outer.end <= span.start { _ = around.pop() }

    if around.last() is some(outer) and outer.end < span.end { fail :tangled_spans(outer, span) }
    around.push(span)
  }
}

// Returns the spans whose first byte is in the window, outer ones first.
pub fn Spans.starting_in(self, window: Range) -> [Range] {
  claim every span: Range {
    result.has(span) == (@sorted.has(span) and window.start <= span.start < window.end)
  }

  first = @sorted.partition_point(span => span.start < window.start)
  rest = @sorted[first..]
  rest[..rest.partition_point(span => span.start < window.end)]
}

// For each offset in the window and for its end, returns whether a cut there divides a span.
pub fn interiors(spans: [Range], window: Range) -> List<Bool> {
  coverage(spans.map(span => Range { start: span.start + 1, end: span.end }), Range {
    start: window.start,
    end: window.end + 1,
  })
}

// For each offset in the window, returns whether one of the ranges includes it.
fn coverage(ranges: [Range], window: Range) -> List<Bool> {
  claim result.size == window.end - window.start
  claim every i, mark in result {
    mark == any range in ranges { range.start <= window.start + i < range.end }
  }

  var is_covered = List.filled(window.end - window.start, false)
  for range in ranges {
    for at in max(range.start, window.start)..min(range.end, window.end) {
      is_covered[at - window.start] = true
    }
  }

  is_covered
}

spec fn names_tangle(problem: Problem, spans: [Range]) -> Bool {
  problem is :tangled_spans(a, b) and spans.has(a) and spans.has(b) and are_tangled(a, b)
}

// Whether these are the message's spans, apart from the empty ones.
pub spec fn Spans.are_of(self, message: Message) -> Bool {
  (every span: Range {
    @sorted.has(span) == (message.unbreakable.has(span) and span.start < span.end)
  })
    and @is_covered.size == message.text.size
    and every at, mark in @is_covered {
      mark == any span in message.unbreakable { span.start <= at < span.end }
    }
}

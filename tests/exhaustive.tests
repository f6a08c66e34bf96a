// Says whether a message has any split that keeps the rules, by trying them all. It knows nothing
// of boundaries, since the spec only prefers those.

import parts { Message, Options, Range }
import ./model

// A place where a part could end, and what it would cost without its numbering.
data End { at: Size, cost: Int, cheapest_cut_span: Int? }

// Returns each place where a part that begins at start could end, if it had the whole limit.
fn ends_from(message: Message, start: Size, options: Options) -> List<End> {
  var first = start, ends = List<End>()
  while first < message.text.size and model.may_drop(message, first, options) { first += 1 }
  for at in max(first, start + 1)..=message.text.size {
    if not message.text.is_boundary(at) { continue }
    cost = body_cost(message, model.trimmed(message, first, at, options), options)
    if cost > options.limit { break }

    // A span that's cut has to begin its part.
    cut = model.spans_cut_at(message, at).filter(span => span.start >= start)
    if cut.any(span => span.start > first) { continue }
    cheapest_cut_span = cut.map(span => body_cost(message, span, options)).min()
    ends.push(End { at, cost, cheapest_cut_span })
  }

  ends
}

fn body_cost(message: Message, shown: Range, options: Options) -> Int {
  model.cost(model.body(message, shown), options)
}

// Returns how many parts the message can have, if its numbering shows this total.
fn part_counts(ends: [List<End>], total: Int, options: Options) -> Set<Int> {
  var counts = Set<Int>(), starts = Set.of([Size(0)])
  for part in 1..=ends.size {
    room = options.limit - model.cost(model.numbered("", part, total, options), options)
    var next = Set<Size>()
    for start in starts {
      for end in ends[start] {
        cuts_span_that_fits = end.cheapest_cut_span is some(cost) and cost <= room
        if end.cost > room or cuts_span_that_fits { continue }
        if end.at == ends.size { counts.add(part) } else { next.add(end.at) }
      }
    }

    starts = next
  }

  counts
}

pub fn has_numbered_split(message: Message, options: Options) -> Bool {
  ends = List.filled_by(message.text.size, start => {
    if message.text.is_boundary(start) { ends_from(message, start, options) } else { [] }
  })

  var by_cost = Map<Int, Set<Int>>()
  for total in 1..=message.text.size {
    counts = by_cost.get_or_insert_by(
      model.cost("{total}", options),
      () => part_counts(ends, total, options),
    )
    if counts.has(total) { return true }
  }

  false
}

// Writes out any range of a message with its styles, and says in constant time what that would
// cost.
//
// The whole message is written out once, markers and all. A range is then a slice of that, with the
// styles at its start opened before it, and the styles at its end closed after it.

part proofs/markup

import ./meaning {
  change_at, closing, has_good_ranges, is_outside, opening, outer_first, styled_text, styles_at,
  with_changes,
}
import ./message { Message, Range, Styled }
import ./monotone { is_steady, no_changes }
import ./options { Options, cost_of_char, cost_of_slice, costs_add }

pub type Markup {
  pub readonly message: ProofOnly<Message>,
  pub readonly options: Options,
  styled: List<Styled>,
  marked: Text,
  // For each byte offset in marked, the cost of the characters that end at or before it.
  cost_before: List<Int>,
  runs: List<Run>,
  // For each byte of the message's text, the index of its run.
  run_at: List<Size>,
}
  claim are_running_costs(@cost_before, @marked, @options)
  claim @styled == outer_first(@message)
  claim every run in @runs { run.is_costed_by(@styled, @options) }
  claim @marked == marked_up_to(@message.text, outer_first(@message), @message.text.size)
  claim @run_at.size == @message.text.size
  claim are_runs_of(@runs, @run_at, @message.text, outer_first(@message))

// A stretch of the text whose styles don't change.
type Run {
  // How many bytes of markers come before it in marked.
  shift: Size,
  // Its styles, as indexes in styled. A link's marker can be long, and be around many runs.
  active: List<Size>,
  opening_cost: Int,
  closing_cost: Int,
}

pub fn Markup.new(message: Message, options: Options) -> Markup {
  claim identical(result.message, message) and identical(result.options, options)

  styled = sorted_styles(message)
  open_costs = styled.map(each => options.cost_of(each.style.open))
  close_costs = styled.map(each => options.cost_of(each.style.close))
  var marked = "", runs = List<Run>(), run_at = List<Size>()
  var active = List<Size>(), next: Size = 0, start: Size = 0
  while start < message.text.size {
    invariant start <= message.text.size and run_at.size == start
    invariant marked == marked_up_to(message.text, styled, start)
    invariant are_runs_of(runs, run_at, message.text, styled)
    invariant every run in runs { run.is_costed_by(styled, options) }
    invariant every i in active { i < styled.size }
    invariant picked(styled, active) == styles_at(styled, start - 1)
    invariant begin_before(styled, next, start)

    // Markers have to nest, so a style that outlives one around it is closed too, and reopened.
    kept = active.find_where(i => styled[i].range.end == start) else active.size
    prove kept
      == (picked(styled, active).find_where(each => each.range.end == start) else active.size)
    prove picked(styled, active[kept..]) == picked(styled, active)[kept..]
    marked.add(closers(picked(styled, active[kept..])))
    proof picked_continue(styled, active, start)
    active.retain(i => styled[i].range.end > start)
    spec first_new = next
    spec continued = picked(styled, active)
    while next < styled.size and styled[next].range.start == start {
      invariant first_new <= next <= styled.size and every i in active { i < styled.size }
      invariant picked(styled, active) == continued + styled[first_new..next]
      invariant every i in first_new..next { styled[i].range.start == start }

      active.push(next)
      next += 1
    }

    proof styles_advance(styled, start, first_new, next)
    prove picked(styled, active) == styles_at(styled, start)
    prove if kept <= active.size {
      picked(styled, active[kept..]) == picked(styled, active)[kept..]
    }

    marked.add(openers(picked(styled, active[kept..])))
    prove marked == marked_up_to(message.text, styled, start) + change_at(styled, start)

    var end = styled.get(next)?.range.start else message.text.size
    spec next_start = end
    for index, i in active {
      invariant start < end <= next_start
      invariant every done in active[..index] { end <= styled[done].range.end }

      end = min(end, styled[i].range.end)
    }

    prove begin_before(styled, next, end)
    prove start < end and every each in picked(styled, active) { end <= each.range.end }
    prove is_steady(styled, start, end)
    spec earlier_runs = runs
    spec earlier_run_at = run_at
    run_at.grow_by(end - start, runs.size)
    proof marker_costs_add(options, styled, active, open_costs, close_costs)
    runs.push(Run {
      shift: marked.size - start,
      active,
      opening_cost: active.sum(i => open_costs[i]),
      closing_cost: active.sum(i => close_costs[i]),
    })

    marked.add(message.text[start..end])
    proof steady_run(message.text, styled, start, end)
    start = end
  }

  cost_before = running_costs(marked, options)
  Markup { message: proof_only(message), options, styled, marked, cost_before, runs, run_at }
}

fn sorted_styles(message: Message) -> List<Styled> {
  claim result == outer_first(message)
  claim result.sorted(is_outside) and every each in result { each.range.start < each.range.end }

  given = message.styled.filter(each => each.range.start < each.range.end)
  spec unsorted = given
  sorted = given.sorted_by(each => each.range.outer_first())
  proof stable_sorts_agree(sorted, outer_first(message), unsorted, is_outside)
  sorted
}

fn picked(styled: [Styled], indexes: [Size]) -> List<Styled> {
  proved require every i in indexes { i < styled.size }
  claim never panics

  indexes.map(i => styled[i])
}

fn openers(styled: [Styled]) -> Text {
  claim result == opening(styled)

  styled.map(each => each.style.open).join("")
}

fn closers(styled: [Styled]) -> Text {
  claim result == closing(styled)

  inner_first = styled.reversed()
  proof closers_join(inner_first)
  inner_first.map(each => each.style.close).join("")
}

fn running_costs(text: Str, options: Options) -> List<Int> {
  claim are_running_costs(result, text, options)

  var costs: List<Int> = [0], total = 0
  for c in text.chars {
    invariant costs.size == text.size - _rest.size + 1 and _rest == text.bytes[costs.size - 1..]
    invariant text.is_boundary(costs.size - 1) and total == costs[costs.size - 1]

    // An entry inside a character only holds a place.
    invariant every at, cost in costs {
      if text.is_boundary(at) { cost == options.exact_cost(text.bytes[..at]) }
    }

    spec start = costs.size - 1
    proof cost_of_char(options, text, start, c)
    proof cost_of_slice(options, text, start, start + c.utf8_size())

    costs.grow_by(c.utf8_size() - 1, total)
    total += options.cost(c)
    costs.push(total)
  }

  costs
}

pub fn Markup.write(self, range: Range) -> Text {
  claim @options.exact_cost(result) == @exact_cost(range)
  claim if range.start <= range.end { result == styled_text(@message, range.start, range.end) }

  if range.start == range.end { return "" }
  first = @runs[@run_at[range.start]]
  last = @runs[@run_at[range.end - 1]]
  inside = @marked[range.start + first.shift..range.end + last.shift]

  proof cost_of_slice(@options, @marked, range.start + first.shift, range.end + last.shift)
  prove if range.start < range.end {
    inside == with_changes(@message.text, outer_first(@message), range.start, range.end)
  } by {
    slice_of_marked(@message.text, outer_first(@message), range.start, range.end)
  }

  openers(picked(@styled, first.active)) + inside + closers(picked(@styled, last.active))
}

pub fn Markup.cost(self, range: Range) -> Int {
  claim result == @exact_cost(range)

  if range.start == range.end { return 0 }
  first = @runs[@run_at[range.start]]
  last = @runs[@run_at[range.end - 1]]
  inside = @cost_before[range.end + last.shift] - @cost_before[range.start + first.shift]
  first.opening_cost + inside + last.closing_cost
}

// What `cost` returns, in a form that has a value for every range.
pub spec fn Markup.exact_cost(self, range: Range) -> Int {
  if range.start == range.end { return 0 }
  first = @runs.get(@run_at.get(range.start) else 0) else return 0
  last = @runs.get(@run_at.get(range.end - 1) else 0) else return 0
  before = @cost_before.get(range.start + first.shift) else 0
  through = @cost_before.get(range.end + last.shift) else 0
  first.opening_cost + through - before + last.closing_cost
}

// What the tables say that a range costs is the cost of its styled text.
pub proof fn cost_is_styled(markup: Markup, range: Range) {
  require has_good_ranges(markup.message), meaning.is_range_of(markup.message.text, range)
  claim markup.exact_cost(range)
    == meaning.styled_cost(markup.message, markup.options, range.start, range.end)

  if range.start < range.end {
    text = markup.message.text
    styles = outer_first(markup.message)
    from = marked_up_to(text, styles, range.start + 1).size - 1
    to = marked_up_to(text, styles, range.end).size
    slice_of_marked(text, styles, range.start, range.end)
    slice_is_whole(markup.message, range.start, range.end)
    cost_of_slice(markup.options, markup.marked, from, to)
    monotone.styled_cost_adds(markup.message, markup.options, range.start, range.end)
  }
}

spec fn are_running_costs(costs: [Int], text: Str, options: Options) -> Bool {
  costs.size == text.size + 1 and every at, cost in costs {
    if text.is_boundary(at) { cost == options.exact_cost(text.bytes[..at]) }
  }
}

spec fn Run.is_costed_by(self, styled: [Styled], options: Options) -> Bool {
  (every i in @active { i < styled.size })
    and @opening_cost == options.exact_cost(opening(picked(styled, @active)))
    and @closing_cost == options.exact_cost(closing(picked(styled, @active)))
}

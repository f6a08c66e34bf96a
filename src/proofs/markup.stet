// Why a slice of the marked text is the range's own text, with its styles.

part of markup

// The first bytes of the text, each after its markers.
spec fn marked_up_to(text: [u8], styles: [Styled], end: Int) -> [u8] {
  decreases end

  if not 0 < end <= text.size { return [] }
  marked_up_to(text, styles, end - 1) + change_at(styles, end - 1) + [text[end - 1]]
}

spec fn are_runs_of(runs: [Run], run_at: [Size], text: [u8], styles: [Styled]) -> Bool {
  every at, index in run_at { index < runs.size and runs[index].holds(text, styles, at) }
}

spec fn Run.holds(self, text: [u8], styles: [Styled], at: Int) -> Bool {
  at + @shift + 1 == marked_up_to(text, styles, at + 1).size
    and (every i in @active { i < styles.size })
    and picked(styles, @active) == styles_at(styles, at)
}

// Whether it's just the first `count` styles that begin before this offset.
spec fn begin_before(styles: [Styled], count: Int, at: Int) -> Bool {
  0 <= count <= styles.size and every i, each in styles { (i < count) == (each.range.start < at) }
}

proof fn styles_advance(styles: [Styled], at: Int, first_new: Int, next: Int) {
  require every each in styles { each.range.start < each.range.end }
  require begin_before(styles, first_new, at), begin_before(styles, next, at + 1), first_new <= next
  claim styles_at(styles, at)
    == styles_at(styles, at - 1).filter(each => each.range.end > at) + styles[first_new..next]

  earlier = styles[..first_new]
  new = styles[first_new..next]
  later = styles[next..]
  prove styles_at(new, at) == new and styles_at(new, at - 1) == []
  prove styles_at(later, at) == [] and styles_at(later, at - 1) == []
  styles_continue(earlier, at)
}

proof fn styles_continue(styles: [Styled], at: Int) {
  require every each in styles { each.range.start < at }
  decreases styles.size
  claim styles_at(styles, at) == styles_at(styles, at - 1).filter(each => each.range.end > at)

  if styles.last() is some(last) {
    rest = styles[..styles.size - 1]
    styles_continue(rest, at)
  }
}

proof fn picked_continue(styles: [Styled], indexes: [Size], at: Int) {
  require every i in indexes { i < styles.size }
  decreases indexes.size
  claim picked(styles, indexes.filter(i => styles[i].range.end > at))
    == picked(styles, indexes).filter(each => each.range.end > at)

  if indexes.last() is some(last) {
    rest = indexes[..indexes.size - 1]
    picked_continue(styles, rest, at)
  }
}

proof fn marker_costs_add(
  options: Options,
  styles: [Styled],
  indexes: [Size],
  open_costs: [Int],
  close_costs: [Int],
) {
  require every i in indexes { i < styles.size }
  require open_costs.size == styles.size, close_costs.size == styles.size
  require every i, each in styles {
    open_costs[i] == options.exact_cost(each.style.open)
      and close_costs[i] == options.exact_cost(each.style.close)
  }

  decreases indexes.size
  claim indexes.sum(i => open_costs[i]) == options.exact_cost(opening(picked(styles, indexes)))
  claim indexes.sum(i => close_costs[i]) == options.exact_cost(closing(picked(styles, indexes)))

  if indexes.last() is some(last) {
    rest = indexes[..indexes.size - 1]
    marker_costs_add(options, styles, rest, open_costs, close_costs)
    prove picked(styles, indexes) == picked(styles, rest) + [styles[last]]
    monotone.markers_are_utf8(picked(styles, rest))
    prove closing(picked(styles, indexes))
      == styles[last].style.close.bytes + closing(picked(styles, rest))
    costs_add(options, opening(picked(styles, rest)), styles[last].style.open)
    costs_add(options, styles[last].style.close, closing(picked(styles, rest)))
  }
}

proof fn closers_join(styles: [Styled]) {
  claim styles.map(each => each.style.close).join("")
    == styles.flat_map(each => each.style.close.bytes)
}

proof fn steady_run(text: [u8], styles: [Styled], start: Int, end: Int) {
  require 0 <= start < end <= text.size, is_steady(styles, start, end)
  claim marked_up_to(text, styles, end)
    == marked_up_to(text, styles, start) + change_at(styles, start) + text[start..end]
  claim every at in start..end {
    styles_at(styles, at) == styles_at(styles, start)
      and marked_up_to(text, styles, at + 1).size
        == marked_up_to(text, styles, start).size + change_at(styles, start).size + at + 1 - start
  }

  no_changes(text, styles, start, end)
}

proof fn marked_grows(text: [u8], styles: [Styled], start: Int, end: Int) {
  require 0 <= start < end <= text.size
  decreases end
  claim marked_up_to(text, styles, end)
    == marked_up_to(text, styles, start)
      + change_at(styles, start)
      + with_changes(text, styles, start, end)

  if end > start + 1 { marked_grows(text, styles, start, end - 1) }
}

proof fn slice_of_marked(text: [u8], styles: [Styled], start: Int, end: Int) {
  require 0 <= start < end <= text.size

  spec all = marked_up_to(text, styles, text.size)
  spec from = marked_up_to(text, styles, start + 1).size - 1
  spec to = marked_up_to(text, styles, end).size
  claim 0 <= from < to <= all.size and all[from..to] == with_changes(text, styles, start, end)

  if end < text.size { marked_grows(text, styles, end, text.size) }
}

// A range's slice of the marked text begins and ends between characters.
proof fn slice_is_whole(message: Message, start: Int, end: Int) {
  require has_good_ranges(message),
    start < end,
    message.text.is_boundary(start),
    message.text.is_boundary(end)

  spec styles = outer_first(message)
  spec all = marked_up_to(message.text, styles, message.text.size)
  claim all.is_boundary(marked_up_to(message.text, styles, start + 1).size - 1)
  claim all.is_boundary(marked_up_to(message.text, styles, end).size)

  text = message.text
  slice_of_marked(text, styles, start, start + 1)
  if end < text.size {
    marked_grows(text, styles, end, text.size)
    monotone.changes_are_utf8(message, end, text.size)
    monotone.change_is_utf8(styles, end)
    rest = change_at(styles, end) + with_changes(text, styles, end, text.size)
    utf8_rest(rest)
  }
}

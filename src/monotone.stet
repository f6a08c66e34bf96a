// Why a longer range never costs less, though it may have fewer styles to close at its end. So a
// part can stop looking at the first character that doesn't fit.

import ./meaning {
  change_at, char_end, char_is_whole, closing, has_good_ranges, opening, outer_first, styled_cost,
  styled_text, styles_at, with_changes,
}
import ./message { Message, Styled }
import ./options { Options, costs_add }

pub proof fn cost_never_falls(message: Message, options: Options, start: Int, near: Int, far: Int) {
  require has_good_ranges(message), start < near <= far
  require message.text.is_boundary(start),
    message.text.is_boundary(near),
    message.text.is_boundary(far)
  decreases far - near
  claim styled_cost(message, options, start, near) <= styled_cost(message, options, start, far)

  if near < far {
    text = message.text
    styles = outer_first(message)
    next = char_end(text, near)
    char_is_whole(text, near)
    cost_never_falls(message, options, start, next, far)

    one_char(message, near)
    changes_join(text, styles, start, near, next)
    changes_are_utf8(message, start, near)
    change_is_utf8(styles, near)
    costs_add(
      options,
      with_changes(text, styles, start, near) + change_at(styles, near),
      text.bytes[near..next],
    )
    closing_is_paid(options, styles, near)
    styled_cost_adds(message, options, start, near)
    styled_cost_adds(message, options, start, next)
  }
}

pub proof fn styled_cost_adds(message: Message, options: Options, start: Int, end: Int) {
  require has_good_ranges(message),
    start < end,
    message.text.is_boundary(start),
    message.text.is_boundary(end)

  spec styles = outer_first(message)
  claim is_utf8(styled_text(message, start, end))
  claim styled_cost(message, options, start, end)
    == options.exact_cost(opening(styles_at(styles, start)))
      + options.exact_cost(with_changes(message.text, styles, start, end))
      + options.exact_cost(closing(styles_at(styles, end - 1)))

  markers_are_utf8(styles_at(styles, start))
  changes_are_utf8(message, start, end)
}

// Each style that's open before an offset is closed there, or is still to be closed after it.
proof fn closing_is_paid(options: Options, styles: [Styled], at: Int) {
  claim options.exact_cost(closing(styles_at(styles, at - 1)))
    <= options.exact_cost(change_at(styles, at))
      + options.exact_cost(closing(styles_at(styles, at)))

  before = styles_at(styles, at - 1)
  after = styles_at(styles, at)
  kept = before.find_where(each => each.range.end == at) else before.size
  prove styles_at(before[..kept], at) == before[..kept]
  prove styles_at(before, at) == before[..kept] + styles_at(before[kept..], at)
  still_open(options, styles, at)
  prove closing_cost(options, before[..kept]) <= closing_cost(options, after)
  cost_of_closing(options, before)
  cost_of_closing(options, before[kept..])
  cost_of_closing(options, after)
  markers_are_utf8(before[kept..])
  costs_add(options, closing(before[kept..]), opening(after[min(kept, after.size)..]))
}

spec fn closing_cost(options: Options, styles: [Styled]) -> Int {
  claim result >= 0

  styles.sum(each => options.exact_cost(each.style.close))
}

proof fn still_open(options: Options, styles: [Styled], at: Int) {
  decreases styles.size
  claim closing_cost(options, styles_at(styles_at(styles, at - 1), at))
    <= closing_cost(options, styles_at(styles, at))

  if styles.last() is some(last) {
    rest = styles[..styles.size - 1]
    still_open(options, rest, at)
  }
}

proof fn cost_of_closing(options: Options, styles: [Styled]) {
  decreases styles.size
  claim options.exact_cost(closing(styles)) == closing_cost(options, styles)

  if styles.last() is some(last) {
    rest = styles[..styles.size - 1]
    cost_of_closing(options, rest)
    prove styles == rest + [last]
    prove closing(styles) == last.style.close.bytes + closing(rest)
  }
}

pub proof fn markers_are_utf8(styles: [Styled]) {
  decreases styles.size
  claim is_utf8(opening(styles)) and is_utf8(closing(styles))

  if styles.last() is some(last) {
    rest = styles[..styles.size - 1]
    markers_are_utf8(rest)
    prove styles == rest + [last]
    utf8_join(opening(rest), last.style.open)
  }
}

pub proof fn change_is_utf8(styles: [Styled], at: Int) {
  claim is_utf8(change_at(styles, at))

  before = styles_at(styles, at - 1)
  kept = before.find_where(each => each.range.end == at) else before.size
  markers_are_utf8(before[kept..])
}

pub proof fn changes_are_utf8(message: Message, start: Int, end: Int) {
  require has_good_ranges(message),
    start < end,
    message.text.is_boundary(start),
    message.text.is_boundary(end)
  decreases end - start
  claim is_utf8(with_changes(message.text, outer_first(message), start, end))

  next = char_end(message.text, start)
  char_is_whole(message.text, start)
  one_char(message, start)
  if next < end {
    changes_are_utf8(message, next, end)
    change_is_utf8(outer_first(message), next)
    changes_join(message.text, outer_first(message), start, next, end)
  }
}

proof fn changes_join(text: [u8], styles: [Styled], start: Int, middle: Int, end: Int) {
  require 0 <= start < middle < end <= text.size
  decreases end
  claim with_changes(text, styles, start, end)
    == with_changes(text, styles, start, middle)
      + change_at(styles, middle)
      + with_changes(text, styles, middle, end)

  if end > middle + 1 { changes_join(text, styles, start, middle, end - 1) }
}

// No style begins or ends inside a character.
proof fn one_char(message: Message, at: Int) {
  require has_good_ranges(message), message.text.is_boundary(at), at < message.text.size

  spec styles = outer_first(message)
  spec next = char_end(message.text, at)
  claim next <= message.text.size
    and with_changes(message.text, styles, at, next) == message.text.bytes[at..next]
  claim styles_at(styles, next - 1) == styles_at(styles, at)

  char_is_whole(message.text, at)
  no_changes(message.text, styles, at, next)
}

// Whether no style begins or ends between two offsets.
pub spec fn is_steady(styles: [Styled], start: Int, end: Int) -> Bool {
  every each in styles {
    not start < each.range.start < end and not start < each.range.end < end
  }
}

pub proof fn no_changes(text: [u8], styles: [Styled], start: Int, end: Int) {
  require 0 <= start < end <= text.size, is_steady(styles, start, end)
  decreases end
  claim styles_at(styles, end - 1) == styles_at(styles, start)
  claim with_changes(text, styles, start, end) == text[start..end]

  if end > start + 1 {
    no_changes(text, styles, start, end - 1)
    prove styles_at(styles, end - 1) == styles_at(styles, end - 2)
    prove change_at(styles, end - 1) == []
  }
}

test "each problem says what's wrong and where" {
  (a, b) = (Range { start: 0, end: 4 }, Range { start: 3, end: 6 })
  problems: List<Problem> = [
    :no_room(7),
    :no_total(a),
    :bad_pattern(2),
    :pattern_lacks_text,
    :bad_range(b),
    :tangled_spans(a, b),
  ]
  expect problems.map(problem => "{problem}") == [
    "the limit leaves no room for the character at byte 7",
    "no total suits the unbreakable span 0..4, which only fits with some",
    `the brace at byte 2 of the numbering isn't {part}, {total} or the only {text}`,
    `the numbering has no {text}`,
    "bytes 3..6 aren't a range of the text's characters",
    "the unbreakable spans 0..4 and 3..6 overlap without nesting",
  ]
}

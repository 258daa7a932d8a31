import ../rules/odometer { Second }

test "any selection is read back from its fields unchanged" (one: Second, other: Second) {
  span = Span { from: min(one, other), to: max(one, other) }
  (start, end) = (format.stamp(field_pattern, span.from), format.stamp(field_pattern, span.to))
  if one == other {
    expect read_span(start, end, span) fails Mistake.backward
  } else {
    expect read_span(start, end, span) == span
  }
}

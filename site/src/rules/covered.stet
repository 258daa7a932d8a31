// Adds up the miles that some spans cover, counting a mile once however many of them have it.
import ./odometer { Odometer }
import ./span { Span, has_moment, merged }

// Goes from the first reading to `to` a second at a time, and counts what the odometer gained in
// each second that any of the spans has. It can't count a second twice.
pub spec fn true_covered_distance(odometer: Odometer, spans: [Span], to: Int) -> Int {
  claim 0 <= result <= odometer.at(to) - odometer.first().tenths
  claim if spans.is_empty() { result == 0 }
  decreases max(to - odometer.first().moment, 0)

  if to <= odometer.first().moment { return 0 }
  gained = odometer.at(to) - odometer.at(to - 1)
  true_covered_distance(odometer, spans, to - 1)
    + if has_moment(spans, to - 1) { gained } else { 0 }
}

pub spec fn are_unshared(spans: [Span]) -> Bool {
  every later in 0..spans.size {
    every earlier in 0..later { not spans[earlier].overlaps(spans[later]) }
  }
}

pub fn covered_distance(odometer: Odometer, spans: [Span]) -> Int {
  claim result == true_covered_distance(odometer, spans, odometer.last().moment)
  claim if are_unshared(spans) { result == spans.sum(it => odometer.distance(it)) }

  apart = merged(spans)

  // The merged spans share no second, so they can be added up, and they have just the same time.
  proof unshared_spans_add_up(odometer, apart)
  proof same_time_same_distance(odometer, apart, spans, odometer.last().moment)
  apart.sum(time => odometer.distance(time))
}

proof fn same_time_same_distance(odometer: Odometer, some_spans: [Span], others: [Span], to: Int) {
  require every moment: Int { has_moment(some_spans, moment) == has_moment(others, moment) }
  claim true_covered_distance(odometer, some_spans, to)
    == true_covered_distance(odometer, others, to)
  decreases max(to - odometer.first().moment, 0)

  if to > odometer.first().moment {
    same_time_same_distance(odometer, some_spans, others, to - 1)
  }
}

proof fn last_span_adds_its_own(odometer: Odometer, spans: [Span], to: Int) {
  require are_unshared(spans) and spans.size > 0

  spec last = spans[spans.size - 1]
  claim true_covered_distance(odometer, spans, to)
      - true_covered_distance(odometer, spans[..spans.size - 1], to)
    == odometer.at(min(last.to, to)) - odometer.at(min(last.from, to))

  decreases max(to - odometer.first().moment, 0)

  if to > odometer.first().moment { last_span_adds_its_own(odometer, spans, to - 1) }
}

pub proof fn unshared_spans_add_up(odometer: Odometer, spans: [Span]) {
  claim if are_unshared(spans) {
    true_covered_distance(odometer, spans, odometer.last().moment)
      == spans.sum(it => odometer.distance(it))
  }

  decreases spans.size

  if are_unshared(spans) and spans.size > 0 {
    unshared_spans_add_up(odometer, spans[..spans.size - 1])
    last_span_adds_its_own(odometer, spans, odometer.last().moment)
  }
}

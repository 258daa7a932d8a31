// Resolves a car's odometer and its overlapping trip records into one unbroken row of segments.
import ./category {
  Category, category_at, category_holds_between_events, has_job, next_event, true_category,
}
import ./odometer { Odometer }
import ./span { Span, are_apart, are_in_order, has_moment, joined_up, minute }
import ./trip { Trip }

// Anything shorter is taken for a wait in traffic.
const shortest_parking = 5 * minute

// A segment lasts until something happens to a job, or until the car parks or drives off. So the
// next one may look just the same, as when a second passenger gets in.
//
// Parking isn't a category, since it has no miles. It's time with no job and a still odometer.
pub data Segment { span: Span, category: Category, is_parked: Bool }

// All the segments in a row that look the same. This is what the page calls a stretch, and what a
// click selects.
pub data Stretch { span: Span, category: Category, is_parked: Bool }

pub type Ledger {
  pub readonly odometer: Odometer,
  pub readonly trips: List<Trip>,
  pub readonly longest_wait: Int,
  pub readonly segments: List<Segment>,
}
  claim tiles(@segments, @odometer.first().moment, @odometer.last().moment)
  claim are_in_order(@segments.map(it => it.span))
  claim every segment in @segments { @odometer.span().covers(segment.span) }
  claim every moment in @odometer.first().moment..@odometer.last().moment {
    any segment in @segments { segment.span.has(moment) }
  }
  claim every segment in @segments { is_true(segment, @trips, @longest_wait) }
  claim every segment in @segments {
    every moment in segment.span.from..segment.span.to {
      segment.is_parked == is_parked_at(@odometer, @trips, moment)
    }
  }

// Each segment begins where the one before it ends, with no gap and no overlap.
pub spec fn tiles(segments: [Segment], from: Int, to: Int) -> Bool {
  boundary(segments, from, segments.size) == to and every index in 0..segments.size {
    segments[index].span.from == boundary(segments, from, index)
  }
}

// Where the first `count` segments end.
pub spec fn boundary(segments: [Segment], from: Int, count: Int) -> Int {
  if 0 < count <= segments.size { segments[count - 1].span.to } else { from }
}

pub spec fn is_true(segment: Segment, trips: [Trip], longest_wait: Int) -> Bool {
  every moment in segment.span.from..segment.span.to {
    true_category(trips, longest_wait, moment) == segment.category
  }
}

pub spec fn is_parked_at(odometer: Odometer, trips: [Trip], moment: Int) -> Bool {
  not has_job(trips, moment) and odometer.is_stopped(5 * 60, moment)
}

// Parked time isn't drawn on the axis of miles, so any miles in it would vanish from the strip.
pub proof fn parking_has_no_miles(odometer: Odometer, trips: [Trip], moment: Int) {
  require is_parked_at(odometer, trips, moment)
  claim odometer.at(moment + 1) == odometer.at(moment)
}

pub fn Ledger.new(take odometer: Odometer, take trips: List<Trip>, longest_wait: Int) -> Ledger {
  claim result.odometer == odometer and result.trips == trips
  claim result.longest_wait == longest_wait

  whole = odometer.span()
  stops = odometer.stops(shortest_parking)
  var segments = List<Segment>(), now = whole.from
  while now < whole.to {
    segment = first_segment(Span { from: now, to: whole.to }, trips, longest_wait, stops)
    now = segment.span.to
    segments.push(segment)
  }

  Ledger { odometer, trips, longest_wait, segments }
}

fn first_segment(rest: Span, trips: [Trip], longest_wait: Int, stops: [Span]) -> Segment {
  require rest.from < rest.to
  proved require are_in_order(stops)
  claim rest.from == result.span.from < result.span.to <= rest.to
  claim is_true(result, trips, longest_wait)
  claim every moment in result.span.from..result.span.to {
    result.is_parked == (not has_job(trips, moment) and has_moment(stops, moment))
  }

  from = rest.from
  category = category_at(trips, longest_wait, from)
  var to = next_event(trips, from, rest.to), is_parked = false

  // No job changes before `to`, so the first second's category is that of them all.
  proof category_holds_between_events(trips, longest_wait, from, to)

  has_no_job = category is :cruising | :unexplained
  if has_no_job and stops.first_where(stop => from < stop.to) is some(next_stop) {
    is_parked = next_stop.has(from)
    to = min(to, if is_parked { next_stop.to } else { next_stop.from })
  }

  Segment { span: Span { from, to }, category, is_parked }
}

pub fn Ledger.span(self) -> Span { @odometer.span() }

// Returns the segments that overlap `span`, cut to fit it.
pub fn Ledger.segments_in(self, span: Span) -> List<Segment> {
  @segments
    .filter(segment => segment.span.overlaps(span))
    .map(segment => Segment { ..segment, span: segment.span.within(span) })
}

// Returns the time of the segments that are wanted, in order, and joined wherever they touch.
pub fn Ledger.spans_where(self, is_wanted: fn(Segment) -> Bool) -> List<Span> {
  claim are_apart(result)
  claim every moment: Int {
    has_moment(result, moment)
      == any segment in @segments { segment.span.has(moment) and is_wanted(segment) }
  }

  joined_up(@segments.filter(is_wanted).map(it => it.span))
}

pub fn Ledger.stretch_at(self, moment: Int) -> Stretch {
  require @span().has(moment)

  found = @segments.first_where(it => it.span.has(moment)) else panic("the segments have no gaps")
  alike = @spans_where(it => it.category == found.category and it.is_parked == found.is_parked)
  span = alike.first_where(it => it.has(moment)) else panic("a segment is like itself")
  Stretch { span, category: found.category, is_parked: found.is_parked }
}

// Steps through the stretches. If `span` isn't one, this is the first that it has any part of.
pub fn Ledger.next_stretch(self, span: Span) -> Span {
  first = @stretch_at(span.from).span
  if first == span and span.to < @span().to { @stretch_at(span.to).span } else { first }
}

pub fn Ledger.previous_stretch(self, span: Span) -> Span {
  last = @stretch_at(span.to - 1).span
  if last == span and span.from > @span().from { @stretch_at(span.from - 1).span } else { last }
}

// Leaves off any parking at the two ends of `span`, unless that's all there is.
pub fn Ledger.trimmed(self, span: Span) -> Span {
  active = @segments_in(span).filter(it => not it.is_parked)
  first = active.first() else return span
  first.span.joined(active[active.size - 1].span)
}

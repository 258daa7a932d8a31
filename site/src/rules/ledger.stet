// Resolves a car's odometer and its overlapping trip records into one unbroken row of stretches.
import ./category {
  Category, category_at, category_holds_between_events, has_job, next_event, true_category,
}
import ./odometer { Odometer }
import ./span { Span, are_apart, are_in_order, has_moment, joined_up, minute }
import ./trip { Trip }

// Anything shorter is taken for a wait in traffic.
const shortest_parking = 5 * minute

// Parking isn't a category, since it has no miles. It's time with no job and a still odometer.
pub data Stretch { span: Span, category: Category, is_parked: Bool }

pub type Ledger {
  pub readonly odometer: Odometer,
  pub readonly trips: List<Trip>,
  pub readonly longest_wait: Int,
  pub readonly stretches: List<Stretch>,
}
  claim tiles(@stretches, @odometer.first().moment, @odometer.last().moment)
  claim are_in_order(@stretches.map(it => it.span))
  claim every stretch in @stretches { @odometer.span().covers(stretch.span) }
  claim every moment in @odometer.first().moment..@odometer.last().moment {
    any stretch in @stretches { stretch.span.has(moment) }
  }
  claim every stretch in @stretches { is_true(stretch, @trips, @longest_wait) }
  claim every stretch in @stretches {
    every moment in stretch.span.from..stretch.span.to {
      stretch.is_parked == is_parked_at(@odometer, @trips, moment)
    }
  }

// Each stretch begins where the one before it ends, with no gap and no overlap.
pub spec fn tiles(stretches: [Stretch], from: Int, to: Int) -> Bool {
  boundary(stretches, from, stretches.size) == to and every index in 0..stretches.size {
    stretches[index].span.from == boundary(stretches, from, index)
  }
}

// Where the first `count` stretches end.
pub spec fn boundary(stretches: [Stretch], from: Int, count: Int) -> Int {
  if 0 < count <= stretches.size { stretches[count - 1].span.to } else { from }
}

pub spec fn is_true(stretch: Stretch, trips: [Trip], longest_wait: Int) -> Bool {
  every moment in stretch.span.from..stretch.span.to {
    true_category(trips, longest_wait, moment) == stretch.category
  }
}

pub spec fn is_parked_at(odometer: Odometer, trips: [Trip], moment: Int) -> Bool {
  not has_job(trips, moment) and odometer.is_stopped(5 * 60, moment)
}

// Parked time isn't drawn on the axis of miles, so any miles in it would vanish from the strip.
pub proof fn parking_has_no_miles(odometer: Odometer, trips: [Trip], moment: Int) {
  require is_parked_at(odometer, trips, moment)
  claim odometer.at(moment + 1) == odometer.at(moment)
}

pub fn Ledger.new(take odometer: Odometer, take trips: List<Trip>, longest_wait: Int) -> Ledger {
  claim result.odometer == odometer and result.trips == trips
  claim result.longest_wait == longest_wait

  whole = odometer.span()
  stops = odometer.stops(shortest_parking)
  var stretches = List<Stretch>(), now = whole.from
  while now < whole.to {
    stretch = first_stretch(Span { from: now, to: whole.to }, trips, longest_wait, stops)
    now = stretch.span.to
    stretches.push(stretch)
  }

  Ledger { odometer, trips, longest_wait, stretches }
}

// A stretch lasts until something happens to a job, or until the car parks or drives off.
fn first_stretch(rest: Span, trips: [Trip], longest_wait: Int, stops: [Span]) -> Stretch {
  require rest.from < rest.to
  proved require are_in_order(stops)
  claim rest.from == result.span.from < result.span.to <= rest.to
  claim is_true(result, trips, longest_wait)
  claim every moment in result.span.from..result.span.to {
    result.is_parked == (not has_job(trips, moment) and has_moment(stops, moment))
  }

  from = rest.from
  category = category_at(trips, longest_wait, from)
  var to = next_event(trips, from, rest.to), is_parked = false

  // No job changes before `to`, so the first second's category is that of them all.
  proof category_holds_between_events(trips, longest_wait, from, to)

  has_no_job = category is :cruising | :unexplained
  if has_no_job and stops.first_where(stop => from < stop.to) is some(next_stop) {
    is_parked = next_stop.has(from)
    to = min(to, if is_parked { next_stop.to } else { next_stop.from })
  }

  Stretch { span: Span { from, to }, category, is_parked }
}

pub fn Ledger.span(self) -> Span { @odometer.span() }

// Returns the stretches that overlap `span`, cut to fit it.
pub fn Ledger.stretches_in(self, span: Span) -> List<Stretch> {
  @stretches
    .filter(stretch => stretch.span.overlaps(span))
    .map(stretch => Stretch { ..stretch, span: stretch.span.within(span) })
}

// Returns the unbroken runs of the stretches that are wanted, in order.
pub fn Ledger.runs(self, is_wanted: fn(Stretch) -> Bool) -> List<Span> {
  claim are_apart(result)
  claim every moment: Int {
    has_moment(result, moment)
      == any stretch in @stretches { stretch.span.has(moment) and is_wanted(stretch) }
  }

  joined_up(@stretches.filter(is_wanted).map(it => it.span))
}

// Returns the stretch at `moment`, joined with those of its neighbors that look the same.
pub fn Ledger.run_at(self, moment: Int) -> Stretch {
  require @span().has(moment)

  found = @stretches.first_where(it => it.span.has(moment)) else panic("the stretches have no gaps")
  alike = @runs(it => it.category == found.category and it.is_parked == found.is_parked)
  span = alike.first_where(it => it.has(moment)) else panic("a stretch is like itself")
  Stretch { ..found, span }
}

// Steps through the runs. If `span` isn't one of them, this is the first that it has any part of.
pub fn Ledger.next_run(self, span: Span) -> Span {
  first = @run_at(span.from).span
  if first == span and span.to < @span().to { @run_at(span.to).span } else { first }
}

pub fn Ledger.previous_run(self, span: Span) -> Span {
  last = @run_at(span.to - 1).span
  if last == span and span.from > @span().from { @run_at(span.from - 1).span } else { last }
}

// Leaves off any parking at the two ends of `span`, unless that's all there is.
pub fn Ledger.trimmed(self, span: Span) -> Span {
  active = @stretches_in(span).filter(it => not it.is_parked)
  first = active.first() else return span
  first.span.joined(active[active.size - 1].span)
}

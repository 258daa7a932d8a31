// Adds up the trips that the table lists.
import ./month { Month }
import ./rules/category { is_aboard }
import ./rules/ledger { Ledger }
import ./rules/odometer { Odometer }
import ./rules/span { Span, has_moment, merged }
import ./rules/tally { Tally, thousandths }
import ./trip_rows { TripRow, rows_of }

// Goes from the first reading to `to` a second at a time, and counts what the odometer gained in
// each second that any of the spans has. It can't count a second twice.
spec fn true_distance(odometer: Odometer, spans: [Span], to: Int) -> Int {
  claim 0 <= result <= odometer.at(to) - odometer.first().tenths
  claim if spans.is_empty() { result == 0 }
  decreases max(to - odometer.first().moment, 0)

  if to <= odometer.first().moment { return 0 }
  gained = odometer.at(to) - odometer.at(to - 1)
  true_distance(odometer, spans, to - 1) + if has_moment(spans, to - 1) { gained } else { 0 }
}

spec fn are_unshared(spans: [Span]) -> Bool {
  every later in 0..spans.size {
    every earlier in 0..later { not spans[earlier].overlaps(spans[later]) }
  }
}

proof fn same_time_same_distance(odometer: Odometer, some_spans: [Span], others: [Span], to: Int) {
  require every moment: Int { has_moment(some_spans, moment) == has_moment(others, moment) }
  claim true_distance(odometer, some_spans, to) == true_distance(odometer, others, to)
  decreases max(to - odometer.first().moment, 0)

  if to > odometer.first().moment {
    same_time_same_distance(odometer, some_spans, others, to - 1)
  }
}

proof fn last_span_adds_its_own(odometer: Odometer, spans: [Span], to: Int) {
  require are_unshared(spans) and spans.size > 0

  spec last = spans[spans.size - 1]
  claim true_distance(odometer, spans, to) - true_distance(odometer, spans[..spans.size - 1], to)
    == odometer.at(min(last.to, to)) - odometer.at(min(last.from, to))

  decreases max(to - odometer.first().moment, 0)

  if to > odometer.first().moment { last_span_adds_its_own(odometer, spans, to - 1) }
}

proof fn unshared_spans_add_up(odometer: Odometer, spans: [Span]) {
  claim if are_unshared(spans) {
    true_distance(odometer, spans, odometer.last().moment) == spans.sum(it => odometer.distance(it))
  }

  decreases spans.size

  if are_unshared(spans) and spans.size > 0 {
    unshared_spans_add_up(odometer, spans[..spans.size - 1])
    last_span_adds_its_own(odometer, spans, odometer.last().moment)
  }
}

// Distances are in tenths.
pub type TripTotals {
  pub readonly trips: Size,
  pub readonly carrying: Int,
  pub readonly empty_after: Int,
  pub readonly after_long_stops: Int,
}

pub fn TripTotals.new(rows: [TripRow], odometer: Odometer) -> TripTotals {
  spec rides = rows.map(row => row.aboard)
  claim result.trips == rows.size and result.empty_after == rows.sum(row => row.empty_after)
  claim result.after_long_stops == rows.sum(row => row.after_long_stops)
  claim result.carrying == true_distance(odometer, rides, odometer.last().moment)
  claim if are_unshared(rides) { result.carrying == rides.sum(it => odometer.distance(it)) }

  // The harm would be more paid miles than the car drove, however many rides are shared.
  claim 0 <= result.carrying <= odometer.last().tenths - odometer.first().tenths

  // Adding up the Ride column would count a shared mile once for each passenger.
  aboard = merged(rows.map(row => row.aboard))

  // The merged spans share no second, so they can be added up, and they have just the rides' time.
  proof unshared_spans_add_up(odometer, aboard)
  proof same_time_same_distance(odometer, aboard, rides, odometer.last().moment)
  TripTotals {
    trips: rows.size,
    carrying: aboard.sum(time => odometer.distance(time)),
    empty_after: rows.sum(row => row.empty_after),
    after_long_stops: rows.sum(row => row.after_long_stops),
  }
}

proof fn empty_time_is_not_carrying(ledger: Ledger, spans: [Span], to: Int) {
  require every moment: Int {
    not (has_moment(spans, moment) and is_aboard(ledger.trips, moment))
  }

  spec first = ledger.odometer.first()
  claim true_distance(ledger.odometer, spans, to)
      + tally.true_distance(ledger, :carrying, first.moment, to)
    <= ledger.odometer.at(to) - first.tenths

  decreases max(to - ledger.odometer.first().moment, 0)

  if to > ledger.odometer.first().moment { empty_time_is_not_carrying(ledger, spans, to - 1) }
}

// The harm would be trips that are blamed for more empty miles than the car drove.
pub proof fn no_empty_mile_counts_twice(month: Month) {
  spec line = TripTotals(rows_of(month), month.ledger.odometer)
  spec summary = Tally(month.ledger, month.ledger.span())
  claim line.empty_after + line.after_long_stops <= summary.total() - summary.carrying

  // The drives share no second, with each other or with a ride.
  spans = month.drives.map(drive => drive.span)
  unshared_spans_add_up(month.ledger.odometer, spans)
  empty_time_is_not_carrying(month.ledger, spans, month.ledger.span().to)
}

// Returns the paid share in tenths of a percent, or none if there are no miles.
pub fn TripTotals.paid_share(self) -> Int? {
  spec miles = @carrying + @empty_after
  claim (result is none) == (@carrying == 0 and @empty_after == 0)
  claim if result is some(share) {
    0 <= share <= 1000 and (2 * share - 1) * miles <= 2000 * @carrying < (2 * share + 1) * miles
  }

  if @carrying == 0 and @empty_after == 0 { return none }
  thousandths(@carrying, @carrying + @empty_after)
}

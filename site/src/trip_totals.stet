// Adds up the trips that the table lists.
import ./month { Month }
import ./rules/category { is_aboard }
import ./rules/covered {
  are_unshared, covered_distance, true_covered_distance, unshared_spans_add_up,
}
import ./rules/ledger { Ledger }
import ./rules/odometer { Odometer }
import ./rules/span { Span, has_moment }
import ./rules/tally { Tally, thousandths, true_category_distance }
import ./trip_rows { TripRow, rows_of }

// Distances are in tenths.
pub type TripTotals {
  pub readonly trips: Size,
  pub readonly carrying: Int,
  pub readonly empty_after: Int,
  pub readonly after_long_stops: Int,
}

pub fn TripTotals.new(rows: [TripRow], odometer: Odometer) -> TripTotals {
  spec rides = rows.map(row => row.aboard)
  claim result.trips == rows.size and result.empty_after == rows.sum(row => row.empty_after)
  claim result.after_long_stops == rows.sum(row => row.after_long_stops)
  claim result.carrying == true_covered_distance(odometer, rides, odometer.last().moment)
  claim if are_unshared(rides) { result.carrying == rides.sum(it => odometer.distance(it)) }

  // The harm would be more paid miles than the car drove, however many rides are shared.
  claim 0 <= result.carrying <= odometer.last().tenths - odometer.first().tenths

  TripTotals {
    trips: rows.size,
    // Adding up the Ride column would count a shared mile once for each passenger.
    carrying: covered_distance(odometer, rows.map(row => row.aboard)),
    empty_after: rows.sum(row => row.empty_after),
    after_long_stops: rows.sum(row => row.after_long_stops),
  }
}

// Returns the paid share in tenths of a percent, or none if there are no miles.
pub fn TripTotals.paid_share(self) -> Int? {
  spec miles = @carrying + @empty_after
  claim (result is none) == (@carrying == 0 and @empty_after == 0)
  claim if result is some(share) {
    0 <= share <= 1000 and (2 * share - 1) * miles <= 2000 * @carrying < (2 * share + 1) * miles
  }

  if @carrying == 0 and @empty_after == 0 { return none }
  thousandths(@carrying, @carrying + @empty_after)
}

// The harm would be trips that are blamed for more empty miles than the car drove.
pub proof fn no_empty_mile_counts_twice(month: Month) {
  spec line = TripTotals(rows_of(month), month.ledger.odometer)
  spec summary = Tally(month.ledger, month.ledger.span())
  claim line.empty_after + line.after_long_stops <= summary.total() - summary.carrying

  // The drives share no second, with each other or with a ride.
  spans = month.drives.map(drive => drive.span)
  unshared_spans_add_up(month.ledger.odometer, spans)
  empty_time_is_not_carrying(month.ledger, spans, month.ledger.span().to)
}

proof fn empty_time_is_not_carrying(ledger: Ledger, spans: [Span], to: Int) {
  require every moment: Int {
    not (has_moment(spans, moment) and is_aboard(ledger.trips, moment))
  }

  spec first = ledger.odometer.first()
  claim true_covered_distance(ledger.odometer, spans, to)
      + true_category_distance(ledger, :carrying, first.moment, to)
    <= ledger.odometer.at(to) - first.tenths

  decreases max(to - ledger.odometer.first().moment, 0)

  if to > ledger.odometer.first().moment { empty_time_is_not_carrying(ledger, spans, to - 1) }
}

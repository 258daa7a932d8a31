// Adds up the trips that the table lists.
import ./rules/odometer { Odometer }
import ./rules/span { merged }
import ./rules/tally { thousandths }
import ./trip_rows { TripRow }

// Distances are in tenths.
pub type TripTotals {
  pub readonly trips: Size,
  pub readonly carrying: Int,
  pub readonly empty_after: Int,
}

pub fn TripTotals.new(rows: [TripRow], odometer: Odometer) -> TripTotals {
  // Adding up the Ride column would count a shared mile once for each passenger.
  aboard = merged(rows.map(row => row.aboard))
  TripTotals {
    trips: rows.size,
    carrying: aboard.sum(time => odometer.distance(time)),
    empty_after: rows.sum(row => row.empty_after),
  }
}

// Returns the paid share in tenths of a percent, or none if there are no miles.
pub fn TripTotals.paid_share(self) -> Int? {
  whole = @carrying + @empty_after
  if whole == 0 { none } else { thousandths(@carrying, whole) }
}

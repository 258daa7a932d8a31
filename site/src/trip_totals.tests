import ./month { stated_month }
import ./rules/fixtures { StatedGrid }
import ./rules/plain
import ./rules/tally { Tally }
import ./trip_rows { rows_of }

test "any choice of trips adds up as a slow count does" (drawn: StatedGrid, is_listed: [Bool; 6]) {
  (grid, month) = (drawn.grid, stated_month(drawn, each(1, 8)))
  odometer = month.ledger.odometer
  rows = rows_of(month).filter(row => is_listed[row.position])
  trips = rows.map(row => drawn.trips()[row.position])
  var carrying = 0, shared = 0
  for moment in grid.moments() {
    tenths = odometer.at(moment + grid.seconds(1)) - odometer.at(moment)
    passengers = trips.count(trip => plain.is_aboard([trip], moment))
    if passengers > 0 { carrying += tenths }
    if passengers > 1 { shared += tenths }
  }

  totals = TripTotals(rows, odometer)
  expect totals
    == TripTotals { trips: trips.size, carrying, empty_after: rows.sum(row => row.empty_after) }
  expect (totals.carrying == rows.sum(row => row.ride)) == (shared == 0)
  expect TripTotals(rows.reversed(), odometer) == totals
}

// The harm would be a line that has more miles than the car drove, paid or empty.
test "all the trips carry the miles that the summary does, and lead to no more than the rest" (
  drawn: StatedGrid,
) {
  month = stated_month(drawn, each(1, 8))
  totals = TripTotals(rows_of(month), month.ledger.odometer)
  tally = Tally(month.ledger, month.ledger.span())
  expect totals.carrying == tally.carrying
  expect totals.empty_after <= tally.total() - tally.carrying
}

test "the paid share is rounded to the nearest tenth of a percent, and a half goes up" {
  (carrying, empty_after, share) =
    each((10, 150, 63), (150, 10, 938), (1, 2, 333), (2, 1, 667), (0, 5, 0), (5, 0, 1000))
  expect TripTotals { trips: 1, carrying, empty_after }.paid_share() == share
}

expect TripTotals { trips: 1, carrying: 0, empty_after: 0 }.paid_share() is none

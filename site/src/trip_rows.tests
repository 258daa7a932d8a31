import ./month { month_of, pasted }
import ./rules/fixtures { Few, Grid }
import ./rules/plain

// The tenths in `selection` of the drive that begins as this trip's passenger, the last, gets out.
fn empty_after(trip: Trip, month: Month, selection: Span) -> Int {
  if plain.last_to_drop_off(month.ledger.trips, trip.ended) != trip { return 0 }
  month.drives
    .filter(drive => drive.span.from == trip.ended)
    .sum(drive => month.ledger.odometer.distance(drive.span.within(selection)))
}

test "each trip's row has its ride, and the drive that it led to" (grid: Grid) {
  month = month_of(pasted(grid), grid)
  odometer = month.ledger.odometer
  expect rows_of(month).map(row => (row.name, row.ride, row.empty_after)) == grid.trips().map(
    trip => (
      trip.name,
      odometer.at(trip.ended) - odometer.at(trip.pickup else trip.ended),
      empty_after(trip, month, month.ledger.span()),
    )
  )
}

test "a drop-off place has the selected miles of its trips' drives" (
  grid: Grid,
  from: Few,
  length: Few,
) {
  month = month_of(pasted(grid), grid)
  selection = Span { from: grid.seconds(from), to: grid.seconds(from + 2 * length) }
  expected = ["Airport", "Harbor"]
    .map(name => {
      trips = grid.trips().filter(trip => trip.destination == name)
      drives = trips.map(trip => empty_after(trip, month, selection)).filter(tenths => tenths > 0)
      Destination { name, drives: drives.size, tenths: drives.sum() }
    })
    .filter(place => place.drives > 0)
  found = destinations(month, selection)
  expect found.sorted_by(place => place.name) == expected
  expect found.map(place => -place.tenths) == expected.map(place => -place.tenths).sorted()
}

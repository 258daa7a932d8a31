import ./month_fixtures { empty_after, month_of }
import ./rules/fixtures { Few, Grid }

test "a drop-off place has the selected miles of its trips' drives" (
  grid: Grid,
  from: Few,
  length: Few,
) {
  month = month_of(grid)
  selection = Span { from: grid.seconds(from), to: grid.seconds(from + 2 * length) }
  expected = ["Airport", "Harbor"]
    .map(name => {
      trips = grid.trips().filter(trip => trip.destination == name)
      drives = trips.map(trip => empty_after(trip, month, selection)).filter(tenths => tenths > 0)
      Destination { name, drives: drives.size, tenths: drives.sum() }
    })
    .filter(place => place.drives > 0)
  found = destinations(month, selection)
  expect found.sorted_by(place => place.name) == expected
  expect found.map(place => -place.tenths) == expected.map(place => -place.tenths).sorted()
}

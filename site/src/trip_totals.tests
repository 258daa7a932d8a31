import ./month_fixtures { stated_month }
import ./records/pasting { records_of }
import ./rules/fixtures { StatedGrid }
import ./rules/plain
import ./rules/tally { Tally }
import ./trip_rows { rows_of }

test "any choice of trips adds up as a slow count does" (drawn: StatedGrid, is_listed: [Bool; 6]) {
  (grid, month) = (drawn.grid, stated_month(drawn, each(1, 8)))
  odometer = month.ledger.odometer
  rows = rows_of(month).filter(row => is_listed[row.position])
  trips = rows.map(row => drawn.trips()[row.position])
  var carrying = 0, shared = 0
  for moment in grid.moments() {
    tenths = odometer.at(moment + grid.seconds(1)) - odometer.at(moment)
    passengers = trips.count(trip => plain.is_aboard([trip], moment))
    if passengers > 0 { carrying += tenths }
    if passengers > 1 { shared += tenths }
  }

  totals = TripTotals(rows, odometer)
  expect totals == TripTotals {
    trips: trips.size,
    carrying,
    empty_after: rows.sum(row => row.empty_after),
    after_long_stops: rows.sum(row => row.after_long_stops),
  }

  expect (totals.carrying == rows.sum(row => row.ride)) == (shared == 0)
  expect TripTotals(rows.reversed(), odometer) == totals
}

// The harm would be a line that has more miles than the car drove, paid or empty.
test "all the trips carry the miles that the summary does, and lead to no more than the rest" (
  drawn: StatedGrid,
) {
  month = stated_month(drawn, each(1, 8))
  totals = TripTotals(rows_of(month), month.ledger.odometer)
  tally = Tally(month.ledger, month.ledger.span())
  expect totals.carrying == tally.carrying
  expect totals.empty_after + totals.after_long_stops <= tally.total() - tally.carrying
}

// The harm would be a trip that looks well paid, because the miles that it led to are shown
// nowhere.
test "each empty mile after a listed drop-off is in the line, or else after a long stop" (
  drawn: StatedGrid,
  is_listed: [Bool; 6],
) {
  (grid, month, trips) = (drawn.grid, stated_month(drawn, each(1, 8)), drawn.trips())
  (odometer, step) = (month.ledger.odometer, grid.seconds(1))
  empty = plain.empty_moments(odometer.readings, trips, grid.moments(), step)
  var at_once = 0, after_long_stops = 0
  for moment in grid.moments().filter(it => not plain.is_aboard(trips, it)) {
    last = plain.last_to_drop_off(trips, moment) else continue
    if not is_listed[trips.find(last) else panic("it's one of the trips")] { continue }
    tenths = odometer.at(moment + step) - odometer.at(moment)
    if grid.moments().any(it => last.ended <= it < moment and not empty.has(it)) {
      after_long_stops += tenths
    } else if last.ended >= odometer.first().moment {
      at_once += tenths
    }
  }

  totals = TripTotals(rows_of(month).filter(row => is_listed[row.position]), odometer)
  expect (totals.empty_after, totals.after_long_stops) == (at_once, after_long_stops)
}

// The nameless trip is called "Line 2" too, and isn't taken for a repeat.
test "two trips that are alike in every way lead to each drive once" {
  records = records_of(
    ["@08:00,100", "@08:30,120", "@08:40,124", "@10:40,124", "@10:50,130"],
    ["Line 2,@08:00,@08:00,@08:30", ",@08:00,@08:00,@08:30"],
  )
  month = Month.read(records, 3600) else panic("there are enough readings")
  expect TripTotals(rows_of(month), month.ledger.odometer)
    == TripTotals { trips: 2, carrying: 200, empty_after: 40, after_long_stops: 60 }
}

test "the paid share is rounded to the nearest tenth of a percent, and a half goes up" {
  (carrying, empty_after, share) =
    each((10, 150, 63), (150, 10, 938), (1, 2, 333), (2, 1, 667), (0, 5, 0), (5, 0, 1000))
  expect TripTotals { trips: 1, carrying, empty_after, after_long_stops: 7 }.paid_share() == share
}

expect TripTotals { trips: 1, carrying: 0, empty_after: 0, after_long_stops: 7 }.paid_share()
  is none

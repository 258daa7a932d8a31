import ./category { Category }
import ./fixtures { Job, Leg, generated_odometer, generated_trips, minutes, odometer_of, trip_of }
import ./tally { Tally, seconds_parked }

fn totals(ledger: Ledger) -> List<Int> {
  Category.all.map(category => Tally(ledger, ledger.span()).tenths(category))
}

test "with one reading a day, the miles go to the shift and the night is parked" {
  ledger = resolve(odometer_of([(0, 0), (1440, 300)]), [trip_of("A", 600, 620, 660)], 0)
  expect totals(ledger) == [200, 100, 0, 0]
  expect seconds_parked(ledger, ledger.span()) == 1380 * minute
}

test "an hour's shift accounts for 60 miles, and the rest are unexplained" {
  ledger = resolve(odometer_of([(0, 0), (1440, 2000)]), [trip_of("A", 600, 620, 660)], 0)
  expect totals(ledger) == [400, 200, 0, 1400]
}

test "a car that's fast throughout keeps a steady speed" {
  ledger = resolve(odometer_of([(0, 0), (100, 1300)]), [trip_of("A", 0, 0, 90)], 0)
  expect totals(ledger) == [1170, 0, 0, 130]
}

test "between close readings, the drive home isn't credited to the last ride" {
  ledger = resolve(odometer_of([(0, 0), (30, 150)]), [trip_of("A", 0, 0, 10)], 0)
  expect totals(ledger) == [50, 0, 0, 100]
}

test "only the miles between readings over half an hour apart are sparse" {
  measured = odometer_of([(0, 0), (30, 100), (70, 180)])
  expect sparse_distance(measured, resolve(measured, [], 0), minutes(0, 50)) == 40
}

test "any records resolve, and lose no miles" (legs: List<Leg>, jobs: List<Job>) {
  measured = generated_odometer(legs)
  ledger = resolve(measured, generated_trips(jobs), 10 * minute)
  expect totals(ledger).sum() == legs.sum(leg => leg.tenths * leg.tenths)
}

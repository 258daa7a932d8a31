import ./estimate { resolve }
import ./fixtures { StatedGrid, odometer_of, ride, stating, totals, trip_of }
import ./ledger { Ledger }
import ./odometer { Odometer }
import ./plain
import ./span { hour, minute }
import ./trip { Trip }

fn rides_of(ledger: Ledger) -> List<Int> {
  ledger.trips.map(trip => ledger.odometer.distance(trip.ride()))
}

fn gaps_of(measured: Odometer) -> List<(Reading, Reading)> {
  readings = measured.readings
  List.filled_by(readings.size - 1, index => (readings[index], readings[index + 1]))
}

// Returns the ledger of a single gap, which begins at zero.
fn one_gap(seconds: Int, tenths: Int, trips: List<Trip>) -> Ledger {
  var measured = odometer_of([(0, 0)])
  measured.add(Reading { moment: seconds, tenths })
  resolve(measured, trips, hour)
}

test "miles are placed from one second over six minutes" {
  expect totals(one_gap(360, 30, [ride("A", 0, 2, 20)])) == [10, 0, 0, 20]
  expect totals(one_gap(361, 30, [ride("A", 0, 2, 20)])) == [20, 0, 0, 10]
}

test "duty gets the rest first from one second over half an hour" {
  trips = [stating(trip_of("", 0, 10, 20), 30)]
  expect totals(one_gap(1800, 90, trips)) == [30, 30, 0, 30]
  expect totals(one_gap(1801, 90, trips)) == [30, 60, 0, 0]
}

test "a ride that fills a gap gets all of its miles, whatever it states" {
  gained = each(0, 7, 900)
  expect totals(one_gap(hour, gained, [ride("A", 0, 60, 100)])) == [gained, 0, 0, 0]
}

test "a fast ride inside a slow one lengthens it, and a slow one inside a fast one doesn't" {
  expect rides_of(one_gap(hour, 200, [ride("A", 0, 30, 60), ride("B", 10, 20, 50)])) == [90, 50]
  expect rides_of(one_gap(hour, 200, [ride("A", 0, 30, 150), ride("B", 10, 20, 20)])) == [150, 50]
}

// The rides at the ends ask for a third and two thirds of a tenth, or for two halves.
test "fractions that just fit, at either limit, cost a whole ride nothing" {
  (first, last) =
    each((ride("A", 0, 15, 1), ride("B", 35, 50, 2)), (ride("A", 5, 15, 1), ride("B", 35, 45, 1)))
  gained = each(78, 178)
  ledger = resolve(odometer_of([(10, 0), (40, gained)]), [first, ride("C", 20, 30, 77), last], hour)
  expect rides_of(ledger)[1] == 77 and totals(ledger)[0] == 78
}

test "the most that can be stated and gained doesn't overflow" {
  trips = List.filled_by(30, day => ride("T{day}", day * 1440, day * 1440 + 1439, 35_975))
  expect totals(one_gap(253_402_300_799, 9_999_999, trips))[0] == 30 * 35_975
  expect rides_of(one_gap(30 * 24 * hour, 9_999_999, trips)).all(it => 333_101 <= it <= 333_102)
}

// The stated time is rounded twice, by half a tenth at most, and the other time as it always is.
const rounding = 4.0

test "each step gets the miles that the four steps give it" (drawn: StatedGrid) {
  (grid, trips) = (drawn.grid, drawn.trips())
  measured = grid.thinned(each(1, 2, 4, 8))
  (odometer, step) = (resolve(measured, trips, grid.longest_wait()).odometer, grid.seconds(1))
  for (start, end) in gaps_of(measured) {
    moments = grid.moments().filter(moment => start.moment <= moment < end.moment)
    categories = moments.map(moment => plain.category(trips, grid.longest_wait(), moment))
    speeds = moments.map(moment => plain.stated_speed(trips, moment))
    gains = plain.placed_by_step(start, end, categories, speeds)
    var excess = 0.0
    for place, moment in moments {
      shortfall = F64(start.tenths) + gains[..=place].sum() - F64(odometer.at(moment + step))
      expect -1.001 < shortfall < rounding
      if speeds[place] is not none {
        excess += F64(odometer.distance(Span { from: moment, to: moment + step })) - gains[place]
      }
    }

    // However many rides there are, what they get together is right to the nearest tenth.
    if end.moment - start.moment > 6 * minute { expect excess.abs() < 0.501 }
  }
}

test "an unshared ride between two readings gets just its miles, if nothing is scaled" (
  drawn: StatedGrid,
) {
  (grid, trips) = (drawn.grid, drawn.trips())
  measured = grid.thinned(each(2, 4, 8))
  ledger = resolve(measured, trips, grid.longest_wait())
  for (start, end) in gaps_of(measured) {
    gap = Span { from: start.moment, to: end.moment }
    speeds = grid.moments().filter(it => gap.has(it)).map(it => plain.stated_speed(trips, it))
    (distance, step) = (F64(end.tenths - start.tenths), F64(grid.seconds(1)))
    rest = distance - speeds.sum(speed => (speed else 0.0) * step)
    most = F64(speeds.count(it => it is none)) * max(step / 6.0, distance / F64(speeds.size))
    if gap.seconds() <= 6 * minute or rest < -0.000_001 or rest > most + 0.000_001 { continue }
    for trip in trips {
      tenths = trip.stated else continue
      if gap.covers(trip.ride()) and trips.count(it => it.ride().overlaps(trip.ride())) == 1 {
        expect ledger.odometer.distance(trip.ride()) == tenths
      }
    }
  }
}

test "between close readings, or with no stated ride aboard, stated miles change nothing" (
  drawn: StatedGrid,
) {
  (grid, trips) = (drawn.grid, drawn.trips())
  measured = grid.thinned(each(1, 2, 4))
  with_miles = resolve(measured, trips, grid.longest_wait())
  unstated = resolve(measured, trips.map(it => Trip { ..it, stated: none }), grid.longest_wait())
  for (start, end) in gaps_of(measured) {
    gap = Span { from: start.moment, to: end.moment }
    is_stated = grid.moments().any(it => gap.has(it) and plain.stated_speed(trips, it) is not none)
    if gap.seconds() <= 6 * minute or not is_stated {
      expect with_miles.odometer.readings.filter(it => gap.has(it.moment))
        == unstated.odometer.readings.filter(it => gap.has(it.moment))
    }
  }
}

type Seconds = Int where 1 <= it <= 1500
type Tenths = Int where 1 <= it <= 400
data OddRide { pickup: Seconds, length: Seconds, tenths: Tenths }

test "rides that begin and end at any second get their miles to the nearest tenth" (
  drawn: [OddRide; 3],
  length: Seconds,
  gained: Tenths,
) {
  trips: List<Trip> = drawn.map(it => {
    (pickup, ended) = (2 * it.pickup - 100, 2 * it.pickup - 100 + it.length)
    stating(Trip { name: "", accepted: pickup - 90, pickup, ended }, it.tenths)
  })

  end = Reading { moment: 360 + 2 * length, tenths: gained - 1 }
  speeds = List.filled_by(end.moment, moment => plain.stated_speed(trips, moment))
  categories = List.filled_by(end.moment, moment => plain.category(trips, hour, moment))
  gains = plain.placed_by_step(Reading { moment: 0, tenths: 0 }, end, categories, speeds)
  placed = List.filled_by(end.moment, at => if speeds[at] is none { 0.0 } else { gains[at] }).sum()
  expect (F64(totals(one_gap(end.moment, end.tenths, trips))[0]) - placed).abs() < 0.501
}

import ./fixtures {
  Grid, Job, Leg, generated_odometer, generated_trips, odometer_of, totals, trip_of,
}
import ./plain
import ./tally { Tally, seconds_parked }

test "with one reading a day, the miles go to the shift and the night is parked" {
  ledger = resolve(odometer_of([(0, 0), (1440, 300)]), [trip_of("A", 600, 620, 660)], 0)
  expect totals(ledger) == [200, 100, 0, 0]
  expect seconds_parked(ledger, ledger.span()) == 1380 * minute
}

test "an hour's shift accounts for 60 miles, and the rest are unexplained" {
  ledger = resolve(odometer_of([(0, 0), (1440, 2000)]), [trip_of("A", 600, 620, 660)], 0)
  expect totals(ledger) == [400, 200, 0, 1400]
}

test "a car that's fast throughout keeps a steady speed" {
  ledger = resolve(odometer_of([(0, 0), (100, 1300)]), [trip_of("A", 0, 0, 90)], 0)
  expect totals(ledger) == [1170, 0, 0, 130]
}

test "between close readings, the drive home isn't credited to the last ride" {
  ledger = resolve(odometer_of([(0, 0), (30, 150)]), [trip_of("A", 0, 0, 10)], 0)
  expect totals(ledger) == [50, 0, 0, 100]
}

test "any records resolve, and lose no miles" (legs: List<Leg>, jobs: List<Job>) {
  measured = generated_odometer(legs)
  ledger = resolve(measured, generated_trips(jobs), 10 * minute)
  expect totals(ledger).sum() == legs.sum(leg => leg.tenths * leg.tenths)
}

test "readings are sparse from one second over half an hour" {
  trips = [trip_of("A", 0, 0, 10)]
  for (seconds, expected) in [(1800, [30, 0, 0, 60]), (1801, [90, 0, 0, 0])] {
    var measured = odometer_of([(0, 0)])
    measured.add(Reading { moment: seconds, tenths: 90 })
    expect totals(resolve(measured, trips, 0)) == expected
  }
}

test "a fraction of a tenth that's left over from a fast ride goes to time off" {
  ledger = resolve(odometer_of([(0, 0), (660, 7776)]), [trip_of("A", 60, 60, 120)], 0)
  expect totals(ledger) == [706, 0, 0, 7070]
}

test "the first and last dates and mileages that can be pasted don't overflow" {
  var measured = odometer_of([(0, 0)])
  measured.add(Reading { moment: 253_402_300_799, tenths: 9_999_999 })
  ledger = resolve(measured, [trip_of("A", 4_223_371_600, 4_223_371_620, 4_223_371_660)], 0)
  expect totals(ledger) == [400, 200, 0, 9_999_399]
}

test "a quiet gap's miles are driven steadily in its first ten minutes, up to each limit" {
  (seconds, tenths) = (each(7200, 7201, 13 * 3600), each(0, 1, 50, 51))
  var measured = odometer_of([(10, 0)])
  measured.add(Reading { moment: 10 * minute + seconds, tenths })

  // The job ends as the gap begins, or a minute into it.
  ended = each(10, 11)
  ledger = resolve(measured, [trip_of("A", 0, none, ended)], 0)
  if ended == 11 {
    expect ledger.odometer.at(11 * minute) == min(tenths, 10)
  } else {
    driving = if seconds > 7200 and tenths <= 50 { 600 } else { seconds }
    for elapsed in [0, 60, 300, 599, 600, 601, 3600, seconds] {
      expect ledger.odometer.at(10 * minute + elapsed) == tenths * min(elapsed, driving) / driving
    }

    expect seconds_parked(ledger, ledger.span()) == seconds - if tenths == 0 { 0 } else { driving }
  }
}

test "a gap that counts as cruising isn't taken for a night" {
  measured = odometer_of([(10, 0), (190, 18)])
  trips = [trip_of("A", 0, 0, 10), trip_of("B", 190, 190, 200)]
  expect resolve(measured, trips, 180 * minute).odometer.at(20 * minute) == 1
  expect resolve(measured, trips, 179 * minute).odometer.at(20 * minute) == 18
}

// The code rounds down to a whole tenth up to three times: the miles on duty so far, the miles off
// duty so far, and between two estimates. So it can be short of the model by less than that.
const rounding = 3.0

test "each step gets the miles that the rule gives it, in its own category" (grid: Grid) {
  measured = grid.thinned(each(1, 4, 8))
  ledger = resolve(measured, grid.trips(), grid.longest_wait())
  (readings, step) = (measured.readings, grid.seconds(1))
  for index in 1..readings.size {
    (start, end) = (readings[index - 1], readings[index])
    moments = grid.moments().filter(moment => start.moment <= moment < end.moment)
    categories = moments.map(moment => plain.category(grid.trips(), grid.longest_wait(), moment))
    gains = plain.tenths_by_step(start, end, categories)
    for place, moment in moments {
      tally = Tally(ledger, Span { from: moment, to: moment + step })
      expect -0.001 < F64(start.tenths) + gains[..=place].sum() - F64(tally.end) < rounding
      expect tally.tenths(categories[place]) == tally.total()
    }

    // Between sparse readings, the split between duty and time off is exact.
    if end.moment - start.moment > 30 * minute {
      off_duty = List.filled_by(gains.size, at => if categories[at] == :unexplained {
        gains[at]
      } else {
        0.0
      })

      expect F64(Tally(ledger, Span { from: start.moment, to: end.moment }).unexplained)
        == off_duty.sum().round()
    }
  }
}

// The harm would be a paid share that's flattered by miles which no ride could have covered.
test "no ride is credited with over 60 mph, unless the car averaged that" (grid: Grid) {
  measured = grid.thinned(each(1, 4, 8))
  (readings, ledger) = (measured.readings, resolve(measured, grid.trips(), grid.longest_wait()))
  for index in 1..readings.size {
    gap = Span { from: readings[index - 1].moment, to: readings[index].moment }
    tally = Tally(ledger, gap)
    aboard = grid.moments().count(it => gap.has(it) and plain.is_aboard(grid.trips(), it))
    if tally.total() * 3600 <= 600 * gap.seconds() {
      expect tally.carrying * 3600 <= 600 * grid.seconds(aboard)
    }
  }
}

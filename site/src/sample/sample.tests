import ../month { Month }
import ../rules/estimate { resolve }
import ../rules/odometer { Mileage }
import ../rules/span { hour }
import ../rules/tally { Tally }

// The sample with a reading every so many minutes, and with or without its stated miles.
fn logged(minutes: Int, is_stated: Bool) -> Month {
  driver = drive_a_month()
  trips = driver.trips.map(trip => if is_stated { trip } else { Trip { ..trip, stated: none } })
  records = Records {
    readings: tracker_log(driver.odometer, minutes * minute),
    trips: trip_log(trips),
  }

  Month.read(records, hour) else panic("the sample has readings")
}

test "the sample reads back whole, with shared rides and jobs that are accepted early" {
  parsed = month().parse()
  trips = parsed.trips
  expect parsed.reading_faults.problems.is_empty() and parsed.trip_faults.problems.is_empty()
  expect parsed.cautions().is_empty()
  expect trips == drive_a_month().trips.sorted_by(trip => trip.accepted)
  expect trips.any(a => trips.any(b => a != b and a.ride().overlaps(b.ride())))
  expect trips.any(a => trips.any(b => a.ride().has(b.accepted) and b.ride().from > a.ended))
}

test "with a reading at every turn, the miles that were truly carried are found exactly" {
  driver = drive_a_month()
  ledger = resolve(driver.odometer, driver.trips, hour)
  expect Tally(ledger, ledger.span()).carrying == driver.carried
}

// Rides are faster than the driving around them, so a steady speed between readings undercounts
// them.
test "the miles carried are short by under half a percent for each minute between readings" {
  minutes = each(1, 3, 5, 10)
  driver = drive_a_month()
  ledger = logged(minutes, false).ledger
  shortfall = driver.carried - Tally(ledger, ledger.span()).carrying
  expect 0 <= shortfall * 200 < minutes * driver.carried
}

// The harm would be a manager who trusts a share that's well out.
test "however often the tracker reports, the share is within two points or is called rough" {
  minutes = each(2, 5, 6, 7, 10, 15, 20, 30, 31, 60, 1440)
  driver = drive_a_month()
  opened = logged(minutes, each(false, true))
  tally = Tally(opened.ledger, opened.ledger.span())
  is_close = (driver.carried - tally.carrying).abs() * 50 <= tally.total()
  is_called_rough = opened.cautions().any(caution => caution.contains("rough"))
  expect is_close or is_called_rough
  expect is_called_rough == (minutes > 6)
}

test "the sample states each ride's true miles, which change none of its figures" {
  driver = drive_a_month()
  opened = Month.read(month(), hour) else panic("the sample has readings")
  for trip in opened.ledger.trips {
    expect trip.stated == trip.pickup.map(_ => Mileage(driver.odometer.distance(trip.ride())))
  }

  unstated = logged(5, false).ledger
  expect opened.ledger.segments == unstated.segments
  for segment in unstated.segments {
    expect opened.ledger.odometer.at(segment.span.to) == unstated.odometer.at(segment.span.to)
  }

  expect opened.placed_distance(unstated.span()) == 0 and opened.cautions().is_empty()
}

test "with stated miles, the share is within a point even from one reading a day" {
  opened = logged(each(10, 30, 60, 1440), true)
  tally = Tally(opened.ledger, opened.ledger.span())
  expect (drive_a_month().carried - tally.carrying).abs() * 100 <= tally.total()
  expect opened.overstated.is_empty()
}

import ../month { Month }
import ../rules/estimate { resolve }
import ../rules/span { hour }
import ../rules/tally { Tally }

test "the sample reads back whole, with shared rides and jobs that are accepted early" {
  parsed = month().parse()
  trips = parsed.trips
  expect parsed.reading_problems.is_empty() and parsed.trip_problems.is_empty()
  expect parsed.cautions().is_empty()
  expect trips == drive_a_month().trips.sorted_by(trip => trip.accepted)
  expect trips.any(a => trips.any(b => a != b and a.ride().overlaps(b.ride())))
  expect trips.any(a => trips.any(b => a.ride().has(b.accepted) and b.ride().from > a.ended))
}

test "with a reading at every turn, the miles that were truly carried are found exactly" {
  driver = drive_a_month()
  ledger = resolve(driver.odometer, driver.trips, hour)
  expect Tally(ledger, ledger.span()).carrying == driver.carried
}

// Rides are faster than the driving around them, so a steady speed between readings undercounts
// them.
test "the miles carried are short by under half a percent for each minute between readings" {
  minutes = each(1, 3, 5, 10)
  driver = drive_a_month()
  parsed = Records { ..month(), readings: tracker_log(driver.odometer, minutes * minute) }.parse()
  ledger = resolve(parsed.odometer else panic("the sample has readings"), parsed.trips, hour)
  shortfall = driver.carried - Tally(ledger, ledger.span()).carrying
  expect 0 <= shortfall * 200 < minutes * driver.carried
}

// The harm would be a manager who trusts a share that's well out.
test "however often the tracker reports, the share is within two points or is called rough" {
  minutes = each(2, 5, 6, 7, 10, 15, 20, 30, 31, 60, 1440)
  driver = drive_a_month()
  records = Records { ..month(), readings: tracker_log(driver.odometer, minutes * minute) }
  opened = Month.read(records, hour) else panic("the sample has readings")
  tally = Tally(opened.ledger, opened.ledger.span())
  is_close = (driver.carried - tally.carrying).abs() * 50 <= tally.total()
  is_called_rough = opened.cautions().any(caution => caution.contains("rough"))
  expect is_close or is_called_rough
  expect is_called_rough == (minutes > 6)
}

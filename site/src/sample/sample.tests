import ../rules/estimate { resolve }
import ../rules/span { hour }
import ../rules/tally { Tally }

test "the sample reads back whole, with shared rides and jobs that are accepted early" {
  parsed = month().parse()
  trips = parsed.trips
  expect parsed.reading_problems.is_empty() and parsed.trip_problems.is_empty()
  expect parsed.cautions().is_empty()
  expect trips == drive_a_month().trips.sorted_by(trip => trip.accepted)
  expect trips.any(a => trips.any(b => a != b and a.ride().overlaps(b.ride())))
  expect trips.any(a => trips.any(b => a.ride().has(b.accepted) and b.ride().from > a.ended))
}

test "readings five minutes apart give the miles that were truly carried, to within 2%" {
  parsed = month().parse()
  ledger = resolve(parsed.odometer else panic("the sample has readings"), parsed.trips, hour)
  truth = drive_a_month().carried
  expect (Tally(ledger, ledger.span()).carrying - truth).abs() * 50 < truth
}

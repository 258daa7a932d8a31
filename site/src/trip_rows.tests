import ./month_fixtures { empty_after, month_of }
import ./rules/fixtures { Few, Grid }
import ./rules/plain

test "each trip's row has its ride, and the drive that it led to" (grid: Grid) {
  month = month_of(grid)
  odometer = month.ledger.odometer
  expect rows_of(month).map(row => (row.name, row.ride, row.empty_after)) == grid.trips().map(
    trip => (
      trip.name,
      odometer.at(trip.ended) - odometer.at(trip.pickup else trip.ended),
      empty_after(trip, month, month.ledger.span()),
    )
  )
}

// The harm would be a trip that changes the figures, but that no selection shows.
test "wherever the records are cut, each trip is listed on the side where it was accepted" (
  grid: Grid,
  steps: Few,
) {
  month = month_of(grid)
  whole = month.ledger.span()
  cut = min(whole.from + grid.seconds(steps + 1), whole.to - 1)
  for row in rows_of(month).filter(row => whole.covers(row.span())) {
    (earlier, later) = (Span { ..whole, to: cut }, Span { ..whole, from: cut })
    expect row.is_in(if row.accepted < cut { earlier } else { later })
    if row.accepted > cut { expect not row.is_in(earlier) }
    if row.until < cut { expect not row.is_in(later) }
  }
}

test "a trip's kind says how it overlaps the other trips" (grid: Grid) {
  for row in rows_of(month_of(grid)) {
    trip = grid.trips()[row.position]
    others = grid.trips().filter(other => other != trip)
    is_shared = List
      .filled_by(4, steps => (trip.pickup else 0) + grid.seconds(steps))
      .any(moment => plain.is_aboard([trip], moment) and plain.is_aboard(others, moment))
    expect (row.kind == "Canceled") == (trip.pickup is none)
    expect (row.kind == "Shared") == is_shared
    expect (row.kind == "Accepted early")
      == (trip.pickup is not none and not is_shared and plain.has_job(others, trip.accepted))
  }
}

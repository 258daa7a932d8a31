import ./estimate { resolve }
import ./fixtures { Grid, minutes, odometer_of }

test "only the miles between readings over six minutes apart are rough" {
  var measured = odometer_of([(0, 0), (6, 100), (46, 180)])
  measured.add(Reading { moment: 52 * minute + 1, tenths: 187 })
  ledger = resolve(measured, [], 0)
  expect wide_gaps(measured, ledger.trips).rough_distance(ledger.odometer, minutes(0, 26)) == 40
  expect wide_gaps(measured, ledger.trips).rough_distance(ledger.odometer, ledger.span()) == 87
}

test "the miles that are called rough are those between readings over six minutes apart" (
  grid: Grid,
) {
  measured = grid.thinned(each(1, 2, 4))
  var expected = 0
  for index in 1..measured.readings.size {
    (start, end) = (measured.readings[index - 1], measured.readings[index])
    if end.moment - start.moment > 6 * minute { expected += end.tenths - start.tenths }
  }

  ledger = resolve(measured, grid.trips(), grid.longest_wait())
  expect wide_gaps(measured, ledger.trips).rough_distance(ledger.odometer, ledger.span())
    == expected
}

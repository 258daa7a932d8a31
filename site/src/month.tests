import ./month_fixtures { month_of, opened, pasted, stated_month, trip_lines }
import ./rules/fixtures { Few, Grid, StatedGrid }
import ./rules/plain
import ./rules/tally { Tally }

test "good records are read back whole" (grid: Grid) {
  month = month_of(grid)
  expect month.measured == grid.odometer() and month.ledger.trips == grid.trips()
}

test "a trip that's pasted twice counts once, however its times are written" (grid: Grid) {
  var records = pasted(grid.odometer(), grid.trips())
  records.trips.add(trip_lines(grid.trips(), each("%F %R", "%m/%d/%Y %I:%M %p")))
  expect opened(records, grid).ledger.trips == grid.trips()
  expect records.parse().lines_left_out() == grid.trips().size
}

test "stated miles are read back whole" (drawn: StatedGrid) {
  expect stated_month(drawn, 1).ledger.trips == drawn.trips()
}

test "each mile between readings over six minutes apart is either placed or called rough" (
  drawn: StatedGrid,
  from: Few,
  length: Few,
) {
  (grid, month) = (drawn.grid, stated_month(drawn, each(1, 2, 8)))
  selection = Span { from: grid.seconds(from), to: grid.seconds(from + 2 * length) }
  readings = month.measured.readings
  var placed = 0, rough = 0
  for moment in grid.moments() {
    next = readings.count(it => it.moment <= moment)
    if readings[next].moment - readings[next - 1].moment <= 6 * 60 { continue }
    tenths = month.ledger.odometer.distance(Span { from: moment, to: moment + grid.seconds(1) })
    if plain.stated_speed(drawn.trips(), moment) is none {
      rough += tenths
    } else if selection.has(moment) {
      placed += tenths
    }
  }

  expect month.placed_distance(selection) == placed
  expect month.cautions().filter(it => it.contains("rough")).map(it => Text(it.cut(' ').0))
    == if rough == 0 { [] } else { [format.decimal(rough)] }

  // The harm would be more miles called placed than were carried.
  expect placed <= Tally(month.ledger, selection.within(month.ledger.span())).carrying
}

test "a car's name loses the spaces around it" {
  records = Records { car: "  Van 9 ", readings: "2026-06-01,10\n2026-06-02,20" }
  expect Month.read(records, hour)?.car == "Van 9"
}

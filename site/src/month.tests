import ./rules/fixtures { Few, Grid, StatedGrid }
import ./rules/plain
import ./rules/tally { Tally }
import ./rules/trip { Trip }

// Writes drawn records out as someone might paste them, with the readings newest first.
pub fn pasted(grid: Grid) -> Records {
  readings = grid.odometer().readings
    .reversed()
    .map(it => "{it.tenths / 10}.{it.tenths % 10},{format.stamp("%F %R", it.moment)}")
  Records {
    readings: "odometer,time\n{readings.join("\n")}",
    trips: "trip,accepted,pickup,dropoff,from,to\n{trip_lines(grid.trips(), "%F %R")}",
  }
}

fn trip_lines(trips: [Trip], pattern: Str) -> Text {
  lines = trips.map(trip => {
    times = [some(trip.accepted), trip.pickup, some(trip.ended)].map(
      moment => moment.map(it => format.stamp(pattern, it)) else ""
    )
    "{trip.name},{times.join(",")},{trip.origin},{trip.destination}\n"
  })

  lines.join("")
}

pub fn month_of(records: Records, grid: Grid) -> Month {
  Month.read(records, grid.longest_wait()) else panic("a grid has enough readings")
}

test "good records are read back whole" (grid: Grid) {
  month = month_of(pasted(grid), grid)
  expect month.measured == grid.odometer() and month.ledger.trips == grid.trips()
}

test "a trip that's pasted twice counts once, however its times are written" (grid: Grid) {
  var records = pasted(grid)
  records.trips.add(trip_lines(grid.trips(), each("%F %R", "%m/%d/%Y %I:%M %p")))
  expect month_of(records, grid).ledger.trips == grid.trips()
  expect records.parse().lines_left_out() == grid.trips().size
}

// The same, with a column of miles. It keeps one reading in every `stride`.
pub fn stated_month(drawn: StatedGrid, stride: Int) -> Month {
  readings = estimate.thinned(drawn.grid, stride).readings
    .map(it => "{format.stamp("%F %R", it.moment)},{it.tenths / 10}.{it.tenths % 10}")
  trips = drawn.trips().map(trip => {
    "{trip.stated.map(it => format.decimal(it)) else ""},{trip_lines([trip], "%F %R")}"
  })

  records = Records {
    readings: readings.join("\n"),
    trips: "miles,trip,accepted,pickup,dropoff,from,to\n{trips.join("")}",
  }

  month_of(records, drawn.grid)
}

test "stated miles are read back whole" (drawn: StatedGrid) {
  expect stated_month(drawn, 1).ledger.trips == drawn.trips()
}

test "each mile between readings over six minutes apart is either placed or called rough" (
  drawn: StatedGrid,
  from: Few,
  length: Few,
) {
  (grid, month) = (drawn.grid, stated_month(drawn, each(1, 2, 8)))
  selection = Span { from: grid.seconds(from), to: grid.seconds(from + 2 * length) }
  readings = month.measured.readings
  var placed = 0, rough = 0
  for moment in grid.moments() {
    next = readings.count(it => it.moment <= moment)
    if readings[next].moment - readings[next - 1].moment <= 6 * 60 { continue }
    tenths = month.ledger.odometer.distance(Span { from: moment, to: moment + grid.seconds(1) })
    if plain.stated_speed(drawn.trips(), moment) is none {
      rough += tenths
    } else if selection.has(moment) {
      placed += tenths
    }
  }

  expect month.placed_distance(selection) == placed
  expect month.cautions().filter(it => it.contains("rough")).map(it => Text(it.cut(' ').0))
    == if rough == 0 { [] } else { [format.decimal(rough)] }

  // The harm would be more miles called placed than were carried.
  expect placed <= Tally(month.ledger, selection.within(month.ledger.span())).carrying
}

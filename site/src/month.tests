import ./rules/fixtures { Grid }
import ./rules/trip { Trip }

// Writes drawn records out as someone might paste them, with the readings newest first.
pub fn pasted(grid: Grid) -> Records {
  readings = grid.odometer().readings
    .reversed()
    .map(it => "{it.tenths / 10}.{it.tenths % 10},{format.stamp("%F %R", it.moment)}")
  Records {
    readings: "odometer,time\n{readings.join("\n")}",
    trips: "trip,accepted,pickup,dropoff,from,to\n{trip_lines(grid.trips(), "%F %R")}",
  }
}

fn trip_lines(trips: [Trip], pattern: Str) -> Text {
  lines = trips.map(trip => {
    times = [some(trip.accepted), trip.pickup, some(trip.ended)].map(
      moment => moment.map(it => format.stamp(pattern, it)) else ""
    )
    "{trip.name},{times.join(",")},{trip.origin},{trip.destination}\n"
  })

  lines.join("")
}

pub fn month_of(records: Records, grid: Grid) -> Month {
  Month.read(records, grid.longest_wait()) else panic("a grid has enough readings")
}

test "good records are read back whole" (grid: Grid) {
  month = month_of(pasted(grid), grid)
  expect month.measured == grid.odometer() and month.ledger.trips == grid.trips()
}

test "a trip that's pasted twice counts once, however its times are written" (grid: Grid) {
  var records = pasted(grid)
  records.trips.add(trip_lines(grid.trips(), each("%F %R", "%m/%d/%Y %I:%M %p")))
  expect month_of(records, grid).ledger.trips == grid.trips()
  expect records.parse().lines_left_out() == grid.trips().size
}

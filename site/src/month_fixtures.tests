// Writes generated records out as text, and opens them as the page would.
import ./format
import ./month { Month }
import ./records/records { Records }
import ./rules/fixtures { Grid, StatedGrid }
import ./rules/odometer { Odometer }
import ./rules/plain
import ./rules/span { Span }
import ./rules/trip { Trip }

// Bare readings have no headings. The others are newest first, with their columns swapped.
pub fn pasted(measured: Odometer, trips: [Trip], is_bare: Bool = false) -> Records {
  lines = measured.readings.map(it => {
    (time, miles) = (format.stamp("%F %R", it.moment), "{it.tenths / 10}.{it.tenths % 10}")
    if is_bare { "{time},{miles}" } else { "{miles},{time}" }
  })

  miles_heading = if states_miles(trips) { "miles," } else { "" }
  Records {
    readings: if is_bare {
      lines.join("\n")
    } else {
      "odometer,time\n{lines.reversed().join("\n")}"
    },
    trips: "{miles_heading}trip,accepted,pickup,dropoff,from,to\n{trip_lines(trips, "%F %R")}",
  }
}

// `pattern` is for the times. The lines begin with a column of miles if any trip states them.
pub fn trip_lines(trips: [Trip], pattern: Str) -> Text {
  lines = trips.map(trip => {
    miles = if states_miles(trips) {
      "{trip.stated.map(it => format.decimal(it)) else ""},"
    } else {
      ""
    }

    times = [some(trip.accepted), trip.pickup, some(trip.ended)].map(
      moment => moment.map(it => format.stamp(pattern, it)) else ""
    )
    "{miles}{trip.name},{times.join(",")},{trip.origin},{trip.destination}\n"
  })

  lines.join("")
}

fn states_miles(trips: [Trip]) -> Bool { trips.any(trip => trip.stated is not none) }

pub fn opened(records: Records, grid: Grid) -> Month {
  Month.read(records, grid.longest_wait()) else panic("a grid has enough readings")
}

pub fn month_of(grid: Grid) -> Month { opened(pasted(grid.odometer(), grid.trips()), grid) }

// It keeps one reading in every `stride`.
pub fn stated_month(drawn: StatedGrid, stride: Int) -> Month {
  opened(pasted(drawn.grid.thinned(stride), drawn.trips(), is_bare: true), drawn.grid)
}

// The tenths in `selection` of the drive that begins as this trip's passenger, the last, gets out.
pub fn empty_after(trip: Trip, month: Month, selection: Span) -> Int {
  if plain.last_to_drop_off(month.ledger.trips, trip.ended) != trip { return 0 }
  month.drives
    .filter(drive => drive.span.from == trip.ended)
    .sum(drive => month.ledger.odometer.distance(drive.span.within(selection)))
}

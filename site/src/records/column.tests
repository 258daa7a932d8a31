import ./pasting { described, tenths, with_trips }
import ./records { Records }

test "a trip's length in minutes isn't taken for its name" {
  parsed = with_trips(["Trip ID,Accepted,Pickup,Dropoff,Trip time", "A,@9:00,@9:05,@9:30,25"])
  expect parsed.trips.map(it => it.name) == ["A"]
}

test "a day's miles aren't taken for the odometer" {
  log = "Date,Odometer reading,Miles\n2026-06-01,48000,100\n2026-06-02,48120,120"
  expect tenths(Records { readings: log }.parse()) == [480_000, 481_200]
}

// The harm would be figures that look right, and come from another column.
test "a heading that names the odometer is never passed over for a vaguer one" {
  exact = each("Odometer", "ODO", "Odometer (mi)", "Odometer reading", "Start odometer")
  vague = each("Miles", "Mileage", "Reading", "Reading time")
  headings = each("Date,{exact},{vague}", "Date,{vague},{exact}")
  cells = if headings.ends_with(exact) { ["7,100", "9,120"] } else { ["100,7", "120,9"] }
  parsed = Records { readings: "{headings}\n2026-06-01,{cells[0]}\n2026-06-02,{cells[1]}" }.parse()
  if exact == "Start odometer" {
    expect described(parsed.reading_faults.problems) == ["1: No column is headed “odometer”."]
  } else {
    expect tenths(parsed) == [1000, 1200]
  }
}

test "a vague heading is the odometer if there's no other" {
  log = "Date,{each("Miles", "Mileage", "Reading")}\n2026-06-01,100\n2026-06-02,120"
  expect tenths(Records { readings: log }.parse()) == [1000, 1200]
}

test "a column of times is never taken for a trip's name or place" {
  ending = each(" time", " timestamp", " date/time", "_at")
  plain = with_trips(["ride id,accepted,pickup,dropoff", "A,@9:00,@9:05,@9:30"])
  for column in [Column.trip, :origin, :destination] {
    for name in names(column) {
      headings = "{name}{ending},ride id,accepted{ending},pickup{ending},dropoff{ending}"
      expect with_trips([headings, "25,A,@9:00,@9:05,@9:30"]) == plain
    }
  }
}

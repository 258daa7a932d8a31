import ../driving { records_of }
import ../month { Month }
import ../rules/span { hour }
import ./records { Records }

// `car` is which car the cell names, or 0 for none.
table Cell | written: Str     | car: Int {
  blank    | ""               | 0
  spaces   | "\" \u{a0}\""    | 0
  plain    | "Škoda 7"        | 1
  shouted  | " šKODA 7\u{a0}" | 1
  other    | "Škoda 9"        | 2
  third    | "7"              | 3
}

// A "#" stands for the line's own minute. Most of these are left out, but some still have times.
table Kind   | reading: Str    | trip: Str                 | has_times: Bool {
  good       | "@9:0#,10#.0"   | "@9:0#,@9:10,@9:20"       | true
  repeated   | "@9:30,110.0"   | "@9:30,@9:40,@9:50"       | true
  impossible | "@9:0#,lots"    | "@9:30,@9:20,@9:10"       | true
  unfinished | "@9:0#,"        | "@9:0#,,"                 | true
  mistimed   | "soon,100.0"    | "@9:0#,soon,@9:20"        | false
  untimed    | ",100.0"        | ",,"                      | false
  headings   | "time,odometer" | "accepted,pickup,dropoff" | false
}

data Line { kind: Kind, cell: Cell }

fn records_with(readings: [Line], trips: [Line], heading: Str) -> Records {
  var reading_lines: List<Text> = ["time,odometer,{heading}"]
  var trip_lines: List<Text> = ["accepted,pickup,dropoff,{heading}"]
  for index, line in readings {
    reading_lines.push("{line.kind.reading.replace("#", "{index}")},{line.cell.written}")
  }

  for index, line in trips {
    trip_lines.push("{line.kind.trip.replace("#", "{index}")},{line.cell.written}")
  }

  records_of(reading_lines + ["@8:00,90.0", "@10:00,120.0"], trip_lines)
}

fn count_cars(lines: [Line]) -> Int {
  Set.of(lines.filter(it => it.kind.has_times and it.cell.car != 0).map(it => it.cell.car)).size
}

// The harm would be one car's miles that are paid for by another's rides.
test "records are drawn just when neither box names two cars, and then as if they named none" (
  readings: [Line; 4],
  trips: [Line; 4],
) {
  heading = each("car", "Car ID", "VEHICLE", "vehicle_id", "Plate", "License plate")
  unnamed = Month.read(records_with(readings, trips, "note"), hour)
  expect unnamed is not none
  expect Month.read(records_with(readings, trips, heading), hour)
    == if count_cars(readings) <= 1 and count_cars(trips) <= 1 { unnamed } else { none }
}

import ../month { Month }
import ../rules/span { hour }
import ./pasting { records_of }
import ./records { Records }

// `car` is which car the cell names, or 0 for none.
table Cell | written: Str     | car: Int {
  blank    | ""               | 0
  spaces   | "\" \u{a0}\""    | 0
  plain    | "Škoda 7"        | 1
  shouted  | " šKODA 7\u{a0}" | 1
  other    | "Škoda 9"        | 2
  third    | "7"              | 3
}

// A "#" stands for the line's own minute. Most of these are left out, but some still have times.
table Kind   | reading: Str    | trip: Str                 | has_times: Bool {
  good       | "@9:0#,10#.0"   | "@9:0#,@9:10,@9:20"       | true
  repeated   | "@9:30,110.0"   | "@9:30,@9:40,@9:50"       | true
  impossible | "@9:0#,lots"    | "@9:30,@9:20,@9:10"       | true
  unfinished | "@9:0#,"        | "@9:0#,,"                 | true
  mistimed   | "soon,100.0"    | "@9:0#,soon,@9:20"        | false
  untimed    | ",100.0"        | ",,"                      | false
  headings   | "time,odometer" | "accepted,pickup,dropoff" | false
}

data Line { kind: Kind, cell: Cell }

fn records_with(readings: [Line], trips: [Line], heading: Str) -> Records {
  var reading_lines: List<Text> = ["time,odometer,{heading}"]
  var trip_lines: List<Text> = ["accepted,pickup,dropoff,{heading}"]
  for index, line in readings {
    reading_lines.push("{line.kind.reading.replace("#", "{index}")},{line.cell.written}")
  }

  for index, line in trips {
    trip_lines.push("{line.kind.trip.replace("#", "{index}")},{line.cell.written}")
  }

  records_of(reading_lines + ["@8:00,90.0", "@10:00,120.0"], trip_lines)
}

fn count_cars(lines: [Line]) -> Int {
  Set.of(lines.filter(it => it.kind.has_times and it.cell.car != 0).map(it => it.cell.car)).size
}

// The harm would be one car's miles that are paid for by another's rides.
test "records are drawn just when neither box names two cars, and then as if they named none" (
  readings: [Line; 4],
  trips: [Line; 4],
) {
  heading = each("car", "Car ID", "VEHICLE", "vehicle_id", "Plate", "License plate")
  unnamed = Month.read(records_with(readings, trips, "note"), hour)
  expect unnamed is not none
  expect Month.read(records_with(readings, trips, heading), hour)
    == if count_cars(readings) <= 1 and count_cars(trips) <= 1 { unnamed } else { none }
}

// Each of these is the end of a line of trips, after its times.
fn cars_in(headings: Str, ends: List<Text>) -> TwoCars? {
  lines = ends.map(end => "@9:00,@9:10,@9:20,{end}")
  records_of([], ["accepted,pickup,dropoff,{headings}"] + lines).parse().trip_faults.two_cars
}

test "the first two cars are named as they were first written" {
  expect cars_in("Car ID", ["", " Van 9 ", "VAN 9", "van 7", "Van 7", "Van 1"])
    == TwoCars { heading: "Car ID", first: "Van 9", second: "van 7" }
}

test "of several car columns, just the first in the list counts, wherever it is" {
  names = ["car", "car id", "vehicle", "vehicle id", "plate", "license plate"]
  for index, name in names {
    for later in names[index + 1..] {
      expect cars_in("{later},{name}", ["1,7", "2,7"]) is none
      expect cars_in("{later},{name}", ["1,7", "1,9"])?.heading == name
    }
  }

  expect cars_in(each("car type", "vehicle class", "driver"), ["7", "9"]) is none
}

test "a line whose cells may have shifted names no car" {
  expect cars_in("to,car", ["Zoo,7", "Pier 4, north,7"]) is none
}

// Writes records as text, and reads back what was made of them, for any test to use.
import ./records { Parsed, Records }
import ./sheet { Problem }

// In the tests' lines, "@" stands for the example morning's date.
pub fn dated(lines: List<Text>) -> Text { lines.join("\n").replace("@", "2026-06-01 ") }

pub fn records_of(readings: List<Text>, trips: List<Text>) -> Records {
  Records { readings: dated(readings), trips: dated(trips) }
}

// The readings run from 08:00 to 12:00.
pub fn with_trips(lines: List<Text>) -> Parsed {
  records_of(["@08:00,0", "@12:00,50"], lines).parse()
}

// Each mileage is read an hour after the one before it.
pub fn hourly(mileages: List<Text>) -> Parsed {
  var text = ""
  for index, mileage in mileages { text.add("2026-06-01 {index}:00\t{mileage}\n") }
  Records { readings: text }.parse()
}

// The mileages of the readings that were kept.
pub fn tenths(parsed: Parsed) -> List<Int> {
  (parsed.odometer?.readings else []).map(it => Int(it.tenths))
}

pub fn described(problems: [Problem]) -> List<Text> {
  problems.map(it => "{it.line}: {it.message}")
}

// Two hours and 55 miles. With these three trips they're 56.4% paid, and with just A, 27.3%.
pub const airport_readings: List<Text> = [
  "@08:00,100", "@08:10,103", "@08:30,118", "@08:50,130", "@09:00,133", "@09:20,139",
  "@09:30,141", "@09:50,151", "@10:00,155",
]

pub const trip_a = "A,@08:00,@08:10,@08:30"
pub const trip_b = "B,@08:50,@09:00,@09:20"
pub const trip_c = "C,@09:20,@09:30,@09:50"

// Twenty minutes and 4.2 miles. The car gains 0.1 mile from 08:05, and 0.2 from 08:15.
pub const close_readings: List<Text> = [
  "@08:00,100", "@08:05,102", "@08:10,102.1", "@08:15,104", "@08:20,104.2",
]

pub const zoo_trips: List<Text> = ["A,@08:00,@08:00,@08:05,,Zoo", "B,@08:10,@08:10,@08:15,,Zoo"]

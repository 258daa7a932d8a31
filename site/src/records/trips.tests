import ./pasting { described, with_trips }
import ./records { Parsed }

test "a trip may be canceled, hailed in the street, or nameless" {
  parsed = with_trips(["A,@9:00,,@9:04", ",,@8:00,@8:30", "C,@10:00,,,,,@10:02"])
  summary = parsed.trips.map(it => "{it.name} {it.approach().seconds()} {it.ride().seconds()}")
  expect summary == ["Line 2 0 1800", "A 240 0", "C 120 0"]
  expect parsed.trip_faults.problems.is_empty() and parsed.cautions().is_empty()
}

test "a trip that can't have happened is left out, with the reason" {
  parsed = with_trips([
    "A,@9:00,@9:05,@9:30",
    "A,@9:00,@9:05,@9:30",
    "B,@9:10,@9:05,@9:30",
    "C,@9:00,@9:35,@9:30",
    "D,@9:00,@9:05,2026-06-02 9:30",
    "E,@9:00,@9:05",
    "F,@9:00,soon,@9:30",
    "G,2026-06-01,@9:05,@9:30",
    "H,@9:00,,@8:00",
  ])
  expect parsed.trips.size == 1
  expect described(parsed.trip_faults.problems) == [
    "2: It repeats line 1.",
    "3: It's picked up before it's accepted.",
    "4: It's dropped off before it's picked up.",
    "5: It lasts a day or more.",
    "6: It has no drop-off time.",
    "7: “soon” isn't a date and time.",
    "8: “2026-06-01” has no time of day.",
    "9: It ends before it's accepted.",
  ]
}

test "a repeat is left out even if it has no name, and its times are written another way" {
  parsed = with_trips([",@9:00,@9:05,@9:30", ",@09:00:00,@9:05 AM,@9:30", "B,@9:00,@9:05,@9:30"])
  expect parsed.trips.map(it => it.name) == ["Line 1", "B"]
  expect described(parsed.trip_faults.problems) == ["2: It repeats line 1."]
}

type Damage = no_damage | bad_time | stray_quote | extra_cell | blank

// The harm would be trips that go missing, and aren't owned up to.
test "each line is a trip, or the headings, or is counted as left out" (damage: [Damage; 4]) {
  headings = each("", "trip,accepted,pickup,dropoff", "trip,requested,pickup,dropoff")
  lines = List.filled_by(damage.size, number => match damage[number] {
    :no_damage => "T{number},@9:00,@9:05,@9:30"
    :bad_time => "T{number},soon,later,never"
    :stray_quote => "\"T{number},@9:00,@9:05,@9:30"
    :extra_cell => "T{number},@9:00,@9:05,@9:30,,,,more"
    :blank => ""
  })

  parsed = with_trips([headings] + lines)
  unusable_headings = if headings.contains("requested") { 1 } else { 0 }
  expect parsed.trips.size + parsed.lines_left_out()
    == lines.count(line => not line.is_empty()) + unusable_headings
}

// The ride lasts twenty minutes.
fn with_cell(cell: Str, heading: Str = "miles") -> Parsed {
  with_trips(["trip;accepted;pickup;dropoff;{heading}", "A;@9:00;@9:10;@9:30;{cell}"])
}

// A trip that states nothing has -1.
fn stated(parsed: Parsed) -> List<Int> {
  parsed.trips.map(trip => trip.stated.map(it => Int(it)) else -1)
}

test "a ride's miles may be under any of six headings, and no other" {
  for heading in [
    "miles", "Distance", "Trip Miles", "trip_distance", "distance (mi)", "Distance (miles)",
  ] {
    expect stated(with_cell("15", heading: heading)) == [150]
  }

  for heading in ["distance (km)", "pickup distance", "empty miles", "mileage"] {
    expect with_cell("15", heading: heading) == with_cell("")
  }
}

test "a ride's miles are written and rounded as mileages are, up to 150 mph" {
  (cell, tenths) = each(("7,5", 75), ("7.26 mi", 73), ("0.05", 1), ("50", 500), ("50.04", 500))
  expect stated(with_cell(cell)) == [tenths] and with_cell(cell).trip_faults.problems == []
}

test "a blank or a zero states nothing, and isn't named" {
  parsed = with_cell(each("", "0", "0.0 mi", "0.04"))
  expect stated(parsed) == [-1] and parsed.trip_faults.problems == [] and parsed.cautions() == []
}

test "a trip whose miles can't be used is kept, named and counted" {
  cell = each("abc", "-3", "8 km", "NaN", "50.1", "1,000")
  reason = if ["50.1", "1,000"].has(cell) { "needs over 150 mph" } else { "isn't a mileage" }
  parsed = with_cell(cell)
  expect parsed.trips == with_cell("").trips and parsed.lines_left_out() == 0
  expect described(parsed.trip_faults.problems)
    == ["2: “{cell}” {reason}, so the trip is kept without it."]
  expect parsed.cautions() == ["1 line has trip miles that can't be used."]
}

test "a canceled job's cell is ignored, and a ride that takes no time can have no miles" {
  parsed = with_trips([
    "trip,accepted,pickup,dropoff,miles",
    "A,@9:00,,@9:30,3",
    "B,@9:00,,@9:30,abc",
    "C,@9:00,@9:30,@9:30,0",
    "D,@9:00,@9:30,@9:30,0.1",
  ])
  expect stated(parsed) == [-1, -1, -1, -1]
  expect described(parsed.trip_faults.problems)
    == ["5: “0.1” needs over 150 mph, so the trip is kept without it."]
}

test "a repeat is left out whatever its miles, and is named just once" {
  (first, second) = (each("", "4"), each("", "4", "5", "abc"))
  parsed = with_trips([
    "accepted,pickup,dropoff,miles",
    "@9:00,@9:10,@9:30,{first}",
    "@9:00,@9:10,@9:30,{second}",
  ])
  expect stated(parsed) == stated(with_cell(first))
  expect described(parsed.trip_faults.problems) == ["3: It repeats line 2."]
    and parsed.cautions() == ["1 line was left out."]
}

test "whole miles before a cell of three digits aren't taken for thousands" {
  parsed = with_trips(["accepted,pickup,dropoff,miles,seconds", "@9:00,@9:15,@9:30,15,900"])
  expect stated(parsed) == [150] and parsed.trip_faults.problems == []
}

test "trips with no headings have no column of miles" {
  parsed = with_trips(["A,@9:00,@9:10,@9:30,,,,15"])
  expect described(parsed.trip_faults.problems) == ["1: It has more than 7 cells."]
}

// With so few minutes, a line's times come in every order, and often tie.
type Minute = Int where 0 <= it <= 3

fn at(minute: Minute?) -> Text { minute.map(it => "@9:{it}0") else "" }

test "a job that's canceled with no drop-off is read as if it had no pickup and no miles" (
  accepted: Minute?,
  pickup: Minute?,
  canceled: Minute,
) {
  headings = "trip,accepted,pickup,dropoff,canceled,miles"
  start = if accepted is none { pickup } else { accepted }
  parsed =
    with_trips([headings, "A,{at(accepted)},{at(pickup)},,{at(canceled)},{each("", "2", "far")}"])
  expect parsed == with_trips([headings, "A,{at(start)},,,{at(canceled)},"])
  expect parsed.trips.map(trip => (trip.approach().seconds(), trip.ride().seconds()))
    == if start is some(from) and from <= canceled { [(600 * (canceled - from), 0)] } else { [] }
}

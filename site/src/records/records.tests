import time
import ../format
import ../rules/span { day, hour }
import ./pasting { described, hourly, tenths, with_trips }

test "mileages are read to the nearest tenth, however they're written" {
  expect tenths(hourly(["999,5", "1,002", "1,010.26", "1020 mi"])) == [9995, 10020, 10103, 10200]
  expect hourly(["-1", "", "1.234,5", "NaN", "1000000", "9 km"]).reading_problems.size == 6
}

test "one mistyped reading costs only itself" {
  parsed = hourly(["100", "1100", "120", "13", "140"])
  expect tenths(parsed) == [1000, 1200, 1400]
  expect parsed.reading_problems.map(it => it.line) == [2, 4]
}

test "readings may be unsorted or repeated, but a moment keeps just one" {
  text = "2026-06-03,30\n2026-06-01,10\n2026-06-02,20\n2026-06-01,10\n2026-06-02,21"
  parsed = Records { readings: text }.parse()
  expect tenths(parsed) == [100, 200, 300]
  expect described(parsed.reading_problems) == ["5: It's out of step with the readings around it."]
}

test "an impossible jump that's not at an end is kept, and pointed out" {
  parsed = hourly(["100", "120", "1400", "1420"])
  expect tenths(parsed) == [1000, 1200, 14000, 14200]
  expect described(parsed.reading_problems)
    == ["3: It jumps 1,280 miles, which is faster than a car can go."]
}

test "each end loses one reading at most, and the first is judged first" {
  twice = hourly(["0", "1000", "2000", "3000", "4000"])
  expect tenths(twice) == [10000, 20000, 30000]
  expect twice.cautions()[..2]
    == ["2 lines were left out.", "The odometer makes 2 impossible jumps."]
  expect tenths(hourly(["0", "1000", "2000"])) == [10000, 20000]
}

// The records can't show which of the two is wrong.
test "a second reading that's too high, but still in step, costs the first" {
  parsed =
    Records { readings: "2026-06-01 08:00,100\n2026-06-01 08:01,109\n2026-06-01 08:30,110" }.parse()
  expect tenths(parsed) == [1090, 1100] and parsed.reading_problems.map(it => it.line) == [1]
}

test "a reading is a stray from a second over 180 days, even if it's pasted twice" {
  for (time, kept) in [("2026-11-29 00:00:00", 3), ("2026-11-29 00:00:01", 2)] {
    log = "2026-06-01,10\n2026-06-02,20\n{time},30\n{time},30"
    parsed = Records { readings: log }.parse()
    expect tenths(parsed).size == kept and parsed.lines_left_out() == 3 - kept
  }
}

test "two readings that are far apart both stay, and are both doubted" {
  parsed = Records { readings: "2026-06-01,100\n2027-06-01,600.1" }.parse()
  expect tenths(parsed) == [1000, 6001] and parsed.lines_left_out() == 0
  expect parsed.cautions()[..2]
    == ["The reading on line 1 may be mistyped.", "The reading on line 2 may be mistyped."]
}

type Digit = Int where 0 <= it <= 9

test "as many readings are kept as a slow search can keep" (digits: [Digit; 8]) {
  var best = List<Int>()
  for index, digit in digits {
    var length = 1
    for earlier in 0..index {
      if digits[earlier] <= digit { length = max(length, best[earlier] + 1) }
    }

    best.push(length)
  }

  most = best.max() else 0
  expect tenths(hourly(digits.map(digit => "{digit}"))).size == if most < 2 { 0 } else { most }
}

test "a trip may be canceled, hailed in the street, or nameless" {
  parsed = with_trips(["A,@9:00,,@9:04", ",,@8:00,@8:30", "C,@10:00,,,,,@10:02"])
  summary = parsed.trips.map(it => "{it.name} {it.approach().seconds()} {it.ride().seconds()}")
  expect summary == ["Line 2 0 1800", "A 240 0", "C 120 0"]
  expect parsed.trip_problems.is_empty() and parsed.cautions().is_empty()
}

test "a trip that can't have happened is left out, with the reason" {
  parsed = with_trips([
    "A,@9:00,@9:05,@9:30",
    "A,@9:00,@9:05,@9:30",
    "B,@9:10,@9:05,@9:30",
    "C,@9:00,@9:35,@9:30",
    "D,@9:00,@9:05,2026-06-02 9:30",
    "E,@9:00,@9:05",
    "F,@9:00,soon,@9:30",
    "G,2026-06-01,@9:05,@9:30",
    "H,@9:00,,@8:00",
  ])
  expect parsed.trips.size == 1
  expect described(parsed.trip_problems) == [
    "2: It repeats line 1.",
    "3: It's picked up before it's accepted.",
    "4: It's dropped off before it's picked up.",
    "5: It lasts a day or more.",
    "6: It has no drop-off time.",
    "7: “soon” isn't a date and time.",
    "8: “2026-06-01” has no time of day.",
    "9: It ends before it's accepted.",
  ]
}

test "a repeat is left out even if it has no name, and its times are written another way" {
  parsed = with_trips([",@9:00,@9:05,@9:30", ",@09:00:00,@9:05 AM,@9:30", "B,@9:00,@9:05,@9:30"])
  expect parsed.trips.map(it => it.name) == ["Line 1", "B"]
  expect described(parsed.trip_problems) == ["2: It repeats line 1."]
}

test "trips beyond the readings, and mixed clocks, each get a caution" {
  expect with_trips(["A,@11:00Z,@11:30Z,@12:10Z"]).cautions() == [
    "1 trip runs outside the readings, where no miles can be counted.",
    "Only some times have a zone. The rest are taken to be in the first zone given.",
  ]
}

test "a trip's length in minutes isn't taken for its name" {
  parsed = with_trips(["Trip ID,Accepted,Pickup,Dropoff,Trip time", "A,@9:00,@9:05,@9:30,25"])
  expect parsed.trips.map(it => it.name) == ["A"]
}

test "a day's miles aren't taken for the odometer" {
  log = "Date,Odometer reading,Miles\n2026-06-01,48000,100\n2026-06-02,48120,120"
  expect tenths(Records { readings: log }.parse()) == [480_000, 481_200]
}

// The harm would be figures that look right, and come from another column.
test "a heading that names the odometer is never passed over for a vaguer one" {
  exact = each("Odometer", "ODO", "Odometer (mi)", "Odometer reading", "Start odometer")
  vague = each("Miles", "Mileage", "Reading", "Reading time")
  headings = each("Date,{exact},{vague}", "Date,{vague},{exact}")
  cells = if headings.ends_with(exact) { ["7,100", "9,120"] } else { ["100,7", "120,9"] }
  parsed = Records { readings: "{headings}\n2026-06-01,{cells[0]}\n2026-06-02,{cells[1]}" }.parse()
  if exact == "Start odometer" {
    expect described(parsed.reading_problems) == ["1: No column is headed “odometer”."]
  } else {
    expect tenths(parsed) == [1000, 1200]
  }
}

test "a vague heading is the odometer if there's no other" {
  log = "Date,{each("Miles", "Mileage", "Reading")}\n2026-06-01,100\n2026-06-02,120"
  expect tenths(Records { readings: log }.parse()) == [1000, 1200]
}

test "a column of times is never taken for a trip's name or place" {
  ending = each(" time", " timestamp", " date/time", "_at")
  plain = with_trips(["ride id,accepted,pickup,dropoff", "A,@9:00,@9:05,@9:30"])
  for column in [0, 4, 5] {
    for name in trips.columns[column].names {
      headings = "{name}{ending},ride id,accepted{ending},pickup{ending},dropoff{ending}"
      expect with_trips([headings, "25,A,@9:00,@9:05,@9:30"]) == plain
    }
  }
}

test "a mileage that's cut at its comma isn't read as its thousands" {
  log = "time,odometer,note\n2026-06-01,48,213.4\n2026-06-02,49,001.0,"
  parsed = Records { readings: log }.parse()
  expect tenths(parsed) == [] and parsed.reading_problems.map(it => it.line) == [2, 3]
}

type Tenths = Int where 0 <= it <= 9_999_998

// The harm would be a reading that nobody wrote.
test "a mileage with thousands marked is read whole, or else its line is named" (drawn: Tenths) {
  (separator, quote) = (each(",", ";", "\t"), each("", "\""))
  (spare, filler) = each(("", ""), (",", ","), (",note", ""), (",note", ","), (",note", ",ok"))
  decimals = each(".{drawn % 10}", "")
  written = "{quote}{(drawn / 10).with_commas()}{decimals}{quote}"
  lines = ["time,odometer{spare}", "2026-06-01,#{filler}", "2036-06-01,999999.9{filler}"]
  log = lines.join("\n").replace(",", separator).replace("#", written)
  parsed = Records { readings: log }.parse()
  if separator == "," and quote == "" and drawn >= 10_000 {
    expect tenths(parsed) == [] and parsed.reading_problems.map(it => it.line) == [2]
  } else {
    expect tenths(parsed) == [if decimals == "" { drawn / 10 * 10 } else { drawn }, 9_999_999]
  }
}

test "a low mileage before a column of hundreds is read if it has its tenths" {
  log = "time,odometer,range\n2026-06-01,48.0,213\n2026-06-02,90,171\n2026-06-03,170,91"
  parsed = Records { readings: log }.parse()
  expect tenths(parsed) == [480, 1700]
  expect described(parsed.reading_problems) == ["3: “90,171” could be one number or two."]
}

type Damage = no_damage | bad_time | stray_quote | extra_cell | blank

// The harm would be trips that go missing, and aren't owned up to.
test "each line is a trip, or the headings, or is counted as left out" (damage: [Damage; 4]) {
  headings = each("", "trip,accepted,pickup,dropoff", "trip,requested,pickup,dropoff")
  lines = List.filled_by(damage.size, number => match damage[number] {
    :no_damage => "T{number},@9:00,@9:05,@9:30"
    :bad_time => "T{number},soon,later,never"
    :stray_quote => "\"T{number},@9:00,@9:05,@9:30"
    :extra_cell => "T{number},@9:00,@9:05,@9:30,,,,more"
    :blank => ""
  })

  parsed = with_trips([headings] + lines)
  unusable_headings = if headings.contains("requested") { 1 } else { 0 }
  expect parsed.trips.size + parsed.lines_left_out()
    == lines.count(line => not line.is_empty()) + unusable_headings
}

// The harm would be a few days that are drawn as months.
test "any run of days is read back, whichever way round its dates are written" {
  (pattern, length) = (each("%-d/%-m/%Y %R", "%-m/%-d/%Y %R"), each(2, 12))
  start = (20_454 + each(0..365)) * day  // It's any day of 2026.
  moments = List.filled_by(length, index => start + index * day + 8 * hour)
  lines = moments.map(moment => "{format.stamp(pattern, moment)},100")
  parsed = Records { readings: lines.join("\n") }.parse()
  expect (parsed.odometer?.readings else []).map(it => Int(it.moment)) == moments
}

// A date that could be read either way round.
type Part = Int where 1 <= it <= 12
data Slashed { first: Part, second: Part, is_next_year: Bool }

fn Slashed.year(self) -> Int {
  if @is_next_year { 2027 } else { 2026 }
}

fn Slashed.noon(self) -> Text { "{@first}/{@second}/{@year()} 12:00" }

fn Slashed.moment(self, is_day_first: Bool) -> Int {
  (month, date) = if is_day_first { (@second, @first) } else { (@first, @second) }
  noon = time.parse("{@year()}-{month.zero_pad(2)}-{date.zero_pad(2)}T12:00:00Z")
  (noon else panic("every month has twelve days")).ms() / 1000
}

test "the order is the one that brings all the readings and trips closer together" (
  logged: [Slashed?; 3],
  trip: Slashed,
) {
  dates = logged.filter_map(it => it)
  [month_first, day_first] = [false, true].map(order => {
    moments = (dates + [trip]).map(it => it.moment(order)).sorted()
    moments[moments.size - 1] - moments[0]
  }) else panic("there are two orders")

  parsed = Records {
    readings: dates.map(it => "{it.noon()},100").join("\n"),
    trips: "A,{trip.noon()},,{trip.noon()}",
  }.parse()

  expect parsed.trips.map(it => it.accepted) == [trip.moment(day_first < month_first)]
}

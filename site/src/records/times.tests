import test_tabs
import time
import ../driving { open_records, selected }
import ../format
import ../rules/span { day, hour }
import ./pasting { records_of }
import ./records { Records }

// This is 2026-06-01 at 18:05.
const evening = 1_780_337_100

test "the usual ways to write a time all agree" {
  cell = each(
    "2026-06-01 18:05",
    "2026-06-01T18:05:00.4",
    "2026-06-01 6:05 pm",
    "6/1/2026, 6:05:00 PM",
    "6/1/26 18:05",
    "2026/06/01 18:05",
  )
  expect TimeStyle {}.read(cell) == evening
}

test "what isn't a time is refused" {
  expect not is_time(each("", "18:05", "2026152", "2026-06-31 10:00", "1899-12-30 00:00", "T-1"))
}

test "one date that can only be day first decides for them all" {
  expect TimeStyle.guess(["1/6/2026 18:05", "13/6/2026 9:00"]).read("1/6/2026 18:05") == evening
}

test "one mistyped date is outvoted" {
  expect not TimeStyle.guess(["16/2/2026", "6/13/2026", "6/14/2026"]).is_day_first
}

test "a date that shows its order outranks how close the rest would be" {
  expect not TimeStyle.guess(["1/6/2026", "2/6/2026", "6/13/2026"]).is_day_first
  expect TimeStyle.guess(["6/1/2026", "6/2/2026", "13/6/2026"]).is_day_first
}

test "dates that contradict each other equally don't show an order" {
  expect TimeStyle.guess(["1/6/2026", "13/6/2026", "6/14/2026"]).is_day_first
  expect not TimeStyle.guess(["6/1/2026", "13/6/2026", "6/14/2026"]).is_day_first
}

test "dates that are written another way count toward which order is closer" {
  expect TimeStyle.guess([each("2026-06-01 08:00", "2026/06/01"), "1/6/2026 09:00"]).is_day_first
  expect not TimeStyle.guess(["2026-01-06 08:00", "1/6/2026 09:00"]).is_day_first
}

test "times with offsets are moved to the first one's clock" {
  style = TimeStyle.guess(["2026-06-01T09:00-05:00", "2026-06-01T23:05Z"])
  expect style.read("2026-06-01T23:05Z") == evening
  expect style.read("2026-06-01 18:05") == evening
}

// The harm would be a few days that are drawn as months.
test "any run of days is read back, whichever way round its dates are written" {
  (pattern, length) = (each("%-d/%-m/%Y %R", "%-m/%-d/%Y %R"), each(2, 12))
  start = (20_454 + each(0..365)) * day  // It's any day of 2026.
  moments = List.filled_by(length, index => start + index * day + 8 * hour)
  lines = moments.map(moment => "{format.stamp(pattern, moment)},100")
  parsed = Records { readings: lines.join("\n") }.parse()
  expect (parsed.odometer?.readings else []).map(it => Int(it.moment)) == moments
}

// A date that could be read either way round.
type Part = Int where 1 <= it <= 12
data Slashed { first: Part, second: Part, is_next_year: Bool }

fn Slashed.year(self) -> Int {
  if @is_next_year { 2027 } else { 2026 }
}

fn Slashed.noon(self) -> Text { "{@first}/{@second}/{@year()} 12:00" }

fn Slashed.moment(self, is_day_first: Bool) -> Int {
  (month, date) = if is_day_first { (@second, @first) } else { (@first, @second) }
  noon = time.parse("{@year()}-{month.zero_pad(2)}-{date.zero_pad(2)}T12:00:00Z")
  (noon else panic("every month has twelve days")).ms() / 1000
}

test "the order is the one that brings all the readings and trips closer together" (
  logged: [Slashed?; 3],
  trip: Slashed,
) {
  dates = logged.filter_map(it => it)
  [month_first, day_first] = [false, true].map(order => {
    moments = (dates + [trip]).map(it => it.moment(order)).sorted()
    moments[moments.size - 1] - moments[0]
  }) else panic("there are two orders")

  parsed = Records {
    readings: dates.map(it => "{it.noon()},100").join("\n"),
    trips: "A,{trip.noon()},,{trip.noon()}",
  }.parse()

  expect parsed.trips.map(it => it.accepted) == [trip.moment(day_first < month_first)]
}

test "dates that don't show their order are read so as to be close together" with test_tabs {
  for (a, b, c) in [("1/6", "2/6", "3/6"), ("6/1", "6/2", "6/3")] {
    log = records_of(["{a}/2026 08:00,100", "{b}/2026 08:00,200", "{c}/2026 08:00,300"], [])
    expect selected(open_records(log)) == "Mon Jun 1, 08:00 to Wed Jun 3, 08:00"
  }

  one_day = records_of(["1/6/2026 08:00,100", "1/6/2026 09:00,120"], [])
  expect selected(open_records(one_day)) == "Tue Jan 6, 08:00 to 09:00"
}

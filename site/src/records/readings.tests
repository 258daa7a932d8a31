import ../format
import ../rules/span { day, minute }
import ./pasting { described, hourly, tenths }
import ./records { Records }

test "mileages are read to the nearest tenth, however they're written" {
  expect tenths(hourly(["999,5", "1,002", "1,010.26", "1020 mi"])) == [9995, 10020, 10103, 10200]
  expect hourly(["-1", "", "1.234,5", "NaN", "1000000", "9 km"]).reading_faults.problems.size == 6
}

test "one mistyped reading costs only itself" {
  parsed = hourly(["100", "1100", "120", "13", "140"])
  expect tenths(parsed) == [1000, 1200, 1400]
  expect parsed.reading_faults.problems.map(it => it.line) == [2, 4]
}

test "readings may be unsorted or repeated, but a moment keeps just one" {
  text = "2026-06-03,30\n2026-06-01,10\n2026-06-02,20\n2026-06-01,10\n2026-06-02,21"
  parsed = Records { readings: text }.parse()
  expect tenths(parsed) == [100, 200, 300]
  expect described(parsed.reading_faults.problems)
    == ["5: It's out of step with the readings around it."]
}

test "an impossible jump that's not at an end is kept, and pointed out" {
  parsed = hourly(["100", "120", "1400", "1420"])
  expect tenths(parsed) == [1000, 1200, 14000, 14200]
  expect described(parsed.reading_faults.problems)
    == ["3: It jumps 1,280 miles, which is faster than a car can go."]
}

test "each end loses one reading at most, and the first is judged first" {
  twice = hourly(["0", "1000", "2000", "3000", "4000"])
  expect tenths(twice) == [10000, 20000, 30000]
  expect twice.cautions()[..2]
    == ["2 lines were left out.", "The odometer makes 2 impossible jumps."]
  expect tenths(hourly(["0", "1000", "2000"])) == [10000, 20000]
}

// The records can't show which of the two is wrong.
test "a second reading that's too high, but still in step, costs the first" {
  parsed =
    Records { readings: "2026-06-01 08:00,100\n2026-06-01 08:01,109\n2026-06-01 08:30,110" }.parse()
  expect tenths(parsed) == [1090, 1100] and parsed.reading_faults.problems.map(it => it.line) == [1]
}

test "a reading is a stray from a second over 180 days, even if it's pasted twice" {
  for (time, kept) in [("2026-11-29 00:00:00", 3), ("2026-11-29 00:00:01", 2)] {
    log = "2026-06-01,10\n2026-06-02,20\n{time},30\n{time},30"
    parsed = Records { readings: log }.parse()
    expect tenths(parsed).size == kept and parsed.lines_left_out() == 3 - kept
  }
}

test "two readings that are far apart both stay, and are both doubted" {
  parsed = Records { readings: "2026-06-01,100\n2027-06-01,600.1" }.parse()
  expect tenths(parsed) == [1000, 6001] and parsed.lines_left_out() == 0
  expect parsed.cautions()[..2]
    == ["The reading on line 1 may be mistyped.", "The reading on line 2 may be mistyped."]
}

test "a mileage that's cut at its comma isn't read as its thousands" {
  log = "time,odometer,note\n2026-06-01,48,213.4\n2026-06-02,49,001.0,"
  parsed = Records { readings: log }.parse()
  expect tenths(parsed) == [] and parsed.reading_faults.problems.map(it => it.line) == [2, 3]
}

type Tenths = Int where 0 <= it <= 9_999_998

// The harm would be a reading that nobody wrote.
test "a mileage with thousands marked is read whole, or else its line is named" (drawn: Tenths) {
  (separator, quote) = (each(",", ";", "\t"), each("", "\""))
  (spare, filler) = each(("", ""), (",", ","), (",note", ""), (",note", ","), (",note", ",ok"))
  decimals = each(".{drawn % 10}", "")
  written = "{quote}{(drawn / 10).with_commas()}{decimals}{quote}"
  lines = ["time,odometer{spare}", "2026-06-01,#{filler}", "2036-06-01,999999.9{filler}"]
  log = lines.join("\n").replace(",", separator).replace("#", written)
  parsed = Records { readings: log }.parse()
  if separator == "," and quote == "" and drawn >= 10_000 {
    expect tenths(parsed) == [] and parsed.reading_faults.problems.map(it => it.line) == [2]
  } else {
    expect tenths(parsed) == [if decimals == "" { drawn / 10 * 10 } else { drawn }, 9_999_999]
  }
}

test "a low mileage before a column of hundreds is read if it has its tenths" {
  log = "time,odometer,range\n2026-06-01,48.0,213\n2026-06-02,90,171\n2026-06-03,170,91"
  parsed = Records { readings: log }.parse()
  expect tenths(parsed) == [480, 1700]
  expect described(parsed.reading_faults.problems) == ["3: “90,171” could be one number or two."]
}

// With so few values, drawn readings often share a moment or a mileage, or repeat outright.
type Digit = Int where 0 <= it <= 9
data Line { date: Digit, miles: Digit }

fn Line.reading(self) -> Reading { Reading { moment: @date * day, tenths: @miles * 10 } }

fn row_of(line: Size, time: Text, mileage: Text) -> Row {
  Row(line, [time, mileage], [(:time, 0), (:odometer, 1)])
}

// Returns the readings that are kept, and the numbers of the lines that are named as left out.
fn sift(lines: [(Int, Int)]) -> (List<Reading>, List<Int>) {
  rows = List.filled_by(lines.size, index => {
    (date, miles) = lines[index]
    row_of(index + 1, "1970-01-{(date + 1).zero_pad(2)}", "{miles}")
  })

  var problems = List<Problem>()
  kept = read(rows, TimeStyle {}, edit problems)
  (kept, problems.filter(it => it.is_left_out()).map(it => Int(it.line)).sorted())
}

// Tries every choice of readings, and returns those that go forward in time and never backward.
fn rising_runs(readings: [Reading]) -> List<List<Reading>> {
  var runs: List<List<Reading>> = [[]]
  for next in readings.sorted_by(it => it.moment) {
    longer = runs
      .filter(run => run.all(it => it.moment < next.moment and it.tenths <= next.tenths))
      .map(run => run + [next])
    runs.append(longer)
  }

  runs
}

// The most readings win. Then it's the lowest last reading, and so on back to the second, and then
// the highest first.
fn rank(run: [Reading]) -> (Int, List<Int>, Int) {
  first = run.first() else return (0, [], 0)
  (-run.size, run[1..].reversed().map(it => Int(it.tenths)), -first.tenths)
}

test "as many readings are kept as a slow search can keep" (digits: [Digit; 8]) {
  var best = List<Int>()
  for index, digit in digits {
    var length = 1
    for earlier in 0..index {
      if digits[earlier] <= digit { length = max(length, best[earlier] + 1) }
    }

    best.push(length)
  }

  most = best.max() else 0
  expect tenths(hourly(digits.map(digit => "{digit}"))).size == if most < 2 { 0 } else { most }
}

test "the readings that are kept, and the lines that are named, are a slow search's" (
  drawn: [Line?; 8],
) {
  lines = drawn.filter_map(it => it)
  readings = lines.map(it => it.reading())
  best = rising_runs(readings).min_by(run => rank(run)) else panic("the empty run rises")
  (kept, named) = sift(lines.map(it => (Int(it.date), Int(it.miles))))

  // A single reading is too few to draw, so it doesn't matter which it is.
  if best.size < 2 { expect kept.size == best.size } else { expect kept == best }

  // A line that repeats an earlier one isn't a problem of its own.
  expect named == List.filled_by(lines.size, index => index + 1).filter(line => {
    reading = readings[line - 1]
    not kept.has(reading) and not readings[..line - 1].has(reading)
  })
}

type Gains = List<Digit> where 2 <= it.size <= 8

// The harm would be a month with thousands of miles that were never driven.
test "a mistyped mileage between two good ones never changes the total" (
  gains: Gains,
  place: Digit,
  typo: u8,
) {
  var lines = List.filled_by(gains.size + 1, date => (Int(date), 100 + gains[..date].sum()))
  lines[1 + place % (gains.size - 1)].1 = typo
  (kept, named) = sift(lines)
  expect kept[0].tenths == 1000 and kept[kept.size - 1].tenths == 1000 + 10 * gains.sum()
  expect named.size <= 1
}

test "a digit that's missing from the second reading doesn't cost the first" {
  (kept, named) = sift([(0, 48213), (1, 4822), (2, 48240), (3, 48260)])
  expect kept.map(it => it.tenths / 10) == [48213, 48240, 48260] and named == [2]
}

// These are at each limit from one another, just past it and far past it.
const odd_moments: List<Int> = [
  0,
  minute,
  10 * minute,
  4 * hour,
  13 * hour,
  day,
  181 * day,
  361 * day + minute,
  13_000 * day,
]

const odd_tenths: List<Int> = [0, 10, 40, 260, 270, 5000, 5010, 5011, 50_000, 9_999_999]

fn odd_reading(line: Line) -> Reading {
  Reading { moment: odd_moments[line.date % odd_moments.size], tenths: odd_tenths[line.miles] }
}

fn read_back(readings: [Reading]) -> (List<Reading>, List<Problem>) {
  rows = List.filled_by(readings.size, index => {
    Reading { moment, tenths } = readings[index]
    row_of(index + 1, format.stamp("%F %R", moment), format.decimal(tenths))
  })

  var problems = List<Problem>()
  kept = read(rows, TimeStyle {}, edit problems)
  (kept, problems.sorted_by(it => it.line))
}

// No car goes over 150 mph, but an odometer may show only whole miles.
fn is_too_fast(from: Reading, to: Reading) -> Bool {
  F64((to.tenths - from.tenths) / 10) > 1.0 + 150.0 * F64(to.moment - from.moment) / 3600.0
}

// README.md's rules, in their order, for readings that all differ. Returns those that are kept, and
// some words from what's said of each one that's named.
fn slowly_sifted(readings: [Reading]) -> (List<Reading>, Map<Reading, Text>) {
  var said = Map<Reading, Text>()
  strays = readings.filter(one => {
    readings.all(other => other == one or (other.moment - one.moment).abs() > 180 * 86_400)
  })

  near = readings.filter(it => readings.size - strays.size < 2 or not strays.has(it))
  var kept = rising_runs(near).min_by(run => rank(run)) else panic("the empty run rises")
  for it in readings {
    if not kept.has(it) {
      said[it] = if near.has(it) { "out of step" } else { "180 days" }
    }
  }

  if kept.size >= 3 and is_too_fast(kept[0], kept[1]) { said[kept.remove(0)] = "first reading" }
  if kept.size >= 3 and is_too_fast(kept[kept.size - 2], kept[kept.size - 1]) {
    said[kept.remove(kept.size - 1)] = "last reading"
  }

  for index in 1..kept.size {
    (from, to) = (kept[index - 1], kept[index])
    if is_too_fast(from, to) {
      said[to] = "It jumps"
    } else if to.tenths - from.tenths > 5000 {
      if index == 1 { said[from] = "may be mistyped" }
      if index == kept.size - 1 { said[to] = "may be mistyped" }
    }
  }

  (kept, said)
}

test "wild dates and mileages are kept, left out and doubted as the rules say" (drawn: [Line?; 7]) {
  readings = drawn.filter_map(it => it).map(odd_reading)
  (kept, problems) = read_back(readings)
  first_lines = List
    .filled_by(readings.size, index => index + 1)
    .filter(line => not readings[..line - 1].has(readings[line - 1]))
  (expected, said) = slowly_sifted(first_lines.map(line => readings[line - 1]))
  expect kept.size == expected.size
  if kept.size < 2 { return }

  expect kept == expected
  expect problems.map(it => Int(it.line)) == first_lines.filter(it => said.has(readings[it - 1]))
  for problem in problems {
    reading = readings[problem.line - 1]
    expect problem.message.contains(said.get(reading) else panic("it's named"))
    expect problem.is_left_out() == not kept.has(reading)
  }
}

type Typo = digit_too_many | digit_too_few | earlier_year | later_year

// The harm would be a month that's wrecked by one slip, or a good reading that's blamed for it.
test "a wild typo costs just its own line, wherever it is" (
  gains: Gains,
  place: Digit,
  typo: Typo,
) {
  good = List.filled_by(gains.size + 1, index => Reading {
    moment: 20_000 * day + index * 10 * minute,
    tenths: 481_000 + 10 * (index + gains[..index].sum()),
  })

  at = place % good.size
  var typed = copy good, others = copy good
  others.remove(at)
  match typo {
    :digit_too_many => typed[at].tenths *= 10
    :digit_too_few => typed[at].tenths /= 10
    :earlier_year => typed[at].moment -= 365 * day
    :later_year => typed[at].moment += 365 * day
  }

  (kept, problems) = read_back(typed)
  expect kept == others and problems.map(it => Int(it.line)) == [at + 1]
}

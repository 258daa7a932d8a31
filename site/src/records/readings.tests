import ../rules/span { day }

// With so few values, drawn readings often share a moment or a mileage, or repeat outright.
type Digit = Int where 0 <= it <= 9
data Line { date: Digit, miles: Digit }

fn Line.reading(self) -> Reading { Reading { moment: @date * day, tenths: @miles * 10 } }

// Returns the readings that are kept, and the numbers of the lines that are named as left out.
fn sift(lines: [(Int, Int)]) -> (List<Reading>, List<Int>) {
  rows = List.filled_by(lines.size, index => {
    (date, miles) = lines[index]
    Row { line: index + 1, cells: ["1970-01-{(date + 1).zero_pad(2)}", "{miles}"] }
  })

  var problems = List<Problem>()
  kept = read(rows, TimeStyle {}, edit problems)
  (kept, problems.filter(it => it.is_left_out).map(it => Int(it.line)).sorted())
}

// Tries every choice of readings, and returns those that go forward in time and never backward.
fn rising_runs(readings: [Reading]) -> List<List<Reading>> {
  var runs: List<List<Reading>> = [[]]
  for next in readings.sorted_by(it => it.moment) {
    longer = runs
      .filter(run => run.all(it => it.moment < next.moment and it.tenths <= next.tenths))
      .map(run => run + [next])
    runs.append(longer)
  }

  runs
}

// The most readings win. Then it's the lowest last reading, and so on back to the second, and then
// the highest first.
fn rank(run: [Reading]) -> (Int, List<Int>, Int) {
  first = run.first() else return (0, [], 0)
  (-run.size, run[1..].reversed().map(it => Int(it.tenths)), -first.tenths)
}

test "the readings that are kept, and the lines that are named, are a slow search's" (
  drawn: [Line?; 8],
) {
  lines = drawn.filter_map(it => it)
  readings = lines.map(it => it.reading())
  best = rising_runs(readings).min_by(run => rank(run)) else panic("the empty run rises")
  (kept, named) = sift(lines.map(it => (Int(it.date), Int(it.miles))))

  // A single reading is too few to draw, so it doesn't matter which it is.
  if best.size < 2 { expect kept.size == best.size } else { expect kept == best }

  // A line that repeats an earlier one isn't a problem of its own.
  expect named == List.filled_by(lines.size, index => index + 1).filter(line => {
    reading = readings[line - 1]
    not kept.has(reading) and not readings[..line - 1].has(reading)
  })
}

type Gains = List<Digit> where 2 <= it.size <= 8

// The harm would be a month with thousands of miles that were never driven.
test "a mistyped mileage between two good ones never changes the total" (
  gains: Gains,
  place: Digit,
  typo: u8,
) {
  var lines = List.filled_by(gains.size + 1, date => (Int(date), 100 + gains[..date].sum()))
  lines[1 + place % (gains.size - 1)].1 = typo
  (kept, named) = sift(lines)
  expect kept[0].tenths == 1000 and kept[kept.size - 1].tenths == 1000 + 10 * gains.sum()
  expect named.size <= 1
}

test "a digit that's missing from the second reading doesn't cost the first" {
  (kept, named) = sift([(0, 48213), (1, 4822), (2, 48240), (3, 48260)])
  expect kept.map(it => it.tenths / 10) == [48213, 48240, 48260] and named == [2]
}

// Reads odometer readings. It leaves out those that are plainly mistyped, and as few others as it
// can to keep the odometer from running backward.
import ../rules/odometer { Mileage, Reading }
import ../rules/span { day, hour }
import ./column { Column }
import ./sheet { Problem, Row }
import ./times { TimeStyle }

// Readings with no headings have their columns in this order.
pub const columns: List<Column> = [:time, :odometer, :car]

pub const fastest_mph = 150

// A reading that's further than this from every other most likely has the wrong year.
const stray_days = 180

// Nothing beyond the first or last reading can show it to be wrong, so this far out it's doubted.
const far_end_miles = 500

data Entry { line: Size, reading: Reading }

pub fn has_time(row: Row, style: TimeStyle) -> Bool { style.read(row.cell(:time)) is not none }

// Returns the readings in order of time.
pub fn read(rows: [Row], style: TimeStyle, edit problems: List<Problem>) -> List<Reading> {
  var entries = List<Entry>(), seen = Set<Reading>()
  for row in rows {
    reading = read_row(row, style) catch problem {
      problems.push(problem)
      continue
    }

    if not seen.has(reading) { entries.push(Entry { line: row.line, reading }) }
    seen.add(reading)
  }

  // Where two share a moment, the higher goes first, so that no rising run can have both.
  entries.sort_by(entry => (entry.reading.moment, -entry.reading.tenths))
  kept = believable(entries, edit problems)
  problems.append(doubts(kept))
  kept.map(entry => entry.reading)
}

spec fn is_kept_or_named(entry: Entry, kept: [Entry], problems: [Problem]) -> Bool {
  kept.any(it => it.line == entry.line)
    or problems.any(it => it.line == entry.line and it.verdict == :left_out)
}

fn believable(entries: [Entry], edit problems: List<Problem>) -> List<Entry> {
  claim every entry in entries { is_kept_or_named(entry, result, problems) }

  near = without_strays(entries)
  problems.append(left_out(entries, near, "It's over {stray_days} days from every other reading."))
  var kept = longest_rising_run(near)
  problems.append(left_out(near, kept, "It's out of step with the readings around it."))
  if kept.size > 2 and impossible_jump(kept[0], kept[1]) is some(jump) {
    message = "As the first reading, it makes an impossible jump of {jump.with_commas()} miles."
    problems.push(Problem { line: kept.remove(0).line, message })
  }

  last = kept.size - 1
  if kept.size > 2 and impossible_jump(kept[last - 1], kept[last]) is some(jump) {
    message = "As the last reading, it makes an impossible jump of {jump.with_commas()} miles."
    problems.push(Problem { line: kept.remove(last).line, message })
  }

  kept
}

fn left_out(entries: [Entry], kept: [Entry], message: Str) -> List<Problem> {
  claim every entry in entries { is_kept_or_named(entry, kept, result) }

  kept_lines = Set.of(kept.map(entry => entry.line))
  entries
    .filter(entry => not kept_lines.has(entry.line))
    .map(entry => Problem { line: entry.line, message })
}

fn read_row(row: Row, style: TimeStyle) -> Reading {
  (time, mileage) = (row.cell(:time), row.cell(:odometer))
  moment = style.read(time) else fail row.problem("“{time}” isn't a date and time.")
  tenths = read_mileage(mileage) else fail row.problem("“{mileage}” isn't a mileage.")
  Reading { moment, tenths }
}

// A comma marks thousands if three digits follow it, and is otherwise a decimal mark.
pub fn read_mileage(cell: Str) -> Mileage? {
  number = (cell.strip_suffix("mi") else cell).trim()
  groups = number.cut('.').0.split(',').list()
  is_grouped = groups.size > 1 and groups[1..].all(group => group.size == 3)
  miles = try number.replace(",", if is_grouped { "" } else { "." }).to_float()
  Mileage.of(try (miles * 10.0).round().to_int())
}

// The entries are in order of time, so the nearest to each is one of its two neighbors.
fn without_strays(entries: [Entry]) -> List<Entry> {
  var near = List<Entry>()
  for index, entry in entries {
    is_near = [entries.get(index - 1), entries.get(index + 1)].any(neighbor => {
      neighbor is some(it) and (it.reading.moment - entry.reading.moment).abs() <= stray_days * day
    })

    if is_near { near.push(entry) }
  }

  if near.size < 2 { entries } else { near }
}

// This is patience sorting. Dropping each reading that's below the one before it would be simpler,
// but then one digit too many would cost the rest of the month.
fn longest_rising_run(entries: [Entry]) -> List<Entry> {
  var run_ends = List<Int>(), previous = List<Int?>()
  for index, entry in entries {
    length = run_ends.partition_point(end => entries[end].reading.tenths <= entry.reading.tenths)
    previous.push(if length > 0 { run_ends[length - 1] } else { none })
    if length == run_ends.size { run_ends.push(index) } else { run_ends[length] = index }
  }

  var run = List<Entry>(), next: Int? = run_ends.last()
  while next is some(index) {
    run.push(entries[index])
    next = previous[index]
  }

  run.reverse()

  // Of two readings that can't both stay, the search keeps the lower. At the start that's the one
  // that adds miles, so the run begins with the highest that fits, which is also the earliest.
  if run.size > 1 {
    run[0] = entries.first_where(it => it.reading.tenths <= run[1].reading.tenths)
      else panic("the run's own first reading fits")
  }

  run
}

// Returns the whole miles between the two, if no car could have driven them in the time.
fn impossible_jump(earlier: Entry, later: Entry) -> Int? {
  miles = (later.reading.tenths - earlier.reading.tenths) / 10
  seconds = later.reading.moment - earlier.reading.moment

  // An odometer that shows whole miles can gain one in no time at all.
  if (miles - 1) * hour > fastest_mph * seconds { miles } else { none }
}

fn doubts(kept: [Entry]) -> List<Problem> {
  var problems = List<Problem>()
  for index in 1..kept.size {
    (earlier, later) = (kept[index - 1], kept[index])
    if impossible_jump(earlier, later) is some(miles) {
      message = "It jumps {miles.with_commas()} miles, which is faster than a car can go."
      problems.push(Problem { line: later.line, message, verdict: :jump })
    } else if later.reading.tenths - earlier.reading.tenths > far_end_miles * 10 {
      if index == 1 { problems.push(far_end(earlier)) }
      if index == kept.size - 1 { problems.push(far_end(later)) }
    }
  }

  problems
}

fn far_end(entry: Entry) -> Problem {
  message = "It's over {far_end_miles} miles from the reading beside it, so it may be mistyped."
  Problem { line: entry.line, message, verdict: :far_end }
}

// Reads odometer readings, and leaves out as few as it can to keep the odometer from running
// backward.
import ../rules/odometer { Mileage, Reading }
import ../rules/span { hour }
import ./sheet { Column, Problem, Row }
import ./times { TimeStyle }

pub const columns: List<Column> = [
  Column { names: ["time", "date", "when", "recorded", "read"], content: :time },
  Column {
    names: ["odometer", "odometermiles", "odometermi", "odometerreading", "odo"],
    vague_names: ["mileage", "reading", "miles"],
    content: :mileage,
  },
]

const fastest_mph = 150

data Entry { line: Size, reading: Reading }

// Returns the readings in order of time.
pub fn read(rows: [Row], style: TimeStyle, edit problems: List<Problem>) -> List<Reading> {
  var entries = List<Entry>(), seen = Set<Reading>()
  for row in rows {
    reading = read_row(row, style) catch problem {
      problems.push(problem)
      continue
    }

    if not seen.has(reading) { entries.push(Entry { line: row.line, reading }) }
    seen.add(reading)
  }

  // Where two share a moment, the higher goes first, so that no rising run can have both.
  entries.sort_by(entry => (entry.reading.moment, -entry.reading.tenths))
  kept = longest_rising_run(entries)
  kept_lines = Set.of(kept.map(entry => entry.line))
  for entry in entries {
    if kept_lines.has(entry.line) { continue }
    problems.push(Problem {
      line: entry.line,
      message: "It's out of step with the readings around it.",
    })
  }

  problems.append(jumps(kept))
  kept.map(entry => entry.reading)
}

fn read_row(row: Row, style: TimeStyle) -> Reading {
  moment = style.read(row.cells[0]) else fail row.problem("“{row.cells[0]}” isn't a date and time.")
  tenths = read_mileage(row.cells[1]) else fail row.problem("“{row.cells[1]}” isn't a mileage.")
  Reading { moment, tenths }
}

// A comma marks thousands if three digits follow it, and is otherwise a decimal mark.
fn read_mileage(cell: Str) -> Mileage? {
  number = (cell.strip_suffix("mi") else cell).trim()
  groups = number.cut('.').0.split(',').list()
  is_grouped = groups.size > 1 and groups[1..].all(group => group.size == 3)
  miles = try number.replace(",", if is_grouped { "" } else { "." }).to_float()
  Mileage.of(try (miles * 10.0).round().to_int())
}

// This is patience sorting. Dropping each reading that's below the one before it would be simpler,
// but then one digit too many would cost the rest of the month.
fn longest_rising_run(entries: [Entry]) -> List<Entry> {
  var run_ends = List<Int>(), previous = List<Int?>()
  for index, entry in entries {
    length = run_ends.partition_point(end => entries[end].reading.tenths <= entry.reading.tenths)
    previous.push(if length > 0 { run_ends[length - 1] } else { none })
    if length == run_ends.size { run_ends.push(index) } else { run_ends[length] = index }
  }

  var run = List<Entry>(), next: Int? = run_ends.last()
  while next is some(index) {
    run.push(entries[index])
    next = previous[index]
  }

  run.reverse()

  // Of two readings that can't both stay, the search keeps the lower. At the start that's the one
  // that adds miles, so the run begins with the highest that fits, which is also the earliest.
  if run.size > 1 {
    run[0] = entries.first_where(it => it.reading.tenths <= run[1].reading.tenths)
      else panic("the run's own first reading fits")
  }

  run
}

fn jumps(entries: [Entry]) -> List<Problem> {
  var problems = List<Problem>()
  for index in 1..entries.size {
    (earlier, later) = (entries[index - 1].reading, entries[index].reading)
    miles = (later.tenths - earlier.tenths) / 10

    // An odometer that shows whole miles can gain one in no time at all.
    if (miles - 1) * hour > fastest_mph * (later.moment - earlier.moment) {
      message = "It jumps {miles.with_commas()} miles, which is faster than a car can go."
      problems.push(Problem { line: entries[index].line, message, is_left_out: false })
    }
  }

  problems
}

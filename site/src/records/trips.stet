// Reads trip records.
import ../rules/odometer { Mileage }
import ../rules/span { day, hour }
import ../rules/trip { Trip }
import ./column { Column }
import ./readings { fastest_mph, read_mileage }
import ./sheet { Problem, Row }
import ./times { TimeStyle }

// Trips with no headings have their columns in this order.
pub const columns: List<Column> = [
  :trip, :accepted, :pickup, :dropoff, :origin, :destination, :canceled, :miles, :car,
]

const time_columns = columns.filter(column => column.is_time)

// The line has a time, and none that can't be read.
pub fn has_times(row: Row, style: TimeStyle) -> Bool {
  times = time_columns.map(column => read_time(row, column, style)) catch _ { return false }
  times.any(time => time is not none)
}

// Returns the trips in the order that they were accepted.
pub fn read(rows: [Row], style: TimeStyle, edit problems: List<Problem>) -> List<Trip> {
  var trips = List<Trip>(), first_lines = Map<Trip, Size>()
  for row in rows {
    trip = read_row(row, style) catch problem {
      problems.push(problem)
      continue
    }

    // A repeat may write its times another way, and has a made-up name of its own if it had none.
    first_line = first_lines.get_or_insert(Trip { ..trip, name: row.cell(:trip) }, row.line)
    if first_line != row.line {
      problems.push(row.problem("It repeats line {first_line}."))
      continue
    }

    stated = read_stated(row, trip) catch problem {
      problems.push(Problem { ..problem, verdict: :unusable_miles })
      none
    }

    trips.push(Trip { ..trip, stated })
  }

  trips.sorted_by(trip => trip.accepted)
}

spec fn is_between_cells(style: TimeStyle, first: Str, last: Str, moment: Int) -> Bool {
  not first.is_empty()
    and not last.is_empty()
    and style.read(first) is some(from)
    and style.read(last) is some(to)
    and from <= moment < to
}

fn read_row(row: Row, style: TimeStyle) -> Trip {
  // The harm would be paid miles for a passenger who never rode. Someone is aboard just from the
  // pickup to the drop-off that the line gives, so nobody is if it lacks either.
  claim if succeeds {
    every moment: Int {
      result.ride().has(moment)
        == is_between_cells(style, row.cell(:pickup), row.cell(:dropoff), moment)
    }
  }

  accepted_at = read_time(row, :accepted, style)
  pickup_at = read_time(row, :pickup, style)
  drop_off = read_time(row, :dropoff, style)
  canceled = read_time(row, :canceled, style)
  ended = (if drop_off is none { canceled } else { drop_off })
    else fail row.problem("It has no drop-off time.")

  // A passenger who hails the car in the street is picked up without being fetched.
  accepted = accepted_at else pickup_at else fail row.problem("It has no accepted or pickup time.")

  // A no-show has a pickup time too, but nobody got in.
  pickup = if drop_off is none { none } else { pickup_at }
  arrival = pickup else ended
  if ended < accepted { fail row.problem("It ends before it's accepted.") }
  if arrival < accepted { fail row.problem("It's picked up before it's accepted.") }
  if ended < arrival { fail row.problem("It's dropped off before it's picked up.") }

  // One mistyped date would otherwise turn days of empty driving into carrying.
  if ended - accepted >= day { fail row.problem("It lasts a day or more.") }
  name = if row.cell(:trip).is_empty() { "Line {row.line}" } else { row.cell(:trip) }
  Trip {
    name,
    accepted,
    pickup,
    ended,
    origin: row.cell(:origin),
    destination: row.cell(:destination),
  }
}

fn read_stated(row: Row, trip: Trip) -> Mileage? {
  cell = row.cell(:miles)
  if cell.is_empty() or trip.pickup is none { return none }
  tenths = read_mileage(cell)
    else fail row.problem("“{cell}” isn't a mileage, so the trip is kept without it.")
  if tenths * hour > fastest_mph * 10 * trip.ride().seconds() {
    fail row.problem("“{cell}” needs over {fastest_mph} mph, so the trip is kept without it.")
  }

  if tenths == 0 { none } else { tenths }
}

fn read_time(row: Row, column: Column, style: TimeStyle) -> Int? {
  cell = row.cell(column)
  if cell.is_empty() { return none }
  moment = style.read(cell) else fail row.problem("“{cell}” isn't a date and time.")
  if not cell.has(':') { fail row.problem("“{cell}” has no time of day.") }
  moment
}

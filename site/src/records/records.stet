// Turns the two texts that someone pastes into an odometer and its trips.
import json { Json }
import ../rules/odometer { Odometer }
import ../rules/trip { Trip }
import ./cars { TwoCars }
import ./readings
import ./sheet { Problem, Row, Sheet }
import ./times { TimeStyle, offset_in }
import ./trips

pub data Records { car: Text = "", readings: Text = "", trips: Text = "" }
pub Records is Json

pub fn Records.is_blank(self) -> Bool {
  @car.is_blank() and @readings.is_blank() and @trips.is_blank()
}

// What's wrong with the text in one box. The problems are in order of their lines.
pub data Faults { problems: List<Problem>, two_cars: TwoCars? }

// There's no odometer unless at least two readings could be used.
pub data Parsed {
  odometer: Odometer?,
  trips: List<Trip>,
  reading_faults: Faults,
  trip_faults: Faults,
  mixes_clocks: Bool,
}

pub fn Records.parse(self) -> Parsed {
  var reading_sheet = Sheet.read(@readings, readings.columns)
  var trip_sheet = Sheet.read(@trips, trips.columns)
  time_cells = trip_sheet.time_cells() + reading_sheet.time_cells()
  style = TimeStyle.guess(time_cells)
  found_readings = readings.read(reading_sheet.rows, style, edit reading_sheet.problems)
  found_trips = trips.read(trip_sheet.rows, style, edit trip_sheet.problems)
  odometer: Odometer? = if found_readings.size < 2 {
    none
  } else {
    Odometer.from_readings(found_readings) else panic("the readings that are kept are in order")
  }

  Parsed {
    odometer,
    trips: found_trips,
    reading_faults: faults_of(reading_sheet, row => readings.has_time(row, style)),
    trip_faults: faults_of(trip_sheet, row => trips.has_times(row, style)),
    mixes_clocks: time_cells.any(cell => offset_in(cell) is not none)
      and time_cells.any(cell => offset_in(cell) is none and style.read(cell) is not none),
  }
}

fn faults_of(sheet: Sheet, has_times: fn(Row) -> Bool) -> Faults {
  Faults {
    problems: sheet.problems.sorted_by(problem => problem.line),
    two_cars: cars.first_two(sheet, has_times),
  }
}

pub fn Parsed.can_be_drawn(self) -> Bool {
  @odometer is not none and @reading_faults.two_cars is none and @trip_faults.two_cars is none
}

pub fn Parsed.lines_left_out(self) -> Int {
  problems = @reading_faults.problems + @trip_faults.problems
  problems.filter(it => it.is_left_out()).sum(it => it.lines_affected)
}

// Returns what someone should know before trusting figures from these records.
pub fn Parsed.cautions(self) -> List<Text> {
  var cautions = List<Text>()
  odometer = @odometer else return cautions
  outside = @trips.count(trip => not odometer.span().covers(trip.job()))
  left_out = @lines_left_out()
  jumps = @reading_faults.problems.count(problem => problem.verdict == :jump)
  unusable = @trip_faults.problems.count(problem => problem.verdict == :unusable_miles)
  if left_out > 0 {
    cautions.push("{left_out.with_noun("line was", "lines were")} left out.")
  }

  if jumps > 0 {
    cautions.push("The odometer makes {jumps.with_noun("impossible jump", "impossible jumps")}.")
  }

  for problem in @reading_faults.problems {
    if problem.verdict == :far_end {
      cautions.push("The reading on line {problem.line} may be mistyped.")
    }
  }

  if unusable > 0 {
    cautions.push("{unusable.with_noun("line has", "lines have")} trip miles that can't be used.")
  }

  if @trips.is_empty() {
    cautions.push("There are no trips, so every mile is unexplained.")
  }

  if outside > 0 {
    cautions.push(
      "{outside.with_noun("trip runs", "trips run")} outside the readings, where no miles can be counted."
    )
  }

  if @mixes_clocks {
    cautions.push("Only some times have a zone. The rest are taken to be in the first zone given.")
  }

  cautions
}

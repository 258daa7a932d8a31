// Fills in the odometer where two readings are far apart. A steady speed would be wrong there: it
// would have the car driving all night.
import ./category { true_category }
import ./ledger { Ledger, is_parked_at }
import ./odometer { Odometer, Reading }
import ./span { Span, are_apart, has_moment, hour, merged, minute, without }
import ./stated { Progress, StatedRide, parts_of_a_tenth, progress_through, stated_rides }
import ./trip { Trip }

// Time on duty can account for up to a mile a minute.
const seconds_a_tenth = 6

// Readings that are further apart than this say little about any one trip.
const sparse_gap = 30 * minute

// The split is already rough from here, since rides are faster than the driving around them.
pub const rough_gap = 6 * minute

// Many trackers are silent while the engine is off. So a long gap off duty with few miles in it is
// taken for a short drive, and then parking.
const quiet_gap = 2 * hour
const quiet_tenths = 50
const quiet_drive = 10 * minute

// The readings are over two hours and at most five miles apart, with only unexplained time between.
spec fn is_quiet_gap(start: Reading, end: Reading, trips: [Trip], longest_wait: Int) -> Bool {
  end.moment - start.moment > 2 * 3600
    and end.tenths - start.tenths <= 50
    and every moment in start.moment..end.moment {
      true_category(trips, longest_wait, moment) == :unexplained
    }
}

pub fn resolve(measured: Odometer, take trips: List<Trip>, longest_wait: Int) -> Ledger {
  claim result.trips == trips and result.longest_wait == longest_wait
  claim result.span() == measured.span()

  // No estimate ever contradicts a reading that was given.
  claim every reading in measured.readings { result.odometer.at(reading.moment) == reading.tenths }

  // The car is parked for all but the first ten minutes of a quiet gap.
  claim every index in 1..measured.readings.size {
    (start, end) = (measured.readings[index - 1], measured.readings[index])
    if is_quiet_gap(start, end, trips, longest_wait) {
      every moment in start.moment + 600..end.moment {
        is_parked_at(result.odometer, trips, moment)
      }
    }
  }

  shifts = find_shifts(Ledger(copy measured, copy trips, longest_wait))
  odometer = with_estimates(measured, shifts, stated_rides(trips))

  // No shift touches a quiet gap, so it has an estimate that equals the reading at its end.
  prove every index in 1..measured.readings.size {
    (start, end) = (measured.readings[index - 1], measured.readings[index])
    if is_quiet_gap(start, end, trips, longest_wait) {
      is_quiet(start, end, shifts)
        and odometer.readings.has(end)
        and every moment in start.moment + 600..end.moment { odometer.is_stopped(5 * 60, moment) }
    }
  }

  Ledger(odometer, trips, longest_wait)
}

fn find_shifts(ledger: Ledger) -> List<Span> {
  claim every moment: Int {
    if has_moment(result, moment) {
      true_category(ledger.trips, ledger.longest_wait, moment) != :unexplained
    }
  }

  ledger.runs(it => it.category != :unexplained)
}

// If the gap is quiet, one of the readings has the car at its end after the short drive.
spec fn shows_parking(readings: [Reading], start: Reading, end: Reading, shifts: [Span]) -> Bool {
  if is_quiet(start, end, shifts) {
    readings.any(it => it.moment == start.moment + quiet_drive and it.tenths == end.tenths)
  } else {
    true
  }
}

fn with_estimates(measured: Odometer, shifts: [Span], rides: [StatedRide]) -> Odometer {
  claim result.first() == measured.first() and result.last() == measured.last()
  claim every reading in measured.readings { result.readings.has(reading) }
  claim every index in 1..measured.readings.size {
    (start, end) = (measured.readings[index - 1], measured.readings[index])
    shows_parking(result.readings, start, end, shifts)
  }

  var odometer = Odometer(measured.first())
  for index in 1..measured.readings.size {
    invariant odometer.last() == measured.readings[index - 1]

    next = measured.readings[index]
    for estimate in estimates_between(odometer.last(), next, shifts, rides) {
      odometer.add(estimate)
    }

    odometer.add(next)
  }

  odometer
}

// Returns a reading for each moment between the two at which a shift or a stated ride begins or
// ends, or for the moment at which the car parks in a quiet gap.
fn estimates_between(
  start: Reading,
  end: Reading,
  shifts: [Span],
  rides: [StatedRide],
) -> List<Reading> {
  claim shows_parking(result, start, end, shifts)

  if is_quiet(start, end, shifts) {
    return [Reading { moment: start.moment + quiet_drive, tenths: end.tenths }]
  }

  var estimates = List<Reading>()
  gap = Span { from: start.moment, to: end.moment }
  if gap.seconds() <= rough_gap { return estimates }
  aboard = rides.filter(ride => ride.span.overlaps(gap))
  if not aboard.is_empty() {
    // Unless the readings are sparse, duty doesn't come first, so the other time is all alike.
    duty = shifts.filter(shift => gap.seconds() > sparse_gap and shift.overlaps(gap))
    return place_miles(start, end, progress_through(gap, aboard, duty))
  }

  if gap.seconds() <= sparse_gap { return estimates }
  for shift in shifts {
    for moment in [shift.from, shift.to] {
      if start.moment < moment < end.moment {
        estimates.push(estimate_at(moment, start, end, shifts))
      }
    }
  }

  estimates
}

fn is_quiet(start: Reading, end: Reading, shifts: [Span]) -> Bool {
  end.moment - start.moment > quiet_gap
    and end.tenths - start.tenths <= quiet_tenths
    and not shifts.any(shift => shift.overlaps(Span { from: start.moment, to: end.moment }))
}

fn estimate_at(moment: Int, start: Reading, end: Reading, shifts: [Span]) -> Reading {
  whole = split_by_duty(Span { from: start.moment, to: end.moment }, shifts)
  so_far = split_by_duty(Span { from: start.moment, to: moment }, shifts)
  Reading { moment, tenths: start.tenths + duty_first(end.tenths - start.tenths, whole, so_far) }
}

// Returns how much of the distance has been driven so far, given the seconds on duty and off. The
// time on duty gets as many of the miles as it can account for, and time off gets the rest.
fn duty_first(distance: Int, whole: (Int, Int), so_far: (Int, Int)) -> Int {
  (on_duty, off_duty) = whole
  even_share = portion(distance, on_duty, on_duty + off_duty)
  worked = (on_duty / seconds_a_tenth).clamp(even_share, distance)
  portion(worked, so_far.0, on_duty) + portion(distance - worked, so_far.1, off_duty)
}

// Stated rides can leave a gap with no other time on duty, or none off, and then `whole` is zero.
fn portion(distance: Int, part: Int, whole: Int) -> Int {
  if part == 0 { 0 } else { distance * part / whole }
}

fn split_by_duty(span: Span, shifts: [Span]) -> (Int, Int) {
  on_duty = shifts.sum(shift => shift.within(span).seconds())
  (on_duty, span.seconds() - on_duty)
}

// Returns a reading for each of the marks but the first and the last, which are the two given.
fn place_miles(start: Reading, end: Reading, marks: [Progress]) -> List<Reading> {
  marks[1..marks.size - 1].map(mark => placed_at(mark, start, end, marks[marks.size - 1]))
}

// The stated time and the other time are rounded apart, so that neither takes a tenth of the
// other's.
fn placed_at(so_far: Progress, start: Reading, end: Reading, whole: Progress) -> Reading {
  placed = placed_tenths(start, end, whole)
  stated = if placed == nearest(whole.asked, parts_of_a_tenth) {
    nearest(so_far.asked, parts_of_a_tenth)
  } else {
    nearest(i128(placed) * so_far.asked, whole.asked)
  }

  other = duty_first(
    end.tenths - start.tenths - placed,
    (whole.on_duty, whole.off_duty),
    (so_far.on_duty, so_far.off_duty),
  )

  Reading { moment: so_far.moment, tenths: start.tenths + stated + other }
}

// The stated time gets what it asks for, but no more than the odometer gained, and no less than the
// other time has to leave.
fn placed_tenths(start: Reading, end: Reading, whole: Progress) -> Int {
  (distance, seconds) = (end.tenths - start.tenths, end.moment - start.moment)
  other_seconds = whole.on_duty + whole.off_duty
  left_at_60_mph = nearest(distance * seconds_a_tenth - other_seconds, seconds_a_tenth)
  left_at_average = nearest(distance * (seconds - other_seconds), seconds)
  nearest(whole.asked, parts_of_a_tenth).clamp(min(left_at_60_mph, left_at_average), distance)
}

// Rounding down in every gap would add up to a paid share that's too low.
fn nearest(dividend: i128, divisor: Int) -> Int {
  Int((2 * dividend + divisor).floor_div(2 * i128(divisor)))
}

// Returns how much of the distance in `span` was driven between readings over `rough_gap` apart.
pub fn rough_distance(measured: Odometer, ledger: Ledger, span: Span) -> Int {
  var tenths = 0
  for index in 1..measured.readings.size {
    gap = Span { from: measured.readings[index - 1].moment, to: measured.readings[index].moment }
    if gap.seconds() > rough_gap { tenths += ledger.odometer.distance(gap.within(span)) }
  }

  tenths
}

spec fn is_between_close_readings(readings: [Reading], moment: Int) -> Bool {
  any index in 1..readings.size {
    (start, end) = (readings[index - 1], readings[index])
    start.moment <= moment < end.moment and end.moment - start.moment <= 6 * 60
  }
}

// Returns the time whose miles were placed: a stated ride is aboard, between readings that are over
// `rough_gap` apart.
pub fn placed_time(measured: Odometer, trips: [Trip]) -> List<Span> {
  claim are_apart(result)
  claim every moment: Int {
    has_moment(result, moment)
      == (measured.span().has(moment)
        and not is_between_close_readings(measured.readings, moment)
        and any trip in trips { trip.stated is not none and trip.ride().has(moment) })
  }

  aboard = stated_rides(trips).map(ride => ride.span.within(measured.span()))
  prove every moment: Int {
    has_moment(aboard, moment)
      == (measured.span().has(moment)
        and any trip in trips { trip.stated is not none and trip.ride().has(moment) })
  }

  without(merged(aboard), merged(close_gaps(measured)))
}

fn close_gaps(measured: Odometer) -> List<Span> {
  claim every moment: Int {
    has_moment(result, moment) == is_between_close_readings(measured.readings, moment)
  }

  var gaps = List<Span>()
  for index in 1..measured.readings.size {
    invariant every moment: Int {
      has_moment(gaps, moment) == is_between_close_readings(measured.readings[..index], moment)
    }

    gap = Span { from: measured.readings[index - 1].moment, to: measured.readings[index].moment }
    if gap.seconds() <= rough_gap { gaps.push(gap) }
  }

  gaps
}

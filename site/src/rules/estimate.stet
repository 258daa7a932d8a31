// Fills in the odometer where two readings are far apart. A steady speed would be wrong there: it
// would have the car driving all night.
import ./category { true_category }
import ./ledger { Ledger, is_parked_at }
import ./odometer { Odometer, Reading }
import ./span { Span, are_apart, has_moment, hour, merged, minute, without }
import ./stated {
  Progress, StatedRide, has_step, is_alone, is_step, parts_of_a_tenth, progress_through,
  stated_rides,
}
import ./trip { Trip }

// Time on duty can account for up to a mile a minute.
const seconds_a_tenth = 6

// Readings that are further apart than this say little about any one trip.
const sparse_gap = 30 * minute

// The split is already rough from here, since rides are faster than the driving around them.
pub const rough_gap = 6 * minute

// Many trackers are silent while the engine is off. So a long gap off duty with few miles in it is
// taken for a short drive, and then parking.
const quiet_gap = 2 * hour
const quiet_tenths = 50
const quiet_drive = 10 * minute

// The readings are over two hours and at most five miles apart, with only unexplained time between.
spec fn is_quiet_gap(start: Reading, end: Reading, trips: [Trip], longest_wait: Int) -> Bool {
  end.moment - start.moment > 2 * 3600
    and end.tenths - start.tenths <= 50
    and every moment in start.moment..end.moment {
      true_category(trips, longest_wait, moment) == :unexplained
    }
}

// What the stated time asks for is no more than the odometer gained, and the other time can take
// the rest at 60 mph or at the average between the readings.
spec fn is_unscaled(start: Reading, end: Reading, whole: Progress) -> Bool {
  gained = (end.tenths - start.tenths) * parts_of_a_tenth
  (rest, other_seconds) = (gained - whole.asked, whole.on_duty + whole.off_duty)
  rest >= 0
    and (rest * 3600 <= 600 * parts_of_a_tenth * other_seconds
      or rest * (end.moment - start.moment) <= gained * other_seconds)
}

// The ride is unshared, and wholly between two readings that are over six minutes apart.
spec fn is_alone_between(
  ride: StatedRide,
  start: Reading,
  end: Reading,
  rides: [StatedRide],
) -> Bool {
  end.moment - start.moment > 6 * 60
    and start.moment <= ride.span.from
    and ride.span.to <= end.moment
    and is_alone(ride, rides)
}

// Two of the readings are at the ride's two ends, and just its miles apart.
spec fn shows_miles(readings: [Reading], ride: StatedRide) -> Bool {
  any pickup in readings {
    any drop_off in readings {
      pickup.moment == ride.span.from
        and drop_off.moment == ride.span.to
        and drop_off.tenths - pickup.tenths == ride.tenths
    }
  }
}

pub fn resolve(measured: Odometer, take trips: List<Trip>, longest_wait: Int) -> Ledger {
  claim result.trips == trips and result.longest_wait == longest_wait
  claim result.span() == measured.span()

  // No estimate ever contradicts a reading that was given.
  claim every reading in measured.readings { result.odometer.at(reading.moment) == reading.tenths }

  // The car is parked for all but the first ten minutes of a quiet gap.
  claim every index in 1..measured.readings.size {
    (start, end) = (measured.readings[index - 1], measured.readings[index])
    if is_quiet_gap(start, end, trips, longest_wait) {
      every moment in start.moment + 600..end.moment {
        is_parked_at(result.odometer, trips, moment)
      }
    }
  }

  // An unshared ride between two readings gets exactly its stated miles, if nothing is scaled.
  spec duty = find_shifts(Ledger(measured, old trips, longest_wait))
  spec stating = stated_rides(old trips)
  claim every index in 1..measured.readings.size {
    (start, end) = (measured.readings[index - 1], measured.readings[index])
    every ride in stating {
      if is_alone_between(ride, start, end, stating) {
        if progress_between(start, end, duty, stating) returns marks {
          if is_unscaled(start, end, marks[marks.size - 1]) {
            result.odometer.at(ride.span.to) - result.odometer.at(ride.span.from) == ride.tenths
          }
        }
      }
    }
  }

  shifts = find_shifts(Ledger(copy measured, copy trips, longest_wait))
  rides = stated_rides(trips)
  odometer = with_estimates(measured, shifts, rides)

  // A ride is time on duty, so no gap that has one is quiet.
  prove every ride in rides {
    if measured.span().covers(ride.span) { has_moment(shifts, ride.span.from) }
  }

  prove every index in 1..measured.readings.size {
    (start, end) = (measured.readings[index - 1], measured.readings[index])
    every ride in rides {
      if is_alone_between(ride, start, end, rides) { not is_quiet(start, end, shifts) }
    }
  }

  // No shift touches a quiet gap, so it has an estimate that equals the reading at its end.
  prove every index in 1..measured.readings.size {
    (start, end) = (measured.readings[index - 1], measured.readings[index])
    if is_quiet_gap(start, end, trips, longest_wait) {
      is_quiet(start, end, shifts)
        and odometer.readings.has(end)
        and every moment in start.moment + 600..end.moment { odometer.is_stopped(5 * 60, moment) }
    }
  }

  Ledger(odometer, trips, longest_wait)
}

fn find_shifts(ledger: Ledger) -> List<Span> {
  claim every moment: Int {
    has_moment(result, moment)
      == (ledger.span().has(moment)
        and true_category(ledger.trips, ledger.longest_wait, moment) != :unexplained)
  }

  ledger.runs(it => it.category != :unexplained)
}

// If the gap is quiet, one of the readings has the car at its end after the short drive.
spec fn shows_parking(readings: [Reading], start: Reading, end: Reading, shifts: [Span]) -> Bool {
  if is_quiet(start, end, shifts) {
    readings.any(it => it.moment == start.moment + quiet_drive and it.tenths == end.tenths)
  } else {
    true
  }
}

fn with_estimates(measured: Odometer, shifts: [Span], rides: [StatedRide]) -> Odometer {
  claim result.first() == measured.first() and result.last() == measured.last()
  claim every reading in measured.readings { result.readings.has(reading) }
  claim every index in 1..measured.readings.size {
    (start, end) = (measured.readings[index - 1], measured.readings[index])
    shows_parking(result.readings, start, end, shifts)
  }

  claim every index in 1..measured.readings.size {
    (start, end) = (measured.readings[index - 1], measured.readings[index])
    every ride in rides {
      if is_alone_between(ride, start, end, rides) and not is_quiet(start, end, shifts) {
        if progress_between(start, end, shifts, rides) returns marks {
          if is_unscaled(start, end, marks[marks.size - 1]) { shows_miles(result.readings, ride) }
        }
      }
    }
  }

  var odometer = Odometer(measured.first())
  for index in 1..measured.readings.size {
    invariant odometer.last() == measured.readings[index - 1]

    next = measured.readings[index]
    for estimate in estimates_between(odometer.last(), next, shifts, rides) {
      odometer.add(estimate)
    }

    odometer.add(next)
  }

  odometer
}

// Returns a reading for each moment between the two at which a shift or a stated ride begins or
// ends, or for the moment at which the car parks in a quiet gap.
fn estimates_between(
  start: Reading,
  end: Reading,
  shifts: [Span],
  rides: [StatedRide],
) -> List<Reading> {
  require end.can_follow(start)
  claim shows_parking(result, start, end, shifts)
  claim every ride in rides {
    if is_alone_between(ride, start, end, rides) and not is_quiet(start, end, shifts) {
      if progress_between(start, end, shifts, rides) returns marks {
        if is_unscaled(start, end, marks[marks.size - 1]) {
          shows_miles([start] + result + [end], ride)
        }
      }
    }
  }

  if is_quiet(start, end, shifts) {
    return [Reading { moment: start.moment + quiet_drive, tenths: end.tenths }]
  }

  var estimates = List<Reading>()
  gap = Span { from: start.moment, to: end.moment }
  if gap.seconds() <= rough_gap { return estimates }
  if rides.any(ride => ride.span.overlaps(gap)) {
    return place_miles(start, end, progress_between(start, end, shifts, rides))
  }

  if gap.seconds() <= sparse_gap { return estimates }
  for shift in shifts {
    for moment in [shift.from, shift.to] {
      if start.moment < moment < end.moment {
        estimates.push(estimate_at(moment, start, end, shifts))
      }
    }
  }

  estimates
}

fn is_quiet(start: Reading, end: Reading, shifts: [Span]) -> Bool {
  end.moment - start.moment > quiet_gap
    and end.tenths - start.tenths <= quiet_tenths
    and not shifts.any(shift => shift.overlaps(Span { from: start.moment, to: end.moment }))
}

fn estimate_at(moment: Int, start: Reading, end: Reading, shifts: [Span]) -> Reading {
  whole = split_by_duty(Span { from: start.moment, to: end.moment }, shifts)
  so_far = split_by_duty(Span { from: start.moment, to: moment }, shifts)
  Reading { moment, tenths: start.tenths + duty_first(end.tenths - start.tenths, whole, so_far) }
}

// Returns how much of the distance has been driven so far, given the seconds on duty and off. The
// time on duty gets as many of the miles as it can account for, and time off gets the rest.
fn duty_first(distance: Int, whole: (Int, Int), so_far: (Int, Int)) -> Int {
  require distance >= 0 and whole.0 >= 0 and whole.1 >= 0
  claim if so_far == (0, 0) { result == 0 }
  claim if so_far == whole and whole != (0, 0) { result == distance }

  (on_duty, off_duty) = whole
  even_share = portion(distance, on_duty, on_duty + off_duty)
  worked = (on_duty / seconds_a_tenth).clamp(even_share, distance)
  portion(worked, so_far.0, on_duty) + portion(distance - worked, so_far.1, off_duty)
}

// Stated rides can leave a gap with no other time on duty, or none off, and then `whole` is zero.
fn portion(distance: Int, part: Int, whole: Int) -> Int {
  if part == 0 { 0 } else { distance * part / whole }
}

fn split_by_duty(span: Span, shifts: [Span]) -> (Int, Int) {
  on_duty = shifts.sum(shift => shift.within(span).seconds())
  (on_duty, span.seconds() - on_duty)
}

fn progress_between(
  start: Reading,
  end: Reading,
  shifts: [Span],
  rides: [StatedRide],
) -> List<Progress> {
  claim result.size >= 1 and result[0] == Progress { moment: start.moment }
  claim result[result.size - 1].moment == end.moment
  claim result[result.size - 1].on_duty >= 0 and result[result.size - 1].off_duty >= 0
  claim every ride in rides {
    if start.moment <= ride.span.from and ride.span.to <= end.moment and is_alone(ride, rides) {
      has_step(result, ride)
    }
  }

  gap = Span { from: start.moment, to: end.moment }

  // Unless the readings are sparse, duty doesn't come first, so the other time is all alike.
  duty = shifts.filter(shift => gap.seconds() > sparse_gap and shift.overlaps(gap))
  progress_through(gap, rides.filter(ride => ride.span.overlaps(gap)), duty)
}

// Returns a reading for each of the marks but the first and the last, which are the two given.
fn place_miles(start: Reading, end: Reading, marks: [Progress]) -> List<Reading> {
  proved require start.moment < end.moment and start.tenths <= end.tenths
  proved require marks.size >= 1 and marks[0] == Progress { moment: start.moment }
  proved require marks[marks.size - 1].moment == end.moment
  proved require marks[marks.size - 1].on_duty >= 0 and marks[marks.size - 1].off_duty >= 0
  claim every ride: StatedRide {
    if has_step(marks, ride) and is_unscaled(start, end, marks[marks.size - 1]) {
      shows_miles([start] + result + [end], ride)
    }
  }

  whole = marks[marks.size - 1]
  readings = marks.map(mark => placed_at(mark, start, end, whole))
  prove readings[0] == start and readings[readings.size - 1] == end
  prove [start] + readings[1..readings.size - 1] + [end] == readings
  prove every ride: StatedRide {
    every index in 1..marks.size {
      if is_step(marks[index - 1], marks[index], ride) and is_unscaled(start, end, whole) {
        readings[index].tenths - readings[index - 1].tenths == ride.tenths
          and readings[index - 1].moment == ride.span.from
          and readings[index].moment == ride.span.to
      }
    }
  }

  readings[1..readings.size - 1]
}

// The stated time and the other time are rounded apart, so that neither takes a tenth of the
// other's.
fn placed_at(so_far: Progress, start: Reading, end: Reading, whole: Progress) -> Reading {
  require whole.on_duty >= 0 and whole.off_duty >= 0
  claim if so_far == Progress { moment: start.moment } { result == start }
  claim if so_far == whole and whole.moment == end.moment { result == end }

  placed = placed_tenths(start, end, whole)
  stated = if placed == nearest(whole.asked, parts_of_a_tenth) {
    nearest(so_far.asked, parts_of_a_tenth)
  } else {
    nearest(i128(placed) * so_far.asked, whole.asked)
  }

  other = duty_first(
    end.tenths - start.tenths - placed,
    (whole.on_duty, whole.off_duty),
    (so_far.on_duty, so_far.off_duty),
  )

  Reading { moment: so_far.moment, tenths: start.tenths + stated + other }
}

// The stated time gets what it asks for, but no more than the odometer gained, and no less than the
// other time has to leave.
fn placed_tenths(start: Reading, end: Reading, whole: Progress) -> Int {
  require end.can_follow(start)
  claim if is_unscaled(start, end, whole) { is_nearest(result, whole.asked, parts_of_a_tenth) }
  claim result <= end.tenths - start.tenths
  claim if whole.on_duty + whole.off_duty == 0 { result == end.tenths - start.tenths }

  (distance, seconds) = (end.tenths - start.tenths, end.moment - start.moment)
  other_seconds = whole.on_duty + whole.off_duty
  asked = nearest(whole.asked, parts_of_a_tenth)
  left_at_60_mph = nearest(distance * seconds_a_tenth - other_seconds, seconds_a_tenth)
  left_at_average = nearest(distance * (seconds - other_seconds), seconds)
  proof rounding_keeps_order(
    left_at_average,
    distance * (seconds - other_seconds),
    seconds,
    asked,
    whole.asked,
  )
  asked.clamp(min(left_at_60_mph, left_at_average), distance)
}

spec fn is_nearest(rounded: Int, dividend: Int, divisor: Int) -> Bool {
  (2 * rounded - 1) * divisor <= 2 * dividend < (2 * rounded + 1) * divisor
}

proof fn rounding_keeps_order(low: Int, dividend: Int, divisor: Int, high: Int, parts: Int) {
  require divisor > 0
    and is_nearest(low, dividend, divisor)
    and is_nearest(high, parts, parts_of_a_tenth)
  claim if dividend * parts_of_a_tenth <= parts * divisor { low <= high }

  prove 2 * parts * divisor < (2 * high + 1) * parts_of_a_tenth * divisor
}

// Rounding down in every gap would add up to a paid share that's too low.
fn nearest(dividend: i128, divisor: Int) -> Int {
  require divisor > 0
  claim (2 * result - 1) * divisor <= 2 * dividend < (2 * result + 1) * divisor

  Int((2 * dividend + divisor).floor_div(2 * i128(divisor)))
}

// Returns how much of the distance in `span` was driven between readings over `rough_gap` apart.
pub fn rough_distance(measured: Odometer, ledger: Ledger, span: Span) -> Int {
  var tenths = 0
  for index in 1..measured.readings.size {
    gap = Span { from: measured.readings[index - 1].moment, to: measured.readings[index].moment }
    if gap.seconds() > rough_gap { tenths += ledger.odometer.distance(gap.within(span)) }
  }

  tenths
}

spec fn is_between_close_readings(readings: [Reading], moment: Int) -> Bool {
  any index in 1..readings.size {
    (start, end) = (readings[index - 1], readings[index])
    start.moment <= moment < end.moment and end.moment - start.moment <= 6 * 60
  }
}

// Returns the time whose miles were placed: a stated ride is aboard, between readings that are over
// `rough_gap` apart.
pub fn placed_time(measured: Odometer, trips: [Trip]) -> List<Span> {
  claim are_apart(result)
  claim every moment: Int {
    has_moment(result, moment)
      == (measured.span().has(moment)
        and not is_between_close_readings(measured.readings, moment)
        and any trip in trips { trip.stated is not none and trip.ride().has(moment) })
  }

  aboard = stated_rides(trips).map(ride => ride.span.within(measured.span()))
  prove every moment: Int {
    has_moment(aboard, moment)
      == (measured.span().has(moment)
        and any trip in trips { trip.stated is not none and trip.ride().has(moment) })
  }

  without(merged(aboard), merged(close_gaps(measured)))
}

fn close_gaps(measured: Odometer) -> List<Span> {
  claim every moment: Int {
    has_moment(result, moment) == is_between_close_readings(measured.readings, moment)
  }

  var gaps = List<Span>()
  for index in 1..measured.readings.size {
    invariant every moment: Int {
      has_moment(gaps, moment) == is_between_close_readings(measured.readings[..index], moment)
    }

    gap = Span { from: measured.readings[index - 1].moment, to: measured.readings[index].moment }
    if gap.seconds() <= rough_gap { gaps.push(gap) }
  }

  gaps
}

// Fills in the odometer where two readings are far apart. A steady speed would be wrong there: it
// would have the car driving all night.
import ./category { true_category }
import ./ledger { Ledger, is_parked_at }
import ./odometer { Odometer, Reading }
import ./placing { is_alone_between, is_unscaled, place_miles, progress_between, shows_miles }
import ./span { Span, has_moment, hour, minute }
import ./stated { StatedRide, stated_rides }
import ./trip { Trip }

// Time on duty can account for up to a mile a minute.
pub const seconds_a_tenth = 6

// Readings that are further apart than this say little about any one trip.
pub const sparse_gap = 30 * minute

// The split is already rough from here, since rides are faster than the driving around them.
pub const rough_gap = 6 * minute

// Many trackers are silent while the engine is off. So a long gap off duty with few miles in it is
// taken for a short drive, and then parking.
const quiet_gap = 2 * hour
const quiet_tenths = 50
const quiet_drive = 10 * minute

// The readings are over two hours and at most five miles apart, with only unexplained time between.
spec fn is_quiet_gap(start: Reading, end: Reading, trips: [Trip], longest_wait: Int) -> Bool {
  end.moment - start.moment > 2 * 3600
    and end.tenths - start.tenths <= 50
    and every moment in start.moment..end.moment {
      true_category(trips, longest_wait, moment) == :unexplained
    }
}

pub fn resolve(measured: Odometer, take trips: List<Trip>, longest_wait: Int) -> Ledger {
  claim result.trips == trips and result.longest_wait == longest_wait
  claim result.span() == measured.span()

  // No estimate ever contradicts a reading that was given.
  claim every reading in measured.readings { result.odometer.at(reading.moment) == reading.tenths }

  // The car is parked for all but the first ten minutes of a quiet gap.
  claim every index in 1..measured.readings.size {
    (start, end) = (measured.readings[index - 1], measured.readings[index])
    if is_quiet_gap(start, end, trips, longest_wait) {
      every moment in start.moment + 600..end.moment {
        is_parked_at(result.odometer, trips, moment)
      }
    }
  }

  // An unshared ride between two readings gets exactly its stated miles, if nothing is scaled.
  spec duty = find_shifts(Ledger(measured, old trips, longest_wait))
  spec stating = stated_rides(old trips)
  claim every index in 1..measured.readings.size {
    (start, end) = (measured.readings[index - 1], measured.readings[index])
    every ride in stating {
      if is_alone_between(ride, start, end, stating) {
        if progress_between(start, end, duty, stating) returns marks {
          if is_unscaled(start, end, marks[marks.size - 1]) {
            result.odometer.at(ride.span.to) - result.odometer.at(ride.span.from) == ride.tenths
          }
        }
      }
    }
  }

  shifts = find_shifts(Ledger(copy measured, copy trips, longest_wait))
  rides = stated_rides(trips)
  odometer = with_estimates(measured, shifts, rides)

  // A ride is time on duty, so no gap that has one is quiet.
  prove every ride in rides {
    if measured.span().covers(ride.span) { has_moment(shifts, ride.span.from) }
  }

  prove every index in 1..measured.readings.size {
    (start, end) = (measured.readings[index - 1], measured.readings[index])
    every ride in rides {
      if is_alone_between(ride, start, end, rides) { not is_quiet(start, end, shifts) }
    }
  }

  // No shift touches a quiet gap, so it has an estimate that equals the reading at its end.
  prove every index in 1..measured.readings.size {
    (start, end) = (measured.readings[index - 1], measured.readings[index])
    if is_quiet_gap(start, end, trips, longest_wait) {
      is_quiet(start, end, shifts)
        and odometer.readings.has(end)
        and every moment in start.moment + 600..end.moment { odometer.is_stopped(5 * 60, moment) }
    }
  }

  Ledger(odometer, trips, longest_wait)
}

fn find_shifts(ledger: Ledger) -> List<Span> {
  claim every moment: Int {
    has_moment(result, moment)
      == (ledger.span().has(moment)
        and true_category(ledger.trips, ledger.longest_wait, moment) != :unexplained)
  }

  ledger.runs(it => it.category != :unexplained)
}

// If the gap is quiet, one of the readings has the car at its end after the short drive.
spec fn shows_parking(readings: [Reading], start: Reading, end: Reading, shifts: [Span]) -> Bool {
  if is_quiet(start, end, shifts) {
    readings.any(it => it.moment == start.moment + quiet_drive and it.tenths == end.tenths)
  } else {
    true
  }
}

fn with_estimates(measured: Odometer, shifts: [Span], rides: [StatedRide]) -> Odometer {
  claim result.first() == measured.first() and result.last() == measured.last()
  claim every reading in measured.readings { result.readings.has(reading) }
  claim every index in 1..measured.readings.size {
    (start, end) = (measured.readings[index - 1], measured.readings[index])
    shows_parking(result.readings, start, end, shifts)
  }

  claim every index in 1..measured.readings.size {
    (start, end) = (measured.readings[index - 1], measured.readings[index])
    every ride in rides {
      if is_alone_between(ride, start, end, rides) and not is_quiet(start, end, shifts) {
        if progress_between(start, end, shifts, rides) returns marks {
          if is_unscaled(start, end, marks[marks.size - 1]) { shows_miles(result.readings, ride) }
        }
      }
    }
  }

  var odometer = Odometer(measured.first())
  for index in 1..measured.readings.size {
    invariant odometer.last() == measured.readings[index - 1]

    next = measured.readings[index]
    for estimate in estimates_between(odometer.last(), next, shifts, rides) {
      odometer.add(estimate)
    }

    odometer.add(next)
  }

  odometer
}

// Returns a reading for each moment between the two at which a shift or a stated ride begins or
// ends, or for the moment at which the car parks in a quiet gap.
fn estimates_between(
  start: Reading,
  end: Reading,
  shifts: [Span],
  rides: [StatedRide],
) -> List<Reading> {
  require end.can_follow(start)
  claim shows_parking(result, start, end, shifts)
  claim every ride in rides {
    if is_alone_between(ride, start, end, rides) and not is_quiet(start, end, shifts) {
      if progress_between(start, end, shifts, rides) returns marks {
        if is_unscaled(start, end, marks[marks.size - 1]) {
          shows_miles([start] + result + [end], ride)
        }
      }
    }
  }

  if is_quiet(start, end, shifts) {
    return [Reading { moment: start.moment + quiet_drive, tenths: end.tenths }]
  }

  var estimates = List<Reading>()
  gap = Span { from: start.moment, to: end.moment }
  if gap.seconds() <= rough_gap { return estimates }
  if rides.any(ride => ride.span.overlaps(gap)) {
    return place_miles(start, end, progress_between(start, end, shifts, rides))
  }

  if gap.seconds() <= sparse_gap { return estimates }
  for shift in shifts {
    for moment in [shift.from, shift.to] {
      if start.moment < moment < end.moment {
        estimates.push(estimate_at(moment, start, end, shifts))
      }
    }
  }

  estimates
}

fn is_quiet(start: Reading, end: Reading, shifts: [Span]) -> Bool {
  end.moment - start.moment > quiet_gap
    and end.tenths - start.tenths <= quiet_tenths
    and not shifts.any(shift => shift.overlaps(Span { from: start.moment, to: end.moment }))
}

fn estimate_at(moment: Int, start: Reading, end: Reading, shifts: [Span]) -> Reading {
  whole = split_by_duty(Span { from: start.moment, to: end.moment }, shifts)
  so_far = split_by_duty(Span { from: start.moment, to: moment }, shifts)
  Reading { moment, tenths: start.tenths + duty_first(end.tenths - start.tenths, whole, so_far) }
}

// Returns how much of the distance has been driven so far, given the seconds on duty and off. The
// time on duty gets as many of the miles as it can account for, and time off gets the rest.
pub fn duty_first(distance: Int, whole: (Int, Int), so_far: (Int, Int)) -> Int {
  require distance >= 0 and whole.0 >= 0 and whole.1 >= 0
  claim if so_far == (0, 0) { result == 0 }
  claim if so_far == whole and whole != (0, 0) { result == distance }

  (on_duty, off_duty) = whole
  even_share = portion(distance, on_duty, on_duty + off_duty)
  worked = (on_duty / seconds_a_tenth).clamp(even_share, distance)
  portion(worked, so_far.0, on_duty) + portion(distance - worked, so_far.1, off_duty)
}

// Stated rides can leave a gap with no other time on duty, or none off, and then `whole` is zero.
fn portion(distance: Int, part: Int, whole: Int) -> Int {
  if part == 0 { 0 } else { distance * part / whole }
}

fn split_by_duty(span: Span, shifts: [Span]) -> (Int, Int) {
  on_duty = shifts.sum(shift => shift.within(span).seconds())
  (on_duty, span.seconds() - on_duty)
}

// Returns how much of the distance in `span` was driven between readings over `rough_gap` apart.
pub fn rough_distance(measured: Odometer, ledger: Ledger, span: Span) -> Int {
  var tenths = 0
  for index in 1..measured.readings.size {
    gap = Span { from: measured.readings[index - 1].moment, to: measured.readings[index].moment }
    if gap.seconds() > rough_gap { tenths += ledger.odometer.distance(gap.within(span)) }
  }

  tenths
}

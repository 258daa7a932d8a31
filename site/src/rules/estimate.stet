// Fills in the odometer where two readings are far apart. A steady speed would be wrong there: it
// would have the car driving all night.
import ./category { true_category }
import ./duty { share_by_duty }
import ./gaps { rough_gap }
import ./ledger { Ledger, is_parked_at }
import ./odometer { Odometer, Reading }
import ./placing { is_alone_between, is_unscaled, place_miles, progress_between, shows_miles }
import ./span { Span, has_moment, hour, minute }
import ./stated { StatedRide, stated_rides }
import ./trip { Trip }

// Readings that are further apart than this say little about any one trip, so time on duty gets
// their miles first.
const sparse_gap = 30 * minute

// Many trackers are silent while the engine is off. So a long gap off duty with few miles in it is
// taken for a short drive, and then parking.
const quiet_gap = 2 * hour
const quiet_tenths = 50
const quiet_drive = 10 * minute

// The readings are over two hours and at most five miles apart, with only unexplained time between.
spec fn is_quiet_gap(start: Reading, end: Reading, trips: [Trip], longest_wait: Int) -> Bool {
  end.moment - start.moment > 2 * 3600
    and end.tenths - start.tenths <= 50
    and every moment in start.moment..end.moment {
      true_category(trips, longest_wait, moment) == :unexplained
    }
}

pub fn resolve(measured: Odometer, take trips: List<Trip>, longest_wait: Int) -> Ledger {
  claim result.trips == trips and result.longest_wait == longest_wait
  claim result.span() == measured.span()

  // No estimate ever contradicts a reading that was given.
  claim every reading in measured.readings { result.odometer.at(reading.moment) == reading.tenths }

  // The car is parked for all but the first ten minutes of a quiet gap.
  claim every index in 1..measured.readings.size {
    (start, end) = (measured.readings[index - 1], measured.readings[index])
    if is_quiet_gap(start, end, trips, longest_wait) {
      every moment in start.moment + 600..end.moment {
        is_parked_at(result.odometer, trips, moment)
      }
    }
  }

  // An unshared ride between two readings gets exactly its stated miles, if nothing is scaled.
  spec duty = find_shifts(Ledger(measured, old trips, longest_wait))
  spec stating = stated_rides(old trips)
  claim every index in 1..measured.readings.size {
    (start, end) = (measured.readings[index - 1], measured.readings[index])
    every ride in stating {
      if is_alone_between(ride, start, end, stating) {
        if progress_between(start, end, favored_shifts(start, end, duty), stating) returns marks {
          if is_unscaled(start, end, marks[marks.size - 1]) {
            result.odometer.at(ride.span.to) - result.odometer.at(ride.span.from) == ride.tenths
          }
        }
      }
    }
  }

  shifts = find_shifts(Ledger(copy measured, copy trips, longest_wait))
  rides = stated_rides(trips)
  odometer = with_estimates(measured, shifts, rides)

  // A ride is time on duty, so no gap that has one is quiet.
  prove every ride in rides {
    if measured.span().covers(ride.span) { has_moment(shifts, ride.span.from) }
  }

  prove every index in 1..measured.readings.size {
    (start, end) = (measured.readings[index - 1], measured.readings[index])
    every ride in rides {
      if is_alone_between(ride, start, end, rides) { not is_quiet(start, end, shifts) }
    }
  }

  // No shift touches a quiet gap, so it has an estimate that equals the reading at its end.
  prove every index in 1..measured.readings.size {
    (start, end) = (measured.readings[index - 1], measured.readings[index])
    if is_quiet_gap(start, end, trips, longest_wait) {
      is_quiet(start, end, shifts)
        and odometer.readings.has(end)
        and every moment in start.moment + 600..end.moment { odometer.is_stopped(5 * 60, moment) }
    }
  }

  Ledger(odometer, trips, longest_wait)
}

fn find_shifts(ledger: Ledger) -> List<Span> {
  claim every moment: Int {
    has_moment(result, moment)
      == (ledger.span().has(moment)
        and true_category(ledger.trips, ledger.longest_wait, moment) != :unexplained)
  }

  ledger.spans_where(it => it.category != :unexplained)
}

// If the gap is quiet, one of the readings has the car at its end after the short drive.
spec fn shows_parking(readings: [Reading], start: Reading, end: Reading, shifts: [Span]) -> Bool {
  if is_quiet(start, end, shifts) {
    readings.any(it => it.moment == start.moment + quiet_drive and it.tenths == end.tenths)
  } else {
    true
  }
}

fn with_estimates(measured: Odometer, shifts: [Span], rides: [StatedRide]) -> Odometer {
  claim result.first() == measured.first() and result.last() == measured.last()
  claim every reading in measured.readings { result.readings.has(reading) }
  claim every index in 1..measured.readings.size {
    (start, end) = (measured.readings[index - 1], measured.readings[index])
    shows_parking(result.readings, start, end, shifts)
  }

  claim every index in 1..measured.readings.size {
    (start, end) = (measured.readings[index - 1], measured.readings[index])
    every ride in rides {
      if is_alone_between(ride, start, end, rides) and not is_quiet(start, end, shifts) {
        if progress_between(start, end, favored_shifts(start, end, shifts), rides) returns marks {
          if is_unscaled(start, end, marks[marks.size - 1]) { shows_miles(result.readings, ride) }
        }
      }
    }
  }

  var odometer = Odometer(measured.first())
  for index in 1..measured.readings.size {
    invariant odometer.last() == measured.readings[index - 1]

    next = measured.readings[index]
    estimates = estimates_between(odometer.last(), next, shifts, rides)
    for estimate in estimates { odometer.add(estimate) }

    odometer.add(next)

    // The odometer now has all the readings of this gap, so it shows whatever they do.
    prove every ride in rides {
      if shows_miles([measured.readings[index - 1]] + estimates + [next], ride) {
        shows_miles(odometer.readings, ride)
      }
    }
  }

  odometer
}

// Chooses how a gap is filled, and returns a reading for each moment in it at which the speed may
// change. With none, the car keeps a steady speed.
fn estimates_between(
  start: Reading,
  end: Reading,
  shifts: [Span],
  rides: [StatedRide],
) -> List<Reading> {
  require end.can_follow(start)
  claim shows_parking(result, start, end, shifts)
  claim every ride in rides {
    if is_alone_between(ride, start, end, rides) and not is_quiet(start, end, shifts) {
      if progress_between(start, end, favored_shifts(start, end, shifts), rides) returns marks {
        if is_unscaled(start, end, marks[marks.size - 1]) {
          shows_miles([start] + result + [end], ride)
        }
      }
    }
  }

  if is_quiet(start, end, shifts) {
    return [Reading { moment: start.moment + quiet_drive, tenths: end.tenths }]
  }

  gap = Span { from: start.moment, to: end.moment }
  if gap.seconds() <= rough_gap { return [] }
  duty = favored_shifts(start, end, shifts)
  if rides.any(ride => ride.span.overlaps(gap)) {
    place_miles(start, end, progress_between(start, end, duty, rides))
  } else {
    share_by_duty(start, end, duty)
  }
}

// Returns the shifts that get the miles first. Unless the readings are sparse there are none, so
// the time on duty and off is all alike.
fn favored_shifts(start: Reading, end: Reading, shifts: [Span]) -> List<Span> {
  gap = Span { from: start.moment, to: end.moment }
  if gap.seconds() > sparse_gap { shifts.filter(shift => shift.overlaps(gap)) } else { [] }
}

fn is_quiet(start: Reading, end: Reading, shifts: [Span]) -> Bool {
  end.moment - start.moment > quiet_gap
    and end.tenths - start.tenths <= quiet_tenths
    and not shifts.any(shift => shift.overlaps(Span { from: start.moment, to: end.moment }))
}

// README.md's rules in their slowest and plainest form, for the tests to compare against. Nothing
// here may call the code that it checks, or one slip would be in both.
import ./category { Category }
import ./odometer { Reading }
import ./trip { Trip }

pub fn is_aboard(trips: [Trip], moment: Int) -> Bool {
  trips.any(trip => trip.pickup is some(pickup) and pickup <= moment < trip.ended)
}

pub fn has_job(trips: [Trip], moment: Int) -> Bool {
  trips.any(trip => trip.accepted <= moment < trip.ended)
}

pub fn category(trips: [Trip], longest_wait: Int, moment: Int) -> Category {
  if is_aboard(trips, moment) { return :carrying }
  if has_job(trips, moment) { return :fetching }
  is_between = trips.any(earlier => trips.any(later => {
    earlier.ended <= moment < later.accepted and later.accepted - earlier.ended <= longest_wait
  }))

  if is_between { :cruising } else { :unexplained }
}

// Returns the tenths that are driven in each step from one reading to the next. `categories` has
// the category of each of those steps.
pub fn tenths_by_step(start: Reading, end: Reading, categories: [Category]) -> List<F64> {
  (seconds, distance) = (end.moment - start.moment, F64(end.tenths - start.tenths))
  steps = F64(categories.size)
  if seconds <= 30 * 60 { return categories.map(_ => distance / steps) }

  // Such a gap has steps of ten minutes or more, so its first ten are all in the first step.
  if seconds > 2 * 3600 and distance <= 50.0 and categories.all(it => it == :unexplained) {
    return List.filled_by(categories.size, step => if step == 0 { distance } else { 0.0 })
  }

  on_duty = F64(categories.count(it => it != :unexplained))
  step_at_60_mph = 600.0 * F64(seconds) / 3600.0 / steps
  worked = if distance > step_at_60_mph * steps {
    (distance * on_duty / steps).floor()  // Time on duty gets a whole number of tenths.
  } else {
    min(distance, step_at_60_mph * on_duty)
  }

  categories.map(it => {
    if it == :unexplained { (distance - worked) / (steps - on_duty) } else { worked / on_duty }
  })
}

// Returns the tenths a second of the fastest stated ride that's aboard.
pub fn stated_speed(trips: [Trip], moment: Int) -> F64? {
  var fastest: F64? = none
  for trip in trips {
    if trip.stated is some(tenths)
        and trip.pickup is some(pickup)
        and pickup <= moment < trip.ended {
      fastest = max(fastest else 0.0, F64(tenths) / F64(trip.ended - pickup))
    }
  }

  fastest
}

// The same as `tenths_by_step`, where `speeds` has the stated speed in each step that has one.
pub fn placed_by_step(
  start: Reading,
  end: Reading,
  categories: [Category],
  speeds: [F64?],
) -> List<F64> {
  (seconds, distance) = (end.moment - start.moment, F64(end.tenths - start.tenths))
  if seconds <= 6 * 60 or speeds.all(it => it is none) {
    return tenths_by_step(start, end, categories)
  }

  step = F64(seconds) / F64(speeds.size)
  asked = speeds.sum(speed => (speed else 0.0) * step)
  others = F64(speeds.count(it => it is none))
  step_at_60_mph = 600.0 * step / 3600.0
  most = others * max(step_at_60_mph, distance / F64(speeds.size))
  rest = if asked > distance { 0.0 } else { min(distance - asked, most) }
  is_steady = seconds <= 30 * 60 or rest > step_at_60_mph * others
  on_duty = others - F64(categories.count(it => it == :unexplained))
  worked = min(rest, step_at_60_mph * on_duty)
  List.filled_by(speeds.size, at => match speeds[at] {
    some(speed) => speed * step * (distance - rest) / asked
    none if is_steady => rest / others
    none if categories[at] == :unexplained => (rest - worked) / (others - on_duty)
    none => worked / on_duty
  })
}

// The trips must all differ.
pub fn is_overstated(readings: [Reading], trips: [Trip], trip: Trip) -> Bool {
  (some(stated), some(pickup)) = (trip.stated, trip.pickup) else return false
  start = readings.last_where(it => it.moment <= pickup) else return false
  end = readings.first_where(it => it.moment >= trip.ended) else return false
  var together = 0
  for other in trips {
    (some(tenths), some(from)) = (other.stated, other.pickup) else continue
    is_shared = trips.any(third => {
      third != other
        and has_ride(third)
        and third.pickup is some(at)
        and at < other.ended
        and from < third.ended
    })

    if not is_shared and start.moment <= from and other.ended <= end.moment { together += tenths }
  }

  gained = end.tenths - start.tenths
  gained < stated - 20 or gained < together - 20
}

// There's no job, and two readings around the moment, five minutes or more apart, are the same.
pub fn is_parked(readings: [Reading], trips: [Trip], moment: Int) -> Bool {
  not has_job(trips, moment) and readings.any(earlier => readings.any(later => {
    earlier.tenths == later.tenths
      and earlier.moment <= moment < later.moment
      and later.moment - earlier.moment >= 5 * 60
  }))
}

// Returns the moments at which the car is empty, and doesn't stand so for two hours on end.
// `moments` are `step` seconds apart, and nothing changes between them.
pub fn empty_moments(readings: [Reading], trips: [Trip], moments: [Int], step: Int) -> List<Int> {
  standing = moments.filter(moment => {
    not is_aboard(trips, moment) and readings.any(earlier => readings.any(later => {
      earlier.tenths == later.tenths and earlier.moment <= moment < later.moment
    }))
  })

  long_stops = runs(standing, step).filter(((from, to)) => to - from >= 2 * 3600)
  moments.filter(moment => {
    not is_aboard(trips, moment) and not long_stops.any(((from, to)) => from <= moment < to)
  })
}

// Returns where each unbroken run of steps begins and ends.
pub fn runs(moments: [Int], step: Int) -> List<(Int, Int)> {
  starts = moments.filter(moment => not moments.has(moment - step))
  ends = moments.filter(moment => not moments.has(moment + step))
  List.filled_by(starts.size, index => (starts[index], ends[index] + step))
}

// Of passengers who got out together, it's the one who's listed last.
pub fn last_to_drop_off(trips: [Trip], moment: Int) -> Trip? {
  var found: Trip? = none
  for trip in trips {
    if has_ride(trip) and (found?.ended else trip.ended) <= trip.ended <= moment { found = trip }
  }

  found
}

// Of passengers who got in together, it's the first to get out, and then the one who's listed
// first.
pub fn picked_up_at(trips: [Trip], moment: Int) -> Trip? {
  var found: Trip? = none
  for trip in trips {
    is_sooner = found is none or found is some(other) and trip.ended < other.ended
    if has_ride(trip) and trip.pickup == moment and is_sooner { found = trip }
  }

  found
}

fn has_ride(trip: Trip) -> Bool { trip.pickup is some(pickup) and pickup < trip.ended }

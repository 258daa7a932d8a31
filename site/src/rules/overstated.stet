// Finds the rides that state more miles than the odometer can have driven.
import ./odometer { Odometer, Reading }
import ./span { Span }
import ./trip { Trip }

// The odometer may gain this many tenths less than is stated.
const allowance = 20

// The two readings enclose the ride, and no other does so more closely.
spec fn are_closest(start: Reading, end: Reading, ride: Span, readings: [Reading]) -> Bool {
  start.moment <= ride.from and ride.to <= end.moment and every other in readings {
    not (start.moment < other.moment <= ride.from) and not (ride.to <= other.moment < end.moment)
  }
}

// The only ride that overlaps its ride is its own.
spec fn is_unshared(trip: Trip, trips: [Trip]) -> Bool {
  trips.count(other => other.ride().overlaps(trip.ride())) == 1
}

// What the rides that are wholly between the two readings state together.
spec fn stated_between(start: Reading, end: Reading, trips: [Trip]) -> Int {
  trips.sum(trip => if start.moment <= trip.ride().from and trip.ended <= end.moment {
    Int(trip.stated else 0)
  } else {
    0
  })
}

spec fn states_too_much(trip: Trip, readings: [Reading], unshared: [Trip]) -> Bool {
  stated = trip.stated else return false
  any start in readings {
    any end in readings {
      gained = end.tenths - start.tenths
      are_closest(start, end, trip.ride(), readings)
        and (gained + 20 < stated or gained + 20 < stated_between(start, end, unshared))
    }
  }
}

pub fn overstated_trips(measured: Odometer, trips: [Trip]) -> List<Trip> {
  claim result
    == trips.filter(trip => states_too_much(trip, measured.readings, unshared_stated(trips)))

  unshared = unshared_stated(trips)
  trips.filter(trip => is_overstated(trip, measured, unshared))
}

fn unshared_stated(trips: [Trip]) -> List<Trip> {
  claim result == trips.filter(trip => trip.stated is not none and is_unshared(trip, trips))

  trips.filter(
    trip => trip.stated is not none
      and trips.count(other => other.ride().overlaps(trip.ride())) == 1
  )
}

fn is_overstated(trip: Trip, measured: Odometer, unshared: [Trip]) -> Bool {
  claim result == states_too_much(trip, measured.readings, unshared)

  stated = trip.stated else return false
  (start, end) = closest_around(trip.ride(), measured) else return false
  together = unshared.sum(it => if start.moment <= it.ride().from and it.ended <= end.moment {
    Int(it.stated else 0)
  } else {
    0
  })

  max(Int(stated), together) - (end.tenths - start.tenths) > allowance
}

fn closest_around(ride: Span, measured: Odometer) -> (Reading, Reading)? {
  claim if result is some((start, end)) {
    measured.readings.has(start) and measured.readings.has(end)
  }

  claim every start in measured.readings {
    every end in measured.readings {
      are_closest(start, end, ride, measured.readings) == (result == some((start, end)))
    }
  }

  readings = measured.readings
  start = try readings.get(readings.partition_point(it => it.moment <= ride.from) - 1)
  end = try readings.get(readings.partition_point(it => it.moment < ride.to))
  (start, end)
}

// Finds the rides that state more miles than the odometer can have driven.
import ./odometer { Odometer }
import ./span { Span }
import ./stated { StatedRide, stated_rides }
import ./trip { Trip }

// The odometer may gain this many tenths less than is stated.
const allowance = 20

pub fn overstated_trips(measured: Odometer, trips: [Trip]) -> List<Trip> {
  rides = trips.map(trip => trip.ride())

  // Every stated ride overlaps itself.
  unshared = stated_rides(trips).filter(it => rides.count(ride => ride.overlaps(it.span)) == 1)
  trips.filter(trip => is_overstated(trip, measured, unshared))
}

fn is_overstated(trip: Trip, measured: Odometer, unshared: [StatedRide]) -> Bool {
  stated = trip.stated else return false
  around = closest_around(trip.ride(), measured) else return false
  together = unshared.sum(ride => if around.covers(ride.span) { ride.tenths } else { 0 })
  max(stated, together) - measured.distance(around) > allowance
}

// Returns the time between the two readings that most closely enclose the ride, if any do.
fn closest_around(ride: Span, measured: Odometer) -> Span? {
  readings = measured.readings
  start = try readings.get(readings.partition_point(it => it.moment <= ride.from) - 1)
  end = try readings.get(readings.partition_point(it => it.moment < ride.to))
  Span { from: start.moment, to: end.moment }
}

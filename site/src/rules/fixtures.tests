// Builds records for the rules' tests, which count time in minutes.
import ./ledger { Ledger }
import ./odometer { Odometer, Reading }
import ./span { Span, hour, minute }
import ./trip { Trip }

pub fn minutes(from: Int, to: Int) -> Span { Span { from: from * minute, to: to * minute } }

pub fn odometer_of(points: [(Int, Int)]) -> Odometer {
  readings = points.map(((at, tenths)) => Reading { moment: at * minute, tenths })
  Odometer.from_readings(readings) else panic("a test's readings are in order")
}

pub fn trip_of(name: Str, accepted: Int, pickup: Int?, ended: Int) -> Trip {
  Trip {
    name,
    accepted: accepted * minute,
    pickup: pickup.map(at => at * minute),
    ended: ended * minute,
  }
}

// The car covers half a mile a minute, except that it's parked from minute 80 to 100. B shares A's
// ride, C is accepted during B's, and D is canceled.
pub fn busy_morning() -> Ledger {
  odometer = odometer_of([(0, 1000), (80, 1400), (100, 1400), (140, 1600)])
  trips: List<Trip> = [
    trip_of("A", 4, 10, 30),
    trip_of("B", 15, 20, 40),
    trip_of("C", 36, 48, 60),
    trip_of("D", 102, none, 105),
    trip_of("E", 110, 112, 130),
  ]
  Ledger(odometer, trips, hour)
}

// The numbers are small, so that generated trips often overlap and tie.
pub type Few = Int where 0 <= it <= 12
pub data Leg { minutes: Few, tenths: Few }
pub data Job { start: Few, approach: Few, ride: Few? }

pub fn generated_odometer(legs: [Leg]) -> Odometer {
  var odometer = Odometer(Reading { moment: 2 * minute, tenths: 500 })
  for leg in legs {
    last = odometer.last()
    moment = last.moment + (leg.minutes * leg.minutes / 3 + 1) * minute
    odometer.add(Reading { moment, tenths: last.tenths + leg.tenths * leg.tenths })
  }

  odometer
}

pub fn generated_trips(jobs: [Job]) -> List<Trip> {
  jobs.map(job => {
    arrival = 5 * job.start + job.approach
    trip_of("", 5 * job.start, job.ride.map(_ => arrival), arrival + (job.ride else 0))
  })
}

pub fn generated_ledger(legs: [Leg], jobs: [Job]) -> Ledger {
  Ledger(generated_odometer(legs), generated_trips(jobs), 10 * minute)
}

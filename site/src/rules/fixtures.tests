// Builds records for the rules' tests, which count time in minutes.
import ./category { Category }
import ./ledger { Ledger }
import ./odometer { Mileage, Odometer, Reading }
import ./span { Span, hour, minute }
import ./tally { Tally }
import ./trip { Trip }

pub fn minutes(from: Int, to: Int) -> Span { Span { from: from * minute, to: to * minute } }

pub fn odometer_of(points: [(Int, Int)]) -> Odometer {
  readings = points.map(((at, tenths)) => Reading { moment: at * minute, tenths })
  Odometer.from_readings(readings) else panic("a test's readings are in order")
}

pub fn trip_of(name: Str, accepted: Int, pickup: Int?, ended: Int) -> Trip {
  Trip {
    name,
    accepted: accepted * minute,
    pickup: pickup.map(at => at * minute),
    ended: ended * minute,
  }
}

pub fn stating(trip: Trip, tenths: Int) -> Trip { Trip { ..trip, stated: Mileage(tenths) } }

// A ride that states its miles, and is picked up as it's accepted.
pub fn ride(name: Str, pickup: Int, ended: Int, tenths: Int) -> Trip {
  stating(trip_of(name, pickup, pickup, ended), tenths)
}

// The tenths in each category, over all of the ledger.
pub fn totals(ledger: Ledger) -> List<Int> {
  Category.all.map(category => Tally(ledger, ledger.span()).tenths(category))
}

// The car covers half a mile a minute, except that it's parked from minute 80 to 100. B shares A's
// ride, C is accepted during B's, and D is canceled.
pub fn busy_morning() -> Ledger {
  odometer = odometer_of([(0, 1000), (80, 1400), (100, 1400), (140, 1600)])
  trips: List<Trip> = [
    trip_of("A", 4, 10, 30),
    trip_of("B", 15, 20, 40),
    trip_of("C", 36, 48, 60),
    trip_of("D", 102, none, 105),
    trip_of("E", 110, 112, 130),
  ]
  Ledger(odometer, trips, hour)
}

// The numbers are small, so that generated trips often overlap and tie.
pub type Few = Int where 0 <= it <= 12
pub data Leg { minutes: Few, tenths: Few }
pub data Job { start: Few, approach: Few, ride: Few? }

pub fn generated_odometer(legs: [Leg]) -> Odometer {
  var odometer = Odometer(Reading { moment: 2 * minute, tenths: 500 })
  for leg in legs {
    last = odometer.last()
    moment = last.moment + (leg.minutes * leg.minutes / 3 + 1) * minute
    odometer.add(Reading { moment, tenths: last.tenths + leg.tenths * leg.tenths })
  }

  odometer
}

pub fn generated_trips(jobs: [Job]) -> List<Trip> {
  jobs.map(job => {
    arrival = 5 * job.start + job.approach
    trip_of("", 5 * job.start, job.ride.map(_ => arrival), arrival + (job.ride else 0))
  })
}

pub fn generated_ledger(legs: [Leg], jobs: [Job]) -> Ledger {
  Ledger(generated_odometer(legs), generated_trips(jobs), 10 * minute)
}

// Records on a grid, whose step may be long enough for hours of parking and for sparse readings.
// Each job is placed from the one before it, so that they spread along the readings.
pub data Grid { step: Step, gaps: [Gap; 8], jobs: [GridJob?; 6], wait: Few }
pub data Gap { steps: Small, is_still: Bool, speed: Few }
pub data GridJob { delay: Few, approach: Small, ride: Small? }
pub type Small = Int where 0 <= it <= 4

pub table Step | minutes: Int {
  minute       | 1
  ten_minutes  | 10
  half_hour    | 30
  hour         | 60
}

pub fn Grid.seconds(self, steps: Int) -> Int { steps * @step.minutes * minute }

pub fn Grid.longest_wait(self) -> Int { @seconds(@wait) }

// The car goes at up to 86 mph.
pub fn Grid.odometer(self) -> Odometer {
  var odometer = Odometer(Reading { moment: @seconds(2), tenths: 500 })
  for gap in @gaps {
    (last, seconds) = (odometer.last(), @seconds(gap.steps + 1))
    gained = if gap.is_still { 0 } else { seconds * gap.speed * gap.speed / 600 }
    odometer.add(Reading { moment: last.moment + seconds, tenths: last.tenths + gained })
  }

  odometer
}

// Keeps one reading in every `stride`, so that a gap can have several shifts in it.
pub fn Grid.thinned(self, stride: Int) -> Odometer {
  kept = List.filled_by(@gaps.size / stride + 1, n => @odometer().readings[n * stride])
  Odometer.from_readings(kept) else panic("a grid's readings are in order")
}

// They're in order of acceptance, as pasted trips are.
pub fn Grid.trips(self) -> List<Trip> {
  var trips = List<Trip>(), accepted = 0
  for index, slot in @jobs {
    job = slot else continue
    accepted += @seconds(job.delay)
    arrival = accepted + @seconds(job.approach)
    ended = arrival + @seconds(job.ride else 0)
    (pickup, destination) = (job.ride.map(_ => arrival), ["Airport", "Harbor", ""][index % 3])
    trips.push(Trip { name: "T{index}", accepted, pickup, ended, destination })
  }

  trips
}

pub fn Grid.ledger(self) -> Ledger { Ledger(@odometer(), @trips(), @longest_wait()) }

// Returns the moment at which each step begins.
pub fn Grid.moments(self) -> List<Int> {
  whole = @odometer().span()
  List.filled_by(whole.seconds() / @seconds(1), steps => whole.from + @seconds(steps))
}

// A grid whose rides may state their miles. Its jobs can be crowded together, so that many overlap.
pub data StatedGrid { grid: Grid, speeds: [Few?; 6], is_crowded: Bool }

// A ride states up to 87 mph, and seldom a whole number of tenths for each step.
pub fn StatedGrid.trips(self) -> List<Trip> {
  var grid = @grid
  for edit slot in grid.jobs {
    if @is_crowded and edit slot is some(job) { job.delay = job.delay / 5 }
  }

  var trips = grid.trips()
  for index, edit trip in trips {
    speed = @speeds[index] else continue
    seconds = trip.ride().seconds()
    if seconds > 0 { trip = stating(trip, seconds * speed * speed / 600 + 1) }
  }

  trips
}

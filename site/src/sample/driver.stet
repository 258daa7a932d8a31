// Makes up a month in the life of a car, in a made-up town.
import random { Rng }
import ../rules/odometer { Mileage, Odometer, Reading }
import ../rules/span { day, hour, minute }
import ../rules/trip { Trip }

// This is the start of Monday, June 1, 2026.
const first_midnight = 1_780_272_000

// Positions are in tenths of a mile from downtown.
table Place  | title: Str         | east: Int | north: Int | demand: F64 {
  downtown   | "Downtown"         | 0         | 0          | 20.0
  station    | "Union Station"    | 12        | -8         | 12.0
  old_town   | "Old Town"         | -18       | 10         | 13.0
  university | "University"       | 14        | 28         | 13.0
  harbor     | "Harbor"           | -22       | -20        | 10.0
  hospital   | "Mercy Hospital"   | 32        | 4          | 8.0
  stadium    | "Stadium"          | -4        | -34        | 6.0
  airport    | "Airport"          | 130       | -35        | 7.0
  ridge      | "Cedar Ridge"      | -55       | 70         | 3.0
  outlets    | "Lakeside Outlets" | 50        | 170        | 1.0
  home       | "Home"             | -30       | 24         | 0.0
  beach      | "Beach"            | -400      | -90        | 0.0
}

fn distance(from: Place, to: Place) -> Int {
  (from.east - to.east).abs() + (from.north - to.north).abs()
}

fn Place.is_remote(self) -> Bool { distance(self, :downtown) > 100 }

// `carried` is how far the car truly went with someone aboard, which a test compares with the
// page's answer.
pub type Driver {
  pub readonly odometer: Odometer,
  pub readonly trips: List<Trip> = [],
  pub readonly carried: Int = 0,
  place: Place = :home,
  rng: Rng,
}

pub fn drive_a_month() -> Driver {
  var driver = Driver {
    odometer: Odometer(Reading { moment: first_midnight, tenths: 482_134 }),
    rng: random.new(7),
  }

  for date in 1..=30 {
    midnight = first_midnight + (date - 1) * day
    is_sunday = date % 7 == 0
    if date == 14 { driver.go_to_the_beach(midnight + 9 * hour) }
    if not is_sunday {
      driver.work_a_shift(midnight + driver.rng.between(5 * hour, 10 * hour))
    }
  }

  driver.wait(first_midnight + 30 * day - driver.now())
  driver
}

fn Driver.go_to_the_beach(edit self, start: Int) {
  @wait(start - @now())
  @drive(:beach)
  @wait(6 * hour)
  @drive(:home)
}

fn Driver.work_a_shift(edit self, start: Int) {
  @wait(start - @now())
  end = start + @rng.between(7 * hour, 11 * hour)
  @do_a_job(start)
  while @now() < end {
    is_accepted_early = not @place.is_remote() and @rng.chance(0.3)
    if not is_accepted_early { @look_for_work() }
    head_start = if is_accepted_early { @rng.between(minute, 2 * minute) } else { 0 }
    @do_a_job(@now() - head_start)
  }

  @drive(:home)
}

fn Driver.look_for_work(edit self) {
  if @place == :airport and @rng.chance(0.35) {
    @wait(@rng.between(20 * minute, 50 * minute))
  } else if @place.is_remote() {
    @drive(@somewhere_in_town())
  } else {
    if @rng.chance(0.7) {
      @drive(if @rng.chance(0.3) { :downtown } else { @place })
    }

    if @rng.chance(0.45) { @wait(@rng.between(6 * minute, 25 * minute)) }
  }
}

fn Driver.do_a_job(edit self, accepted: Int) {
  is_nearby = @place != :home and (@place.is_remote() or @rng.chance(0.85))
  @drive(if is_nearby { @place } else { @somewhere_in_town() })
  (origin, pickup) = (@place, @now())
  if @rng.chance(0.04) {
    @end_trip(accepted, none, origin)
    return
  }

  destination = @somewhere_else()
  if @rng.chance(0.16) {
    @carry(origin)
    second_pickup = @now()
    @carry(destination)
    @end_trip(accepted, pickup, origin)
    @carry(destination)
    @end_trip(pickup + minute, second_pickup, origin)
  } else {
    @carry(destination)
    @end_trip(accepted, pickup, origin)
  }
}

fn Driver.end_trip(edit self, accepted: Int, pickup: Int?, origin: Place) {
  destination = if pickup is none { "" } else { @place.title }
  name = "T{101 + @trips.size}"
  stated = pickup.map(moment => Mileage(@odometer.last().tenths - @odometer.at(moment)))
  @trips.push(Trip {
    name,
    accepted,
    pickup,
    ended: @now(),
    origin: origin.title,
    destination,
    stated,
  })
}

fn Driver.somewhere_else(edit self) -> Place { @choose(Place.all.filter(place => place != @place)) }

fn Driver.somewhere_in_town(edit self) -> Place {
  @choose(Place.all.filter(place => not place.is_remote()))
}

fn Driver.choose(edit self, places: [Place]) -> Place {
  places[@rng.weighted(places.map(place => place.demand)) else panic("some place has demand")]
}

fn Driver.now(self) -> Int { @odometer.last().moment }

fn Driver.carry(edit self, to: Place) {
  start = @odometer.last().tenths
  @drive(to)
  @carried += @odometer.last().tenths - start
}

// Longer drives are faster, since more of them is on the highway.
fn Driver.drive(edit self, to: Place) {
  tenths = distance(@place, to) + @rng.between(7, 20)
  mph = 12 + min(tenths / 6, 30) + @rng.below(6)
  @advance(tenths * hour / (10 * mph), tenths)
  @place = to
}

fn Driver.wait(edit self, seconds: Int) { @advance(seconds, 0) }

fn Driver.advance(edit self, seconds: Int, tenths: Int) {
  last = @odometer.last()
  @odometer.add(Reading { moment: last.moment + seconds, tenths: last.tenths + tenths })
}

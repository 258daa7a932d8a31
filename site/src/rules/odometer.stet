// Distances are whole tenths of a mile, as on a real odometer. So the figures on the page add up
// exactly, with nothing left to round.
import ./span { Span, are_apart, has_moment }

// An odometer has six digits and a tenth, and a date has a year of four digits. Within those
// limits, no estimate between two readings can overflow.
pub type Mileage = Int where 0 <= it <= 9_999_999
pub type Second = Int where 0 <= it <= 253_402_300_799

pub data Reading { moment: Second, tenths: Mileage }

// What the odometer read at every moment, which is known at its readings and estimated between
// them.
pub type Odometer { pub readonly readings: List<Reading> }
  claim @readings.size >= 1
  claim every later in 0..@readings.size {
    every earlier in 0..later { @readings[later].can_follow(@readings[earlier]) }
  }

pub fn Reading.can_follow(self, earlier: Reading) -> Bool {
  earlier.moment < @moment and earlier.tenths <= @tenths
}

pub fn Odometer.new(first: Reading) -> Odometer { Odometer { readings: [first] } }

// Returns none if there are no readings, or if they're out of order.
pub fn Odometer.from_readings(readings: [Reading]) -> Odometer? {
  claim if result is some(odometer) { odometer.readings == readings }
  claim (result is not none)
    == (readings.size > 0
      and every index in 1..readings.size { readings[index].can_follow(readings[index - 1]) })

  var odometer = Odometer(try readings.first())
  for reading in readings[1..] {
    if not reading.can_follow(odometer.last()) { return none }
    odometer.add(reading)
  }

  odometer
}

pub fn Odometer.add(edit self, reading: Reading) {
  require reading.can_follow(@last())

  @readings.push(reading)
}

pub fn Odometer.first(self) -> Reading { @readings[0] }

pub fn Odometer.last(self) -> Reading { @readings[@readings.size - 1] }

pub fn Odometer.span(self) -> Span { Span { from: @first().moment, to: @last().moment } }

// The car is taken to keep a steady speed from each reading to the next.
pub fn Odometer.at(self, moment: Int) -> Mileage {
  claim every reading in @readings {
    if reading.moment == moment { result == reading.tenths }
  }

  // It's the straight line between the two readings around the moment, rounded down to a tenth.
  claim every index in 1..@readings.size {
    (start, end) = (@readings[index - 1], @readings[index])
    seconds = end.moment - start.moment
    exact = (end.tenths - start.tenths) * (moment - start.moment)
    if start.moment <= moment < end.moment {
      (result - start.tenths) * seconds <= exact < (result - start.tenths + 1) * seconds
    }
  }

  next = @readings.partition_point(reading => reading.moment <= moment)
  if next == 0 { return @first().tenths }
  if next == @readings.size { return @last().tenths }
  interpolate(@readings[next - 1], @readings[next], moment)
}

fn interpolate(start: Reading, end: Reading, moment: Int) -> Int {
  require end.can_follow(start) and start.moment <= moment < end.moment
  claim start.tenths <= result <= end.tenths

  start.tenths + (end.tenths - start.tenths) * (moment - start.moment) / (end.moment - start.moment)
}

pub proof fn never_runs_backward(odometer: Odometer, earlier: Int, later: Int) {
  require earlier <= later
  claim odometer.at(earlier) <= odometer.at(later)
}

pub fn Odometer.distance(self, span: Span) -> Int {
  claim result == @at(span.to) - @at(span.from) and result >= 0

  @at(span.to) - @at(span.from)
}

// Two readings around the moment are the same, and they're `shortest` seconds or more apart.
pub spec fn Odometer.is_stopped(self, shortest: Int, moment: Int) -> Bool {
  any earlier in @readings {
    any later in @readings {
      earlier.tenths == later.tenths
        and earlier.moment <= moment < later.moment
        and later.moment - earlier.moment >= shortest
    }
  }
}

// Returns the times, in order, when the odometer stood still for `shortest` seconds or more.
pub fn Odometer.stops(self, shortest: Int) -> List<Span> {
  require shortest > 0
  claim are_apart(result)
  claim every moment: Int { has_moment(result, moment) == @is_stopped(shortest, moment) }

  var stops = List<Span>(), arrival = @first()
  for index, reading in @readings {
    // `arrival` is the first reading at the mileage of the one before this.
    invariant @readings.has(arrival) and arrival.tenths == @readings[max(index - 1, 0)].tenths
    invariant every other in @readings {
      if other.tenths >= arrival.tenths { other.moment >= arrival.moment }
    }

    // The stops so far are in order, and all end before the mileages that are still to come.
    invariant are_apart(stops)
    invariant every stop in stops {
      every other in @readings {
        if index < @readings.size and other.tenths >= @readings[index].tenths {
          stop.to < other.moment
        }
      }
    }

    // Each is a true stop.
    invariant every stop in stops {
      every moment in stop.from..stop.to { @is_stopped(shortest, moment) }
    }

    // None has been missed at a mileage that the car has left.
    invariant every earlier in @readings {
      every later in @readings {
        is_left = index == @readings.size or later.tenths < @readings[index].tenths
        if is_left
            and earlier.tenths == later.tenths
            and later.moment - earlier.moment >= shortest {
          any stop in stops { stop.from <= earlier.moment and later.moment <= stop.to }
        }
      }
    }

    if reading.tenths > arrival.tenths { arrival = reading }
    is_leaving = @readings.get(index + 1)?.tenths != reading.tenths
    if is_leaving and reading.moment - arrival.moment >= shortest {
      stops.push(Span { from: arrival.moment, to: reading.moment })
    }
  }

  stops
}

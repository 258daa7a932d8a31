// Shares the miles between two readings among the stated rides and the other time.
import ./duty { duty_first, seconds_a_tenth }
import ./odometer { Reading }
import ./span { Span }
import ./stated { Progress, StatedRide, has_step, is_alone, parts_of_a_tenth, progress_through }

// What the stated time asks for is no more than the odometer gained, and the other time can take
// the rest at 60 mph or at the average between the readings.
pub spec fn is_unscaled(start: Reading, end: Reading, whole: Progress) -> Bool {
  gained = (end.tenths - start.tenths) * parts_of_a_tenth
  (rest, other_seconds) = (gained - whole.asked, whole.on_duty + whole.off_duty)
  rest >= 0
    and (rest * 3600 <= 600 * parts_of_a_tenth * other_seconds
      or rest * (end.moment - start.moment) <= gained * other_seconds)
}

// The ride is unshared, and wholly between two readings that are over six minutes apart.
pub spec fn is_alone_between(
  ride: StatedRide,
  start: Reading,
  end: Reading,
  rides: [StatedRide],
) -> Bool {
  end.moment - start.moment > 6 * 60
    and start.moment <= ride.span.from
    and ride.span.to <= end.moment
    and is_alone(ride, rides)
}

// Two of the readings are at the ride's two ends, and just its miles apart.
pub spec fn shows_miles(readings: [Reading], ride: StatedRide) -> Bool {
  any pickup in readings {
    any drop_off in readings {
      pickup.moment == ride.span.from
        and drop_off.moment == ride.span.to
        and drop_off.tenths - pickup.tenths == ride.tenths
    }
  }
}

// Only the time in `shifts` counts as on duty.
pub fn progress_between(
  start: Reading,
  end: Reading,
  shifts: [Span],
  rides: [StatedRide],
) -> List<Progress> {
  claim result.size >= 1 and result[0] == Progress { moment: start.moment }
  claim result[result.size - 1].moment == end.moment
  claim result[result.size - 1].on_duty >= 0 and result[result.size - 1].off_duty >= 0
  claim every ride in rides {
    if start.moment <= ride.span.from and ride.span.to <= end.moment and is_alone(ride, rides) {
      has_step(result, ride)
    }
  }

  gap = Span { from: start.moment, to: end.moment }
  progress_through(gap, rides.filter(ride => ride.span.overlaps(gap)), shifts)
}

// Returns a reading for each of the marks but the first and the last, which are the two given.
pub fn place_miles(start: Reading, end: Reading, marks: [Progress]) -> List<Reading> {
  proved require start.moment < end.moment and start.tenths <= end.tenths
  proved require marks.size >= 1 and marks[0] == Progress { moment: start.moment }
  proved require marks[marks.size - 1].moment == end.moment
  proved require marks[marks.size - 1].on_duty >= 0 and marks[marks.size - 1].off_duty >= 0
  claim every ride: StatedRide {
    if has_step(marks, ride) and is_unscaled(start, end, marks[marks.size - 1]) {
      shows_miles([start] + result + [end], ride)
    }
  }

  whole = marks[marks.size - 1]
  readings = marks.map(mark => placed_at(mark, start, end, whole))
  readings[1..readings.size - 1]
}

// The stated time and the other time are rounded apart, so that neither takes a tenth of the
// other's.
fn placed_at(so_far: Progress, start: Reading, end: Reading, whole: Progress) -> Reading {
  require whole.on_duty >= 0 and whole.off_duty >= 0
  claim if so_far == Progress { moment: start.moment } { result == start }
  claim if so_far == whole and whole.moment == end.moment { result == end }

  placed = placed_tenths(start, end, whole)
  stated = if placed == nearest(whole.asked, parts_of_a_tenth) {
    nearest(so_far.asked, parts_of_a_tenth)
  } else {
    nearest(i128(placed) * so_far.asked, whole.asked)
  }

  other = duty_first(
    end.tenths - start.tenths - placed,
    (whole.on_duty, whole.off_duty),
    (so_far.on_duty, so_far.off_duty),
  )

  Reading { moment: so_far.moment, tenths: start.tenths + stated + other }
}

// The stated time gets what it asks for, but no more than the odometer gained, and no less than the
// other time has to leave.
fn placed_tenths(start: Reading, end: Reading, whole: Progress) -> Int {
  require end.can_follow(start)
  claim if is_unscaled(start, end, whole) { is_nearest(result, whole.asked, parts_of_a_tenth) }
  claim result <= end.tenths - start.tenths
  claim if whole.on_duty + whole.off_duty == 0 { result == end.tenths - start.tenths }

  (distance, seconds) = (end.tenths - start.tenths, end.moment - start.moment)
  other_seconds = whole.on_duty + whole.off_duty
  asked = nearest(whole.asked, parts_of_a_tenth)
  left_at_60_mph = nearest(distance * seconds_a_tenth - other_seconds, seconds_a_tenth)
  left_at_average = nearest(distance * (seconds - other_seconds), seconds)
  asked.clamp(min(left_at_60_mph, left_at_average), distance)
}

spec fn is_nearest(rounded: Int, dividend: Int, divisor: Int) -> Bool {
  (2 * rounded - 1) * divisor <= 2 * dividend < (2 * rounded + 1) * divisor
}

// Rounding down in every gap would add up to a paid share that's too low.
fn nearest(dividend: i128, divisor: Int) -> Int {
  require divisor > 0
  claim (2 * result - 1) * divisor <= 2 * dividend < (2 * result + 1) * divisor

  Int((2 * dividend + divisor).floor_div(2 * i128(divisor)))
}

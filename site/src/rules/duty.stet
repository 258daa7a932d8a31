// Shares the miles between two readings among the time on duty and the time off.
import ./odometer { Reading }
import ./span { Span }

// Time on duty can account for up to a mile a minute.
pub const seconds_a_tenth = 6

// Returns a reading for each moment between the two at which a shift begins or ends.
pub fn share_by_duty(start: Reading, end: Reading, shifts: [Span]) -> List<Reading> {
  var estimates = List<Reading>()
  for shift in shifts {
    for moment in [shift.from, shift.to] {
      if start.moment < moment < end.moment {
        estimates.push(estimate_at(moment, start, end, shifts))
      }
    }
  }

  estimates
}

fn estimate_at(moment: Int, start: Reading, end: Reading, shifts: [Span]) -> Reading {
  whole = split_by_duty(Span { from: start.moment, to: end.moment }, shifts)
  so_far = split_by_duty(Span { from: start.moment, to: moment }, shifts)
  Reading { moment, tenths: start.tenths + duty_first(end.tenths - start.tenths, whole, so_far) }
}

// Returns how much of the distance has been driven so far, given the seconds on duty and off. The
// time on duty gets as many of the miles as it can account for, and time off gets the rest.
pub fn duty_first(distance: Int, whole: (Int, Int), so_far: (Int, Int)) -> Int {
  require distance >= 0 and whole.0 >= 0 and whole.1 >= 0
  claim if so_far == (0, 0) { result == 0 }
  claim if so_far == whole and whole != (0, 0) { result == distance }

  (on_duty, off_duty) = whole
  even_share = portion(distance, on_duty, on_duty + off_duty)
  worked = (on_duty / seconds_a_tenth).clamp(even_share, distance)
  portion(worked, so_far.0, on_duty) + portion(distance - worked, so_far.1, off_duty)
}

// Stated rides can leave a gap with no other time on duty, or none off, and then `whole` is zero.
fn portion(distance: Int, part: Int, whole: Int) -> Int {
  if part == 0 { 0 } else { distance * part / whole }
}

fn split_by_duty(span: Span, shifts: [Span]) -> (Int, Int) {
  on_duty = shifts.sum(shift => shift.within(span).seconds())
  (on_duty, span.seconds() - on_duty)
}

// Tells the time between close readings from the time whose miles can only be estimated.
import ./ledger { Ledger }
import ./odometer { Odometer, Reading }
import ./span { Span, are_apart, has_moment, merged, minute, without }
import ./stated { stated_rides }
import ./trip { Trip }

// Between readings that are further apart than this, a steady speed is too rough, since rides are
// faster than the driving around them. So there, and only there, stated rides get their miles
// placed, and the page calls the other miles rough.
pub const rough_gap = 6 * minute

spec fn is_between_close_readings(readings: [Reading], moment: Int) -> Bool {
  any index in 1..readings.size {
    (start, end) = (readings[index - 1], readings[index])
    start.moment <= moment < end.moment and end.moment - start.moment <= 6 * 60
  }
}

// Returns the time whose miles were placed: a stated ride is aboard, between readings that are over
// `rough_gap` apart.
pub fn placed_time(measured: Odometer, trips: [Trip]) -> List<Span> {
  claim are_apart(result)
  claim every moment: Int {
    has_moment(result, moment)
      == (measured.span().has(moment)
        and not is_between_close_readings(measured.readings, moment)
        and any trip in trips { trip.stated is not none and trip.ride().has(moment) })
  }

  aboard = stated_rides(trips).map(ride => ride.span.within(measured.span()))
  without(merged(aboard), merged(close_gaps(measured)))
}

fn close_gaps(measured: Odometer) -> List<Span> {
  claim every moment: Int {
    has_moment(result, moment) == is_between_close_readings(measured.readings, moment)
  }

  var gaps = List<Span>()
  for index in 1..measured.readings.size {
    gap = Span { from: measured.readings[index - 1].moment, to: measured.readings[index].moment }
    if gap.seconds() <= rough_gap { gaps.push(gap) }
  }

  gaps
}

// Returns how much of the distance in `span` was driven between readings over `rough_gap` apart.
pub fn rough_distance(measured: Odometer, ledger: Ledger, span: Span) -> Int {
  var tenths = 0
  for index in 1..measured.readings.size {
    gap = Span { from: measured.readings[index - 1].moment, to: measured.readings[index].moment }
    if gap.seconds() > rough_gap { tenths += ledger.odometer.distance(gap.within(span)) }
  }

  tenths
}

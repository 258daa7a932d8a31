// Tells the time between close readings from the time whose miles can only be estimated.
import ./odometer { Odometer, Reading }
import ./span { Span, are_apart, has_moment, merged, minute, without }
import ./stated { stated_rides }
import ./trip { Trip }

// Between readings that are further apart than this, a steady speed is too rough, since rides are
// faster than the driving around them. So there, and only there, stated rides get their miles
// placed, and the page calls the other miles rough.
pub const rough_gap = 6 * minute

// The time between readings that are over `rough_gap` apart. It's placed while a stated ride is
// aboard, and rough otherwise.
pub data WideGaps { placed: List<Span>, rough: List<Span> }

spec fn is_between_close_readings(readings: [Reading], moment: Int) -> Bool {
  any index in 1..readings.size {
    (start, end) = (readings[index - 1], readings[index])
    start.moment <= moment < end.moment and end.moment - start.moment <= 6 * 60
  }
}

spec fn is_in_wide_gap(measured: Odometer, moment: Int) -> Bool {
  measured.span().has(moment) and not is_between_close_readings(measured.readings, moment)
}

spec fn is_stated_aboard(trips: [Trip], moment: Int) -> Bool {
  any trip in trips { trip.stated is not none and trip.ride().has(moment) }
}

pub fn wide_gaps(measured: Odometer, trips: [Trip]) -> WideGaps {
  claim are_apart(result.placed) and are_apart(result.rough)
  claim every moment: Int {
    has_moment(result.placed, moment)
      == (is_in_wide_gap(measured, moment) and is_stated_aboard(trips, moment))
  }

  claim every moment: Int {
    has_moment(result.rough, moment)
      == (is_in_wide_gap(measured, moment) and not is_stated_aboard(trips, moment))
  }

  close = merged(close_gaps(measured))
  aboard = merged(stated_rides(trips).map(ride => ride.span.within(measured.span())))
  WideGaps {
    placed: without(aboard, close),
    rough: without(merged([measured.span()]), merged(close + aboard)),
  }
}

fn close_gaps(measured: Odometer) -> List<Span> {
  claim every moment: Int {
    has_moment(result, moment) == is_between_close_readings(measured.readings, moment)
  }

  var gaps = List<Span>()
  for index in 1..measured.readings.size {
    gap = Span { from: measured.readings[index - 1].moment, to: measured.readings[index].moment }
    if gap.seconds() <= rough_gap { gaps.push(gap) }
  }

  gaps
}

// `estimated` is the odometer with its estimates, and only the miles in `span` count.
pub fn WideGaps.placed_distance(self, estimated: Odometer, span: Span) -> Int {
  @placed.sum(time => estimated.distance(time.within(span)))
}

pub fn WideGaps.rough_distance(self, estimated: Odometer, span: Span) -> Int {
  @rough.sum(time => estimated.distance(time.within(span)))
}

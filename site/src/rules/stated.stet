// Works out what the rides that state their miles ask for, between two readings.
import ./span { Span }
import ./trip { Trip }

// Part of a ride asks for a fraction of a tenth, so asking is done in millionths of one.
pub const parts_of_a_tenth = 1_000_000

pub data StatedRide { span: Span, tenths: Int } where span.from < span.to and tenths > 0

pub fn stated_rides(trips: [Trip]) -> List<StatedRide> {
  claim every ride in result {
    trips.any(trip => trip.ride() == ride.span and trip.stated == ride.tenths)
  }

  claim every trip in trips {
    if trip.stated is some(tenths) {
      result.any(ride => ride.span == trip.ride() and ride.tenths == tenths)
    }
  }

  trips.filter_map(trip => trip.stated.map(tenths => StatedRide { span: trip.ride(), tenths }))
}

// This rounds up, so that even a second of the slowest ride asks for something.
fn StatedRide.asks_in(self, seconds: Int) -> Int {
  claim if seconds == @span.seconds() { result == @tenths * parts_of_a_tenth }

  (@tenths * parts_of_a_tenth * seconds).ceil_div(@span.seconds())
}

// How the time went from a reading up to `moment`. `asked` is what the time with a stated ride
// aboard asks for, and the other seconds are either on duty or off.
pub data Progress { moment: Int, asked: Int = 0, on_duty: Int = 0, off_duty: Int = 0 }

pub spec fn is_alone(ride: StatedRide, rides: [StatedRide]) -> Bool {
  every other in rides {
    other == ride or other.span.to <= ride.span.from or ride.span.to <= other.span.from
  }
}

// From one to the other is the whole ride, which asks for just its miles and takes no other time.
spec fn is_step(earlier: Progress, later: Progress, ride: StatedRide) -> Bool {
  earlier.moment == ride.span.from
    and later.moment == ride.span.to
    and later.asked == earlier.asked + ride.tenths * parts_of_a_tenth
    and later.on_duty == earlier.on_duty
    and later.off_duty == earlier.off_duty
}

pub spec fn has_step(marks: [Progress], ride: StatedRide) -> Bool {
  any index in 1..marks.size { is_step(marks[index - 1], marks[index], ride) }
}

// Returns the progress at each end of the gap, and wherever the speed may change between them.
pub fn progress_through(gap: Span, rides: [StatedRide], shifts: [Span]) -> List<Progress> {
  claim result.size >= 1 and result[0] == Progress { moment: gap.from }
  claim result[result.size - 1].moment == gap.to
  claim result[result.size - 1].on_duty >= 0 and result[result.size - 1].off_duty >= 0
  claim every ride in rides {
    if gap.covers(ride.span) and is_alone(ride, rides) { has_step(result, ride) }
  }

  spans = rides.map(ride => ride.span)
  var now = Progress { moment: gap.from }
  var marks: List<Progress> = [now]
  while now.moment < gap.to {
    invariant marks.size >= 1
      and marks[0] == Progress { moment: gap.from }
      and marks[marks.size - 1] == now
    invariant every ride in rides {
      if gap.covers(ride.span) and is_alone(ride, rides) {
        now.moment <= ride.span.from or has_step(marks, ride)
      }
    }

    now = now.advanced(next_edge(spans, now.moment, gap.to), rides, shifts)
    marks.push(now)
  }

  marks
}

// No stated ride begins or ends before `limit`.
fn Progress.advanced(self, limit: Int, rides: [StatedRide], shifts: [Span]) -> Progress {
  require @moment < limit
  claim @moment < result.moment <= limit
  claim result.on_duty >= @on_duty and result.off_duty >= @off_duty
  claim every ride in rides {
    if ride.span.from == @moment and ride.span.to == limit and is_alone(ride, rides) {
      is_step(self, result, ride)
    }
  }

  aboard = rides.filter(ride => ride.span.has(@moment))
  if aboard.map(ride => ride.asks_in(limit - @moment)).max() is some(fastest) {
    return Progress { ..self, moment: limit, asked: @asked + fastest }
  }

  moment = next_edge(shifts, @moment, limit)
  if shifts.any(shift => shift.has(@moment)) {
    Progress { ..self, moment, on_duty: @on_duty + moment - @moment }
  } else {
    Progress { ..self, moment, off_duty: @off_duty + moment - @moment }
  }
}

// Returns the next moment at which one of the spans begins or ends, or else `limit`.
fn next_edge(spans: [Span], moment: Int, limit: Int) -> Int {
  require moment < limit
  claim moment < result <= limit
  claim result == limit or spans.any(span => span.from == result or span.to == result)
  claim every span in spans {
    not (moment < span.from < result) and not (moment < span.to < result)
  }

  var next = limit
  for span in spans {
    if moment < span.from < next { next = span.from }
    if moment < span.to < next { next = span.to }
  }

  next
}

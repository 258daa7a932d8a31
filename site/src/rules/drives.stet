// Finds the empty drives, and the trips that led to them.
import ./category { is_aboard }
import ./ledger { Ledger }
import ./odometer { Reading, never_runs_backward }
import ./span {
  Span, are_apart, edges_are_clear, has_moment, unbroken_time_is_in_one, without, hour,
}
import ./trip { Trip }

// Standing empty for this long ends a drive, so that the way home and the way back count as two.
const long_stop = 2 * hour

// `last_trip` is the latest one to drop off a passenger, and `next_trip` is the one whose pickup
// ends the drive.
pub data EmptyDrive { span: Span, last_trip: Trip?, next_trip: Trip?, follows_long_stop: Bool }

// Any other drive begins after a long stop, or at the first reading.
pub fn EmptyDrive.starts_at_drop_off(self) -> Bool { @last_trip?.ended == @span.from }

// The drive, along with the rides that touch its two ends.
pub fn EmptyDrive.with_its_trips(self) -> Span {
  first_ride = if @starts_at_drop_off() { @last_trip?.ride() } else { none }
  @span.joined(first_ride else @span).joined(@next_trip?.ride() else @span)
}

// For two hours or more, the car is between equal readings and nobody's aboard. It may have a job.
spec fn is_long_stop(ledger: Ledger, stop: Span) -> Bool {
  stop.to - stop.from >= 2 * 3600 and every moment in stop.from..stop.to {
    ledger.odometer.is_stopped(2 * 3600, moment) and not is_aboard(ledger.trips, moment)
  }
}

spec fn is_in_long_stop(ledger: Ledger, moment: Int) -> Bool {
  any stop: Span { stop.from <= moment < stop.to and is_long_stop(ledger, stop) }
}

// Nobody's aboard, and the car isn't in a long stop.
pub spec fn is_out_empty(ledger: Ledger, moment: Int) -> Bool {
  ledger.span().from <= moment < ledger.span().to
    and not is_aboard(ledger.trips, moment)
    and not is_in_long_stop(ledger, moment)
}

// The car moves, and is out empty for all of this time but for neither of the seconds beside it.
pub spec fn is_drive(ledger: Ledger, span: Span) -> Bool {
  ledger.odometer.at(span.from) < ledger.odometer.at(span.to)
    and not is_out_empty(ledger, span.from - 1)
    and not is_out_empty(ledger, span.to)
    and every moment in span.from..span.to { is_out_empty(ledger, moment) }
}

spec fn has_ride(trip: Trip) -> Bool { trip.pickup is some(pickup) and pickup < trip.ended }

// No other passenger got out between this trip's drop-off and the moment. If it's none, nobody had.
spec fn is_last_drop_off(trips: [Trip], moment: Int, found: Trip?) -> Bool {
  match found {
    some(last) => trips.has(last)
      and has_ride(last)
      and last.ended <= moment
      and not any trip in trips { has_ride(trip) and last.ended < trip.ended <= moment }
    none => not any trip in trips { has_ride(trip) and trip.ended <= moment }
  }
}

spec fn is_pickup_at(trips: [Trip], moment: Int, found: Trip?) -> Bool {
  match found {
    some(next) => trips.has(next) and has_ride(next) and next.pickup == moment
    none => not any trip in trips { has_ride(trip) and trip.pickup == moment }
  }
}

pub fn empty_drives(ledger: Ledger) -> List<EmptyDrive> {
  claim every drive in result { is_drive(ledger, drive.span) }
  claim every span: Span {
    if is_drive(ledger, span) {
      any drive in result { drive.span == span }
    }
  }

  claim are_apart(result.map(drive => drive.span))
  claim every drive in result {
    is_last_drop_off(ledger.trips, drive.span.from, drive.last_trip)
  }

  claim every drive in result { is_pickup_at(ledger.trips, drive.span.to, drive.next_trip) }
  claim every drive in result {
    drive.follows_long_stop == is_in_long_stop(ledger, drive.span.from - 1)
  }

  rides = ledger.trips.filter(trip => trip.ride().seconds() > 0).sorted_by(trip => trip.ended)
  spans = empty_spans(ledger)
  stops = long_stops(ledger)

  // The spans don't touch, so a drive can't be part of one or run across two.
  proof edges_are_clear(spans)
  prove every span: Span {
    if is_drive(ledger, span) { spans.has(span) }
  }

  spans.filter(span => ledger.odometer.distance(span) > 0).map(span => EmptyDrive {
    span,
    last_trip: rides.last_where(trip => trip.ended <= span.from),
    next_trip: rides.first_where(trip => trip.pickup == span.to),
    follows_long_stop: stops.any(stop => stop.has(span.from - 1)),
  })
}

// The harm would be empty miles that the list can't show, or paid ones that it calls empty.
pub proof fn drives_have_just_the_empty_miles(ledger: Ledger, moment: Int) {
  require ledger.span().has(moment) and ledger.odometer.at(moment) < ledger.odometer.at(moment + 1)
  claim empty_drives(ledger).any(drive => drive.span.has(moment))
    == not is_aboard(ledger.trips, moment)

  // A car that's moving isn't in a stop, so it's out empty just when nobody's aboard.
  prove not ledger.odometer.is_stopped(2 * 3600, moment)

  spans = empty_spans(ledger)
  prove has_moment(spans, moment) == not is_aboard(ledger.trips, moment)

  // The span around the moment gains at least what the moment does, so it's a drive.
  prove every span in spans {
    if span.has(moment) { is_drive(ledger, span) }
  } by {
    never_runs_backward(ledger.odometer, span.from, moment)
    never_runs_backward(ledger.odometer, moment + 1, span.to)
  }
}

// The harm would be a trip that's blamed for driving that came hours after the car had stopped.
pub proof fn no_drive_outlasts_a_standstill(
  ledger: Ledger,
  arrival: Reading,
  departure: Reading,
  time: Span,
) {
  require ledger.odometer.readings.has(arrival) and ledger.odometer.readings.has(departure)
  require arrival.tenths == departure.tenths
  require arrival.moment <= time.from and time.from + 2 * 3600 <= time.to <= departure.moment
  claim every drive in empty_drives(ledger) { not drive.span.covers(time) }

  // Nobody's aboard during a drive, so one that covered this time would begin with a long stop.
  prove every moment in time.from..time.to { ledger.odometer.is_stopped(2 * 3600, moment) }
  prove every drive in empty_drives(ledger) {
    if drive.span.covers(time) {
      is_long_stop(ledger, time) and is_out_empty(ledger, time.from)
    }
  }
}

fn empty_spans(ledger: Ledger) -> List<Span> {
  claim are_apart(result)
  claim every moment: Int { has_moment(result, moment) == is_out_empty(ledger, moment) }

  without(ledger.spans_where(it => it.category != :carrying), long_stops(ledger))
}

fn long_stops(ledger: Ledger) -> List<Span> {
  claim are_apart(result)
  claim every moment: Int {
    has_moment(result, moment) == is_in_long_stop(ledger, moment)
  }

  carrying = ledger.spans_where(it => it.category == :carrying)
  standing = without(ledger.odometer.stops(long_stop), carrying)

  prove every moment: Int {
    has_moment(standing, moment)
      == (ledger.odometer.is_stopped(2 * 3600, moment) and not is_aboard(ledger.trips, moment))
  }

  // A run of standing empty is a long stop if it lasts, and every long stop is inside one.
  prove every run in standing {
    if run.seconds() >= long_stop { is_long_stop(ledger, run) }
  }

  prove every stop: Span {
    if is_long_stop(ledger, stop) {
      any run in standing { run.covers(stop) }
    }
  } by {
    unbroken_time_is_in_one(standing, stop)
  }

  standing.filter(stop => stop.seconds() >= long_stop)
}

// `part` is as much of the drive as is selected, and `tenths` is how far that is.
pub data RankedDrive { drive: EmptyDrive, part: Span, tenths: Int }

spec fn selected_tenths(ledger: Ledger, drive: EmptyDrive, selection: Span) -> Int {
  (from, to) = (max(drive.span.from, selection.from), min(drive.span.to, selection.to))
  if from < to { ledger.odometer.at(to) - ledger.odometer.at(from) } else { 0 }
}

// A tie goes to the earlier drive. No drive beats itself, so none can be listed twice.
spec fn beats(ranked: RankedDrive, other: EmptyDrive, other_tenths: Int) -> Bool {
  ranked.tenths > other_tenths
    or (ranked.tenths == other_tenths and ranked.drive.span.from < other.span.from)
}

// Ranks the drives by their miles inside the selection.
pub fn longest(
  ledger: Ledger,
  drives: [EmptyDrive],
  selection: Span,
  count: Size,
) -> List<RankedDrive> {
  proved require are_apart(drives.map(drive => drive.span))
  claim result.size <= count
  claim every it in result {
    drives.has(it.drive)
      and it.part == it.drive.span.within(selection)
      and 0 < it.tenths == selected_tenths(ledger, it.drive, selection)
  }

  claim every later in 0..result.size {
    every earlier in 0..later {
      beats(result[earlier], result[later].drive, result[later].tenths)
    }
  }

  // A drive with selected miles is left out only if the list is full of drives that beat it.
  claim every drive in drives {
    tenths = selected_tenths(ledger, drive, selection)
    if tenths > 0 and not result.any(it => it.drive == drive) {
      result.size == count and every it in result { beats(it, drive, tenths) }
    }
  }

  take_longest(selected_parts(ledger, drives, selection), count)
}

fn selected_parts(ledger: Ledger, drives: [EmptyDrive], selection: Span) -> List<RankedDrive> {
  drives
    .map(drive => {
      part = drive.span.within(selection)
      RankedDrive { drive, part, tenths: ledger.odometer.distance(part) }
    })
    .filter(it => it.tenths > 0)
}

fn take_longest(parts: [RankedDrive], count: Size) -> List<RankedDrive> {
  proved require every later in 0..parts.size {
    every earlier in 0..later {
      parts[earlier].drive.span.from < parts[later].drive.span.from
    }
  }

  claim result.size == min(count, parts.size) and result.all(it => parts.has(it))
  claim every later in 0..result.size {
    every earlier in 0..later {
      beats(result[earlier], result[later].drive, result[later].tenths)
    }
  }

  // No drive is passed over for a shorter one.
  claim every part in parts {
    result.has(part)
      or (result.size == count and every it in result { beats(it, part.drive, part.tenths) })
  }

  var ranked = parts.sorted_by(it => -it.tenths)
  ranked.truncate(count)
  ranked
}

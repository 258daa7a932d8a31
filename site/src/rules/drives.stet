// Finds the empty drives, and the trips that led to them.
import ./ledger { Ledger }
import ./span { Span, hour }
import ./trip { Trip }

// Parking for this long ends a drive, so that the way home and the way back count as two.
const long_stop = 2 * hour

// `last_trip` is the latest one to drop off a passenger, and `next_trip` is the one whose pickup
// ends the drive.
pub data EmptyDrive { span: Span, last_trip: Trip?, next_trip: Trip? }

// This is false for a drive that begins after a long stop, or before the first ride.
pub fn EmptyDrive.starts_at_drop_off(self) -> Bool { @last_trip?.ended == @span.from }

// The drive, along with the rides that touch its two ends.
pub fn EmptyDrive.with_its_trips(self) -> Span {
  first_ride = if @starts_at_drop_off() { @last_trip?.ride() } else { none }
  @span.joined(first_ride else @span).joined(@next_trip?.ride() else @span)
}

pub fn empty_drives(ledger: Ledger) -> List<EmptyDrive> {
  rides = ledger.trips.filter(trip => trip.ride().seconds() > 0).sorted_by(trip => trip.ended)
  empty_spans(ledger).filter(span => ledger.odometer.distance(span) > 0).map(span => EmptyDrive {
    span,
    last_trip: rides.last_where(trip => trip.ended <= span.from),
    next_trip: rides.first_where(trip => trip.pickup == span.to),
  })
}

fn empty_spans(ledger: Ledger) -> List<Span> {
  // One stop can be several stretches, as when a job is canceled the moment that it's accepted.
  long_stops = ledger.runs(it => it.is_parked).filter(stop => stop.seconds() >= long_stop)
  ledger.runs(it => it.category != :carrying and not long_stops.any(stop => stop.has(it.span.from)))
}

// `part` is as much of the drive as is selected, and `tenths` is how far that is.
pub data RankedDrive { drive: EmptyDrive, part: Span, tenths: Int }

// Ranks the drives by their miles inside the selection. A tie goes to the earlier one.
pub fn longest(
  ledger: Ledger,
  drives: [EmptyDrive],
  selection: Span,
  count: Size,
) -> List<RankedDrive> {
  take_longest(selected_parts(ledger, drives, selection), count)
}

fn selected_parts(ledger: Ledger, drives: [EmptyDrive], selection: Span) -> List<RankedDrive> {
  drives
    .map(drive => {
      part = drive.span.within(selection)
      RankedDrive { drive, part, tenths: ledger.odometer.distance(part) }
    })
    .filter(it => it.tenths > 0)
}

fn take_longest(parts: [RankedDrive], count: Size) -> List<RankedDrive> {
  claim result.size == min(count, parts.size) and result.all(it => parts.has(it))
  claim every index in 1..result.size { result[index - 1].tenths >= result[index].tenths }

  // No drive is passed over for a shorter one.
  claim every part in parts {
    result.has(part) or result.all(it => it.tenths >= part.tenths)
  }

  var ranked = parts.sorted_by(it => -it.tenths)
  ranked.truncate(count)
  ranked
}

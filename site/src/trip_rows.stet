// Works out the trips' table.
import fields
import ./month { Month }
import ./rules/odometer { Odometer }
import ./rules/span { Span }
import ./rules/trip { Trip }

// Distances are in tenths. They're for the whole trip, even if just a part of it is selected.
pub data TripRow {
  position: Int,
  name: Text,
  accepted: Int,
  origin: Text,
  destination: Text,
  kind: Text,
  aboard: Span,
  ride: Int,
  stated: Int?,
  is_overstated: Bool,
  empty_after: Int,
  // These are the trip's other empty drives, which each begin after a long stop.
  after_long_stops: Int,
  // This is the end of the empty drive that the trip led to, or else of the trip itself.
  until: Int,
}

pub TripRow is fields.Fields

pub fn TripRow.span(self) -> Span { Span { from: @accepted, to: @until } }

// A job that ends the moment that it's accepted overlaps nothing, but can still be inside.
pub fn TripRow.is_in(self, selection: Span) -> Bool {
  @span().overlaps(selection) or selection.covers(@span())
}

// The empty driving that one trip led to. `drive` is the one that begins at its drop-off.
data Aftermath { drive: Span? = none, after_long_stops: Int = 0 } where after_long_stops >= 0

spec fn Aftermath.tenths(self, odometer: Odometer) -> Int {
  @after_long_stops + if @drive is some(span) { odometer.distance(span) } else { 0 }
}

fn aftermaths_of(month: Month) -> Map<Trip, Aftermath> {
  spec odometer = month.ledger.odometer
  claim result.values().sum(it => it.tenths(odometer))
    <= month.drives.sum(drive => odometer.distance(drive.span))

  var aftermaths = Map<Trip, Aftermath>()
  for index, drive in month.drives {
    invariant aftermaths.values().sum(it => it.tenths(odometer))
      <= month.drives[..index].sum(it => odometer.distance(it.span))

    trip = drive.last_trip else continue
    edit aftermath = aftermaths.get_or_insert(trip, Aftermath {})
    if drive.follows_long_stop {
      aftermath.after_long_stops += month.ledger.odometer.distance(drive.span)
    } else if drive.starts_at_drop_off() {
      aftermath.drive = drive.span
    }
  }

  aftermaths
}

pub fn rows_of(month: Month) -> List<TripRow> {
  // No drive goes to two trips, or to one trip twice.
  claim result.sum(row => row.empty_after) + result.sum(row => row.after_long_stops)
    <= month.drives.sum(drive => month.ledger.odometer.distance(drive.span))

  ledger = month.ledger
  overstated = Set.of(month.overstated)
  var aftermaths = aftermaths_of(month), rows = List<TripRow>()
  for position, trip in ledger.trips {
    invariant rows.sum(row => row.empty_after)
        + rows.sum(row => row.after_long_stops)
        + aftermaths.values().sum(it => it.tenths(ledger.odometer))
      <= month.drives.sum(drive => ledger.odometer.distance(drive.span))

    // It's taken out, since two trips can be alike in every way.
    aftermath = aftermaths.swap_remove(trip) else Aftermath {}
    drive = aftermath.drive else Span.at(trip.ended)
    rows.push(TripRow {
      position,
      name: trip.name,
      accepted: trip.accepted,
      origin: trip.origin,
      destination: trip.destination,
      kind: kind_of(trip, ledger.trips),
      aboard: trip.ride(),
      ride: ledger.odometer.distance(trip.ride()),
      stated: trip.stated.map(tenths => Int(tenths)),
      is_overstated: overstated.has(trip),
      empty_after: ledger.odometer.distance(drive),
      after_long_stops: aftermath.after_long_stops,
      until: drive.to,
    })
  }

  rows
}

fn kind_of(trip: Trip, trips: [Trip]) -> Text {
  if trip.pickup is none { return "Canceled" }
  if trips.any(other => other.ride().overlaps(trip.ride()) and other != trip) { return "Shared" }
  is_early = trips.any(other => other.job().has(trip.accepted) and other != trip)
  if is_early { "Accepted early" } else { "Solo" }
}

import ./format
import ./records/records { Records }
import ./rules/axis { Axis }
import ./rules/drives { EmptyDrive, empty_drives }
import ./rules/estimate { resolve }
import ./rules/gaps { WideGaps, rough_gap, wide_gaps }
import ./rules/ledger { Ledger }
import ./rules/odometer { Odometer }
import ./rules/overstated { overstated_trips }
import ./rules/span { Span, hour }
import ./rules/trip { Trip }
import ./rules/viewer { Viewer }

// One car's records, with all that's worked out from them just once. `measured` has only the
// readings that were given, where the ledger's odometer has estimates too.
pub type Month {
  pub readonly car: Text,
  pub readonly measured: Odometer,
  pub readonly ledger: Ledger,
  pub readonly drives: List<EmptyDrive>,
  pub readonly overstated: List<Trip>,
  wide_gaps: WideGaps,
  record_cautions: List<Text>,
}
  claim @ledger.span() == @measured.span()
  claim every reading in @measured.readings {
    @ledger.odometer.at(reading.moment) == reading.tenths
  }
  claim @drives == empty_drives(@ledger)
  claim @overstated == overstated_trips(@measured, @ledger.trips)
  claim @wide_gaps == wide_gaps(@measured, @ledger.trips)

pub fn Month.read(records: Records, longest_wait: Int) -> Month? {
  spec is_one_car =
    records.parse().reading_faults.two_cars is none and records.parse().trip_faults.two_cars is none
  claim result?.measured == if is_one_car { records.parse().odometer } else { none }
  claim if result is some(month) {
    month.ledger.trips == records.parse().trips and month.ledger.longest_wait == longest_wait
  }

  parsed = records.parse()
  if not parsed.can_be_drawn() { return none }
  measured = try parsed.odometer
  ledger = resolve(measured, parsed.trips, longest_wait)
  car = if records.car.is_blank() { "Your car" } else { records.car.trim() }
  Month {
    car,
    measured,
    ledger,
    drives: empty_drives(ledger),
    overstated: overstated_trips(measured, ledger.trips),
    wide_gaps: wide_gaps(measured, ledger.trips),
    record_cautions: parsed.cautions(),
  }
}

pub fn Month.set_longest_wait(edit self, seconds: Int) {
  claim @measured == old @measured and @ledger.trips == old @ledger.trips
  claim @ledger.longest_wait == seconds

  @ledger = resolve(@measured, @ledger.trips, seconds)
  @drives = empty_drives(@ledger)
}

// Returns how much of the distance in `span` was placed from the trips' own miles.
pub fn Month.placed_distance(self, span: Span) -> Int {
  @wide_gaps.placed_distance(@ledger.odometer, span)
}

pub fn Month.cautions(self) -> List<Text> {
  var cautions = @record_cautions
  if not @overstated.is_empty() {
    cautions.push(
      "{@overstated.size.with_noun("ride is", "rides are")} overstated: the odometer gained less than the trips state."
    )
  }

  rough = @wide_gaps.rough_distance(@ledger.odometer, @ledger.span())
  if rough > 0 {
    cautions.push(
      "{format.miles(rough)} fall between readings over {format.duration(rough_gap)} apart, "
        + "so their split is only a rough estimate."
    )
  }

  cautions
}

// Everything is selected, and the close-up shows the first few hours of work.
pub fn Month.first_view(self, axis: Axis) -> Viewer {
  whole = @ledger.span()
  start = @ledger.trips.first_where(trip => whole.has(trip.accepted))?.accepted else whole.from
  var viewer = Viewer(whole, axis)
  viewer.frame(@ledger.trimmed(Span { from: start, to: start + 5 * hour }))
  viewer
}

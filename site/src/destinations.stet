// Works out the list of empty miles by drop-off.
import ./month { Month }
import ./rules/span { Span }

pub data Destination { key name: Text, drives: Int = 0, tenths: Int = 0 }

// Adds up the selected miles of the drives that begin at each place, and puts the most first.
pub fn destinations(month: Month, selection: Span) -> List<Destination> {
  var places = Map<Text, Destination>()
  for drive in month.drives {
    name = drive.last_trip?.destination else continue
    tenths = month.ledger.odometer.distance(drive.span.within(selection))
    if name.is_empty() or tenths == 0 or not drive.starts_at_drop_off() { continue }
    edit place = places.get_or_insert(name, Destination { name })
    place.drives += 1
    place.tenths += tenths
  }

  places.values().sorted_by(place => -place.tenths)
}

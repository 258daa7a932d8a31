// Every column that a box can have, and how it's found by its heading.

// Text with no headings is never taken to have a column that `needs_heading`.
pub table Column | is_time: Bool | is_required: Bool | needs_heading: Bool {
  time           | true          | true              | false
  odometer       | false         | true              | false
  trip           | false         | false             | false
  accepted       | true          | true              | false
  pickup         | true          | true              | false
  dropoff        | true          | true              | false
  origin         | false         | false             | false
  destination    | false         | false             | false
  canceled       | true          | false             | false
  miles          | false         | false             | true
  car            | false         | false             | true
}

// A heading matches one of these whatever its case, spaces and punctuation. An earlier name wins.
table names(column: Column) -> List<Text> {
  :time        => ["time", "date", "when", "recorded", "read"]
  :odometer    => ["odometer", "odometermiles", "odometermi", "odometerreading", "odo"]
  :trip        => ["trip", "tripid", "id", "job", "jobid", "ride", "rideid"]
  :accepted    => ["accepted", "accept", "dispatched", "assigned"]
  :pickup      => ["pickup", "pickedup", "start", "started"]
  :dropoff     => ["dropoff", "droppedoff", "end", "ended", "completed"]
  :origin      => ["from", "origin", "pickupaddress", "pickuplocation"]
  :destination => ["to", "destination", "dropoffaddress", "dropofflocation"]
  :canceled    => ["canceled", "cancelled"]
  :miles       => ["miles", "tripmiles", "distancemi", "distancemiles", "tripdistance", "distance"]
  :car         => ["car", "carid", "vehicle", "vehicleid", "plate", "licenseplate"]
}

// These could mean something else, so they count only if no heading has the usual one in it.
table vague_names(column: Column) -> List<Text> {
  :odometer => ["mileage", "reading", "miles"]
  else      => []
}

pub fn Column.usual_heading(self) -> Text { names(self)[0] }

pub fn Column.position_in(self, headings: [Text]) -> Int? {
  plain = headings.map(heading => @simplified(heading))
  is_mentioned = plain.any(heading => heading.contains(@usual_heading()))
  wanted = if is_mentioned { names(self) } else { names(self) + vague_names(self) }
  wanted.filter_map(name => plain.find(name)).first()
}

// Makes "Drop-off time", "dropoff_at" and "DROPOFF" the same, but "Trip time" isn't "Trip".
fn Column.simplified(self, heading: Str) -> Text {
  letters = heading.lower_ascii().bytes.filter(byte => byte is 'a'..='z').utf8_lossy()
  if not @is_time { return letters }
  for ending in ["datetime", "timestamp", "time", "at"] {
    if letters.strip_suffix(ending) is some(stem) {
      return if stem.is_empty() { "time" } else { stem }
    }
  }

  letters
}

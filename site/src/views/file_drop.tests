import test_tabs { css }
import ../driving { alerts, open_morning, open_records }
import ../records/pasting { airport_readings, dated, records_of, trip_a, trip_b, trip_c }
import ../records/records { Records }

with test_tabs

const readings = dated(airport_readings)
const trips = dated(["accepted,pickup,dropoff", "@09:00,@09:04,@09:18"])

test "a dropped file fills its box, unless it isn't text" {
  tab = open_morning()
  tab.click("Paste records")
  tab.add_file("trips.csv", "text/csv", trips.bytes)
  tab.add_file("trips.xlsx", "application/zip", [0xff, 0xfe])
  tab.drop_files(css(".sheet-field:last-child"), ["trips.csv"])
  tab.drop_files(css(".sheet-field:last-child"), ["trips.xlsx"])
  expect tab.value("Trip records") == trips
  expect tab.is_visible("That file isn't text. Save it as CSV in UTF-8.")
}

test "a file is read however its lines end" {
  tab = open_morning()
  tab.click("Paste records")
  for index, ending in ["\n", "\r\n", "\r"] {
    name = "trips{index}.csv"
    tab.add_file(name, "text/csv", "{trips}\nsoon\n".replace("\n", ending).bytes)
    tab.drop_files(css(".sheet-field:last-child"), [name])
    expect tab.texts(css(".sheet-field:last-child :is(.found, li)"))
      == ["1 trip, 0 canceled", "Line 3: “soon” isn't a date and time."]
  }
}

const one_file_only = "A box takes one file at a time."

test "of two files that are dropped together, neither is taken, and the box says why" {
  set_time_limit(2m)
  headings = "trip,accepted,pickup,dropoff"
  records = records_of(airport_readings, [headings, trip_a])
  tab = open_records(records)
  tab.click("Paste records")
  tab.add_file("first.csv", "text/csv", dated([headings, trip_a, trip_b]).bytes)
  tab.add_file("second.csv", "text/csv", dated([headings, trip_c]).bytes)
  tab.drop_files(css(".sheet-field:last-child"), ["first.csv", "second.csv"])
  expect tab.value("Trip records") == records.trips and tab.is_visible(one_file_only)
  tab.drop_files(css(".sheet-field:last-child"), ["first.csv"])
  expect tab.texts(css(".found"))[1] == "2 trips, 0 canceled" and not tab.is_visible(one_file_only)
  tab.drop_files(css(".sheet-field:first-child"), ["first.csv", "second.csv"])
  expect tab.value("Odometer readings") == records.readings and tab.is_visible(one_file_only)
}

// The harm would be a file that seems to have been taken, and isn't in the box.
test "after any drop, a box has all that was dropped, or else is unchanged and says why" {
  set_time_limit(2m)
  tab = open_records(Records { readings, trips })
  tab.click("Paste records")
  for name in ["a", "b", "c"] { tab.add_file(name, "text/csv", name.bytes) }
  tab.add_file("zip", "application/zip", [0xff, 0xfe])

  // Each kind of drop follows each other kind, and the boxes take turns.
  drops = ["a b", "c b a", "a", "b", "zip", "zip", "zip c", "zip", "c", "a zip"]
  labels = ["Odometer readings", "Trip records"]
  var texts: List<Text> = [readings, trips], has_refused = [false, false]
  var expected = List.filled(2, List<Text>())
  for dropped in drops {
    names = dropped.split(' ').list().map(name => Text(name))
    for box in 0..2 {
      tab.drop_files(css(".sheet-field:nth-child({box + 1})"), names)
      if names.size > 1 {
        has_refused[box] = true
      } else if dropped != "zip" {
        texts[box] = dropped
        has_refused[box] = false
      }

      expected[box] = []
      if has_refused[box] { expected[box].push(one_file_only) }
      if dropped == "zip" {
        expected[box].push("That file isn't text. Save it as CSV in UTF-8.")
      }

      expect labels.map(label => tab.value(label)) == texts
      expect alerts(tab) == expected
    }
  }
}

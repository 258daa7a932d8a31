import test_tabs { css }
import ../driving { open_records }
import ../records/pasting { close_readings, records_of, zoo_trips }
import ../sample/sample

with test_tabs

test "drives that begin at the same place are added up" {
  var records = sample.morning()
  records.trips = records.trips.replace("Old Town", "Harbor")
  tab = open_records(records)
  expect tab.texts(css(".destinations li > :not(i)")) == [
    "Airport",
    "16.0 mi",
    "1 drive, averaging 16.0 mi",
    "Harbor",
    "10.0 mi",
    "2 drives, averaging 5.0 mi",
  ]
}

test "only the eight places with the most empty miles are listed" {
  var readings = List<Text>(), trips = List<Text>(), odometer = 0
  for n in 1..=9 {
    readings.append(["@{n}:00,{odometer}", "@{n}:20,{odometer + 5}"])
    trips.push("T{n},@{n}:00,@{n}:00,@{n}:20,,P{n}")
    odometer += 5 + n
  }

  tab = open_records(records_of(readings + ["@10:00,{odometer}"], trips))
  listed = [9, 8, 7, 6, 5, 4, 3, 2]
  expect tab.texts(css(".destinations span")) == listed.map(n => "P{n}")
  expect tab.texts(css(".destinations strong")) == listed.map(n => "{n}.0 mi")
}

test "half of a tenth in a place's average goes up" {
  tab = open_records(records_of(close_readings, zoo_trips))
  expect tab.texts(css(".destinations li > :not(i)"))
    == ["Zoo", "0.3 mi", "2 drives, averaging 0.2 mi"]
}

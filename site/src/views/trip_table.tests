import test_tabs { BrowserTab, css }
import ../driving { open_morning, open_records, select_times }
import ../sample/sample

with test_tabs

fn cells(tab: BrowserTab, number: Int) -> Text {
  tab.texts(css(".trips tbody tr > :nth-child({number})")).join(", ")
}

test "trips are listed by the empty miles that followed them" {
  tab = open_morning()
  expect cells(tab, 1) == "C, E, B, A, D"
  expect cells(tab, 5) == "Accepted early, Solo, Shared, Shared, Canceled"
  expect cells(tab, 6) == "6.0 mi, 8.0 mi, 10.0 mi, 10.0 mi, 0.0 mi"
  expect cells(tab, 7) == "16.0 mi, 6.0 mi, 4.0 mi, 0.0 mi, 0.0 mi"
  tab.click("Show C")
  expect tab.texts(css(".close-up hgroup p")) == ["Mon Jun 1, 08:26 to 10:01"]
}

test "a selection inside an empty drive lists the trip that led to it" {
  tab = open_morning()
  select_times(tab, "09:05", "09:15")
  expect cells(tab, 1) == "C"
  expect tab.texts(css(".destinations strong")) == ["5.0 mi"]
}

test "drives that begin at the same place are added up" {
  var records = sample.morning()
  records.trips = records.trips.replace("Old Town", "Harbor")
  tab = open_records(records)
  expect tab.texts(css(".destinations li > :not(i)")) == [
    "Airport",
    "16.0 mi",
    "1 drive, averaging 16.0 mi",
    "Harbor",
    "10.0 mi",
    "2 drives, averaging 5.0 mi",
  ]
}

test "a job that ends in the minute that it's accepted is listed like any other" {
  var records = sample.morning()
  records.trips += "\nX,@09:10,,@09:10\nY,,@08:12,@08:12".replace("@", "2026-06-01 ")
  tab = open_records(records)
  expect cells(tab, 1) == "C, E, B, A, Y, X, D"
  expect cells(tab, 5) == "Accepted early, Solo, Shared, Shared, Accepted early, Canceled, Canceled"
}

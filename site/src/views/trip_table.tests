import test_tabs { BrowserTab, css, open_tab, role }
import ../driving { cells, open_morning, open_records, select_times }
import ../records/pasting { dated, records_of }
import ../sample/sample

with test_tabs

test "trips are listed by the empty miles that followed them" {
  tab = open_morning()
  expect cells(tab, 1) == ["C", "E", "B", "A", "D"]
  expect cells(tab, 5) == ["Accepted early", "Solo", "Shared", "Shared", "Canceled"]
  expect cells(tab, 6) == ["6.0 mi", "8.0 mi", "10.0 mi", "10.0 mi", "0.0 mi"]
  expect cells(tab, 7) == ["16.0 mi", "6.0 mi", "4.0 mi", "0.0 mi", "0.0 mi"]
  tab.click("Show C")
  expect tab.texts(css(".close-up hgroup p")) == ["Mon Jun 1, 08:26 to 10:01"]
}

test "a selection inside an empty drive lists the trip that led to it" {
  tab = open_morning()
  select_times(tab, "09:05", "09:15")
  expect cells(tab, 1) == ["C"]
  expect tab.texts(css(".destinations strong")) == ["5.0 mi"]
}

test "a job that ends in the minute that it's accepted is listed like any other" {
  var records = sample.morning()
  records.trips += "\n" + dated(["X,@09:10,,@09:10", "Y,,@08:12,@08:12"])
  tab = open_records(records)
  expect cells(tab, 1) == ["C", "E", "B", "A", "Y", "X", "D"]
  expect cells(tab, 5)
    == ["Accepted early", "Solo", "Shared", "Shared", "Accepted early", "Canceled", "Canceled"]
}

// The odometer gains ten miles an hour, and only B and D state too much more than that.
fn open_stated() -> BrowserTab {
  open_records(
    records_of(
      ["@08:00,0", "@09:00,10", "@10:00,20", "@11:00,30", "@12:00,40"],
      [
        "trip,accepted,pickup,dropoff,miles",
        "A,,@08:00,@08:30,9.5",
        "B,,@09:00,@09:30,30",
        "C,,@10:00,@10:30,",
        "D,,@11:00,@11:30,12.1",
      ],
    )
  )
}

fn headings(tab: BrowserTab) -> Text { tab.texts(css(".trips thead th")).join(", ") }

test "stated miles are beside the ride's, and sort as numbers" {
  tab = open_stated()
  expect headings(tab).ends_with("Ride, Stated, Empty after")
  tab.click("Stated")
  expect cells(tab, 1) == ["A", "D", "B", "C"]
  expect cells(tab, 7) == ["9.5 mi", "Overstated 12.1 mi", "Overstated 30.0 mi", ""]
  tab.click("Stated")
  expect cells(tab, 1) == ["B", "D", "A", "C"]
}

test "the overstated rides in the selection can be listed alone" {
  tab = open_stated()
  tab.click("Trip")
  tab.click("Only overstated")
  expect cells(tab, 1) == ["B", "D"]
  select_times(tab, "08:00", "10:15")
  expect cells(tab, 1) == ["B"]
  tab.click("Only overstated")
  expect cells(tab, 1) == ["A", "B", "C"]
}

// The harm would be trips that are hidden by a control that's gone.
test "records that state nothing are listed as ever, however the last were sorted and filtered" {
  set_time_limit(2m)
  tab = open_stated()
  for button in [
    "Stated", "Only overstated", "Paste records", "Clear", "Fill in an example", "Draw the strip",
  ] {
    tab.click(button)
  }

  expect headings(tab).ends_with("Ride, Empty after") and not tab.is_visible("Only overstated")
  expect cells(tab, 1) == ["C", "E", "B", "A", "D"]
}

test "on a laptop, no column of the sample's trips is cut off" {
  set_time_limit(2m)
  tab = open_tab("/")
  tab.resize(1280, 800)
  (section, last) =
    (tab.bounding_box(css(".trips")), tab.bounding_box(role(:button, "Empty after")))
  expect last.x + last.width <= section.x + section.width + 8.0
}

// What the page shows when a reading is mistyped.
import test_tabs { BrowserTab, css }
import ./driving { cautions, figures, open_records, selected }
import ./records/pasting { described, records_of }
import ./sample/sample

with test_tabs

// Returns the page, and what the dialog would say of the readings' lines.
fn with_one_trip(readings: List<Text>) -> (BrowserTab, List<Text>) {
  records = records_of(readings, ["A,@08:00,@08:10,@08:20"])
  (open_records(records), described(records.parse().reading_faults.problems))
}

test "a first reading with a digit too few is left out" {
  (tab, named) = with_one_trip(["@08:00,4810", "@08:10,48102", "@08:20,48107", "@08:30,48110"])
  expect figures(tab) == "62.5% | 5.0 mi | 0.0 mi | 0.0 mi | 3.0 mi | 8.0 mi"
  expect named == ["1: As the first reading, it makes an impossible jump of 43,292 miles."]
  expect cautions(tab).starts_with("1 line was left out.") and not cautions(tab).contains("jump")
}

test "a mistyped second reading is left out, and adds no miles" {
  var records = sample.morning()
  records.readings = records.readings.replace("1015.0", "115.0")
  tab = open_records(records)
  expect tab.has_text(css(".cautions"), "1 line was left out.")
  expect tab.texts(css(".total p")) == ["1000.0 to 1060.0"]
}

test "a last reading with a digit too many is left out" {
  (tab, named) = with_one_trip(["@08:00,48100", "@08:10,48102", "@08:20,48107", "@08:30,481100"])
  expect figures(tab) == "71.4% | 5.0 mi | 2.0 mi | 0.0 mi | 0.0 mi | 7.0 mi"
  expect named == ["4: As the last reading, it makes an impossible jump of 432,993 miles."]
  expect cautions(tab).starts_with("1 line was left out.") and not cautions(tab).contains("jump")
}

test "the only two readings both stay, with a warning of their jump" {
  (tab, named) = with_one_trip(["@08:00,48100", "@08:30,481100"])
  expect tab.texts(css(".total strong")) == ["433,000.0 mi"]
  expect named == ["2: It jumps 433,000 miles, which is faster than a car can go."]
  expect cautions(tab).starts_with("The odometer makes 1 impossible jump.")
  expect not cautions(tab).contains("mistyped")
}

test "a mistyped year costs only its own line" {
  (tab, named) = with_one_trip(["@08:00,100", "@08:10,102", "2062-06-01 08:20,107", "@08:30,110"])
  expect selected(tab) == "Mon Jun 1, 08:00 to 08:30"
  expect figures(tab) == "40.0% | 4.0 mi | 2.0 mi | 0.0 mi | 4.0 mi | 10.0 mi"
  expect named == ["3: It's over 180 days from every other reading."]
  expect cautions(tab).starts_with("1 line was left out.")
}

test "a last reading that's over 500 miles on is kept, with a caution" {
  (tab, named) = with_one_trip(["@08:00,100", "@08:10,102", "@08:20,107", "@21:20,1110"])
  expect tab.texts(css(".total strong")) == ["1,010.0 mi"]
  expect named == ["4: It's over 500 miles from the reading beside it, so it may be mistyped."]
  expect cautions(tab).starts_with("The reading on line 4 may be mistyped.")
  expect not cautions(tab).contains("jump") and not cautions(tab).contains("left out")
}

test "a last reading that's just 500 miles on isn't doubted" {
  (tab, named) = with_one_trip(["@08:00,100", "@08:10,102", "@08:20,107", "@21:20,607"])
  expect tab.texts(css(".total strong")) == ["507.0 mi"]
  expect named.is_empty() and not cautions(tab).contains("mistyped")
}

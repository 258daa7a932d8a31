import test_tabs { BrowserTab, css }
import ../driving { cautions, figures, open_morning, open_records, select_times, selected }
import ../records/pasting { described, records_of }
import ../records/records { Records }
import ../sample/sample

with test_tabs

test "the page says how many miles a sum of the rides would count twice" {
  tab = open_morning()
  expect tab.has_text(css("#shared-miles"), "would give 34.0 mi, which is 5.0 mi too many.")
}

test "the sample month needs no caution, and the example's half-hourly readings need just one" {
  tab = open_morning()
  expect cautions(tab)
    == "60.0 mi fall between readings over 6 min apart, so their split is only a rough estimate."
  tab.click("Sample month")
  expect not tab.is_visible(css(".cautions"))
}

test "a shorter limit makes the long gap unexplained, and keeps the selection" {
  tab = open_morning()
  select_times(tab, "08:50", "09:50")
  expect figures(tab) == "25.0% | 5.0 mi | 1.5 mi | 13.5 mi | 0.0 mi | 20.0 mi"
  tab.type("Longest gap that counts as cruising", "30 min")
  expect figures(tab) == "25.0% | 5.0 mi | 1.5 mi | 2.5 mi | 11.0 mi | 20.0 mi"
}

test "sparse readings, jumps and lines that were left out are owned up to" {
  readings =
    "2026-06-01 08:00,0\nbad\n2026-06-01 11:00,60\n2026-06-01 11:01,90\n2026-06-01 11:02,90"
  tab = open_records(Records { ..sample.morning(), readings })
  for caution in [
    "1 line was left out.",
    "The odometer makes 1 impossible jump.",
    "60.0 mi fall between",
  ] {
    expect tab.has_text(css(".cautions"), caution)
  }
}

test "a mistyped second reading is left out, and adds no miles" {
  var records = sample.morning()
  records.readings = records.readings.replace("1015.0", "115.0")
  tab = open_records(records)
  expect tab.has_text(css(".cautions"), "1 line was left out.")
  expect tab.texts(css(".total p")) == ["1000.0 to 1060.0"]
}

test "a longer limit can turn a long stop into one empty drive" {
  trips: List<Text> = ["A,,@08:00,@08:30", "B,@11:30,@11:40,@12:00"]
  tab = open_records(records_of(["@08:00,0", "@12:00,24"], trips))
  expect tab.texts(css(".cause, .drive strong")) == ["After A and a long stop", "4.0 mi"]
  tab.type("Longest gap that counts as cruising", "4 h")
  expect tab.texts(css(".cause, .drive strong")) == ["After A", "19.0 mi"]
}

// Returns the page, and what the dialog would say of the readings' lines.
fn with_one_trip(readings: List<Text>) -> (BrowserTab, List<Text>) {
  records = records_of(readings, ["A,@08:00,@08:10,@08:20"])
  (open_records(records), described(records.parse().reading_problems))
}

test "a last reading with a digit too many is left out" {
  (tab, named) = with_one_trip(["@08:00,48100", "@08:10,48102", "@08:20,48107", "@08:30,481100"])
  expect figures(tab) == "71.4% | 5.0 mi | 2.0 mi | 0.0 mi | 0.0 mi | 7.0 mi"
  expect named == ["4: As the last reading, it makes an impossible jump of 432,993 miles."]
  expect cautions(tab).starts_with("1 line was left out.") and not cautions(tab).contains("jump")
}

test "a first reading with a digit too few is left out" {
  (tab, named) = with_one_trip(["@08:00,4810", "@08:10,48102", "@08:20,48107", "@08:30,48110"])
  expect figures(tab) == "62.5% | 5.0 mi | 0.0 mi | 0.0 mi | 3.0 mi | 8.0 mi"
  expect named == ["1: As the first reading, it makes an impossible jump of 43,292 miles."]
  expect cautions(tab).starts_with("1 line was left out.") and not cautions(tab).contains("jump")
}

test "the only two readings both stay, with a warning of their jump" {
  (tab, named) = with_one_trip(["@08:00,48100", "@08:30,481100"])
  expect tab.texts(css(".total strong")) == ["433,000.0 mi"]
  expect named == ["2: It jumps 433,000 miles, which is faster than a car can go."]
  expect cautions(tab).starts_with("The odometer makes 1 impossible jump.")
  expect not cautions(tab).contains("mistyped")
}

test "a mistyped year costs only its own line" {
  (tab, named) = with_one_trip(["@08:00,100", "@08:10,102", "2062-06-01 08:20,107", "@08:30,110"])
  expect selected(tab) == "Mon Jun 1, 08:00 to 08:30"
  expect figures(tab) == "40.0% | 4.0 mi | 2.0 mi | 0.0 mi | 4.0 mi | 10.0 mi"
  expect named == ["3: It's over 180 days from every other reading."]
  expect cautions(tab).starts_with("1 line was left out.")
}

test "a last reading that's over 500 miles on is kept, with a caution" {
  (tab, named) = with_one_trip(["@08:00,100", "@08:10,102", "@08:20,107", "@21:20,1110"])
  expect tab.texts(css(".total strong")) == ["1,010.0 mi"]
  expect named == ["4: It's over 500 miles from the reading beside it, so it may be mistyped."]
  expect cautions(tab).starts_with("The reading on line 4 may be mistyped.")
  expect not cautions(tab).contains("jump") and not cautions(tab).contains("left out")
}

test "a last reading that's just 500 miles on isn't doubted" {
  (tab, named) = with_one_trip(["@08:00,100", "@08:10,102", "@08:20,107", "@21:20,607"])
  expect tab.texts(css(".total strong")) == ["507.0 mi"]
  expect named.is_empty() and not cautions(tab).contains("mistyped")
}

test "the miles between readings over six minutes apart are called rough" {
  (tab, _) = with_one_trip(["@08:00,100", "@08:06,102", "@08:21,107", "@08:26,110"])
  expect figures(tab) == "33.0% | 3.3 mi | 3.3 mi | 0.0 mi | 3.4 mi | 10.0 mi"
  expect cautions(tab)
    == "5.0 mi fall between readings over 6 min apart, so their split is only a rough estimate."
}

import test_tabs { css }
import ../driving { figures, open_morning, open_records, select_times }
import ../records/records { Records }
import ../sample/sample

with test_tabs

test "the page says how many miles a sum of the rides would count twice" {
  tab = open_morning()
  expect tab.has_text(css("#shared-miles"), "would give 34.0 mi, which is 5.0 mi too many.")
  expect not tab.is_visible(css(".cautions"))
}

test "a shorter limit makes the long gap unexplained, and keeps the selection" {
  tab = open_morning()
  select_times(tab, "08:50", "09:50")
  expect figures(tab) == "25.0% | 5.0 mi | 1.5 mi | 13.5 mi | 0.0 mi | 20.0 mi"
  tab.type("Longest gap that counts as cruising", "30 min")
  expect figures(tab) == "25.0% | 5.0 mi | 1.5 mi | 2.5 mi | 11.0 mi | 20.0 mi"
}

test "sparse readings, jumps and lines that were left out are owned up to" {
  readings = "2026-06-01 08:00,0\nbad\n2026-06-01 11:00,60\n2026-06-01 11:01,90"
  tab = open_records(Records { ..sample.morning(), readings })
  for caution in [
    "1 line was left out.",
    "The odometer makes 1 impossible jump.",
    "60.0 mi fall between",
  ] {
    expect tab.has_text(css(".cautions"), caution)
  }
}

test "a mistyped second reading is left out, and adds no miles" {
  var records = sample.morning()
  records.readings = records.readings.replace("1015.0", "115.0")
  tab = open_records(records)
  expect tab.has_text(css(".cautions"), "1 line was left out.")
  expect tab.texts(css(".total p")) == ["1000.0 to 1060.0"]
}

test "a longer limit can turn a long stop into one empty drive" {
  readings = "2026-06-01 08:00,0\n2026-06-01 12:00,24"
  trips = "A,,@08:00,@08:30\nB,@11:30,@11:40,@12:00".replace("@", "2026-06-01 ")
  tab = open_records(Records { readings, trips })
  expect tab.texts(css(".cause, .drive strong")) == ["After A and a long stop", "4.0 mi"]
  tab.type("Longest gap that counts as cruising", "4 h")
  expect tab.texts(css(".cause, .drive strong")) == ["After A", "19.0 mi"]
}

import test_tabs { css }
import ../driving { figures, open_morning, open_records, select_times }
import ../records/pasting { records_of }

with test_tabs

test "the page says how many miles a sum of the rides would count twice" {
  tab = open_morning()
  expect tab.has_text(css("#shared-miles"), "would give 34.0 mi, which is 5.0 mi too many.")
}

test "a shorter limit makes the long gap unexplained, and keeps the selection" {
  tab = open_morning()
  select_times(tab, "08:50", "09:50")
  expect figures(tab) == "25.0% | 5.0 mi | 1.5 mi | 13.5 mi | 0.0 mi | 20.0 mi"
  tab.type("Longest gap that counts as cruising", "30 min")
  expect figures(tab) == "25.0% | 5.0 mi | 1.5 mi | 2.5 mi | 11.0 mi | 20.0 mi"
}

test "a longer limit can turn a long stop into one empty drive" {
  trips: List<Text> = ["A,,@08:00,@08:30", "B,@11:30,@11:40,@12:00"]
  tab = open_records(records_of(["@08:00,0", "@12:00,24"], trips))
  expect tab.texts(css(".cause, .drive strong")) == ["After A and a long stop", "4.0 mi"]
  tab.type("Longest gap that counts as cruising", "4 h")
  expect tab.texts(css(".cause, .drive strong")) == ["After A", "19.0 mi"]
}

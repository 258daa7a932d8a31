import test_tabs { css }
import ../driving { figures, open_morning }

with test_tabs

test "the summary has each category's miles, share and time" {
  tab = open_morning()
  expect figures(tab) == "48.3% | 29.0 mi | 9.5 mi | 13.5 mi | 8.0 mi | 60.0 mi"
  expect tab.texts(css(".summary p")) == [
    "31.0 mi driven empty",
    "48.3% · 58 min",
    "15.9% · 19 min",
    "22.5% · 27 min",
    "13.3% · 16 min",
    "1000.0 to 1060.0",
  ]
  expect tab.is_visible("Parked 1 h 20 min")
}

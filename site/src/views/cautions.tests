import test_tabs { css }
import ../driving { cautions, figures, open_morning, open_records }
import ../records/pasting { records_of }
import ../records/records { Records }
import ../sample/sample

with test_tabs

test "the sample month needs no caution, and the example's half-hourly readings need just one" {
  tab = open_morning()
  expect cautions(tab)
    == "60.0 mi fall between readings over 6 min apart, so their split is only a rough estimate."
  tab.click("Sample month")
  expect not tab.is_visible(css(".cautions"))
}

test "sparse readings, jumps and lines that were left out are owned up to" {
  readings =
    "2026-06-01 08:00,0\nbad\n2026-06-01 11:00,60\n2026-06-01 11:01,90\n2026-06-01 11:02,90"
  tab = open_records(Records { ..sample.morning(), readings })
  for caution in [
    "1 line was left out.",
    "The odometer makes 1 impossible jump.",
    "60.0 mi fall between",
  ] {
    expect tab.has_text(css(".cautions"), caution)
  }
}

test "the miles between readings over six minutes apart are called rough" {
  readings: List<Text> = ["@08:00,100", "@08:06,102", "@08:21,107", "@08:26,110"]
  tab = open_records(records_of(readings, ["A,@08:00,@08:10,@08:20"]))
  expect figures(tab) == "33.0% | 3.3 mi | 3.3 mi | 0.0 mi | 3.4 mi | 10.0 mi"
  expect cautions(tab)
    == "5.0 mi fall between readings over 6 min apart, so their split is only a rough estimate."
}

test "the cautions about the records come first, and those about the figures after them" {
  tab = open_records(
    records_of(
      [
        "time,odometer", "@08:00,100", "@08:10,102", "@08:11,130", "@08:30,131", "@09:00,lots",
        "@23:30,700",
      ],
      [
        "trip,accepted,pickup,dropoff,miles",
        "A,@08:15,@08:15,@08:25,5",
        "B,@07:00Z,@07:10Z,@07:20Z,far",
      ],
    )
  )
  expect cautions(tab)
    == [
      "1 line was left out.",
      "The odometer makes 1 impossible jump.",
      "The reading on line 7 may be mistyped.",
      "1 line has trip miles that can't be used.",
      "1 trip runs outside the readings, where no miles can be counted.",
      "Only some times have a zone. The rest are taken to be in the first zone given.",
      "1 ride is overstated: the odometer gained less than the trips state.",
      "571.0 mi fall between readings over 6 min apart, so their split is only a rough estimate.",
    ].join(" ")
}

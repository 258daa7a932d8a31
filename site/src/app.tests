import test_tabs { css, open_tab, wait }
import ./driving { cautions, figures, open_morning, open_records, paste, select_times, selected }
import ./records/pasting { close_readings, dated, records_of, zoo_trips }
import ./records/records { Records }

with test_tabs

test "a first visit opens the sample month, whose figures add up" {
  tab = open_tab("/")
  expect tab.has_text(css(".masthead"), "Sample car · Jun 1 to Jun 30, 2026")
  shown = tab.texts(css(".term strong"))
  tenths =
    shown.filter_map(text => text.bytes.filter(byte => byte.is_digit()).utf8_lossy().to_int())
  expect tenths.all(it => it > 0) and tenths[..4].sum() == tenths[4]
}

test "the example in README.md gives the figures that it says" {
  set_time_limit(2m)
  tab = open_tab("/")
  readings = dated([
    "time,odometer", "@08:00,100", "@08:10,103", "@08:30,118", "@08:50,130", "@09:00,133",
    "@09:20,139",
  ])
  trips = dated([
    "trip,accepted,pickup,dropoff,from,to",
    "A,@08:00,@08:10,@08:30,Downtown,Airport",
    "B,@08:50,@09:00,@09:20,Harbor,Downtown",
  ])
  paste(tab, readings, trips)
  tab.click("Draw the strip")
  expect figures(tab) == "53.8% | 21.0 mi | 6.0 mi | 12.0 mi | 0.0 mi | 39.0 mi"
  expect cautions(tab).ends_with("over 6 min apart, so their split is only a rough estimate.")
  expect tab.texts(css(".cause, .drive strong"))[..2] == ["After A to Airport", "15.0 mi"]
  tab.type("Search", "Airport")
  wait(1s)
  expect tab.texts(css(".trip-totals"))
    == ["1 trip: 15.0 mi carrying, 15.0 mi empty after, 50.0% paid"]
}

test "the masthead has the car as it was typed, without the spaces around it" {
  set_time_limit(2m)
  tab = open_records(records_of(close_readings, zoo_trips))
  expect tab.texts(css(".masthead p")) == ["Your car · Jun 1, 2026 · 2 trips"]
  tab.click("Paste records")
  tab.type("Car (optional)", "  Van 9 ")
  tab.click("Draw the strip")
  expect tab.texts(css(".masthead p")) == ["Van 9 · Jun 1, 2026 · 2 trips"]
}

test "with no trips, every mile is unexplained, and each part of the page says why it's empty" {
  tab = open_records(records_of(close_readings, []))
  expect figures(tab) == "0.0% | 0.0 mi | 0.0 mi | 0.0 mi | 4.2 mi | 4.2 mi"
  expect cautions(tab) == "There are no trips, so every mile is unexplained."
  expect tab.is_visible("No selected drive begins at a named drop-off.")
  expect tab.has_text(css("#shared-miles"), "No miles are shared in this selection.")
}

// The morning is parked from 09:20 to 09:40, and from 10:20 on.
test "the buttons and the key flip the axis, and change no selection or figure" {
  set_time_limit(2m)
  tab = open_morning()
  tab.set_frame_rate(4)
  answers = css(".summary, .drives, .trips, .destinations, .close-up hgroup")
  for (start, end) in [("09:30", "10:00"), ("09:00", "09:30"), ("09:25", "11:00")] {
    select_times(tab, start, end)
    before = tab.texts(answers)
    for is_by_key in [false, true] {
      for axis in ["Miles", "Hours"] {
        if is_by_key { tab.press("f") } else { tab.click(axis) }
        wait(2s)
        expect tab.attribute(axis, "aria-pressed") == "true"
        expect selected(tab) == "Mon Jun 1, {start} to {end}"
        expect tab.texts(answers) == before
      }
    }
  }
}

test "a flip that's turned back halfway ends where it began" {
  tab = open_morning()
  carrying = css("#whole path.is-carrying")
  by_hours = tab.attribute(carrying, "d")
  tab.click("Miles")
  wait(300ms)
  expect tab.attribute(carrying, "d") != by_hours
  tab.click("Hours")
  tab.click("Hours")
  wait(1s)
  expect tab.attribute(carrying, "d") == by_hours
}

// JavaScript's own numbers are too small for the products that this needs.
test "the longest records that can be pasted add up in the browser too" {
  tab = open_records(Records {
    readings: "1970-01-01 00:00,0\n9999-12-31 23:59:59,999999.9",
    trips: "A,9999-12-31 20:00,9999-12-31 20:20,9999-12-31 21:00",
  })

  expect figures(tab) == "0.0% | 40.0 mi | 20.0 mi | 0.0 mi | 999,939.9 mi | 999,999.9 mi"
}

test "the page fits a phone" {
  tab = open_tab("/")
  tab.resize(360, 740)
  tab.click("Previous day")
  expect not tab.overflows_horizontally(css("html"))
}

test "clicking and typing at random breaks nothing" {
  set_time_limit(3m)
  open_morning().run_random_steps(60)
}

import test_tabs { css, open_tab, wait }
import ./driving { drawn_at, figures, flip_to, open_morning, open_records, select_times, selected }
import ./records/pasting { records_of }
import ./records/records { Records }

with test_tabs

test "a first visit opens the sample month, whose figures add up" {
  tab = open_tab("/")
  expect tab.has_text(css(".masthead"), "Sample car · Jun 1 to Jun 30, 2026")
  shown = tab.texts(css(".term strong"))
  tenths =
    shown.filter_map(text => text.bytes.filter(byte => byte.is_digit()).utf8_lossy().to_int())
  expect tenths.all(it => it > 0) and tenths[..4].sum() == tenths[4]
}

test "the summary has each category's miles, share and time" {
  tab = open_morning()
  expect figures(tab) == "48.3% | 29.0 mi | 9.5 mi | 13.5 mi | 8.0 mi | 60.0 mi"
  expect tab.texts(css(".summary p")) == [
    "31.0 mi driven empty",
    "48.3% · 58 min",
    "15.9% · 19 min",
    "22.5% · 27 min",
    "13.3% · 16 min",
    "1000.0 to 1060.0",
  ]
  expect tab.is_visible("Parked 1 h 20 min")
}

test "the strip is drawn by hours, and then by miles" {
  tab = open_morning()
  unexplained = css("#whole path.is-unexplained")
  expect tab.attribute(unexplained, "d")
    == "M0.00 0.0H20.00V100.0H0.00ZM640.00 0.0H700.00V100.0H640.00Z"
  expect tab.texts(css(".overview .ticks span"))[..2] == ["08:00", "08:30"]
  flip_to(tab, "Miles")
  expect tab.attribute(unexplained, "d")
    == "M0.00 0.0H33.33V100.0H0.00ZM900.00 0.0H1000.00V100.0H900.00Z"
  expect tab.texts(css(".overview .ticks span"))[..2] == ["1,000 mi", "1,010 mi"]
}

test "the strip names its day, and marks the time that was spent parked" {
  tab = open_morning()
  expect tab.texts(css(".overview .days b")) == ["1"] and tab.count(css("#whole .parking")) == 2
  expect drawn_at(tab, css("#whole svg + .parking")) == (40.0, 50.0)
  flip_to(tab, "Miles")
  expect drawn_at(tab, css("#whole svg + .parking")) == (67.0, 67.0)
}

// The morning is parked from 09:20 to 09:40, and from 10:20 on.
test "the buttons and the key flip the axis, and change no selection or figure" {
  set_time_limit(2m)
  tab = open_morning()
  tab.set_frame_rate(4)
  answers = css(".summary, .drives, .trips, .destinations, .close-up hgroup")
  for (start, end) in [("09:30", "10:00"), ("09:00", "09:30"), ("09:25", "11:00")] {
    select_times(tab, start, end)
    before = tab.texts(answers)
    for is_by_key in [false, true] {
      for axis in ["Miles", "Hours"] {
        if is_by_key { tab.press("f") } else { tab.click(axis) }
        wait(2s)
        expect tab.attribute(axis, "aria-pressed") == "true"
        expect selected(tab) == "Mon Jun 1, {start} to {end}"
        expect tab.texts(answers) == before
      }
    }
  }
}

test "a flip that's turned back halfway ends where it began" {
  tab = open_morning()
  carrying = css("#whole path.is-carrying")
  by_hours = tab.attribute(carrying, "d")
  tab.click("Miles")
  wait(300ms)
  expect tab.attribute(carrying, "d") != by_hours
  tab.click("Hours")
  tab.click("Hours")
  wait(1s)
  expect tab.attribute(carrying, "d") == by_hours
}

// JavaScript's own numbers are too small for the products that this needs.
test "the longest records that can be pasted add up in the browser too" {
  tab = open_records(Records {
    readings: "1970-01-01 00:00,0\n9999-12-31 23:59:59,999999.9",
    trips: "A,9999-12-31 20:00,9999-12-31 20:20,9999-12-31 21:00",
  })

  expect figures(tab) == "0.0% | 40.0 mi | 20.0 mi | 0.0 mi | 999,939.9 mi | 999,999.9 mi"
}

test "dates that don't show their order are read so as to be close together" {
  for (a, b, c) in [("1/6", "2/6", "3/6"), ("6/1", "6/2", "6/3")] {
    log = records_of(["{a}/2026 08:00,100", "{b}/2026 08:00,200", "{c}/2026 08:00,300"], [])
    expect selected(open_records(log)) == "Mon Jun 1, 08:00 to Wed Jun 3, 08:00"
  }

  one_day = records_of(["1/6/2026 08:00,100", "1/6/2026 09:00,120"], [])
  expect selected(open_records(one_day)) == "Tue Jan 6, 08:00 to 09:00"
}

test "the page fits a phone" {
  tab = open_tab("/")
  tab.resize(360, 740)
  tab.click("Previous day")
  expect not tab.overflows_horizontally(css("html"))
}

test "clicking and typing at random breaks nothing" {
  set_time_limit(3m)
  open_morning().run_random_steps(60)
}

import random
import test_tabs { BrowserTab, css, open_tab }
import ./drawing/columns
import ./driving {
  drawn_at, figures, flip_to, open_morning, open_records, point, select_times, selected,
}
import ./format
import ./records/pasting { records_of }
import ./records/records { Records }
import ./rules/category { Category }

with test_tabs

const everything = "Mon Jun 1, 08:00 to 11:20"

test "a drag selects in either direction, and the figures follow it" {
  tab = open_morning()
  driving.drag(tab, 0.45, 0.125)
  expect selected(tab) == "Mon Jun 1, 08:25 to 09:30"
  expect figures(tab) == "49.1% | 13.5 mi | 4.0 mi | 10.0 mi | 0.0 mi | 27.5 mi"
  tab.click("Select all")
  expect selected(tab) == everything
}

test "a flip keeps a selection that ends while the car is parked" {
  tab = open_morning()
  driving.drag(tab, 0.15, 0.45)
  for (axis, place) in [("Miles", (25.0, 67.0)), ("Hours", (15.0, 45.0))] {
    flip_to(tab, axis)
    expect selected(tab) == "Mon Jun 1, 08:30 to 09:30" and tab.is_visible("Parked 10 min")
    expect drawn_at(tab, css("#whole .selection")) == place
  }
}

test "a selection of nothing but parked time survives a flip, and can be widened there" {
  tab = open_morning()
  select_times(tab, "09:25", "09:35")
  flip_to(tab, "Miles")
  expect selected(tab) == "Mon Jun 1, 09:25 to 09:35" and tab.is_visible("The car didn't move")
  expect figures(tab) == "– | 0.0 mi | 0.0 mi | 0.0 mi | 0.0 mi | 0.0 mi"
  driving.drag(tab, 0.667, 0.5)
  expect selected(tab) == "Mon Jun 1, 09:00 to 09:35"
}

test "moving one edge along the miles leaves the other at its moment" {
  tab = open_morning()
  select_times(tab, "08:30", "09:30")
  flip_to(tab, "Miles")
  driving.drag(tab, 0.25, 0.1)
  expect selected(tab) == "Mon Jun 1, 08:12 to 09:30"
  driving.drag(tab, 0.667, 0.9)
  expect selected(tab) == "Mon Jun 1, 08:12 to 10:08"
}

test "a drag past the last mile takes in the parking at the end" {
  tab = open_morning()
  flip_to(tab, "Miles")
  driving.drag(tab, 0.5, 1.01)
  expect selected(tab) == "Mon Jun 1, 09:00 to 11:20"
}

test "pointing tells of a whole stretch of shared rides, and a click selects it" {
  tab = open_morning()
  point(tab, 0.125)
  expect tab.texts(css("#whole .readout")) == ["Carrying 15.0 mi · Mon Jun 1, 08:25 · 1,012.5 mi"]
  driving.drag(tab, 0.125, 0.126)
  expect selected(tab) == "Mon Jun 1, 08:10 to 08:40"
}

test "pointing at parked time tells how long it lasted" {
  tab = open_morning()
  point(tab, 0.45)
  expect tab.texts(css("#whole .readout")) == ["Parked 20 min · Mon Jun 1, 09:30 · 1,040.0 mi"]
}

test "a click on a month selects a day, and the buttons step from it" {
  tab = open_tab("/")
  driving.drag(tab, 0.45, 0.45)
  expect selected(tab) == "Sun Jun 14, 00:00 to Mon Jun 15, 00:00"
  expect figures(tab).starts_with("0.0% | 0.0 mi | 0.0 mi | 0.0 mi")
  tab.click("Previous day")
  expect selected(tab) == "Sat Jun 13, 00:00 to Sun Jun 14, 00:00"
}

test "a second finger is ignored, and a canceled touch puts the selection back" {
  tab = open_morning()
  width = tab.bounding_box(css("#whole")).width
  tab.finger_down(css("#whole"), 0.1 * width, 30.0)
  tab.finger_move(css("#whole"), 0.3 * width, 30.0)
  tab.finger_down(css("#whole"), 0.8 * width, 30.0, finger: 2)
  tab.finger_up(finger: 2)
  expect selected(tab) == "Mon Jun 1, 08:20 to 09:00"
  tab.cancel_touch()
  expect selected(tab) == everything
}

// The car fetches for two minutes, and later for the 50 seconds between two rides.
fn open_short_fetch() -> BrowserTab {
  open_records(
    records_of(
      ["@08:00,100", "@08:05,102", "@08:10,104", "@08:15,106", "@08:20,108"],
      ["A,@08:00:00,@08:02:00,@08:10:05", "B,@08:10:05,@08:10:55,@08:20:00"],
    )
  )
}

test "a click in the close-up selects a short stretch, or the very end of a longer one" {
  set_time_limit(2m)
  tab = open_short_fetch()
  for (axis, position, miles) in [
    ("Hours", 0.507, "0.3 mi"), ("Hours", 0.09, "0.8 mi"), ("Hours", 0.525, "0.3 mi"),
    ("Hours", 0.543, "0.3 mi"), ("Miles", 0.097, "0.8 mi"), ("Miles", 0.535, "0.3 mi"),
  ] {
    flip_to(tab, axis)
    point(tab, position, strip: "#window")
    expect tab.texts(css("#window .readout b")) == ["Fetching {miles}"]
    driving.drag(tab, position, position, strip: "#window")
    expect figures(tab) == "0.0% | 0.0 mi | {miles} | 0.0 mi | 0.0 mi | {miles}"
    tab.click("Select all")
  }
}

// Reads back where each of a color's rectangles begins and ends along a strip.
fn rectangles(tab: BrowserTab, strip: Str, category: Category) -> List<(F64, F64)> {
  path = tab.attribute(css("{strip} path.is-{category.name}"), "d") else panic("it's drawn")
  words = path.replace("M", " ").replace("H", " ").replace("V", " ").replace("Z", " ")
  numbers = words.words().list().filter_map(word => word.to_float())
  numbers.chunks(5).map(it => (it[0] / columns.width, it[2] / columns.width))
}

// Twenty minutes, in which two jobs are accepted, picked up and dropped off at any second.
fn random_records(seed: Int) -> Records {
  var rng = random.new(seed), readings = List<Text>(), times = List<Text>()
  var tenths = 1000, seconds = 0
  for minutes in 0..=20 by 5 {
    readings.push("@08:{minutes.zero_pad(2)},{format.decimal(tenths)}")
    tenths += rng.below(4) * rng.below(12)
  }

  for _ in 0..6 {
    seconds += rng.below(200)
    times.push(format.stamp("@08:%M:%S", seconds))
  }

  records_of(readings, times.chunks(3).map(job => ",{job.join(",")}"))
}

// The harm would be figures for a ride, when someone asked for the empty stretch beside it. Each
// run takes seconds in Chromium, so there are just a few seeds.
test "a pixel inside either end of any stretch, pointing names it and a click selects it" {
  set_time_limit(3m)
  standing = records_of(["@08:00,100", "@08:20,100"], ["A,@08:00:00,@08:00:01,@08:03:20"])
  tab = open_records(each(standing, random_records(1), random_records(2), random_records(3)))
  tab.set_frame_rate(4)
  for axis in ["Hours", "Miles"] {
    flip_to(tab, axis)

    // A column that's shared in the whole strip is under 1.2% of its width.
    for (strip, narrowest) in [("#window", 0.004), ("#whole", 0.012)] {
      frame = tab.bounding_box(css(strip))
      for category in Category.all {
        for (left, right) in rectangles(tab, strip, category) {
          if right - left < narrowest { continue }
          for position in [left + 1.0 / frame.width, right - 1.0 / frame.width] {
            driving.drag(tab, position, position, strip: strip)
            expect tab.count(css("{strip} .readout .is-{category.name}")) == 1
            if tab.is_disabled("Select all") { continue }
            box = tab.bounding_box(css("{strip} .selection"))
            expect box.x <= frame.x + position * frame.width <= box.x + box.width
          }
        }
      }
    }
  }
}

test "a click on a shared column, or one that selects a day, goes by the nearest minute or tenth" {
  set_time_limit(2m)
  jobs: List<Text> = ["A,,@08:00:00,@08:10:10", "B,@08:10:15,@08:10:20,@08:20:00"]
  tab = open_records(records_of(["@08:00,100", "@08:20,101"], jobs))
  expect rectangles(tab, "#whole", :cruising) == rectangles(tab, "#whole", :fetching)
  driving.drag(tab, 0.5125, 0.5125)
  expect selected(tab) == "Mon Jun 1, 08:00 to 08:10"

  // The second mile is driven on June 5.
  days = open_records(
    records_of(["@08:00,100", "@08:10,101", "2026-06-05 08:00,101", "2026-06-05 08:10,102"], [])
  )
  flip_to(days, "Miles")
  driving.drag(days, 0.48, 0.48)
  expect selected(days) == "Fri Jun 5, 00:00 to 08:10"
}

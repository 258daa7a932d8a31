import test_tabs { css }
import ../driving { drawn_at, flip_to, open_morning }

with test_tabs

test "the strip is drawn by hours, and then by miles" {
  tab = open_morning()
  unexplained = css("#whole path.is-unexplained")
  expect tab.attribute(unexplained, "d")
    == "M0.00 0.0H20.00V100.0H0.00ZM640.00 0.0H700.00V100.0H640.00Z"
  expect tab.texts(css(".overview .ticks span"))[..2] == ["08:00", "08:30"]
  flip_to(tab, "Miles")
  expect tab.attribute(unexplained, "d")
    == "M0.00 0.0H33.33V100.0H0.00ZM900.00 0.0H1000.00V100.0H900.00Z"
  expect tab.texts(css(".overview .ticks span"))[..2] == ["1,000 mi", "1,010 mi"]
}

test "the strip names its day, and marks the time that was spent parked" {
  tab = open_morning()
  expect tab.texts(css(".overview .days b")) == ["1"] and tab.count(css("#whole .parking")) == 2
  expect drawn_at(tab, css("#whole svg + .parking")) == (40.0, 50.0)
  flip_to(tab, "Miles")
  expect drawn_at(tab, css("#whole svg + .parking")) == (67.0, 67.0)
}

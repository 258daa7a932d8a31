import test_tabs { css }
import ../driving { drawn_at, open_morning, select_times, selected }

with test_tabs

test "the drives are listed longest first, each with the trips around it" {
  tab = open_morning()
  expect tab.texts(css(".drive strong")) == ["16.0 mi", "6.0 mi", "5.0 mi", "4.0 mi"]
  expect tab.texts(css(".cause"))
    == ["After C to Airport", "After E to Harbor", "Before any ride", "After B to Old Town"]
  expect tab.texts(css(".drive small"))[0] == "Mon Jun 1, 09:00 · 52 min · then E from Downtown"
  expect drawn_at(tab, css("#whole .pin", text: "1")) == (30.0, 56.0)
  bar = "li:last-child .makeup"
  expect drawn_at(tab, css("{bar} .is-fetching"), strip: bar) == (0.0, 25.0)
}

test "a drive that's partly selected is ranked by that part" {
  tab = open_morning()
  select_times(tab, "08:20", "09:02")
  expect tab.texts(css(".drive strong")) == ["4.0 mi", "1.0 mi of 16.0"]
  select_times(tab, "08:20", "08:40")
  expect tab.is_visible("There are no empty miles in this selection.")
}

test "choosing a drive shows it with its trips, and keeps the selection" {
  tab = open_morning()
  tab.click(css("li:last-child .drive"))
  expect tab.texts(css(".close-up hgroup p")) == ["Mon Jun 1, 08:15 to 09:05"]
  expect selected(tab) == "Mon Jun 1, 08:00 to 11:20"
}

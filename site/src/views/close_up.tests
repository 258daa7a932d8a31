import test_tabs { BrowserTab, css, open_tab }
import ../driving { drag, drawn_at, flip_to, open_morning, select_times, selected }

with test_tabs

fn shown(tab: BrowserTab) -> Text { tab.texts(css(".close-up hgroup p")).join("") }

test "the close-up frames a selection, and draws overlapping trips in separate lanes" {
  tab = open_morning()
  drag(tab, 0.075, 0.275)
  expect shown(tab) == "Mon Jun 1, 08:10 to 09:00"
  expect tab.texts(css(".lane:first-child .ride")) == ["A", "C"]
  expect drawn_at(tab, css(".lane:last-child .approach"), strip: "#window") == (10.0, 20.0)
  expect drawn_at(tab, css(".ride", text: "B"), strip: "#window") == (20.0, 60.0)
}

test "selecting in the close-up doesn't move it, and moving it doesn't change the selection" {
  tab = open_morning()
  select_times(tab, "08:15", "08:55")
  drag(tab, 0.2, 0.4, strip: "#window")
  expect shown(tab) == "Mon Jun 1, 08:10 to 09:00"
  tab.click("Later")
  tab.click("Zoom out")
  expect shown(tab) == "Mon Jun 1, 08:10 to 09:50"
  expect selected(tab) == "Mon Jun 1, 08:20 to 08:30"
}

test "a close-up of parked time says why it has no miles" {
  tab = open_morning()
  select_times(tab, "10:40", "11:00")
  flip_to(tab, "Miles")
  expect tab.is_visible("The car stood still for these 25 min, so they have no miles.")
  expect tab.is_visible("There are no trips here.")
}

test "a month of trips is too many to draw" {
  tab = open_tab("/")
  while tab.is_enabled("Zoom out") { tab.click("Zoom out") }
  expect tab.has_text(css(".lanes"), "Zoom in to see these")
}

test "the close-up leaves off the parking at a selection's end, and the lens points at it" {
  tab = open_morning()
  select_times(tab, "09:40", "11:20")
  expect shown(tab) == "Mon Jun 1, 09:35 to 10:25"
  expect tab.attribute(css(".lens"), "style") == "--left: 47.5%; --right: 72.5%;"
}

test "selecting in the close-up doesn't move it, at any zoom" {
  tab = open_morning()
  while tab.is_enabled("Zoom in") { tab.click("Zoom in") }
  loop {
    (before, is_widest) = (shown(tab), tab.is_disabled("Zoom out"))
    drag(tab, 0.2, 0.4, strip: "#window")
    expect shown(tab) == before
    if is_widest { break }
    tab.click("Zoom out")
  }
}

test "the lens stays clear of the drives' heading when the close-up shows all the records" {
  tab = open_morning()
  tab.resize(1280, 800)
  while tab.is_enabled("Zoom out") { tab.click("Zoom out") }
  (lens, heading) = (tab.bounding_box(css(".lens")), tab.bounding_box(css(".drives h2")))
  expect lens.y + lens.height <= heading.y
}

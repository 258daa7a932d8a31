import test_tabs { css, open_tab, wait }
import ./driving { open_morning, point, select_times, selected }

with test_tabs

test "the arrows step through the days, and stop at the first" {
  tab = open_tab("/")
  for key in ["right", "left", "left", "right"] { tab.press(key) }
  expect selected(tab) == "Tue Jun 2, 00:00 to Wed Jun 3, 00:00"
}

test "N and P step through the stretches that a click would select, and stop at the ends" {
  tab = open_morning()
  for (keys, times) in [
    ("n", "08:00 to 08:04"),
    ("p", "08:00 to 08:04"),
    ("n n", "08:10 to 08:40"),
    ("p", "08:04 to 08:10"),
    ("escape p", "10:20 to 11:20"),
    ("n", "10:20 to 11:20"),
  ] {
    for key in keys.split(' ') { tab.press(key) }
    expect selected(tab) == "Mon Jun 1, {times}"
  }

  select_times(tab, "09:30", "10:00")
  tab.press("n")
  expect selected(tab) == "Mon Jun 1, 09:20 to 09:40" and tab.is_visible("Parked 20 min")
}

test "a flip in the middle of a drag keeps the parked moment at which it began" {
  tab = open_morning()
  point(tab, 0.45)
  tab.pointer_down()
  point(tab, 0.6)
  tab.press("f")
  wait(1s)
  point(tab, 0.9)
  tab.pointer_up()
  expect selected(tab) == "Mon Jun 1, 09:30 to 10:08"
}

test "Escape undoes a drag that's under way, and then selects everything" {
  tab = open_morning()
  select_times(tab, "08:20", "08:40")
  point(tab, 0.5)
  tab.pointer_down()
  point(tab, 0.6)
  tab.press("escape")
  point(tab, 0.7)
  tab.pointer_up()
  expect selected(tab) == "Mon Jun 1, 08:20 to 08:40"
  tab.press("escape")
  expect selected(tab) == "Mon Jun 1, 08:00 to 11:20"
}

test "keys that are meant for a dialog or a field leave the strip alone" {
  tab = open_morning()
  select_times(tab, "08:20", "08:40")
  tab.click(css("#period"))
  tab.press("escape")
  for key in ["f", "escape"] { tab.press_in(css(".trips input[type=search]"), key) }
  expect selected(tab) == "Mon Jun 1, 08:20 to 08:40"
  expect tab.attribute("Hours", "aria-pressed") == "true"
}

test "Escape closes one of the table's menus, and keeps the selection" {
  tab = open_morning()
  select_times(tab, "08:20", "08:40")
  tab.click("Filter by Kind")
  expect tab.count(css(".trips :popover-open")) == 1
  tab.press("escape")
  expect selected(tab) == "Mon Jun 1, 08:20 to 08:40"
  expect tab.count(css(".trips :popover-open")) == 0
}

// The harm would be a selection that's lost to a key which was meant for something else.
test "no shortcut reaches the strip from anything that pops up, and they work again after it" {
  set_time_limit(2m)
  tab = open_morning()
  select_times(tab, "08:20", "08:40")
  strip = css("#period, .close-up hgroup, .segmented [aria-pressed=true]")
  before = tab.texts(strip)
  for opener in ["Filter by Kind", "Columns", "Paste records", selected(tab)] {
    tab.click(opener)
    for command in commands.sorted_by(it => it.id == :escape) {
      tab.press(command.keys.replace("plus", "+"))
      expect tab.texts(strip) == before
    }
  }

  tab.press_in("Columns", "escape")
  expect selected(tab) == "Mon Jun 1, 08:00 to 11:20"
}

test "a tooltip doesn't hold up the shortcuts" {
  tab = open_morning()
  tab.hover("Zoom in")
  wait(1s)
  expect tab.texts(css("[role=tooltip]")) == ["Zoom in"]
  tab.press("f")
  expect tab.attribute("Miles", "aria-pressed") == "true"
}

test "a notice doesn't hold up the shortcuts" {
  tab = open_morning()
  tab.set_storage_full(true)
  tab.click("Paste records")
  tab.type("Car (optional)", "Van 9")
  tab.click("Draw the strip")
  expect tab.is_visible("Dismiss")
  tab.press("f")
  expect tab.attribute("Miles", "aria-pressed") == "true"
}

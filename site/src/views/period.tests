import test_tabs { css }
import ../driving { figures, open_morning, open_records, select_times, selected }
import ../records/records { Records }
import ../rules/odometer { Second }

test "any selection is read back from its fields unchanged" (one: Second, other: Second) {
  span = Span { from: min(one, other), to: max(one, other) }
  (start, end) = (format.stamp(field_pattern, span.from), format.stamp(field_pattern, span.to))
  if one == other {
    expect read_span(start, end, span) fails Mistake.backward
  } else {
    expect read_span(start, end, span) == span
  }
}

test "typed times that can't be selected are refused, with the reason" with test_tabs {
  tab = open_morning()
  select_times(tab, "10:00", "09:00")
  expect tab.is_visible("The end has to be after the start.")
  tab.click("Cancel")
  select_times(tab, "13:00", "14:00")
  expect tab.is_visible("There are no records for that time.")
  tab.click("Cancel")
  expect selected(tab) == "Mon Jun 1, 08:00 to 11:20"
}

test "a time that's left blank is asked for, and the selection stays" with test_tabs {
  tab = open_morning()
  tab.click(css("#period"))
  tab.type("Start", "")
  tab.click("Select")
  expect tab.is_visible("Fill in both times.") and selected(tab) == "Mon Jun 1, 08:00 to 11:20"
}

test "selecting the exact times that are already selected changes nothing" with test_tabs {
  tab = open_records(Records { readings: "2026-06-01 08:00:30,0\n2026-06-01 08:10:50,10" })
  before = figures(tab)
  tab.click(css("#period"))
  tab.click("Select")
  expect figures(tab) == before and tab.is_disabled("Select all")
}

test "a time can be typed to the second" with test_tabs {
  tab = open_morning()
  select_times(tab, "08:10", "08:10:36")
  expect figures(tab) == "100.0% | 0.3 mi | 0.0 mi | 0.0 mi | 0.0 mi | 0.3 mi"
}

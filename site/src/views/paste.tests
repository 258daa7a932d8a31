import test_tabs { css, open_tab }
import ../driving { figures, open_morning, paste, select_times, selected }
import ../records/pasting { dated }

with test_tabs

const readings = "Odometer\tTime\n100\t6/2/2026 9:00 AM\n110\t6/2/2026 9:20 AM"
const trips = "accepted,pickup,dropoff\n2026-06-02 09:00,2026-06-02 09:04,2026-06-02 09:18"
const answer = "70.0% | 7.0 mi | 2.0 mi | 0.0 mi | 1.0 mi | 10.0 mi"

test "pasted records replace what was open and selected, and outlast a reload" {
  tab = open_morning()
  select_times(tab, "08:20", "08:40")
  paste(tab, readings, trips)
  expect tab.texts(css(".found")) == ["2 readings over 10.0 mi, Jun 2, 2026", "1 trip, 0 canceled"]
  tab.click("Draw the strip")
  expect figures(tab) == answer and selected(tab) == "Tue Jun 2, 09:00 to 09:20"
  tab.reload()
  expect figures(tab) == answer
}

test "bad lines are named, and the rest can be drawn" {
  tab = open_morning()
  paste(tab, "{readings}\nlots\t6/2/2026 9:30 AM", "{trips}\n2026-06-02 09:19")
  expect tab.texts(css(".problems li"))
    == ["Line 4: “lots” isn't a mileage.", "Line 3: It has no drop-off time."]
  tab.click("Draw it without 2 lines")
  expect figures(tab) == answer
}

test "records in the wrong boxes can't be drawn, and the draft is kept for another try" {
  tab = open_morning()
  paste(tab, trips, readings)
  expect tab.is_visible("Line 1: No column is headed “time”.")
    and tab.is_disabled(css(".paste .primary"))
  tab.click("Close")
  expect figures(tab).starts_with("48.3%")
  tab.click("Paste records")
  expect tab.value("Trip records") == readings
}

test "opening the sample keeps someone's own records, until they're forgotten" {
  tab = driving.open_records(Records { car: "Van 9", readings, trips })
  tab.click("Sample month")
  expect tab.has_text(css(".masthead"), "Sample car")
  tab.click("Paste records")
  expect tab.value("Trip records") == trips
  tab.click("Forget my records")
  expect not (tab.stored(:local, "records") else "").contains("Van 9")
  tab.click("Fill in an example")
  tab.click("Draw the strip")
  expect figures(tab).starts_with("48.3%")
}

test "records are drawn even if there's no room to save them" {
  tab = open_morning()
  tab.set_storage_full(true)
  paste(tab, readings, trips)
  tab.click("Draw the strip")
  expect figures(tab) == answer
}

test "the keyboard can leave a box without closing the dialog, and Clear empties both" {
  tab = open_morning()
  tab.click("Paste records")
  tab.press_in("Odometer readings", "escape")
  tab.press("tab")
  expect tab.is_focused("Open a file of trip records")
  tab.click("Clear")
  expect tab.value("Odometer readings") == "" and tab.value("Trip records") == ""
}

test "when a heading is missing, the button counts every line that would be lost" {
  set_time_limit(2m)
  tab = open_morning()
  tab.click("Paste records")
  tab.type("Trip records", tab.value("Trip records").replace("accepted", "requested"))
  expect tab.texts(css(".paste .primary")) == ["Draw it without 6 lines"]
}

test "records that are being corrected outlast a reload" {
  tab = open_morning()
  paste(tab, readings, trips)
  tab.reload()
  tab.click("Paste records")
  expect tab.value("Odometer readings") == readings and tab.value("Trip records") == trips
}

test "drawing the example keeps someone's own records" {
  tab = driving.open_records(Records { readings, trips })
  for button in ["Paste records", "Clear", "Fill in an example", "Draw the strip"] {
    tab.click(button)
  }

  expect figures(tab).starts_with("48.3%")
  tab.click("Paste records")
  expect tab.value("Trip records") == trips
  tab.reload()
  expect figures(tab) == answer
}

// The harm would be typing that has to be done again.
test "what's typed in any field is there again, however the dialog was left" {
  set_time_limit(2m)
  tab = open_morning()
  tab.click("Paste records")
  for field in ["Car (optional)", "Odometer readings", "Trip records"] {
    for way_out in ["Close", "escape", "Sample month", "reload"] {
      tab.click("Clear")
      tab.type(field, "{field} {way_out}")
      match way_out {
        "escape" => tab.press_in("Close", "escape")
        "reload" => tab.reload()
        else => tab.click("Close")
      }

      if way_out == "Sample month" { tab.click(way_out) }
      tab.click("Paste records")
      expect tab.value(field) == "{field} {way_out}"
    }
  }
}

test "two tabs keep their own drafts, and forgetting in one leaves no copy of what was saved" {
  set_time_limit(2m)
  (first, second) = (open_morning(), open_tab("/"))
  paste(first, readings, trips)
  paste(second, "half done", "")
  first.click("Draw the strip")
  second.reload()
  expect figures(second) == answer
  second.click("Paste records")
  expect second.value("Odometer readings") == "half done"
  second.click("Forget my records")
  for tab in [first, second] {
    tab.reload()
    tab.click("Paste records")
    expect tab.value("Odometer readings") == ""
  }
}

// The harm would be a reading that's left out, with no way to learn which.
test "every line that's left out can be seen by name, however many there are" {
  set_time_limit(2m)
  for count in [50, 51, 120] {
    bad_lines = "\nlots\t6/2/2026 9:30 AM".repeat(count)
    tab = driving.open_records(Records { readings: readings + bad_lines, trips })
    tab.click("Paste records")
    if tab.is_visible(css(".problems button")) { tab.click(css(".problems button")) }
    expect tab.texts(css(".problems li"))
      == List.filled_by(count, index => "Line {index + 4}: “lots” isn't a mileage.")
    tab.close()
  }
}

test "the dialog counts the stated rides, and warns of miles that it can't use" {
  tab = open_morning()
  lines =
    dated(["trip,accepted,pickup,dropoff,miles", "A,,@09:04,@09:08,2", "B,,@09:10,@09:18,far"])
  paste(tab, dated(["@09:00,100", "@09:20,110"]), lines)
  expect tab.has_text(css(".sheet-field:last-child"), "miles, the ride's stated miles")
  expect tab.texts(css(".found"))[1] == "2 trips, 0 canceled, 1 with stated miles"
  expect tab.texts(css(".problems .warning"))
    == ["Line 3: “far” isn't a mileage, so the trip is kept without it."]
  tab.click("Draw the strip")
  expect tab.has_text(css(".cautions"), "1 line has trip miles that can't be used.")
}

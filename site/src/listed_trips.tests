// Cases of the line that totals the listed trips, which were worked out by hand.
import test_tabs { BrowserTab, css, role, wait }
import ./driving { cells, figures, flip_to, open_morning, open_records, select_times, selected }
import ./records/pasting { airport_readings, records_of }

with test_tabs

fn line(tab: BrowserTab) -> List<Text> { tab.texts(css(".trip-totals")) }

fn search(tab: BrowserTab, words: Str) {
  tab.type("Search", words)
  wait(1s)
}

// Clicks a checkbox in one of the table's menus.
fn toggle(tab: BrowserTab, menu: Str, choice: Str) {
  tab.click(menu)
  tab.click(css(".trips :popover-open label", showing: choice))
  tab.press("escape")
}

fn open_airport_runs() -> BrowserTab {
  open_records(records_of(airport_readings, [
    "A,@08:00,@08:10,@08:30,Downtown,Airport",
    "B,@08:50,@09:00,@09:20,Harbor,Downtown",
    "C,@09:20,@09:30,@09:50,Downtown,Airport",
    "D,@08:35,,@08:40",
  ]))
}

fn open_overstated() -> BrowserTab {
  open_records(
    records_of(
      ["@08:00,100", "@09:00,120", "@10:00,140"],
      [
        "trip,accepted,pickup,dropoff,miles",
        "A,@08:00,@08:05,@08:25,10",
        "B,@08:30,@08:35,@08:55,15",
        "C,@09:00,@09:00,@09:30,12",
      ],
    )
  )
}

test "the line totals the trips, and its share needn't be the summary's" {
  tab = open_airport_runs()
  expect line(tab) == ["4 trips: 31.0 mi carrying, 21.0 mi empty after, 59.6% paid"]
  expect figures(tab).starts_with("56.4%")
}

test "the line follows the search, and goes when nothing is found" {
  tab = open_airport_runs()
  search(tab, "Airport")
  expect line(tab) == ["2 trips: 25.0 mi carrying, 19.0 mi empty after, 56.8% paid"]
  expect figures(tab).starts_with("56.4%")
  search(tab, "Harbor")
  expect line(tab) == ["1 trip: 6.0 mi carrying, 2.0 mi empty after, 75.0% paid"]
  expect figures(tab).starts_with("56.4%")
  search(tab, "zzz")
  expect line(tab) == [] and figures(tab).starts_with("56.4%")
}

test "a canceled job is counted, and has no paid share" {
  tab = open_airport_runs()
  toggle(tab, "Filter by Kind", "Canceled")
  expect line(tab) == ["1 trip: 0.0 mi carrying, 0.0 mi empty after"]
}

test "a trip that's partly selected counts whole, on either axis" {
  set_time_limit(2m)
  tab = open_airport_runs()
  tab.set_frame_rate(4)
  select_times(tab, "08:00", "08:20")
  for axis in ["Miles", "Hours"] {
    flip_to(tab, axis)
    expect line(tab) == ["1 trip: 15.0 mi carrying, 15.0 mi empty after, 50.0% paid"]
  }
}

test "the line covers every page, in any order and with any columns" {
  trips = List.filled_by(12, number => {
    (hour, minute) = ((8 + number / 3).zero_pad(2), number % 3 * 20)
    "T{number},@{hour}:{minute.zero_pad(2)},@{hour}:{minute.zero_pad(2)},@{hour}:{minute + 12}"
  })

  tab = open_records(records_of(["@08:00,100", "@11:52,216", "@12:00,220"], trips))
  expected: List<Text> = ["12 trips: 72.0 mi carrying, 48.0 mi empty after, 60.0% paid"]
  expect tab.count(css(".trips tbody tr")) == 10 and line(tab) == expected
  tab.click("Next page")
  expect tab.count(css(".trips tbody tr")) == 2 and line(tab) == expected
  for heading in ["Accepted", "Accepted", "Ride"] {
    tab.click(role(:button, heading))
    expect line(tab) == expected
  }

  toggle(tab, "Columns", "Ride")
  expect not tab.has_text(css(".trips thead"), "Ride") and line(tab) == expected
}

test "hiding the column that a search or a filter matched doesn't change the line" {
  tab = open_airport_runs()
  search(tab, "Airport")
  toggle(tab, "Filter by Kind", "Solo")
  for column in ["To", "Kind"] { toggle(tab, "Columns", column) }
  expect tab.texts(css(".trips thead th")) == ["Trip", "Accepted", "From", "Ride", "Empty after"]
  expect line(tab) == ["2 trips: 25.0 mi carrying, 19.0 mi empty after, 56.8% paid"]
}

test "the line has the rides' miles and not the stated ones, and follows Only overstated" {
  tab = open_overstated()
  expect line(tab) == ["3 trips: 32.0 mi carrying, 8.0 mi empty after, 80.0% paid"]
  tab.click("Only overstated")
  expect line(tab) == ["2 trips: 20.0 mi carrying, 0.0 mi empty after, 100.0% paid"]
}

test "half of a tenth of a percent goes up" {
  tab = open_records(
    records_of(["@08:00,100", "@08:10,101", "@08:30,116"], ["A,@08:00,@08:00,@08:10"])
  )
  expect line(tab) == ["1 trip: 1.0 mi carrying, 15.0 mi empty after, 6.3% paid"]
}

// A and B ride 10 miles each, and are both aboard for 5 of them.
test "a mile that listed rides share counts once, and a ride listed alone keeps all its miles" {
  tab = open_morning()
  expect line(tab) == ["5 trips: 29.0 mi carrying, 26.0 mi empty after, 52.7% paid"]
  toggle(tab, "Filter by Kind", "Shared")
  expect line(tab) == ["2 trips: 15.0 mi carrying, 4.0 mi empty after, 78.9% paid"]
  search(tab, "Stadium")
  expect cells(tab, 1) == ["B"]
  expect line(tab) == ["1 trip: 10.0 mi carrying, 4.0 mi empty after, 71.4% paid"]
}

test "the line follows the cruising limit and new records" {
  set_time_limit(2m)
  trips: List<Text> = ["A,,@08:00,@08:30", "B,@11:30,@11:40,@12:00"]
  tab = open_records(records_of(["@08:00,0", "@12:00,24"], trips))
  expect line(tab) == ["2 trips: 20.0 mi carrying, 0.0 mi empty after, 100.0% paid"]
  tab.type("Longest gap that counts as cruising", "4 h")
  expect line(tab) == ["2 trips: 5.0 mi carrying, 19.0 mi empty after, 20.8% paid"]
  for button in ["Paste records", "Clear", "Fill in an example", "Draw the strip"] {
    tab.click(button)
  }

  expect line(tab) == ["5 trips: 29.0 mi carrying, 26.0 mi empty after, 52.7% paid"]
}

test "records with no trips have no line" {
  expect line(open_records(records_of(["@08:00,100", "@09:00,120"], []))) == []
}

// The harm would be a figure for a few trips that's taken for the whole selection's.
test "searching and filtering narrow the selection's trips, and change nothing else" {
  set_time_limit(2m)
  tab = open_overstated()
  select_times(tab, "08:40", "09:40")
  outside = css(".masthead, .cautions, .summary, .close-up, .drives, .destinations, .method")
  before = tab.texts(outside)
  expect line(tab) == ["2 trips: 24.0 mi carrying, 8.0 mi empty after, 75.0% paid"]
  toggle(tab, "Filter by Kind", "Solo")
  expect cells(tab, 1) == ["C", "B"] and tab.texts(outside) == before
  tab.click("Only overstated")
  expect line(tab) == ["1 trip: 12.0 mi carrying, 0.0 mi empty after, 100.0% paid"]
  expect cells(tab, 1) == ["B"] and tab.texts(outside) == before
  search(tab, "C")
  expect line(tab) == [] and tab.texts(outside) == before
  expect selected(tab) == "Mon Jun 1, 08:40 to 09:40"
}

fn under_line(tab: BrowserTab) -> List<Text> { tab.texts(css(".trip-totals + .not-counted")) }

// The car waits at the airport from 08:30 until `departure`, and then drives 20 miles back.
fn open_airport_wait(departure: Str) -> BrowserTab {
  open_records(
    records_of(
      ["@08:00,100", "@08:30,120", "@{departure},120", "@11:00,140", "@11:30,150"],
      ["A,@08:00,@08:00,@08:30,Downtown,Airport", "B,@{departure},@11:00,@11:30,Harbor,Downtown"],
    )
  )
}

test "the drive back after a long stop is given under the line of the trip that led to it" {
  tab = open_airport_wait("10:30")
  search(tab, "Airport")
  expect line(tab) == ["1 trip: 20.0 mi carrying, 0.0 mi empty after, 100.0% paid"]
  expect under_line(tab) == ["Not counted: 20.0 mi driven empty after a long stop."]
  expect figures(tab).starts_with("60.0%")
  search(tab, "Harbor")
  expect line(tab) == ["1 trip: 10.0 mi carrying, 0.0 mi empty after, 100.0% paid"]
  expect under_line(tab) == [] and figures(tab).starts_with("60.0%")
}

test "after a stop that's a minute short of long, the drive back is in the line itself" {
  tab = open_airport_wait("10:29")
  search(tab, "Airport")
  expect line(tab) == ["1 trip: 20.0 mi carrying, 20.0 mi empty after, 50.0% paid"]
  expect under_line(tab) == []
}

test "all of a trip's drives after long stops count whole, whatever is selected" {
  set_time_limit(2m)
  tab = open_records(
    records_of(
      [
        "@08:00,100", "@08:30,120", "@08:40,124", "@10:40,124", "@10:50,130", "@13:00,130",
        "@13:10,133", "@13:30,143",
      ],
      ["A,@08:00,@08:00,@08:30", "B,@13:00,@13:10,@13:30"],
    )
  )
  expect line(tab) == ["2 trips: 30.0 mi carrying, 4.0 mi empty after, 88.2% paid"]
  expect under_line(tab) == ["Not counted: 9.0 mi driven empty after a long stop."]
  select_times(tab, "08:00", "08:20")
  expect line(tab) == ["1 trip: 20.0 mi carrying, 4.0 mi empty after, 83.3% paid"]
  expect under_line(tab) == ["Not counted: 9.0 mi driven empty after a long stop."]
  select_times(tab, "10:00", "13:30")
  expect cells(tab, 1) == ["B"] and under_line(tab) == []
}

// Cases of trips that state their miles, which were worked out by hand.
import test_tabs { BrowserTab, css }
import ./driving { cautions, cells, figures, flip_to, open_records, select_times }
import ./records/pasting { records_of }

with test_tabs

fn open(readings: List<Text>, trips: List<Text>, heading: Str = "miles") -> BrowserTab {
  open_records(records_of(readings, ["trip,accepted,pickup,dropoff,{heading}"] + trips))
}

// Two rides are between the only two readings.
fn open_six_hour_gap(last: Int = 1056, cell: Str = "23", heading: Str = "miles") -> BrowserTab {
  trips: List<Text> = ["A,@08:00,@08:10,@08:30,15", "B,@08:40,@08:50,@09:10,{cell}"]
  open(["@06:00,1000", "@12:00,{last}"], trips, heading: heading)
}

// The miles that are carrying, fetching, cruising and unexplained.
fn split(tab: BrowserTab) -> Text {
  tab.texts(css(".term strong"))[..4].join(", ").replace(" mi", "")
}

fn placed(tab: BrowserTab) -> Text { tab.texts(css(".paid small")).join("") }

// Returns a column of the trips' table, in order of the trips' names.
fn by_name(tab: BrowserTab, number: Int) -> List<Text> {
  names = cells(tab, 1)
  names.sorted().map(name => cells(tab, number)[names.find(name) else panic("it's one of them")])
}

fn rides(tab: BrowserTab) -> List<Text> { by_name(tab, 6) }

test "rides get their stated miles, and only the rest are called rough" {
  tab = open_six_hour_gap()
  expect figures(tab) == "67.9% | 38.0 mi | 12.0 mi | 6.0 mi | 0.0 mi | 56.0 mi"
  expect placed(tab) == "38.0 mi placed from the trips' own miles"
  expect cautions(tab)
    == "18.0 mi fall between readings over 6 min apart, so their split is only a rough estimate."
  expect rides(tab) == ["15.0 mi", "23.0 mi"]
  expect tab.texts(css(".cause, .drive strong"))[..2] == ["After A", "12.0 mi"]
  expect tab.has_text(css(".method"), "rides get their stated miles first")
}

test "half of a stated ride has half of its miles, on either axis" {
  set_time_limit(2m)
  tab = open_six_hour_gap()
  tab.set_frame_rate(4)
  select_times(tab, "08:10", "08:20")
  for axis in ["Hours", "Miles"] {
    flip_to(tab, axis)
    expect split(tab) == "7.5, 0.0, 0.0, 0.0" and placed(tab).starts_with("7.5 mi placed")
  }

  height = tab.bounding_box(css(".summary")).height
  select_times(tab, "08:30", "08:50")
  expect placed(tab) == "" and tab.bounding_box(css(".summary")).height == height
}

test "what duty can't account for is unexplained" {
  expect split(open_six_hour_gap(last: 1078)) == "38.0, 20.0, 10.0, 10.0"
}

test "a ride that states nothing shares the rest, and a bad cell gets a caution" {
  cell = each("abc", "-3", "8 km", "50.1", "", "0")
  tab = open_six_hour_gap(cell: cell)
  expect split(tab) == "31.4, 16.4, 8.2, 0.0" and placed(tab).starts_with("15.0 mi placed")
  warning = if ["", "0"].has(cell) { "" } else { "1 line has trip miles that can't be used. " }
  expect cautions(tab).starts_with("{warning}41.0 mi fall between")
}

test "a column of kilometers is ignored" {
  tab = open_six_hour_gap(heading: "distance (km)")
  expect split(tab) == "32.0, 16.0, 8.0, 0.0" and placed(tab) == ""
  expect not tab.has_text(css(".trips"), "Stated")
  expect cautions(tab).starts_with("56.0 mi fall between")
}

test "the faster of two shared rides sets the speed" {
  readings: List<Text> = ["@08:00,100", "@09:00,130"]
  both = open(readings, ["A,@08:00,@08:00,@08:20,4", "B,@08:00,@08:10,@08:30,10"])
  expect split(both) == "12.0, 0.0, 0.0, 18.0" and rides(both) == ["7.0 mi", "10.0 mi"]
  expect by_name(both, 7) == ["4.0 mi", "10.0 mi"]
  expect not cautions(both).contains("overstated")
  one = open(readings, ["A,@08:00,@08:00,@08:20,4", "B,@08:00,@08:10,@08:30,"])
  expect split(one) == "14.0, 0.0, 0.0, 16.0" and placed(one).starts_with("4.0 mi placed")
}

test "a ride keeps its speed across a reading, and outside the readings" {
  trips: List<Text> = ["A,@08:00,@08:10,@08:30,16"]
  expect split(open(["@08:00,100", "@08:20,110", "@08:40,125"], trips)) == "16.0, 2.0, 0.0, 7.0"
  tab = open(["@08:20,110", "@08:40,125"], trips)
  expect split(tab) == "8.0, 0.0, 0.0, 7.0" and not cautions(tab).contains("overstated")
}

test "rides that state more than the odometer gained are scaled down alike" {
  trips: List<Text> = ["A,@08:00,@08:05,@08:25,10", "B,@08:30,@08:35,@08:55,15"]
  far = open(["@08:00,100", "@09:00,120"], trips)
  expect rides(far) == ["8.0 mi", "12.0 mi"] and figures(far).starts_with("100.0%")
  expect far.is_visible("There are no empty miles in this selection.")
  expect cautions(far) == "2 rides are overstated: the odometer gained less than the trips state."
  near = open(["@08:00,100", "@09:00,123"], trips)
  expect rides(near) == ["9.2 mi", "13.8 mi"] and cautions(near) == ""
}

test "miles that the other time can't take go to the stated ride" {
  trips: List<Text> = ["A,@08:00,@08:05,@08:30,5"]
  expect split(open(["@08:00,100", "@08:30,120"], trips)) == "15.0, 5.0, 0.0, 0.0"
  expect split(open(["@08:00,100", "@08:30,145"], trips)) == "37.5, 7.5, 0.0, 0.0"
}

test "nothing is placed between readings that are six minutes apart" {
  (miles, caution) =
    each(("8", ""), ("8.1", "1 ride is overstated: the odometer gained less than the trips state."))

  readings: List<Text> = ["@08:00,100", "@08:06,102", "@08:12,104", "@08:18,108"]
  tab = open(readings, ["A,@08:00,@08:06,@08:18,{miles}"])
  expect split(tab) == "6.0, 2.0, 0.0, 0.0" and placed(tab) == ""
  expect cautions(tab) == caution
  expect by_name(tab, 7) == [if caution == "" { "8.0 mi" } else { "Overstated 8.1 mi" }]
}

// In order, the gaps are close, steady, placed, sparse and quiet.
test "each kind of gap in one day is filled in its own way" {
  tab = open(
    ["@08:00,100", "@08:05,102", "@08:25,112", "@08:45,124", "@10:45,144", "@14:45,147"],
    ["A,@08:00,@08:03,@08:15,", "B,@08:25,@08:30,@08:40,9", "C,@08:45,@08:55,@09:25,"],
  )
  expect figures(tab) == "63.4% | 29.8 mi | 7.7 mi | 6.5 mi | 3.0 mi | 47.0 mi"
  expect rides(tab) == ["5.8 mi", "9.0 mi", "15.0 mi"]
  expect placed(tab) == "9.0 mi placed from the trips' own miles"
  expect cautions(tab).starts_with("36.0 mi fall between") and tab.is_visible("Parked 5 h 10 min")
}

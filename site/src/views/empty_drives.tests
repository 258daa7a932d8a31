import test_tabs { BrowserTab, css }
import ../driving { drawn_at, figures, open_morning, open_records, select_times, selected }
import ../records/pasting { records_of }
import ../records/records { Records }

with test_tabs

test "the drives are listed longest first, each with the trips around it" {
  tab = open_morning()
  expect tab.texts(css(".drive strong")) == ["16.0 mi", "6.0 mi", "5.0 mi", "4.0 mi"]
  expect tab.texts(css(".cause"))
    == ["After C to Airport", "After E to Harbor", "Before any ride", "After B to Old Town"]
  expect tab.texts(css(".drive small"))[0] == "Mon Jun 1, 09:00 · 52 min · then E from Downtown"
  expect drawn_at(tab, css("#whole .pin", text: "1")) == (30.0, 56.0)
  bar = "li:last-child .makeup"
  expect drawn_at(tab, css("{bar} .is-fetching"), strip: bar) == (0.0, 25.0)
}

test "a drive that's partly selected is ranked by that part" {
  tab = open_morning()
  select_times(tab, "08:20", "09:02")
  expect tab.texts(css(".drive strong")) == ["4.0 mi", "1.0 mi of 16.0"]
  select_times(tab, "08:20", "08:40")
  expect tab.is_visible("There are no empty miles in this selection.")
}

test "choosing a drive shows it with its trips, and keeps the selection" {
  tab = open_morning()
  tab.click(css("li:last-child .drive"))
  expect tab.texts(css(".close-up hgroup p")) == ["Mon Jun 1, 08:15 to 09:05"]
  expect selected(tab) == "Mon Jun 1, 08:00 to 11:20"
}

// Ride n ends at n:20, and the car then drives `miles[n]` empty until the next pickup.
fn after_each_ride(miles: [Int]) -> Records {
  var readings = "2026-06-01 00:00,0\n", trips = "", odometer = 0
  for n, empty in miles {
    for (time, gained) in [("{n}:20", 5), ("{n}:40", empty), ("{n + 1}:00", 0)] {
      odometer += gained
      readings.add("2026-06-01 {time},{odometer}\n")
    }

    trips.add("T{n},,2026-06-01 {n}:00,2026-06-01 {n}:20\n")
  }

  Records { readings, trips }
}

test "only five drives are listed, each once, and the earlier of a tie comes first" {
  tab = open_records(after_each_ride([3, 9, 2, 9, 7, 3, 8]))
  expect tab.texts(css(".cause")) == ["After T1", "After T3", "After T6", "After T4", "After T0"]
  expect tab.texts(css(".drive strong")) == ["9.0 mi", "9.0 mi", "8.0 mi", "7.0 mi", "3.0 mi"]
  expect tab.texts(css(".drive small"))[1..3]
    == ["Mon Jun 1, 03:20 · 40 min · then T4", "Mon Jun 1, 06:20 · 40 min · no pickup"]
  select_times(tab, "01:30", "05:00")
  expect tab.texts(css(".cause")) == ["After T3", "After T4", "After T1", "After T2"]
  expect tab.texts(css(".drive strong")) == ["9.0 mi", "7.0 mi", "4.5 mi of 9.0", "2.0 mi"]
}

test "a drive that's under way at the first reading isn't put down to a long stop" {
  tab = open_records(Records {
    readings: "2026-06-01 08:00,0\n2026-06-01 08:30,15",
    trips: "A,,2026-06-01 07:35,2026-06-01 07:58",
  })

  expect tab.texts(css(".cause")) == ["After A, from the first reading"]
}

// The tracker is silent from 17:40 until 07:00, and `morning` has its next three mileages.
fn open_night(morning: [Text; 3]) -> BrowserTab {
  open_records(
    records_of(
      [
        "@17:00,100",
        "@17:20,110",
        "@17:40,120",
        "2026-06-02 07:00,{morning[0]}",
        "2026-06-02 07:20,{morning[1]}",
        "2026-06-02 07:40,{morning[2]}",
      ],
      ["A,@17:00,@17:00,@17:20", "B,2026-06-02 07:00,2026-06-02 07:20,2026-06-02 07:40"],
    )
  )
}

fn drives(tab: BrowserTab) -> List<Text> { tab.texts(css(".cause, .drive strong, .drive small")) }

test "a night with half a mile in it is parked, and parts the drive home from the drive back" {
  tab = open_night(["120.5", "128.5", "138.5"])
  expect drives(tab) == [
    "After A",
    "10.5 mi",
    "Mon Jun 1, 17:20 · 30 min · no pickup",
    "After A and a long stop",
    "8.0 mi",
    "Tue Jun 2, 07:00 · 20 min · then B",
  ]
  expect tab.is_visible("Parked 13 h 10 min")
  expect figures(tab) == "51.9% | 20.0 mi | 8.0 mi | 0.0 mi | 10.5 mi | 38.5 mi"
}

test "a night is parked with five miles in it, but not with a tenth more" {
  expect open_night(["125", "133", "143"]).texts(css(".drive strong")) == ["15.0 mi", "8.0 mi"]
  expect open_night(["125.1", "133.1", "143.1"]).texts(css(".drive strong")) == ["23.1 mi"]
}

test "a job that's canceled during a long stop doesn't join the drives around it" {
  tab = open_records(
    records_of(
      ["@08:00,100", "@08:20,110", "@08:40,120", "@11:40,120", "@12:00,128", "@12:20,138"],
      ["A,@08:00,@08:00,@08:20", "B,@11:40,@12:00,@12:20", "C,@10:00,,@10:01"],
    )
  )

  expect tab.texts(css(".cause, .drive strong"))
    == ["After A", "10.0 mi", "After A and a long stop", "8.0 mi"]
  expect tab.is_visible("Parked 2 h 59 min")
  expect figures(tab) == "52.6% | 20.0 mi | 8.0 mi | 0.0 mi | 10.0 mi | 38.0 mi"
}

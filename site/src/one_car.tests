// Records are drawn only if they're for one car.
import test_tabs { css }
import ./driving { alerts, figures, open_records, paste }
import ./records/pasting { airport_readings, dated, records_of, trip_a, trip_b, trip_c }
import ./records/records { Records }

with test_tabs

fn refusal(heading: Str) -> Text {
  "The “{heading}” column has more than one car, such as 7 and 9. Paste one car's records."
}

fn trips_of_two_cars() -> Records {
  records_of(airport_readings, [
    "trip,accepted,pickup,dropoff,car",
    "{trip_a},7",
    "X,@08:25,@08:30,@09:55,9",
  ])
}

test "trips of two cars can't be drawn until one car's are removed" {
  set_time_limit(2m)
  (tab, records) = (driving.open_morning(), trips_of_two_cars())
  paste(tab, records.readings, records.trips)
  expect tab.is_disabled("Draw the strip") and alerts(tab) == [[], [refusal("car")]]
  expect tab.texts(css(".found"))[0] == "9 readings over 55.0 mi, Jun 1, 2026"
  tab.type("Trip records", records.trips.cut_last('\n').0)
  expect alerts(tab) == [[], []]
  tab.click("Draw the strip")
  expect figures(tab).starts_with("27.3%")
}

test "readings of two cars are refused in their own box" {
  set_time_limit(2m)
  tab = driving.open_morning()
  tab.click("Paste records")
  readings = dated(["time,odometer,Vehicle", "@08:00,100,7", "@09:00,120,9"])
  tab.type("Odometer readings", readings)
  expect tab.is_disabled("Draw the strip") and alerts(tab) == [[refusal("Vehicle")], []]
}

test "saved records of two cars open the sample, and stay in the dialog" {
  set_time_limit(2m)
  tab = open_records(trips_of_two_cars())
  expect tab.has_text(css(".masthead"), "Sample car")
  tab.click("Paste records")
  expect tab.value("Trip records") == trips_of_two_cars().trips
  expect alerts(tab) == [[], [refusal("car")]]
}

test "capitals, a blank, a repeated heading and the other box's car don't make a second car" {
  set_time_limit(2m)
  headings = "trip,accepted,pickup,dropoff,Vehicle ID"
  tab = open_records(
    records_of(["time,odometer,Plate"] + airport_readings.map(line => "{line},ABC123"), [
      headings,
      "{trip_a},Van 7",
      "{trip_b},van 7",
      headings,
      "{trip_c},",
    ])
  )
  expect figures(tab).starts_with("56.4%")
  tab.click("Paste records")
  expect tab.texts(css(".problems li")) == ["Line 4: “accepted” isn't a date and time."]
  expect tab.is_enabled("Draw it without 1 line") and alerts(tab) == [[], []]
}

// D is a no-show, and is for `second_car`.
fn with_columns_reversed(second_car: Str) -> Records {
  records_of(
    ["time,odometer", "@08:00,100", "@08:10,103", "@08:30,118", "@08:50,130"],
    [
      "Vehicle,Miles,Canceled,To,From,Dropoff,Pickup,Accepted,Trip",
      "7,15,,Airport,Downtown,@08:30,@08:10,@08:00,A",
      "{second_car},6,@08:45,Zoo,Airport,,@08:40,@08:35,D",
    ],
  )
}

test "the car and every other column are found by their headings, even in reverse order" {
  set_time_limit(2m)
  tab = open_records(with_columns_reversed("7"))
  expect figures(tab) == "50.0% | 15.0 mi | 9.0 mi | 3.0 mi | 3.0 mi | 30.0 mi"
  expect tab.texts(css(".cause, .drive strong"))[..2] == ["After A to Airport", "12.0 mi"]
  tab.click("Paste records")
  expect tab.texts(css(".found"))[1] == "2 trips, 1 canceled, 1 with stated miles"
  tab.type("Trip records", with_columns_reversed("9").trips)
  expect alerts(tab) == [[], [refusal("Vehicle")]]
}

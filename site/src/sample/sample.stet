// The records that come with the page. They're text, and are read just as pasted ones are.
import ../format
import ../records/records { Records }
import ../rules/odometer { Odometer }
import ../rules/span { minute }
import ../rules/trip { Trip }
import ./driver { drive_a_month }

const tracker_interval = 5 * minute

pub fn month() -> Records {
  driver = drive_a_month()
  Records {
    car: "Sample car",
    readings: tracker_log(driver.odometer),
    trips: trip_log(driver.trips),
  }
}

// Like a real tracker, this knows nothing of trips, and goes quiet while the car stands still.
fn tracker_log(odometer: Odometer) -> Text {
  whole = odometer.span()
  var text = "time,odometer\n"
  for moment in whole.from..=whole.to by tracker_interval {
    is_still = odometer.at(moment - tracker_interval) == odometer.at(moment + tracker_interval)
    if is_still and whole.from < moment < whole.to { continue }
    tenths = odometer.at(moment)
    text.add("{stamp(moment)},{tenths / 10}.{tenths % 10}\n")
  }

  text
}

fn trip_log(trips: [Trip]) -> Text {
  var text = "trip,accepted,pickup,dropoff,from,to\n"
  for trip in trips {
    times = "{stamp(trip.accepted)},{trip.pickup.map(stamp) else ""},{stamp(trip.ended)}"
    text.add("{trip.name},{times},{trip.origin},{trip.destination}\n")
  }

  text
}

fn stamp(moment: Int) -> Text { format.stamp("%F %T", moment) }

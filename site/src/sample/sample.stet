// The records that come with the page. They're text, and are read just as pasted ones are.
import ../format
import ../records/records { Records }
import ../rules/odometer { Odometer }
import ../rules/span { minute }
import ../rules/trip { Trip }
import ./driver { drive_a_month }

const tracker_interval = 5 * minute

pub fn month() -> Records {
  driver = drive_a_month()
  Records {
    car: "Sample car",
    readings: tracker_log(driver.odometer, tracker_interval),
    trips: trip_log(driver.trips),
  }
}

// Like a real tracker, this knows nothing of trips, and goes quiet while the car stands still.
fn tracker_log(odometer: Odometer, interval: Int) -> Text {
  whole = odometer.span()
  var text = "time,odometer\n"
  for moment in whole.from..=whole.to by interval {
    is_still = odometer.at(moment - interval) == odometer.at(moment + interval)
    if is_still and whole.from < moment < whole.to { continue }
    tenths = odometer.at(moment)
    text.add("{stamp(moment)},{tenths / 10}.{tenths % 10}\n")
  }

  text
}

fn trip_log(trips: [Trip]) -> Text {
  var text = "trip,accepted,pickup,dropoff,from,to,miles\n"
  for trip in trips {
    times = "{stamp(trip.accepted)},{trip.pickup.map(stamp) else ""},{stamp(trip.ended)}"
    miles = trip.stated.map(tenths => "{tenths / 10}.{tenths % 10}") else ""
    text.add("{trip.name},{times},{trip.origin},{trip.destination},{miles}\n")
  }

  text
}

fn stamp(moment: Int) -> Text { format.stamp("%F %T", moment) }

// This is short enough to check by hand. The car covers half a mile a minute whenever it moves.
pub fn morning() -> Records {
  readings = """
    time,odometer
    2026-06-01 08:00,1000.0
    2026-06-01 08:30,1015.0
    2026-06-01 09:00,1030.0
    2026-06-01 09:20,1040.0
    2026-06-01 09:40,1040.0
    2026-06-01 10:00,1050.0
    2026-06-01 10:20,1060.0
    2026-06-01 11:20,1060.0
    """
  trips = """
    trip,accepted,pickup,dropoff,from,to
    A,2026-06-01 08:04,2026-06-01 08:10,2026-06-01 08:30,Harbor,Downtown
    B,2026-06-01 08:15,2026-06-01 08:20,2026-06-01 08:40,Stadium,Old Town
    C,2026-06-01 08:36,2026-06-01 08:48,2026-06-01 09:00,University,Airport
    D,2026-06-01 09:42,,2026-06-01 09:45,Airport,
    E,2026-06-01 09:50,2026-06-01 09:52,2026-06-01 10:08,Downtown,Harbor
    """
  Records { car: "Example morning", readings, trips }
}

// The example goes through the dialog as anyone's records do, but it's only a demonstration, so it
// mustn't take the place of theirs. Once they've edited it, it's theirs.
pub fn is_example(records: Records) -> Bool { records == morning() }

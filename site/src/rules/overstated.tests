import ./fixtures { StatedGrid, odometer_of, ride, stating, trip_of }
import ./plain

fn names(readings: [(Int, Int)], trips: [Trip]) -> Text {
  overstated_trips(odometer_of(readings), trips).map(trip => trip.name).join("")
}

test "a ride is overstated from a tenth over two miles, by the readings closest to it" {
  readings = [(0, 0), (10, 500), (11, 510), (20, 560), (30, 900)]
  expect names(readings, [ride("A", 10, 20, 80)]) == ""
  expect names(readings, [ride("A", 10, 20, 81)]) == "A"
  expect names(readings, [ride("A", 9, 20, 81)]) == ""
  expect names(readings, [ride("A", 10, 21, 81)]) == ""
}

test "a ride that no readings enclose is never overstated" {
  trips = [ride("A", 9, 15, 99), ride("B", 15, 21, 99), ride("C", 30, 40, 99)]
  expect names([(10, 0), (20, 0)], trips) == ""
}

test "rides that touch are added up, but one that's shared with any passenger isn't" {
  readings = [(0, 0), (60, 100)]
  trips: List<Trip> = [ride("A", 0, 20, 70), ride("B", 20, 40, 70)]
  expect names(readings, trips) == "AB"
  expect names(readings, trips + [trip_of("C", 30, none, 50)]) == "AB"
  expect names(readings, trips + [trip_of("C", 30, 39, 50)]) == ""
}

test "a shared ride is overstated along with the unshared ones between its readings" {
  trips = [ride("A", 0, 20, 121), ride("B", 30, 40, 5), ride("C", 35, 45, 5), ride("D", 60, 70, 5)]
  expect names([(0, 0), (60, 100), (90, 200)], trips) == "ABC"
}

test "the rides that are overstated are those that a slow search finds" (drawn: StatedGrid) {
  (measured, trips) = (drawn.grid.thinned(each(1, 2, 8)), drawn.trips())
  expect overstated_trips(measured, trips)
    == trips.filter(trip => plain.is_overstated(measured.readings, trips, trip))
}

// The harm would be a driver who's doubted over records that are true.
test "a ride that states what the odometer gained is never overstated" (drawn: StatedGrid) {
  trips = drawn.trips().map(trip => {
    driven = drawn.grid.odometer().distance(trip.ride())
    if driven > 0 { stating(trip, driven) } else { Trip { ..trip, stated: none } }
  })

  expect overstated_trips(drawn.grid.thinned(each(1, 2, 8)), trips) == []
}

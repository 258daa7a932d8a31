import ./estimate { resolve }
import ./fixtures {
  Few, Grid, Job, Leg, busy_morning, generated_ledger, minutes, odometer_of, trip_of,
}
import ./plain
import ./tally { Tally }

fn top(ledger: Ledger, selection: Span, count: Size) -> List<Text> {
  longest(ledger, empty_drives(ledger), selection, count).map(it => {
    "{it.drive.last_trip?.name else "-"} {it.tenths} {it.drive.next_trip?.name else "-"}"
  })
}

test "a drive follows the last passenger out, and goes on through a canceled job" {
  expect top(busy_morning(), minutes(0, 140), 9) == ["C 160 E", "- 50 A", "E 50 -", "B 40 C"]
  expect top(busy_morning(), minutes(0, 140), 1) == ["C 160 E"]
}

test "only the selected part of a drive counts" {
  expect top(busy_morning(), minutes(20, 62), 9) == ["B 40 C", "C 10 E"]
  expect top(busy_morning(), minutes(85, 95), 9).is_empty()
}

test "of drives that tie, the earlier is listed first" {
  trips = [trip_of("A", 10, 10, 20), trip_of("B", 30, 30, 40), trip_of("C", 51, 51, 60)]
  ledger = Ledger(odometer_of([(0, 0), (70, 700)]), trips, hour)
  expect top(ledger, ledger.span(), 3) == ["B 110 C", "- 100 A", "A 100 B"]
}

test "a night's parking parts the drive home from the drive back" {
  odometer = odometer_of([(0, 0), (10, 20), (30, 90), (150, 90), (160, 120), (170, 130)])
  ledger = Ledger(odometer, [trip_of("A", 0, 0, 10), trip_of("B", 155, 160, 170)], hour)
  expect top(ledger, ledger.span(), 9) == ["A 70 -", "A 30 B"]
  expect empty_drives(ledger).map(drive => drive.starts_at_drop_off()) == [true, false]
}

// The car stands still from minute 30 until `departure`, and `other` is a job in that time.
fn around_a_stop(departure: Int, other: [Trip]) -> List<Text> {
  odometer = odometer_of([(0, 0), (10, 20), (30, 90), (departure, 90), (200, 120), (210, 130)])
  trips = [trip_of("A", 0, 0, 10)] + other + [trip_of("B", 200, 200, 210)]
  top(Ledger(odometer, trips, hour), minutes(0, 210), 9)
}

test "a stop ends a drive just if it lasts two hours, whatever jobs come and go" {
  (accepted, canceled) = each((0, 0), (100, 101), (20, 40), (140, 195), (20, 195))
  jobs = [trip_of("X", accepted, none, canceled)]
  expect around_a_stop(149, jobs) == ["A 100 B"]
  expect around_a_stop(each(150, 190), jobs) == ["A 70 -", "A 30 B"]
}

test "time with a passenger aboard doesn't count toward a stop's two hours" {
  expect around_a_stop(190, [trip_of("X", 60, 60, 70)]) == ["A 70 X", "X 30 B"]
  expect around_a_stop(190, [trip_of("X", 150, 150, 160)]) == ["A 70 -", "X 30 B"]
  expect around_a_stop(190, [trip_of("X", 149, 149, 160)]) == ["A 70 X", "X 30 B"]
}

test "estimates part two drives as readings do" {
  odometer = odometer_of([(0, 0), (10, 20), (20, 50), (400, 55), (410, 85), (420, 95)])
  trips = [trip_of("A", 0, 0, 10), trip_of("X", 200, none, 201), trip_of("B", 400, 410, 420)]
  expect top(resolve(odometer, trips, hour), minutes(0, 420), 9) == ["A 30 -", "A 30 B", "A 5 -"]
}

test "a job that takes no time doesn't break up a stop, or lead to a drive" {
  expect around_a_stop(190, [trip_of("X", 100, each(none, some(100)), 100)]) == ["A 70 -", "A 30 B"]
}

test "every empty mile is in one drive" (legs: List<Leg>, jobs: List<Job>, from: Few, length: Few) {
  ledger = generated_ledger(legs, jobs)
  selection = minutes(from, from + 5 * length).within(ledger.span())
  drives = empty_drives(ledger)
  ranked = longest(ledger, drives, selection, drives.size)
  tally = Tally(ledger, selection)
  expect ranked.sum(it => it.tenths) == tally.total() - tally.carrying
  expect drives.all(drive => not ledger.trips.any(trip => trip.ride().overlaps(drive.span)))
}

test "the drives, their ends and their trips are those that a slow search finds" (grid: Grid) {
  (ledger, trips, step) = (grid.ledger(), grid.trips(), grid.seconds(1))
  empty = plain.empty_moments(ledger.odometer.readings, trips, grid.moments(), step)
  expected = plain.runs(empty, step)
    .filter(((from, to)) => ledger.odometer.at(from) < ledger.odometer.at(to))
    .map(((from, to)) => EmptyDrive {
      span: Span { from, to },
      last_trip: plain.last_to_drop_off(trips, from),
      next_trip: plain.picked_up_at(trips, to),
      follows_long_stop: from > ledger.span().from and not plain.is_aboard(trips, from - 1),
    })

  expect empty_drives(ledger) == expected
}

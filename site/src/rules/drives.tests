import ./fixtures { Few, Job, Leg, busy_morning, generated_ledger, minutes, odometer_of, trip_of }
import ./tally { Tally }

fn top(ledger: Ledger, selection: Span, count: Size) -> List<Text> {
  longest(ledger, empty_drives(ledger), selection, count).map(it => {
    "{it.drive.last_trip?.name else "-"} {it.tenths} {it.drive.next_trip?.name else "-"}"
  })
}

test "a drive follows the last passenger out, and goes on through a canceled job" {
  expect top(busy_morning(), minutes(0, 140), 9) == ["C 160 E", "- 50 A", "E 50 -", "B 40 C"]
  expect top(busy_morning(), minutes(0, 140), 1) == ["C 160 E"]
}

test "only the selected part of a drive counts" {
  expect top(busy_morning(), minutes(20, 62), 9) == ["B 40 C", "C 10 E"]
  expect top(busy_morning(), minutes(85, 95), 9).is_empty()
}

test "a night's parking parts the drive home from the drive back" {
  odometer = odometer_of([(0, 0), (10, 20), (30, 90), (150, 90), (160, 120), (170, 130)])
  ledger = Ledger(odometer, [trip_of("A", 0, 0, 10), trip_of("B", 155, 160, 170)], hour)
  expect top(ledger, ledger.span(), 9) == ["A 70 -", "A 30 B"]
  expect empty_drives(ledger).map(drive => drive.starts_at_drop_off()) == [true, false]
}

test "every empty mile is in one drive" (legs: List<Leg>, jobs: List<Job>, from: Few, length: Few) {
  ledger = generated_ledger(legs, jobs)
  selection = minutes(from, from + 5 * length).within(ledger.span())
  drives = empty_drives(ledger)
  ranked = longest(ledger, drives, selection, drives.size)
  tally = Tally(ledger, selection)
  expect ranked.sum(it => it.tenths) == tally.total() - tally.carrying
  expect drives.all(drive => not ledger.trips.any(trip => trip.ride().overlaps(drive.span)))
}

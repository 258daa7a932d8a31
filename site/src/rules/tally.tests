import ./fixtures {
  Few, Grid, Job, Leg, busy_morning, generated_ledger, minutes, odometer_of, trip_of,
}
import ./plain
import ./span { minute }

test "a busy morning adds up, with its shared miles counted once" {
  ledger = busy_morning()
  tally = Tally(ledger, ledger.span())

  // The car moves for 60, 19, 27 and 14 minutes in the four categories.
  expect Category.all.map(it => tally.tenths(it)) == [300, 95, 135, 70]
  expect Category.all.filter_map(it => tally.share(it)) == [500, 158, 225, 117]
  expect sum_of_rides(ledger, ledger.span()) == 350
}

test "a selection cuts through segments" {
  tally = Tally(busy_morning(), minutes(25, 90))
  expect (tally.start, tally.end) == (1125, 1400)
  expect Category.all.map(it => tally.tenths(it)) == [135, 40, 100, 0]
  expect seconds_parked(busy_morning(), minutes(25, 90)) == 10 * minute
}

test "a selection of parked time has no paid share" {
  expect Tally(busy_morning(), minutes(85, 95)).share(:carrying) is none
}

test "three thirds come to 100%" {
  ledger = Ledger(odometer_of([(0, 0), (3, 30)]), [trip_of("A", 0, 1, 2)], 0)
  expect Category.all.filter_map(it => Tally(ledger, ledger.span()).share(it)) == [333, 334, 0, 333]
}

test "every second is parked or in one category" (
  legs: List<Leg>,
  jobs: List<Job>,
  from: Few,
  length: Few,
) {
  ledger = generated_ledger(legs, jobs)
  span = minutes(from, from + 5 * length).within(ledger.span())
  spent = Category.all.sum(it => seconds_spent(ledger, it, span))
  expect spent + seconds_parked(ledger, span) == span.seconds()
}

test "each category's time is a slow count's" (grid: Grid, from: Few, length: Few) {
  (ledger, trips) = (grid.ledger(), grid.trips())
  span = Span { from: grid.seconds(from), to: grid.seconds(from + 2 * length) }
  selected = grid.moments().filter(moment => span.has(moment))
  active = selected.filter(moment => not plain.is_parked(ledger.odometer.readings, trips, moment))
  expect seconds_parked(ledger, span) == grid.seconds(selected.size - active.size)
  for category in Category.all {
    steps = active.count(moment => plain.category(trips, grid.longest_wait(), moment) == category)
    expect seconds_spent(ledger, category, span) == grid.seconds(steps)
  }
}

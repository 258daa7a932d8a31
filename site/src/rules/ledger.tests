import ./fixtures { Grid, Job, Leg, busy_morning, generated_ledger, minutes, odometer_of, trip_of }
import ./plain

fn describe(segments: [Segment]) -> Text {
  segments
    .map(it => "{if it.is_parked { "parked" } else { it.category.name }} to {it.span.to / minute}")
    .join(", ")
}

test "overlapping trips become one row of segments" {
  expect describe(busy_morning().segments_in(minutes(33, 111)))
    == "carrying to 36, carrying to 40, fetching to 48, carrying to 60, cruising to 80, "
      + "parked to 100, cruising to 102, fetching to 105, cruising to 110, fetching to 111"
}

test "a car that waits with a passenger aboard isn't parked" {
  ledger = Ledger(odometer_of([(0, 5), (30, 5)]), [trip_of("A", 10, 10, 20)], 0)
  expect describe(ledger.segments) == "parked to 10, carrying to 20, parked to 30"
}

test "a trip that outlasts the readings is cut off at them" {
  ledger = Ledger(odometer_of([(10, 5), (30, 50)]), [trip_of("A", 0, 15, 99)], 0)
  expect describe(ledger.segments) == "fetching to 15, carrying to 30"
}

test "no miles hide in parked time" (legs: List<Leg>, jobs: List<Job>) {
  ledger = generated_ledger(legs, jobs)
  expect ledger.segments.all(it => not it.is_parked or ledger.odometer.distance(it.span) == 0)
}

test "the car is parked just when it has no job, in a stop of five minutes or more" (grid: Grid) {
  ledger = grid.ledger()
  parked = grid.moments().filter(it => plain.is_parked(ledger.odometer.readings, ledger.trips, it))
  expect ledger.spans_where(it => it.is_parked).map(it => (it.from, it.to))
    == plain.runs(parked, grid.seconds(1))
}

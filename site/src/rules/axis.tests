import ./fixtures { busy_morning, minutes, odometer_of }

test "the mile at which the car was parked has all of that time" {
  // It takes 12 seconds after driving off for the next tenth to show.
  expect moments_at(busy_morning().odometer, 1400) == Span { from: 80 * 60, to: 100 * 60 + 11 }
}

test "the last mile runs on to the last reading" {
  expect moments_at(odometer_of([(0, 0), (10, 50), (90, 50)]), 50) == minutes(10, 90)
}

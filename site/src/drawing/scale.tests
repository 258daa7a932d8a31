import ../rules/fixtures { busy_morning, minutes }

test "a position is a minute on one axis, and all of a mile's moments on the other" {
  odometer = busy_morning().odometer
  expect moments_under(0.503, :hours, odometer, minutes(60, 120)) == minutes(90, 90)
  expect moments_under(0.5, :miles, odometer, minutes(60, 120)).covers(minutes(80, 100))
}

test "a position beyond the strip is its very end" {
  window = Span { from: 20, to: 3620 }
  expect moments_under(-1.0, each(Axis.all), busy_morning().odometer, window).from == 20
  expect moments_under(2.0, each(Axis.all), busy_morning().odometer, window).to == 3620
}

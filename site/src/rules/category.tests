fn job(accepted: Int, pickup: Int?, ended: Int) -> Trip {
  Trip { name: "", accepted, pickup, ended }
}

test "a trip is fetching until its pickup, and carrying until its drop-off" {
  trips = [job(10, 20, 30)]
  found = [9, 10, 19, 20, 29, 30].map(moment => category_at(trips, 60, moment))
  expect found == [:unexplained, :fetching, :fetching, :carrying, :carrying, :unexplained]
}

test "a job that's accepted early isn't fetching until the passenger has left" {
  trips = [job(25, 40, 50), job(10, 20, 30)]
  expect category_at(trips, 60, 27) == :carrying
  expect category_at(trips, 60, 30) == :fetching
}

test "a canceled job is fetching to its end" {
  expect category_at([job(10, none, 30)], 60, 29) == :fetching
}

test "a gap is cruising up to the longest wait, counted from the last job to end" {
  trips = [job(0, 5, 40), job(10, 15, 20), job(100, 110, 120)]
  expect category_at(trips, 60, 40) == :cruising
  expect category_at(trips, 60, 99) == :cruising
  expect category_at(trips, 59, 40) == :unexplained
}

expect category_at([], 60, 0) == :unexplained

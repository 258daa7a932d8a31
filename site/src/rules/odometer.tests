import ./fixtures { minutes, odometer_of }

test "the odometer moves steadily between readings, and not at all outside them" {
  car = odometer_of([(10, 1000), (20, 1050), (30, 1050)])
  expect [0, 10, 12, 20, 25, 99].map(at => car.at(at * 60)) == [1000, 1000, 1010, 1050, 1050, 1050]
  expect car.distance(minutes(12, 25)) == 40
}

test "readings are refused if they run backward, or share a moment" {
  first = Reading { moment: 5, tenths: 100 }
  expect Odometer.from_readings([]) is none
  expect Odometer.from_readings([first, Reading { moment: 6, tenths: 99 }]) is none
  expect Odometer.from_readings([first, Reading { moment: 5, tenths: 101 }]) is none
}

test "a stop runs through every reading that's the same, and short ones are left out" {
  car = odometer_of([(0, 7), (3, 7), (6, 7), (9, 8), (11, 8), (12, 9), (17, 9)])
  expect car.stops(5 * 60) == [minutes(0, 6), minutes(12, 17)]
}

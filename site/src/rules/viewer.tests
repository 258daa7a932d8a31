import ./fixtures { minutes }

test "the window zooms about its middle, and keeps its width at the ends" {
  var viewer = Viewer(minutes(0, 1000), :hours)
  viewer.frame(minutes(100, 180))
  expect viewer.window == minutes(90, 190)
  viewer.zoom_in()
  expect viewer.window == minutes(115, 165)
  viewer.pan(1)
  expect viewer.window == minutes(140, 190)
  viewer.pan(-9)
  expect viewer.window == minutes(0, 50)
  viewer.zoom_out()
  expect viewer.window == minutes(0, 100)
}

test "records that are shorter than the narrowest window are shown whole" {
  var viewer = Viewer(minutes(0, 5), :hours)
  viewer.zoom_in()
  expect viewer.window == minutes(0, 5) and not viewer.can_zoom_in()
}

test "the next day after everything is the first, and the one before it is the last" {
  var viewer = Viewer(minutes(600, 4000), :hours)
  expect (viewer.next_day(), viewer.previous_day()) == (minutes(0, 1440), minutes(2880, 4320))
  viewer.select(minutes(1440, 2880))
  expect (viewer.next_day(), viewer.previous_day()) == (minutes(2880, 4320), minutes(0, 1440))
}

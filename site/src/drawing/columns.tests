import ../rules/fixtures { Job, Leg, busy_morning, generated_ledger, minutes }
import ../rules/tally { Tally, seconds_spent }

// Reads a path back, and returns the share of the drawing that it covers.
fn area(path: Str) -> F64 {
  var total = 0.0
  for rectangle in path.split('Z') {
    words = rectangle.replace("M", "").replace("H", " ").replace("V", " ")
    [left, top, right, bottom, _] =
      words.split(' ').list().filter_map(word => word.to_float()) else continue
    total += (right - left) * (bottom - top)
  }

  total / (width * height)
}

test "a wide segment has a column to itself, and parked time takes up no miles" {
  columns = columns_in(busy_morning(), minutes(50, 100), 0.0)
  expect outline(columns, :cruising, 0.0) == "M200.00 0.0H600.00V100.0H200.00Z"
  expect outline(columns, :cruising, 1.0) == "M333.33 0.0H1000.00V100.0H333.33Z"
}

test "a position has the segment that's drawn there, if it's too wide to share a column" (
  legs: List<Leg>,
  jobs: List<Job>,
) {
  (ledger, narrowest, blend) = (generated_ledger(legs, jobs), each(0.0, 0.2), each(0.0, 0.5, 1.0))
  columns = columns_in(ledger, ledger.span(), narrowest)
  for segment in ledger.segments {
    extent = extent_of(segment.span, ledger.odometer, ledger.span())
    (left, right) = (extent.left.at(blend), extent.right.at(blend))
    if right - left < 0.000_002 { continue }
    for position in [left + 0.000_001, right - 0.000_001] {
      found = segment_under(position, columns, blend)
      expect found == segment.span or (found is none and right - left < narrowest + 0.000_001)
    }
  }
}

test "each color's area is its share of the hours or the miles" (legs: List<Leg>, jobs: List<Job>) {
  ledger = generated_ledger(legs, jobs)
  (whole, tally) = (ledger.span(), Tally(ledger, ledger.span()))
  columns = columns_in(ledger, whole, 0.2)
  for category in Category.all {
    of_hours = F64(seconds_spent(ledger, category, whole)) / F64(max(whole.seconds(), 1))
    of_miles = F64(tally.tenths(category)) / F64(max(tally.total(), 1))
    expect (area(outline(columns, category, 0.0)) - of_hours).abs() < 0.002
    expect (area(outline(columns, category, 1.0)) - of_miles).abs() < 0.002
  }
}

// Builds records for the rules' tests, which count time in minutes.
import ./odometer { Odometer, Reading }
import ./span { Span, minute }

pub fn minutes(from: Int, to: Int) -> Span { Span { from: from * minute, to: to * minute } }

pub fn odometer_of(points: [(Int, Int)]) -> Odometer {
  readings = points.map(((at, tenths)) => Reading { moment: at * minute, tenths })
  Odometer.from_readings(readings) else panic("a test's readings are in order")
}

// Goes between moments and positions, which run from 0 at the left of a strip to 1 at its right.
import ../rules/axis { Axis, moments_at }
import ../rules/odometer { Odometer }
import ../rules/span { Span, minute }

// Where something is, or how large it is, on each of the two axes.
pub data Measure { by_hours: F64 = 0.0, by_miles: F64 = 0.0 }

// `blend` is 0 on the axis of hours and 1 on that of miles, and moves between them during a flip.
pub fn Measure.at(self, blend: F64) -> F64 { @by_hours * (1.0 - blend) + @by_miles * blend }

pub data Extent { left: Measure, right: Measure }

pub fn Extent.width(self) -> Measure {
  Measure { by_hours: @right.by_hours - @left.by_hours, by_miles: @right.by_miles - @left.by_miles }
}

pub fn extent_of(span: Span, odometer: Odometer, window: Span) -> Extent {
  part = span.within(window)
  Extent {
    left: position_of(part.from, odometer, window),
    right: position_of(part.to, odometer, window),
  }
}

fn position_of(moment: Int, odometer: Odometer, window: Span) -> Measure {
  so_far = Span { from: window.from, to: moment }
  Measure {
    by_hours: fraction(so_far.seconds(), window.seconds()),
    by_miles: fraction(odometer.distance(so_far), odometer.distance(window)),
  }
}

// A window that has no miles shrinks to a line down the middle.
fn fraction(part: Int, whole: Int) -> F64 {
  if whole == 0 { 0.5 } else { F64(part) / F64(whole) }
}

// Returns the nearest minute, or all the moments of the nearest tenth of a mile.
pub fn moments_under(position: F64, axis: Axis, odometer: Odometer, window: Span) -> Span {
  if axis == :miles {
    tenths = odometer.at(window.from) + portion(position, odometer.distance(window))
    return moments_at(odometer, tenths).within(window)
  }

  moment = window.from + portion(position, window.seconds())
  if moment == window.from or moment == window.to { return Span.at(moment) }
  Span.at((moment + minute / 2) / minute * minute).within(window)
}

fn portion(position: F64, whole: Int) -> Int {
  (position * F64(whole)).round().to_int_clamped(0, whole)
}

// Returns a position or a width as a percentage for a style, to three decimal places.
pub fn percentage(position: F64) -> F64 { (position * 100_000.0).round() / 1000.0 }

import ./odometer { Odometer, never_runs_backward }
import ./span { Span }

pub table Axis | label: Str {
  hours        | "Hours"
  miles        | "Miles"
}

// A point on the axis of miles isn't one moment, since the car may have been parked there all
// night. This returns all of its moments, from the first to the last.
pub fn moments_at(odometer: Odometer, tenths: Int) -> Span {
  claim odometer.span().covers(result)
  claim every moment in odometer.first().moment..=odometer.last().moment {
    if odometer.at(moment) == tenths { result.from <= moment <= result.to }
  }

  claim every moment in result.from..result.to { odometer.at(moment) == tenths }

  from = min(first_to_reach(odometer, tenths), odometer.last().moment)
  Span { from, to: max(from, first_to_reach(odometer, tenths + 1) - 1) }
}

// If the odometer never gets that far, this is a second after its last reading.
fn first_to_reach(odometer: Odometer, tenths: Int) -> Int {
  claim odometer.first().moment <= result <= odometer.last().moment + 1
  claim every moment in odometer.first().moment..=odometer.last().moment {
    (odometer.at(moment) >= tenths) == (moment >= result)
  }

  var low: Int = odometer.first().moment, high = odometer.last().moment + 1
  while low < high {
    // The answer is from `low` to `high`.
    invariant odometer.first().moment <= low <= high <= odometer.last().moment + 1
    invariant low == odometer.first().moment or odometer.at(low - 1) < tenths
    invariant high > odometer.last().moment or odometer.at(high) >= tenths

    middle = (low + high) / 2
    if odometer.at(middle) < tenths { low = middle + 1 } else { high = middle }
  }

  // The search looked at only a few moments. The rest follow, since the odometer never falls.
  prove every moment in odometer.first().moment..low { odometer.at(moment) < tenths } by {
    never_runs_backward(odometer, moment, low - 1)
  }

  prove every moment in low..=odometer.last().moment { odometer.at(moment) >= tenths } by {
    never_runs_backward(odometer, low, moment)
  }

  low
}

import ./odometer { Mileage }
import ./span { Span }

// One job. It has no pickup if it was canceled, and otherwise it ends with the drop-off.
// `stated` is how many tenths of a mile the record says that the ride was.
pub data Trip {
  name: Text,
  accepted: Int,
  pickup: Int?,
  ended: Int,
  origin: Text = "",
  destination: Text = "",
  stated: Mileage? = none,
}
  where accepted <= (pickup else ended) <= ended
    and (stated is none or stated != 0 and (pickup else ended) < ended)

pub fn Trip.job(self) -> Span { Span { from: @accepted, to: @ended } }

// The time that the passenger spent waiting for the car.
pub fn Trip.approach(self) -> Span { Span { from: @accepted, to: @pickup else @ended } }

// The time that the passenger spent aboard.
pub fn Trip.ride(self) -> Span { Span { from: @pickup else @ended, to: @ended } }

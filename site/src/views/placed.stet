import ../drawing/scale { extent_of }
import ../rules/span { Span }
import ../state

// A box that lies over some moments of a strip, and follows them as the axis flips.
pub view Placed(span: Span, window: Span, children: view(), ...div) {
  live extent = extent_of(span, state.open.ledger.odometer, window)

  <div
    class="placed"
    style.left="{percentage(@extent.left.at(state.blend))}%"
    style.width="{percentage(@extent.width().at(state.blend))}%"
    ...
  >
    children()
  </div>
}

pub fn percentage(position: F64) -> F64 { (position * 100_000.0).round() / 1000.0 }

import ../drawing/scale { extent_of, percentage }
import ../rules/span { Span }
import ../state

// A box that lies over some moments of a strip, and follows them as the axis flips.
pub view Overlay(span: Span, window: Span, children: view(), ...div) {
  live extent = extent_of(span, state.open.ledger.odometer, window)

  <div
    class="overlay"
    style.left="{percentage(@extent.left.at(state.blend))}%"
    style.width="{percentage(@extent.width().at(state.blend))}%"
    ...
  >
    children()
  </div>
}

// What's drawn over a strip: the selection, and what's under the pointer.
import ../drawing/scale { extent_of, percentage }
import ../format
import ../pointer
import ../rules/span { Span }
import ../state
import ./overlay { Overlay }

pub view Selection(window: Span) {
  if state.looking.is_all_selected() { return }

  (whole, selection) = (state.looking.whole, state.looking.selection)

  <Overlay class="veil" span={Span { from: whole.from, to: selection.from }} window={window}/>
  <Overlay class="veil" span={Span { from: selection.to, to: whole.to }} window={window}/>
  if selection.overlaps(window) {
    <Overlay class="selection" span={selection} window={window}>
      if window.from <= selection.from { <i class="handle"></i> }
      if selection.to <= window.to { <i class="handle last"></i> }
    </Overlay>
  }
}

pub view Readout(window: Span) {
  moment = pointer.hovered else return

  if not window.has(moment) { return }

  odometer = state.open.ledger.odometer
  stretch = state.open.ledger.stretch_at(moment)
  left = percentage(extent_of(Span.at(moment), odometer, window).left.at(state.blend))

  <div class="hairline" style.left="{left}%"></div>
  <div class="readout" style.left="{left}%" style.translate="{-left}%">
    if stretch.is_parked {
      <b>"Parked {format.duration(stretch.span.seconds())}"</b>
    } else {
      <b class="keyed is-{stretch.category.name}">
        "{stretch.category.label} {format.miles(odometer.distance(stretch.span))}"
      </b>
    }
    " · {format.when(moment)} · {format.miles(odometer.at(moment))}"
  </div>
}

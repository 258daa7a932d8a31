import ../drawing/columns { Column, columns_in, outline }
import ../drawing/ruler
import ../drawing/scale { percentage }
import ../format
import ../pointer
import ../rules/category { Category }
import ../rules/span { Span }
import ../state
import ./empty_drives { DrivePins }
import ./overlay { Overlay }
import ./selection { Readout, Selection }

// `narrowest` is the share of the strip's width below which segments share a column.
pub view Strip(id: HtmlName, label: Str, window: Span, narrowest: F64, on.selected) {
  live drawn = columns_in(state.open.ledger, window, narrowest)

  <div class="strip">
    <Days window={window}/>
    <div
      class="road"
      id={id}
      on.pointerdown={pointer.press(event, window)}
      on.pointermove={pointer.move(event, window, @drawn)}
      on.pointerup={if pointer.lift(event, window, @drawn) { on.selected() }}
      on.pointercancel={pointer.cancel()}
      on.pointerleave={pointer.leave()}
    >
      <Colors label={label} drawn={@drawn}/>
      <Parking window={window}/>
      <DrivePins window={window}/>
      <Selection window={window}/>
      <Readout window={window}/>
      if state.looking.axis == :miles and state.open.ledger.odometer.distance(window) == 0 {
        <p class="standstill">
          "The car stood still for these {format.duration(window.seconds())}, so they have no miles."
        </p>
      }
    </div>
    <Ticks window={window} key={state.looking.axis}/>
  </div>
}

view Colors(label: Str, drawn: [Column]) {
  <svg
    viewBox="0 0 {columns.width} {columns.height}"
    preserveAspectRatio="none"
    role="img"
    aria-label="{label}, by {state.looking.axis.name}"
  >
    for category in Category.all {
      <path class="is-{category.name}" d={outline(drawn, category, state.blend)}/>
    }
  </svg>
}

// Parked time has no width on the axis of miles, so these marks show where it has been folded away.
view Parking(window: Span) {
  live stops = state.open.ledger.segments_in(window)
    .filter(it => it.is_parked and it.span.seconds() * 200 > window.seconds())

  for stop in @stops key stop.span.from {
    <Overlay class="parking" span={stop.span} window={window}/>
  }
}

view Days(window: Span) {
  <div class="days" aria-hidden="true">
    for day in ruler.days(window) key day.from {
      <Overlay span={day} window={window}>
        <span class="weekday">{format.stamp("%a ", day.from)}</span>
        <span class="month">{format.stamp("%b ", day.from)}</span>
        <b>{format.stamp("%-d", day.from)}</b>
      </Overlay>
    }
  </div>
}

view Ticks(window: Span) {
  <div class="ticks" aria-hidden="true">
    for index, tick in ruler.ticks(state.looking.axis, state.open.ledger.odometer, window)
        key index {
      <div style.left="{percentage(tick.position)}%"><span>{tick.label}</span></div>
    }
  </div>
}

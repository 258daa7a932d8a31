// A magnified part of the strip, above the trip records that it was resolved from.
import icons { Icon }
import ../drawing/lanes { into_lanes }
import ../drawing/scale { extent_of, percentage }
import ../format
import ../rules/span { Span, day }
import ../rules/trip { Trip }
import ../state
import ./icon_button { IconButton }
import ./overlay { Overlay }
import ./strip { Strip }

// Any more than this would be too thin to see.
const most_trips = 120

pub view CloseUp() {
  live window = state.looking.window

  <section class="close-up" id="close-up" aria-label="Close-up">
    <div class="toolbar">
      <hgroup><h2>"Close-up"</h2><p>{format.period(@window)}</p></hgroup>
      <WindowButtons/>
    </div>
    <Strip
      id="window"
      label="The close-up"
      window={@window}
      narrowest={if @window.seconds() > 2 * day { 0.008 } else { 0.0 }}
    />
    <TripLanes window={@window}/>
  </section>
}

// Joins the close-up to the part of the whole strip that it magnifies.
pub view Lens() {
  live extent = extent_of(state.looking.window, state.open.ledger.odometer, state.looking.whole)

  <div
    class="lens"
    style.--left="{percentage(@extent.left.at(state.blend))}%"
    style.--right="{percentage(@extent.right.at(state.blend))}%"
  ></div>
}

view WindowButtons() {
  (whole, window) = (state.looking.whole, state.looking.window)

  <div class="window-buttons">
    <IconButton label="Earlier" disabled={window.from == whole.from} on.click={state.pan(-1)}>
      <Icon name={icons.arrow_left}/>
    </IconButton>
    <IconButton label="Later" disabled={window.to == whole.to} on.click={state.pan(1)}>
      <Icon name={icons.arrow_right}/>
    </IconButton>
    <IconButton label="Zoom out" disabled={window == whole} on.click={state.zoom_out()}>
      <Icon name={icons.zoom_out}/>
    </IconButton>
    <IconButton
      label="Zoom in"
      disabled={not state.looking.can_zoom_in()}
      on.click={state.zoom_in()}
    >
      <Icon name={icons.zoom_in}/>
    </IconButton>
  </div>
}

view TripLanes(window: Span) {
  live trips = state.open.ledger.trips.filter(trip => trip.job().overlaps(window))

  <h3>
    "The trip records behind it "
    <small>"A line runs from acceptance to pickup, and a bar to drop-off."</small>
  </h3>
  <div class="lanes">
    if @trips.is_empty() {
      <p>"There are no trips here."</p>
    } else if @trips.size > most_trips {
      <p>"Zoom in to see these {@trips.size.with_commas()} trips one by one."</p>
    } else {
      for number, lane in into_lanes(@trips) key number {
        <div class="lane">
          for index, trip in lane key index { <TripBar trip={trip} window={window}/> }
        </div>
      }
    }
  </div>
}

view TripBar(trip: Trip, window: Span) {
  tip = "{trip.name} {format.route(trip)}"

  if trip.approach().overlaps(window) {
    <Overlay
      class="approach"
      class.canceled={trip.pickup is none}
      data-tip={tip}
      span={trip.approach()}
      window={window}
    />
  }
  if trip.ride().overlaps(window) {
    <Overlay class="ride" data-tip={tip} span={trip.ride()} window={window}>
      <span>{trip.name}</span>
    </Overlay>
  }
}

import ../destinations { destinations }
import ../drawing/scale { percentage }
import ../format
import ../state

const places_listed = 8

pub view DestinationList() {
  live places = destinations(state.open, state.looking.selection)

  <section class="destinations" aria-label="Empty miles by drop-off">
    <h2>"Empty miles by drop-off"</h2>
    if @places.is_empty() {
      <p class="muted">"No selected drive begins at a named drop-off."</p>
    }
    <ol>
      for place in @places[..min(@places.size, places_listed)] {
        average = (2 * place.tenths + place.drives) / (2 * place.drives)
        <li>
          <span>{place.name}</span>
          <strong>{format.miles(place.tenths)}</strong>
          <i style.width="{percentage(F64(place.tenths) / F64(@places[0].tenths))}%"></i>
          <small>
            "{place.drives.with_noun("drive", "drives")}, averaging {format.miles(average)}"
          </small>
        </li>
      }
    </ol>
  </section>
}

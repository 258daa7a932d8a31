import extra/data_table { DataTable, Query, column }
import ../format
import ../state
import ../trip_rows { TripRow, destinations, rows_of }
import ./placed { percentage }

const places_listed = 8

pub view TripTable() {
  var query = Query { page_size: 10 }

  live all_rows = rows_of(state.open)
  live rows = @all_rows.filter(row => row.is_in(state.looking.selection))
  live columns = [
    column("name", "Trip"),
    column("accepted", "Accepted", searchable: false),
    column("origin", "From"),
    column("destination", "To"),
    column("kind", "Kind", filter: true),
    column("ride", "Ride", searchable: false),
    column("empty_after", "Empty after", searchable: false),
  ]
  live table = data_table.table(
    @rows,
    row => "{row.position}",
    @columns,
    @query,
    default_sort: "-empty_after",
    on.query: @query = value,
  )

  task return_to_first_page {
    restart on state.looking.selection

    @query.page = 1
  }

  <section class="trips" aria-label="Trips">
    <h2>"Trips in the selection"</h2>
    <DataTable
      table={@table}
      label="Trips"
      cards={false}
      empty="There are no trips in this selection."
    >
      view cell(row, field) {
        match field {
          "name" => <button
            class="link"
            aria-label="Show {row.name}"
            on.click={state.show(row.span())}
          >
            {row.name}
          </button>
          "accepted" => "{format.when(row.accepted)}"
          "ride" => "{format.miles(row.ride)}"
          "empty_after" => "{format.miles(row.empty_after)}"
          else => "{@table.cell_text(row, field)}"
        }
      }
    </DataTable>
  </section>
}

pub view Destinations() {
  live places = destinations(state.open, state.looking.selection)

  <section class="destinations" aria-label="Empty miles by drop-off">
    <h2>"Empty miles by drop-off"</h2>
    if @places.is_empty() {
      <p class="muted">"No selected drive begins at a named drop-off."</p>
    }
    <ol>
      for place in @places[..min(@places.size, places_listed)] {
        average = (2 * place.tenths + place.drives) / (2 * place.drives)
        <li>
          <span>{place.name}</span>
          <strong>{format.miles(place.tenths)}</strong>
          <i style.width="{percentage(F64(place.tenths) / F64(@places[0].tenths))}%"></i>
          <small>
            "{place.drives.with_noun("drive", "drives")}, averaging {format.miles(average)}"
          </small>
        </li>
      }
    </ol>
  </section>
}

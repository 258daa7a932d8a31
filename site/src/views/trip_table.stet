import extra/data_table { Query, column }
import ../format
import ../state
import ../trip_rows { TripRow, rows_of }
import ../trip_totals { TripTotals }

pub view TripTable() {
  var query = Query { page_size: 10 }

  live all_rows = rows_of(state.open)
  live has_stated = @all_rows.any(row => row.stated is not none)
  live has_overstated = not state.open.overstated.is_empty()
  live only_overstated = @query.filter_value("overstated") != ""
  live rows = @all_rows.filter(
    row => row.is_in(state.looking.selection) and (row.is_overstated or not @only_overstated)
  )
  live columns = [
    column("name", "Trip"),
    column("accepted", "Accepted", searchable: false),
    column("origin", "From"),
    column("destination", "To"),
    column("kind", "Kind", filter: true),
    column("ride", "Ride", searchable: false),
    column("stated", "Stated", searchable: false),
    column("empty_after", "Empty after", searchable: false),
  ].filter(it => it.field != "stated" or @has_stated)
  live table = data_table.table(
    @rows,
    row => "{row.position}",
    @columns,
    @query,
    default_sort: "-empty_after",
    own_filters: ["overstated"],
    on.query: @query = value,
  )
  live totals = TripTotals(@table.matching_rows(), state.open.ledger.odometer)

  task return_to_first_page {
    restart on state.looking.selection

    @query.page = 1
  }

  // Otherwise a box that's no longer drawn would hide all the trips of the next records.
  task drop_unused_filter {
    restart on @has_overstated

    if not @has_overstated { @query = @query.with_filter_value("overstated", "") }
  }

  <section class="trips" aria-label="Trips">
    <h2>"Trips in the selection"</h2>
    <div class="table-layout">
      <data_table.Toolbar table={@table}>
        view filters() {
          if @has_overstated {
            <label>
              <input
                type="checkbox"
                checked={@only_overstated}
                on.change={@table.show(
                  @query.with_filter_value("overstated", if checked { "yes" } else { "" })
                )}
              />
              "Only overstated"
            </label>
          }
        }
      </data_table.Toolbar>
      // It's under the search box, which would otherwise move as the line comes and goes.
      if @totals.trips > 0 { <TotalsLine totals={@totals}/> }
      <data_table.Table
        table={@table}
        label="Trips"
        cards={false}
        empty="There are no trips in this selection."
      >
        view cell(row, field) {
          match field {
            "name" => <button
              class="link"
              aria-label="Show {row.name}"
              on.click={state.show(row.span())}
            >
              {row.name}
            </button>
            "accepted" => "{format.when(row.accepted)}"
            "ride" => "{format.miles(row.ride)}"
            "stated" => <Stated row={row}/>
            "empty_after" => "{format.miles(row.empty_after)}"
            else => "{@table.cell_text(row, field)}"
          }
        }
      </data_table.Table>
      <data_table.Footer table={@table}/>
    </div>
  </section>
}

view TotalsLine(totals: TripTotals) {
  <p class="trip-totals">
    "{totals.trips.with_noun("trip", "trips")}: {format.miles(totals.carrying)} carrying, "
    "{format.miles(totals.empty_after)} empty after"
    if totals.paid_share() is some(share) { ", {format.percent(share)} paid" }
  </p>
  if totals.after_long_stops > 0 {
    <p class="not-counted">
      "Not counted: {format.miles(totals.after_long_stops)} driven empty after a long stop."
    </p>
  }
}

view Stated(row: TripRow) {
  tenths = row.stated else return

  if row.is_overstated { <span class="badge warning">"Overstated"</span>" " }
  "{format.miles(tenths)}"
}

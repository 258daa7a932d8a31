import ../format
import ../rules/category { Category }
import ../rules/tally { seconds_parked, seconds_spent }
import ../state

// The selection's figures, laid out as the sum that they are. They're the strip's legend too.
pub view Summary() {
  live placed = state.open.placed_distance(state.looking.selection)
  live has_placed = state.open.placed_distance(state.open.ledger.span()) > 0

  <section class="summary" aria-label="Totals">
    <div class="paid">
      <h2>"Paid share"</h2>
      <strong>{format.percent(state.totals.share(:carrying))}</strong>
      <p>
        if state.totals.total() == 0 {
          "The car didn't move"
        } else {
          "{format.miles(state.totals.total() - state.totals.carrying)} driven empty"
        }
      </p>
      // The line keeps its room when it's empty, or the strip would jump during a drag.
      if @has_placed {
        <small>
          if @placed > 0 { "{format.miles(@placed)} placed from the trips' own miles" }
        </small>
      }
    </div>
    for category in Category.all { <Term category={category}/> }
    <div class="term total">
      <h2>"Odometer"</h2>
      <strong>{format.miles(state.totals.total())}</strong>
      <p class="drums">
        <Drums tenths={state.totals.start}/>" to "<Drums tenths={state.totals.end}/>
      </p>
      <small class="keyed is-parked">
        "Parked {format.duration(seconds_parked(state.open.ledger, state.looking.selection))}"
      </small>
    </div>
  </section>
}

view Term(category: Category) {
  live seconds = seconds_spent(state.open.ledger, category, state.looking.selection)

  <div class="term is-{category.name}">
    <h2 class="keyed">{category.label}</h2>
    <strong>{format.miles(state.totals.tenths(category))}</strong>
    <p>"{format.percent(state.totals.share(category))} · {format.duration(@seconds)}"</p>
    <small>{category.meaning}</small>
  </div>
}

view Drums(tenths: Int) {
  <span>"{tenths / 10}"<i>".{tenths % 10}"</i></span>
}

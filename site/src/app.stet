import widgets/tooltips
import ./format
import ./state
import ./views/close_up { CloseUp, Lens }
import ./views/empty_drives { LongestDrives }
import ./views/overview { Overview }
import ./views/summary { Summary }

view Page() {
  <main>
    <Masthead/>
    <Summary/>
    <Overview/>
    <Lens/>
    <div class="details">
      <CloseUp/>
      <LongestDrives/>
    </div>
    <tooltips.Tooltips/>
  </main>
}

view Masthead() {
  whole = state.looking.whole
  dates = "{format.stamp("%b %-d", whole.from)} to {format.stamp("%b %-d, %Y", whole.to - 1)}"
  trips = state.open.ledger.trips.size.with_noun("trip", "trips")

  <header class="masthead">
    <hgroup>
      <h1>"Empty Miles Strip"</h1>
      <p>"{state.open.car} · {dates} · {trips}"</p>
    </hgroup>
  </header>
}

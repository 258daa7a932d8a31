import icons { Icon }
import widgets/tooltips
import ./format
import ./keys
import ./state
import ./views/cautions { Cautions }
import ./views/close_up { CloseUp, Lens }
import ./views/destination_list { DestinationList }
import ./views/empty_drives { LongestDrives }
import ./views/method { Method }
import ./views/overview { Overview }
import ./views/paste
import ./views/summary { Summary }
import ./views/trip_table { TripTable }

view Page() {
  <main on.keydown={keys.press(event)}>
    <Masthead/>
    <Cautions/>
    <Summary/>
    <Overview/>
    <Lens/>
    <div class="details">
      <CloseUp/>
      <LongestDrives/>
      <TripTable/>
      <DestinationList/>
    </div>
    <Method/>
    <paste.PasteDialog/>
    <tooltips.Tooltips/>
  </main>
}

view Masthead() {
  dates = format.dates(state.looking.whole)
  trips = state.open.ledger.trips.size.with_noun("trip", "trips")

  <header class="masthead">
    <hgroup>
      <h1>"Empty Miles Strip"</h1>
      <p>"{state.open.car} · {dates} · {trips}"</p>
    </hgroup>
    <button class="ghost" on.click={state.open_sample()}>"Sample month"</button>
    <button class="primary" on.click={paste.open()}>
      <Icon name={icons.clipboard_paste}/>"Paste records"
    </button>
  </header>
}

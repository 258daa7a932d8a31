// The dialog in which someone gives the page their own records.
import storage
import widgets/dialog
import ../format
import ../records/records { Parsed, Records }
import ../sample/sample
import ../state
import ./sheet_field { SheetField }

// The draft outlasts the dialog and a reload, so that a stray click or key loses nothing.
live kept_draft = storage.slot("draft", Records {}, area: :session)
var draft: Records = @kept_draft.value
var is_open = false

// Saved records aren't kept twice, or forgetting them in one tab would leave a copy in another.
task keep_draft {
  restart on @draft, @is_open

  unsaved = if @draft == state.saved_records { Records {} } else { @draft }
  if unsaved != @kept_draft.value { @kept_draft.set(unsaved) }
}

pub fn open() {
  // The example isn't anyone's work, and the dialog is the way back to the saved records.
  if @draft.is_blank() or sample.is_example(@draft) { @draft = state.saved_records }
  @is_open = true
}

fn forget() {
  state.forget_records()
  @draft = Records {}
}

pub view PasteDialog() {
  if @is_open {
    <dialog.Dialog class="paste" aria-label="Paste one car's records" on.close={@is_open = false}>
      <PasteForm/>
    </dialog.Dialog>
  }
}

view PasteForm() {
  live readings = @draft.readings
  live trips = @draft.trips
  live parsed = Records { readings: @readings, trips: @trips }.parse()

  <form on.submit={if state.open_records(@draft) { @is_open = false }}>
    <hgroup>
      <h2>"Paste one car's records"</h2>
      <p>
        "Copy them from a spreadsheet or a CSV file, with their headings. They stay in this browser. "
        <span class="wide-only">"To leave a box by keyboard, press Escape and then Tab."</span>
      </p>
    </hgroup>
    <div class="sheets">
      <SheetField
        label="Odometer readings"
        text={edit @draft.readings}
        found={readings_found(@parsed)}
        faults={@parsed.reading_faults}
      >
        "Needs "
        <b>"time"</b>
        " and "
        <b>"odometer"</b>
        ", in miles. A reading every few minutes is best."
      </SheetField>
      <SheetField
        label="Trip records"
        text={edit @draft.trips}
        found={trips_found(@parsed)}
        faults={@parsed.trip_faults}
      >
        "Needs the times " <b>"accepted"</b> ", " <b>"pickup"</b> " and " <b>"dropoff"</b>
        ", and may have " <b>"trip"</b> ", " <b>"from"</b> ", " <b>"to"</b> " and " <b>"miles"</b>
        ", the ride's stated miles from pickup to drop-off"
        ". For a canceled job, leave pickup blank, and put the time that it ended under dropoff."
      </SheetField>
    </div>
    <label>"Car (optional)" <input value={edit @draft.car}/></label>
    <footer>
      if not state.saved_records.is_blank() {
        <button type="button" class="ghost" on.click={forget()}>"Forget my records"</button>
      }
      if @draft.is_blank() {
        <button type="button" on.click={@draft = sample.morning()}>"Fill in an example"</button>
      } else {
        <button type="button" on.click={@draft = Records {}}>"Clear"</button>
      }
      <button type="button" on.click={@is_open = false}>"Close"</button>
      <button class="primary" disabled={not @parsed.can_be_drawn()}>
        left_out = @parsed.lines_left_out()
        if left_out == 0 {
          "Draw the strip"
        } else {
          "Draw it without {left_out.with_noun("line", "lines")}"
        }
      </button>
    </footer>
  </form>
}

fn readings_found(parsed: Parsed) -> Text {
  odometer = parsed.odometer else return "At least two readings are needed."
  distance = format.miles(odometer.distance(odometer.span()))
  "{odometer.readings.size.with_commas()} readings over {distance}, {format.dates(odometer.span())}"
}

fn trips_found(parsed: Parsed) -> Text {
  canceled = parsed.trips.count(trip => trip.pickup is none)
  stated = parsed.trips.count(trip => trip.stated is not none)
  found = "{parsed.trips.size.with_noun("trip", "trips")}, {canceled} canceled"
  if stated == 0 { found } else { "{found}, {stated.with_commas()} with stated miles" }
}
